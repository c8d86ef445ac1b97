// What the screen shows, and what each key does.
import extra/term_ui as ui

// This runs again after every key or timer, so it changes state only inside a handler.
pub fn show(length: Int) {
  ui.panel(
    "The Day's Real Writing",
    height: :fill,
    () => ui.label(length.with_noun("word", "words")),
  )
  if ui.is_pressed(:char('q'), help: "quit") { ui.quit() }
  ui.key_help()
}
