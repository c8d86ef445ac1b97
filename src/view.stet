// What the screen shows, and what each key does.
import zone
import extra/term_ui as ui
import extra/tui
import ./bars
import ./desk { Desk }
import ./kinds
import ./strip

const bold = tui.Style { bold: true }
const dim = tui.Style { dim: true }

// A screen that's smaller than this leaves out the date and the blank rows, and stacks the totals.
const roomy_columns = 64
const roomy_rows = 23

fn heading(desk: Desk, is_wide: Bool) {
  ui.row(() => {
    ui.label("The Day's Real Writing", style: bold)
    ui.spacer()
    if is_wide {
      ui.label(zone.format("%A %-d %B", desk.day.date.start_of_day()), style: dim)
    }
  })
}

fn totals(desk: Desk, is_wide: Bool) {
  (balance, lengths) = (kinds.balance(desk.figures), kinds.lengths(desk.figures))
  if is_wide {
    ui.row(gap: 2, () => {
      ui.label(balance)
      ui.spacer()
      ui.label(lengths, style: dim)
    })
  } else {
    ui.column(() => {
      ui.label(balance)
      ui.label(lengths, style: dim)
    })
  }
}

fn notices(desk: Desk) {
  if desk.read_problem is some(problem) { ui.text(problem, style: tui.Style { color: :red }) }
  if desk.figures.length == 0 {
    ui.text("No words yet. Save a .txt or .md file in the folder.")
  }
}

// This runs again after every key or timer, so it changes state only inside a handler.
pub fn show(desk: Desk) {
  ui.with_size((columns, rows) => {
    (is_wide, gap) = (columns >= roomy_columns, Int(rows >= roomy_rows))
    ui.column(height: :fill, gap: gap, padding: (1, 0), () => {
      heading(desk, is_wide)
      notices(desk)
      bars.show(desk.figures, gap)
      totals(desk, is_wide)
      strip.show(desk.map, is_wide)
      strip.show_recent(desk.map, is_wide)
    })
  })

  if ui.is_pressed(:char('q'), help: "quit") { ui.quit() }
  ui.key_help()
}
