// Draws a bar for each kind of work.
import extra/term_ui as ui
import extra/tui
import ./day { Figures }
import ./kinds { shown_kinds }

// Returns how many words fill a bar. It goes up in steps, so that the longest bar is seen to grow.
pub fn full_scale(longest: Size) -> Int {
  var decade = 100
  loop {
    if [decade, decade * 5 / 2, decade * 5].first_where(step => step >= longest) is some(step) {
      return step
    }

    decade *= 10
  }
}

expect [0, 100, 101, 251, 501, 1001].map(full_scale) == [100, 100, 250, 500, 1000, 2500]

const eighths: List<Text> = ["", "▏", "▎", "▍", "▌", "▋", "▊", "▉"]

// It's rounded up, so that a single word shows.
pub fn bar(words: Size, scale: Int, columns: Size) -> Text {
  length = (words * columns * 8).ceil_div(scale)
  "█".repeat(length / 8) + eighths[length % 8]
}

expect bar(0, 100, 10) == "" and bar(1, 1000, 10) == "▏" and bar(25, 100, 10) == "██▌"

pub fn show(figures: Figures, gap: Size) {
  shown = shown_kinds(figures)
  scale = full_scale(shown.map(kind => kind.words(figures)).max() else 0)
  figure_width = shown.map(kind => kind.figure(figures).char_count()).max() else 0
  ui.column(
    gap: gap,
    () => for kind in shown {
      ui.row(height: :fixed(1), gap: 1, () => {
        ui.label(kind.title, style: tui.Style { ..kind.style(), bold: true }, width: :fixed(13))
        ui.label(kind.figure(figures), align: :right, width: :fixed(max(figure_width, 9)))
        ui.canvas((edit frame) => {
          frame.put(0, 0, "·".repeat(frame.columns), tui.Style { dim: true })
          frame.put(0, 0, bar(kind.words(figures), scale, frame.columns), kind.style())
        })
      })
    },
  )
}
