// What the screen shows, and what each key does.
import extra/term_ui as ui
import extra/tui
import ./bars
import ./desk { Desk }
import ./kinds
import ./strip

const bold = tui.Style { bold: true }
const dim = tui.Style { dim: true }

// A screen that's smaller than this leaves out the date and the blank rows, and stacks the totals.
const roomy_columns = 64
const roomy_rows = 23

fn heading(desk: Desk, is_wide: Bool) {
  ui.row(() => {
    ui.label("The Day's Real Writing", style: bold)
    ui.spacer()
    if is_wide { ui.label(desk.report.date, style: dim) }
  })
}

fn totals(desk: Desk, is_wide: Bool) {
  (balance, lengths) = (kinds.balance(desk.report.figures), kinds.lengths(desk.report.figures))
  if is_wide {
    ui.row(gap: 2, () => {
      ui.label(balance)
      ui.spacer()
      ui.label(lengths, style: dim)
    })
  } else {
    ui.column(() => {
      ui.label(balance)
      ui.label(lengths, style: dim)
    })
  }
}

fn notices(desk: Desk) {
  for problem in desk.problems() { ui.text(problem, style: tui.Style { color: :red }) }
  if desk.report.figures.length == 0 {
    ui.text("No words yet. Save a .txt or .md file in the folder.")
  }
}

fn show_bars(desk: Desk) {
  ui.with_size((columns, rows) => {
    (is_wide, gap) = (columns >= roomy_columns, Int(rows >= roomy_rows))
    ui.column(height: :fill, gap: gap, padding: (1, 0), () => {
      heading(desk, is_wide)
      notices(desk)
      bars.show(desk.report.figures, gap)
      totals(desk, is_wide)
      strip.show(desk.report.map, is_wide)
      strip.show_recent(desk.report.map, is_wide)
    })
  })
}

fn show_summary(desk: Desk) {
  ui.column(height: :fill, padding: (1, 0), () => {
    notices(desk)
    ui.scroll_list("summary", desk.report.summary.size, at => {
      ui.text(desk.report.summary[at].text, style: desk.report.summary[at].style)
    })
  })
}

fn show_history(desk: Desk) {
  ui.column(height: :fill, padding: (1, 0), () => {
    notices(desk)
    desk.report.history.show()
  })
}

pub type Page = bars | summary | history

// This runs again after every key or timer, so it changes state only inside a handler.
pub fn show(desk: Desk, edit page: Page) {
  match page {
    :bars => {
      show_bars(desk)
      if ui.is_pressed(:char('s'), help: "summary") { page = :summary }
      if ui.is_pressed(:char('h'), help: "history") { page = :history }
    }
    :summary => {
      show_summary(desk)
      if ui.is_pressed(:char('s'), help: "back to the bars") or ui.is_pressed(:escape) {
        page = :bars
      }

      if ui.is_pressed(:char('h'), help: "history") { page = :history }
    }
    :history => {
      show_history(desk)
      if ui.is_pressed(:char('h'), help: "back to the bars") or ui.is_pressed(:escape) {
        page = :bars
      }
    }
  }

  if ui.is_pressed(:char('q'), help: "quit") { ui.quit() }
  ui.key_help()
}
