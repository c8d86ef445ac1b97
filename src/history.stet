// The page that lists the earlier days, week by week.
import zone
import extra/term_ui as ui
import extra/tui { Run, Style }
import ./bars
import ./day { Figures }
import ./kinds { Kind, signed }
import ./overview { Overview, Week }
import ./record { Row }
import ./summary

const bold = Style { bold: true }
const dim = Style { dim: true }

// A narrow window keeps the columns of the lowest rank.
table Column | title: Str  | kind: Kind? | rank: Int {
  fresh      | "Fresh"     | :fresh      | 0
  reworked   | "Reworking" | :reworked   | 3
  cut        | "Cuts"      | :cut        | 2
  moved      | "Moves"     | :moved      | 4
  copied     | "Copies"    | :copied     | 5
  change     | "Change"    | none        | 1
}

fn Column.cell(self, figures: Figures, has_bars: Bool) -> Text {
  kind = @kind else return signed(figures.length - figures.morning_length)
  if has_bars { kind.figure(figures) } else { "" }
}

// These fit "Week of 27 September", or a date and "unwatched", and then a date alone.
const label_width = 20
const short_label_width = 10

// It has a cell for each column. A heading has no bar, and so no `fresh`.
data Line { label: Text, short_label: Text, cells: List<Text>, fresh: Size? = none }

fn Line.of_week(week: Week) -> Line {
  monday = week.monday.start_of_day()
  Line {
    label: zone.format("Week of %-d %B", monday),
    short_label: zone.format("Wk %-d %b", monday),
    cells: Column.all.map(column => column.cell(week.totals, true)),
  }
}

fn Line.of_row(row: Row) -> Line {
  Line {
    label: "{row.date} {row.kind}",
    short_label: "{row.date}",
    cells: Column.all.map(column => column.cell(row.figures, row.kind is not :lost)),
    fresh: row.figures.tally.fresh,
  }
}

fn Line.of_titles() -> Line {
  Line { label: "", short_label: "", cells: Column.all.map(column => copy column.title) }
}

// `widths` has one for each column, and 0 for one that's left out.
data Layout { is_short: Bool = false, has_commas: Bool, widths: List<Size> }

fn Layout.cell(self, line: Line, column: Column) -> Text {
  cell = line.cells[Int(column)]
  if @has_commas { cell } else { cell.replace(",", "") }
}

fn Layout.of(lines: [Line], has_commas: Bool) -> Layout {
  bare = Layout { has_commas, widths: [] }
  widths: List<Size> = Column.all.map(column => {
    lines.map(line => bare.cell(line, column).char_count()).max() else 0
  })

  Layout { has_commas, widths }
}

fn Layout.label_width(self) -> Size {
  if @is_short { short_label_width } else { label_width }
}

// Returns the width of a line without its bar.
fn Layout.width(self) -> Size {
  @label_width() + @widths.sum() + @widths.count(width => width > 0)
}

fn Layout.runs(self, line: Line) -> List<Run> {
  is_heading = line.fresh is none
  label = if @is_short { line.short_label } else { line.label }
  var runs: List<Run> = [
    Run { text: label.pad_end(@label_width()), style: Style { bold: is_heading } },
  ]
  for column in Column.all.filter(column => @widths[Int(column)] > 0) {
    cell = @cell(line, column)
    color = column.kind?.style() else Style {}
    style = if cell == "0" { dim } else { Style { ..color, bold: is_heading } }
    runs.push(Run { text: cell.pad_start(@widths[Int(column)] + 1), style })
  }

  runs
}

// The page's text. `scale` is how many fresh words fill a bar.
pub type Sheet { totals: List<Text>, lines: List<Line>, scale: Int, roomy: Layout, tight: Layout }

pub fn Sheet.of(overview: Overview) -> Sheet {
  lines = overview.weeks.flat_map(week => [Line.of_week(week)] + week.rows.map(Line.of_row))
  titled = [Line.of_titles()] + lines
  Sheet {
    totals: [
      "Total fresh writing: {summary.count(overview.fresh)}",
      "Streak: {overview.streak.with_noun("day", "days")}",
    ],
    scale: bars.full_scale(lines.filter_map(line => line.fresh).max() else 0),
    roomy: Layout.of(titled, true),
    tight: Layout.of(titled, false),
    lines,
  }
}

const min_bar_width = 6

// Gives up the commas, then the columns in turn, and at last the kind, until a line fits.
fn Sheet.layout(self, width: Int) -> Layout {
  if @roomy.width() + min_bar_width < width { return @roomy }
  var layout = copy @tight
  for column in Column.all.sorted_by(column => -column.rank) {
    if layout.width() > width and column is not :fresh { layout.widths[Int(column)] = 0 }
  }

  Layout { ..layout, is_short: layout.width() > width }
}

fn Sheet.show_lines(self, width: Int) {
  layout = @layout(width)
  bar_width = max(width - layout.width() - 1, 0)
  ui.styled_text(layout.runs(Line.of_titles()), wraps: false)
  ui.scroll_list("history", @lines.size, at => {
    line = @lines[at]
    bar = bars.bar(line.fresh else 0, @scale, bar_width)
    var runs = layout.runs(line)
    if not bar.is_empty() { runs.push(Run { text: " {bar}", style: Kind.fresh.style() }) }
    ui.styled_text(runs, wraps: false)
  })
}

pub fn Sheet.show(self) {
  ui.label("History", style: bold)
  if @lines.is_empty() {
    ui.text("There are no days yet.")
    ui.spacer()
    return
  }

  for total in @totals { ui.text(total) }

  // The last column is for the scroll bar.
  ui.with_size((columns, _) => ui.column(height: :fill, () => @show_lines(columns - 1)))
}
