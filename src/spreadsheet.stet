// The rows as comma-separated values, for --history.
import io
import ./journal { Found, Journal }
import ./record { Record, Row }

const heading = "date,kind,fresh,reworked_in,reworked_out,cuts,moves,copies,start,end"

fn line_of(row: Row) -> Text {
  (tally, moved) = (row.figures.tally, row.figures.moved)
  bars = [tally.fresh, tally.reworked_in, tally.reworked_out, tally.cut, moved, tally.copied]
  cells = bars.map(words => if row.kind is :lost { "" } else { "{words}" })
  "{row.date},{row.kind},{cells.join(",")},{row.start()},{row.end()}"
}

// Returns what a file holds if that can be trusted, and otherwise says why not.
fn trusted<T>(name: Str, edit problems: List<Text>, load: fn() -> Found<T> fails io.Error) -> T? {
  found = load() catch e {
    problems.push("can't read {e.unquoted()}")
    return none
  }

  if found is :damaged { problems.push("{name} is damaged, so rows may be missing") }
  :intact(value) = take found else return none
  value
}

// `problems` says why rows may be missing from the `text`.
pub data Spreadsheet { text: Text, problems: List<Text> }

pub fn Spreadsheet.of(manuscript: Path) -> Spreadsheet {
  claim never uses files except [files.read]

  if (io.stat(manuscript) else fail io.error(manuscript, :missing)).kind is not :folder {
    fail io.error(manuscript, :not_folder)
  }

  // An open screen may be moving rows from the day to the record. In this order none is missed.
  journal = Journal.of(manuscript)
  var problems = List<Text>()
  diary = trusted("the saved day", edit problems, () => journal.load())
  record = trusted("the record", edit problems, () => journal.load_record()) else Record.new()
  rows = record.including(diary?.rows() else []).rows
  Spreadsheet { text: heading + rows.map(row => "\n{line_of(row)}").join(""), problems }
}
