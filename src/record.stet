// The record of earlier days: a row for each, with its figures and none of the writer's text.
import bytes { Bytes }
import time
import ./day { Day, Figures }
import ./ledger { Tally }

pub type RowKind = day | unwatched | lost

fn has_no_bars(figures: Figures) -> Bool { figures.tally == Tally {} and figures.moved == 0 }

// Days are numbered in the order in which they're counted, since a date can come round twice.
pub type Row {
  pub readonly number: Size,
  pub readonly date: time.Date,
  pub readonly kind: RowKind,
  pub readonly figures: Figures,
}
  claim if @kind is :lost { has_no_bars(@figures) } else { is_balanced(@figures) }

pub Row is Bytes

fn is_balanced(figures: Figures) -> Bool {
  Tally { fresh, reworked_in, reworked_out, cut, copied } = figures.tally
  figures.morning_length + fresh + reworked_in + copied == figures.length + reworked_out + cut
}

pub fn Row.of(day: Day, number: Size, kind: RowKind) -> Row {
  proved require kind is not :lost
  claim result.number == number and result.date == day.date and result.kind == kind
  claim result.figures == day.figures()

  Row { number, date: day.date, kind, figures: day.figures() }
}

pub fn Row.start(self) -> Size { @figures.morning_length }
pub fn Row.end(self) -> Size { @figures.length }
pub fn Row.is_blank(self) -> Bool { has_no_bars(@figures) and @start() == @end() }

// Every day whose number is below `next` is finished, though a blank one has no row.
pub type Record { pub readonly rows: List<Row>, pub readonly next: Size }
  claim every at in 1..@rows.size { @rows[at].start() == @rows[at - 1].end() }
  claim every row in @rows { not row.is_blank() }
  claim if @rows.size > 0 { @rows[0].kind is not :lost }

pub Record is Bytes { is_saved = true }

pub fn Record.new() -> Record { Record { rows: [], next: 0 } }

// Says that it begins with all of the `earlier` record's rows, just as they were.
pub spec fn Record.keeps(self, earlier: Record) -> Bool {
  @next >= earlier.next
    and @rows.size >= earlier.rows.size
    and every at in 0..earlier.rows.size { @rows[at] == earlier.rows[at] }
}

// Takes in a day, unless it's in already. If it doesn't start where the last row ended, the days
// in between were lost.
fn Record.add(edit self, row: Row) {
  claim @keeps(old self)

  if row.number < @next or row.kind is :lost { return }
  if @rows.last()?.end() is some(end) and end != row.start() {
    figures = Figures { tally: Tally {}, moved: 0, morning_length: end, length: row.start() }
    @rows.push(Row { ..row, kind: :lost, figures })
  }

  if not row.is_blank() { @rows.push(row) }
  @next = row.number + 1
}

// Returns the record with those of these days that it doesn't have yet.
pub fn Record.including(self, days: [Row]) -> Record {
  claim result.keeps(self)

  var longer = copy self
  for row in days { longer.add(row) }
  longer
}
