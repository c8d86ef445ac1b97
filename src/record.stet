// The record of earlier days: a row for each, with its figures and none of the writer's text.
import bytes { Bytes }
import time
import ./day { Day, Figures }
import ./ledger { Tally }

pub type RowKind = day | unwatched | lost

fn has_no_bars(figures: Figures) -> Bool { figures.tally == Tally {} and figures.moved == 0 }

// Days are numbered in the order in which they're counted, since a date can come round twice.
pub type Row {
  pub readonly number: Size,
  pub readonly date: time.Date,
  pub readonly kind: RowKind,
  pub readonly figures: Figures,
}
  claim if @kind is :lost { has_no_bars(@figures) } else { is_balanced(@figures) }

pub Row is Bytes

fn is_balanced(figures: Figures) -> Bool {
  Tally { fresh, reworked_in, reworked_out, cut, copied } = figures.tally
  figures.morning_length + fresh + reworked_in + copied == figures.length + reworked_out + cut
}

pub fn Row.of(day: Day, number: Size, kind: RowKind) -> Row {
  proved require kind is not :lost
  claim result.number == number and result.date == day.date and result.kind == kind
  claim result.figures == day.figures()

  Row { number, date: day.date, kind, figures: day.figures() }
}

pub fn Row.start(self) -> Size { @figures.morning_length }
pub fn Row.end(self) -> Size { @figures.length }

pub fn Row.is_blank(self) -> Bool {
  spec tally = @figures.tally
  spec words = tally.fresh + tally.reworked_in + tally.reworked_out + tally.cut + tally.copied
  claim result == (words + @figures.moved == 0 and @figures.morning_length == @figures.length)

  has_no_bars(@figures) and @start() == @end()
}

// Every day whose number is below `next` is finished, though a blank one has no row.
pub type Record { pub readonly rows: List<Row>, pub readonly next: Size }
  claim every at in 1..@rows.size { @rows[at].start() == @rows[at - 1].end() }
  claim every row in @rows { not row.is_blank() }
  claim if @rows.size > 0 { @rows[0].kind is not :lost }

  // No day has two rows. A lost row has the number of the day on which it was found.
  claim every row in @rows { row.number < @next }
  claim every at in 1..@rows.size {
    @rows[at - 1].number < @rows[at].number
      or (@rows[at - 1].number == @rows[at].number
        and @rows[at - 1].kind is :lost
        and @rows[at].kind is not :lost)
  }

pub Record is Bytes { is_saved = true }

pub fn Record.new() -> Record { Record { rows: [], next: 0 } }

// Says that it begins with all of the `earlier` record's rows, just as they were.
pub spec fn Record.keeps(self, earlier: Record) -> Bool {
  @next >= earlier.next
    and @rows.size >= earlier.rows.size
    and every at in 0..earlier.rows.size { @rows[at] == earlier.rows[at] }
}

pub spec fn Record.ends_at(self, length: Int) -> Bool {
  @rows.size == 0 or @rows[@rows.size - 1].end() == length
}

// Takes in a day, unless it's in already. If it doesn't start where the last row ended, the days
// in between were lost.
fn Record.add(edit self, row: Row) {
  require row.kind is not :lost
  claim @keeps(old self) and row.number < @next
  claim if row.number < old @next { self == old self }
  claim if row.number >= old @next {
    @next == row.number + 1
      and if (old self).ends_at(row.start()) {
        @rows == if row.is_blank() { old @rows } else { old @rows + [row] }
      } else {
        gap = @rows[(old @rows).size]
        gap.kind is :lost
          and gap.date == row.date
          and gap.end() == row.start()
          and @rows == if row.is_blank() { old @rows + [gap] } else { old @rows + [gap, row] }
      }
  }

  if row.number < @next { return }
  if @rows.last()?.end() is some(end) and end != row.start() {
    figures = Figures { tally: Tally {}, moved: 0, morning_length: end, length: row.start() }
    @rows.push(Row { ..row, kind: :lost, figures })
  }

  if not row.is_blank() { @rows.push(row) }
  @next = row.number + 1
}

spec fn Record.is_due(self, days: [Row], at: Int) -> Bool {
  0 <= at < days.size
    and days[at].number >= @next
    and every earlier in days[..at] { earlier.number < days[at].number }
}

// Returns the record with those of these days that it doesn't have yet.
pub fn Record.including(self, days: [Row]) -> Record {
  claim result.keeps(self)

  // Offering the same days again changes nothing.
  claim every row in days { row.number < result.next }
  claim if every row in days { row.number < @next } { result == self }

  // No day that's offered in its turn is missed, and none is made up.
  claim every at in 0..days.size {
    if @is_due(days, at) and not days[at].is_blank() { result.rows.has(days[at]) }
  }

  claim every row in result.rows { @rows.has(row) or days.has(row) or row.kind is :lost }

  var longer = copy self
  for done, row in days {
    invariant longer == self or any earlier in days[..done] {
      earlier.number >= @next and longer.next == earlier.number + 1
    }

    longer.add(row)
  }

  longer
}
