// Adds up the rows: by week, for all time, and as a streak of days.
import time
import ./day { Figures }
import ./ledger { Tally }
import ./record { Row }

// Returns the sum of each figure. The two lengths mean nothing, but their difference is the change.
fn sum_of(rows: [Row]) -> Figures {
  tallies = rows.map(row => row.figures.tally)
  Figures {
    tally: Tally {
      fresh: tallies.sum(tally => tally.fresh),
      reworked_in: tallies.sum(tally => tally.reworked_in),
      reworked_out: tallies.sum(tally => tally.reworked_out),
      cut: tallies.sum(tally => tally.cut),
      copied: tallies.sum(tally => tally.copied),
    },
    moved: rows.sum(row => row.figures.moved),
    morning_length: rows.sum(row => row.start()),
    length: rows.sum(row => row.end()),
  }
}

spec fn has_day_row(rows: [Row], day_number: Int) -> Bool {
  any row in rows { row.kind is :day and row.date.day_number() == day_number }
}

fn streak_of(rows: [Row], today: time.Date) -> Size {
  spec now = today.day_number()
  spec end = if has_day_row(rows, now) { now } else { now - 1 }
  claim every day in end - result + 1..=end { has_day_row(rows, day) }
  claim not has_day_row(rows, end - result)

  days: Set<Int> =
    Set.of(rows.filter(row => row.kind is :day).map(row => Int(row.date.day_number())))
  last = if days.has(today.day_number()) { today.day_number() } else { today.day_number() - 1 }
  var streak = 0
  while days.has(last - streak) { streak += 1 }
  streak
}

// Rows that follow each other within a week, newest first. If the clock went back, a week may have
// other such runs, and the `totals` include those.
pub data Week { monday: time.Date, totals: Figures, rows: List<Row> }

// The newest week is the first.
pub data Overview { fresh: Size, streak: Size, weeks: List<Week> }

pub fn Overview.of(rows: [Row], today: time.Date) -> Overview {
  by_week = rows.group_by(row => row.date.monday().day_number())
  var weeks = List<Week>()
  for run in rows.reversed().chunks_by(row => row.date.monday()) {
    monday = run[0].date.monday()
    weeks.push(Week { monday, totals: sum_of(by_week[monday.day_number()]), rows: run })
  }

  Overview { fresh: sum_of(rows).tally.fresh, streak: streak_of(rows, today), weeks }
}
