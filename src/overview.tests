import ./record { RowKind }
import ./samples { boat, gulls, january, lamp, rain, row_on, slate }

// Returns a row with four words of fresh writing.
fn wrote(day: Int, kind: RowKind = :day) -> Row { row_on(day, kind, ["1:", "1:{gulls}"]) }

fn streak(rows: [Row], today: Int) -> Size { Overview.of(rows, january(today)).streak }

test "the streak ends today or yesterday" {
  rows = [wrote(6), wrote(8), wrote(9), wrote(10)]
  expect [10, 11, 12].map(today => streak(rows, today)) == [3, 3, 0]
  expect streak([], 10) == 0
}

test "unwatched work doesn't keep a streak going" {
  expect streak([wrote(8), wrote(9, :unwatched), wrote(10)], 10) == 1
}

test "a streak counts each date once, in any order, and none that's still to come" {
  expect streak([wrote(9), wrote(31), wrote(10), wrote(8), wrote(9), wrote(11)], 10) == 3
}

test "a week runs from Monday to Sunday, and has the totals of all its work" {
  busy =
    row_on(10, :day, ["1:{rain}|{lamp}|{boat}/2:{gulls}", "1:{slate}/2:{gulls}|{boat}|{gulls}"])
  rows = [wrote(3), wrote(4, :unwatched), busy, wrote(11)]
  overview = Overview.of(rows, january(11))
  expect overview.fresh == 12
  expect overview.weeks.map(week => "{week.monday}") == ["2027-01-11", "2027-01-04", "2026-12-28"]

  week = overview.weeks[1]
  expect week.rows == [busy, rows[1]]
  expect week.totals.tally == Tally { fresh: 4, reworked_in: 1, reworked_out: 1, cut: 6, copied: 4 }
  expect week.totals.moved == 6 and week.totals.length - week.totals.morning_length == 2
}

test "rows keep their order when the clock goes back, and each part of a week has its totals" {
  rows = [wrote(8), wrote(11), wrote(9)]
  weeks = Overview.of(rows, january(9)).weeks
  expect weeks.flat_map(week => copy week.rows) == rows.reversed()
  expect weeks.map(week => week.totals.tally.fresh) == [8, 4, 8]
}
