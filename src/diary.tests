import ./ledger { Tally }
import ./record { RowKind }
import ./samples { apron, boat, book, day_after, gulls, lamp, no, yes }

const monday = time.Date { year: 2027, month: 1, day: 11 }

fn friday_after(saves: [Str]) -> Diary { Diary { today: day_after(saves), number: 0 } }

fn rows_of(diary: Diary) -> List<(RowKind, Tally, Size)> {
  Record.new()
    .including(diary.rows()).rows
    .map(row => (row.kind, row.figures.tally, row.figures.moved))
}

test "a day that ends is a row, whether the screen was open or closed" {
  written = "1:{boat}|{gulls}"
  var diary = friday_after(["1:{boat}", written])
  if each(true, false) { diary.turn(monday) } else { diary.reopen(monday, book(written)) }
  expect rows_of(diary) == [(:day, Tally { fresh: 4 }, 0)]
}

test "what changed while the screen was closed is unwatched, and today starts at 0" {
  var diary = friday_after(["1:{boat}|{lamp}/2:{gulls}", "1:{boat}/2:{gulls}"])
  diary.reopen(monday, book("1:{boat}|{apron}/2:{lamp}|{gulls}"))
  expect rows_of(diary)
    == [(:day, Tally { cut: 6 }, 0), (:unwatched, Tally { fresh: 22, copied: 6 }, 0)]
  expect diary.finished.map(row => "{row.date}") == ["2027-01-08", "2027-01-11"]
}

test "a line that's cut unwatched is a copy when it's pasted, though a like one was typed" {
  var diary = friday_after(["1:{boat}|{no}/2:{gulls}"])
  typed = "1:{boat}/2:{gulls}|{yes}"
  diary.reopen(monday, book(typed))
  diary.today.record(book("{typed}|{no}"))
  expect diary.today.figures().tally == Tally { copied: 3 }
}

test "starting over loses only what the record doesn't have" {
  record = Record.new().including(friday_after(["1:{boat}", "1:{boat}|{gulls}"]).rows())
  afresh = Diary.new(monday, book("1:{lamp}"), record)
  [kept, lost] = record.including(afresh.finished).rows else panic("there should be two")
  expect kept == record.rows[0]
  expect (lost.date, lost.kind, lost.start(), lost.end()) == (monday, :lost, 10, 6)
}
