import ./ledger
import ./samples {
  boat, book, day_after, gulls, harbour, lamp, not_back, out_late, pub_line, rain, slate,
}

fn busy_day() -> Diary {
  var today = day_after([
    "1:{rain}|{lamp}/2:{boat}",
    "1:{slate}/2:{boat}|{gulls}",
    "1:{rain}|{boat}/2:{boat}",
    "1:{boat}/2:{boat}|{slate}",
  ])

  _ = today.see_notes([Passage.of(harbour), Passage.of(out_late)])
  today.record(book("1:{boat}|{harbour}/2:{boat}|{slate}"))
  Diary { today, number: 1, finished: [Row.of(today, 0, :unwatched)] }
}

test "a day reads back as it was" { expect decode(encode(busy_day())) == busy_day() }

test "a cut can be restored in a day that was saved without its memory" {
  before = day_after(["1:{out_late}|{lamp}", "1:{not_back}|{lamp}", "1:{lamp}"])
  (morning, drafts) = (before.ledger.morning, before.ledger.drafts)
  body = bytes.encode(Entry { date: before.date, morning, drafts, trail: before.trail })
  var today =
    decode(concat([fnv.hash_64(body).le_bytes(), body]))?.today else panic("it didn't open")
  expect today.figures() == before.figures()
  today.record(book("1:{out_late}|{lamp}"))
  expect today.figures().tally == ledger.Tally {}
}

test "a day from before the record is its first row, with the figures that it had then" {
  before = day_after(["1:{boat}", "1:{boat}|{harbour}|{pub_line}"])
  (morning, drafts, memory) = (before.ledger.morning, before.ledger.drafts, before.ledger.memory)
  entry = Entry { date: before.date, morning, drafts, trail: before.trail, memory }
  diary = decode(sealed(bytes.encode(entry))) else panic("it didn't open")
  expect Record.new().including(diary.rows()).rows.map(row => row.figures.tally)
    == [ledger.Tally { fresh: 8, copied: 8 }]
  expect decode(encode(diary)) == diary
}

test "a day that was counted with fewer stops keeps its figures until there's more typing" {
  line = each("She thought he might come . . .", "“But I only meant to—”", "„Wo ist das Boot?“")
  before = day_after(["1:{line}", "1:{line} {lamp}"])
  (morning, drafts) = (before.ledger.morning, before.ledger.drafts)
  memory = older_days.first_release_memory(before.trail.tracks)
  entry = Entry { date: before.date, morning, drafts, trail: before.trail, memory, number: 1 }
  var today = decode(sealed(bytes.encode(entry)))?.today else panic("it didn't open")
  today.record(book("1:{line} {lamp}"))
  expect today.figures().tally == ledger.Tally { reworked_in: 6 }
  today.record(book("1:{line} {lamp}|{gulls}"))
  expect today.figures().tally == ledger.Tally { fresh: 10 }
}

test "damage is noticed" (place: u16, change: u8) {
  var saved = encode(busy_day())
  at = place % saved.size
  expect decode(saved[..at]) is none
  saved[at] ^= change
  expect (decode(saved) is none) == (change != 0)
}

test "damage to the record is noticed" (place: u16, change: u8) {
  record = Record.new().including(busy_day().rows())
  var saved = encode_record(record)
  at = place % saved.size
  expect decode_record(saved[..at]) is none
  saved[at] ^= change
  expect decode_record(saved) == if change == 0 { record } else { none }
}
