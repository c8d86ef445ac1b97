import ./samples { boat, day_after, gulls, lamp, rain, slate }

fn busy_day() -> Day {
  day_after([
    "1:{rain}|{lamp}/2:{boat}",
    "1:{slate}/2:{boat}|{gulls}",
    "1:{rain}|{boat}/2:{boat}",
    "1:{boat}/2:{boat}|{slate}",
  ])
}

test "a day reads back as it was" { expect decode(encode(busy_day())) == busy_day() }

test "damage is noticed" (place: u16, change: u8) {
  var saved = encode(busy_day())
  at = place % saved.size
  expect decode(saved[..at]) is none
  saved[at] ^= change
  expect (decode(saved) is none) == (change != 0)
}
