// Tests of whole days among lines that are equal or much alike.
import ./ledger { Tally }
import ./samples { boat, day_after, gulls, he_left, home, lamp, no, rain, whisper, yes }

// Returns the tally and the Moves bar after the morning's book, and then each save.
fn bars(saves: [Text]) -> (Tally, Size) {
  figures = day_after(saves.map(save => save[..])).figures()
  (figures.tally, figures.moved)
}

test "new dialogue is fresh, before or after a line like it is changed" {
  (start, end) = ("1:{boat}|{no}/2:{gulls}", "1:{boat}|{whisper}/2:{gulls}|{yes}|{home}")
  expected = (Tally { fresh: 7, reworked_in: 1, reworked_out: 1 }, 0)
  edited = "1:{boat}|{whisper}/2:{gulls}"
  expect bars([start, edited, "{edited}|{yes}", end]) == expected
  expect bars([start, "{start}|{yes}", "{start}|{yes}|{home}", end]) == expected
  expect bars([start, end]) == expected
}
