// Tests of whole days on which a chapter is backed up inside the book.
import ./day { Day, Figures }
import ./ledger { Tally }
import ./samples { day_after, ferry, storm, stove, trimmed, unlit }

// Returns a book with these two files, in the order of their names.
fn with_backup(original: Str, name: Str, backup: Str) -> Text {
  if name == "0" { "0:{backup}/1:{original}" } else { "1:{original}/{name}:{backup}" }
}

test "editing a chapter that's been backed up counts as it does without the backup" {
  name = each("old", "0", "1 copy")
  (start, end, tally, words) = each(
    ("{storm}|{ferry}", "{storm}|{trimmed}", Tally { cut: 13 }, 29),
    ("{storm}|{unlit}", "{storm}|{stove}", Tally { reworked_in: 1, reworked_out: 1 }, 12),
  )

  saves: [Str] = ["1:{start}", with_backup(start, name, start), with_backup(end, name, start)]
  figures = Figures { tally, moved: 0, morning_length: words, length: words - tally.cut }
  expect day_after(saves).figures() == Figures {
    ..figures,
    tally: Tally { ..tally, copied: words },
    length: figures.length + words,
  }

  expect day_after(saves + ["1:{end}"]).figures() == figures
}
