import ./samples { boat, lamp, rain, slate }

// A bar separates paragraphs.
fn book_of(text: Str) -> List<Passage> { prose.paragraphs_of(text.replace("|", "\n\n")) }

// Returns the tally after the morning's book, which comes first, and then each save.
fn tally_after(saves: [Str]) -> Tally {
  var ledger = Ledger.new(book_of(saves[0]))
  for save in saves[1..] { ledger.record(book_of(save)) }
  ledger.tally()
}

test "a paragraph is fresh however often it's saved while it's typed" {
  expect tally_after([
    rain,
    "{rain}|Ma",
    "{rain}|Mara trim",
    "{rain}|Mara trimmed a",
    "{rain}|{lamp}",
  ]) == Tally { fresh: 6 }
}

test "a paragraph from today stays fresh when it's polished" {
  expect tally_after(["", rain, slate]) == Tally { fresh: 10 }
}

test "changing a paragraph back takes back the reworking" {
  expect tally_after([rain, slate]) == Tally { reworked_in: 1, reworked_out: 1 }
  expect tally_after([rain, slate, rain]) == Tally {}
  expect tally_after(["No.|No.", "No.|No, never.", "No.|No."]) == Tally {}
}

test "the morning's work still shows once it's cut" {
  expect tally_after([rain, "{rain}|{lamp}", ""]) == Tally { fresh: 6, cut: 16 }
}

test "restoring a paragraph cancels its cut, whatever was written in between" {
  expect tally_after(["{rain}|{lamp}", lamp, "{lamp}|{boat}", "{lamp}|{boat}|{rain}"])
    == Tally { fresh: 6 }
  expect tally_after(["", rain, "", boat, "{rain}|{boat}"]) == Tally { fresh: 16 }
}

test "a paragraph that comes back changed is reworked, and no longer cut" {
  expect tally_after([rain, "", slate]) == Tally { reworked_in: 1, reworked_out: 1 }
}

test "restoring a paragraph beside its replacement cancels the cut" {
  other = "The rain had stopped by the time that she woke."
  expect tally_after([rain, "", "The rain", other, "{other}|{rain}"]) == Tally { fresh: 10 }
}

test "a paragraph that's pasted before it's deleted is a copy until then" {
  expect tally_after([rain, "{rain}|{rain}"]) == Tally { copied: 10 }
  expect tally_after([rain, "{rain}|{rain}", rain]) == Tally {}
  expect tally_after([rain, "{rain}|{slate}", slate]) == Tally { reworked_in: 1, reworked_out: 1 }
}

test "joining paragraphs isn't a cut, in one save or two" {
  expect tally_after(["{rain}|{lamp}", "{rain} {lamp}"]) == Tally {}
  expect tally_after(["{rain}|{lamp}", rain, "{rain} {lamp}"]) == Tally {}
}

fn jumble(choices: [u8]) -> List<Passage> {
  pieces: [Str] = [rain, slate, lamp, boat, "No.", "the", "Mara", "|", "|", "|"]
  book_of(choices.map(choice => pieces[choice % pieces.size]).join(" "))
}

test "after any day, the counts balance and a cut can be undone" (saves: List<List<u8>>, at: u8) {
  morning = book_of("{rain}|{lamp}|No.|No.")
  var ledger = Ledger.new(morning)
  for save in saves.first_items(8) {
    book = jumble(save.first_items(30))
    ledger.record(book)
    tally = ledger.tally()
    expect tally.gained() - tally.lost() == word_count(book) - word_count(morning)

    ledger.record(book.first_items(at % 4))
    ledger.record(book.reversed())
    expect ledger.tally() == tally
  }
}
