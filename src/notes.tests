import ./day { Day }
import ./ledger { Tally }
import ./samples {
  apron, boat, book, day_after, gulls, lamp, not_back, out_late, paragraphs_in, play, rain, shawl,
  slate, tally_after,
}

fn jot(edit today: Day, notes: Str) { _ = today.see_notes(paragraphs_in(notes)) }

test "a paragraph from the notes is a copy, and the typing beside it is fresh" {
  expect tally_after(["1:{boat}", "1:{boat}|{apron}|{gulls}"], notes: "{apron}|{lamp}")
    == Tally { fresh: 4, copied: 22 }
}

test "a copy from the notes can be reworked, split, moved or deleted" {
  (last, tally) = each(
    ("1:{boat}|{shawl}/2:{gulls}", Tally { reworked_in: 1, reworked_out: 1, copied: 22 }),
    ("1:{boat}|{apron} {lamp}/2:{gulls}", Tally { fresh: 6, copied: 22 }),
    ("1:{boat}|{apron.replace(". ", ".|")}/2:{gulls}", Tally { copied: 22 }),
    ("1:{boat}/2:{gulls}|{apron}", Tally { copied: 22 }),
    ("1:{boat}/2:{gulls}", Tally {}),
  )
  expect tally_after(["1:{boat}/2:{gulls}", "1:{boat}|{apron}/2:{gulls}", last], notes: apron)
    == tally
}

test "what's only like the notes is fresh, even once they're pasted too" {
  saves: [Str] = ["1:{boat}/2:{gulls}", "1:{boat}|{shawl}/2:{gulls}"]
  expect tally_after(saves, notes: apron) == Tally { fresh: 22 }
  expect tally_after(saves + ["1:{boat}|{shawl}/2:{gulls}|{apron}|{lamp}"], notes: apron)
    == Tally { fresh: 28, copied: 22 }
}

test "an edit is counted as usual, though the notes have its wording" {
  expect tally_after(["1:{apron}", "1:{shawl}"], notes: shawl)
    == Tally { reworked_in: 1, reworked_out: 1 }
  begun = apron.cut('.').0
  saves: [Str] = ["1:{boat}", "1:{boat}|{begun}", "1:{boat}|{apron}", "1:{boat}|{shawl}"]
  expect tally_after(saves[..each(3, 4)], notes: apron) == Tally { fresh: 22 }
}

test "today's paragraph stays fresh when it's reworded or split to match the notes" {
  (notes, last) =
    each((shawl, shawl), ("Years later she could not have said why.", apron.replace(". ", ".|")))
  expect tally_after(["1:{boat}", "1:{boat}|{apron}", "1:{boat}|{last}"], notes)
    == Tally { fresh: 22 }
}

test "most of a long paragraph that arrives at once was pasted, even over its first words" {
  expect tally_after(
    ["1:{boat}", "1:{boat}|Mara carried the knocker home", "1:{boat}|{apron}"],
    notes: apron,
  ) == Tally { fresh: 5, cut: 5, copied: 22 }
}

test "a wording that was kept in the notes still cancels a cut" {
  saves: [Str] = ["1:{boat}|{out_late}", "1:{boat}|{not_back}", "1:{boat}"]
  (kept, tally) =
    each((out_late, Tally {}), (not_back, Tally { reworked_in: 14, reworked_out: 15 }))
  expect tally_after(saves + ["1:{boat}|{kept}"], notes: kept) == tally
}

test "so does one of a paragraph that was typed today" {
  var today = day_after(["1:{boat}", "1:{boat}|{out_late}"])
  jot(edit today, out_late)
  today = play(today, ["1:{boat}|{not_back}", "1:{boat}", "1:{boat}|{out_late}"])
  expect today.figures().tally == Tally { fresh: 28 }
}

test "an earlier wording that comes from the notes to stand beside the later one is a copy" {
  saves: [Str] = ["1:{out_late}/2:{boat}", "1:{not_back}/2:{boat}"]
  expect tally_after(saves + ["1:{not_back}/2:{boat}|{out_late}"], notes: out_late)
    == Tally { reworked_in: 14, reworked_out: 15, copied: 28 }
}

test "so is one whose later wording was only a second copy, since deleted" {
  var today = day_after(["1:{apron}|{gulls}|No./2:{boat}"])
  jot(edit today, out_late)
  last = "{gulls}|No.|{apron}"
  for save in ["{apron}|{shawl}", out_late, "{apron}|{apron}", last] {
    today.record(book("1:{save}/2:{boat}"))
  }

  expect today.figures().tally == Tally {}
  jot(edit today, shawl)
  today.record(book("1:{last}/2:{boat}|{shawl}"))
  expect today.figures().tally == Tally { copied: 22 }
}

test "pasting from the notes adds no writing, after any saves" (saves: List<List<u8>>, choice: u8) {
  texts: [Str] = [apron, shawl, out_late, not_back, rain, gulls, "No.", "{gulls} {rain}"]
  var today = day_after(["1:{apron}|{gulls}|No./2:{boat}"]), chapter = "{apron}|{gulls}|No."
  for save in saves.first_items(6) {
    if save.first() is some(noted) { jot(edit today, texts[noted % 8]) }
    chapter = save.last_items(4).map(at => texts[at % 8]).join("|")
    today.record(book("1:{chapter}/2:{boat}"))
  }

  // Restoring an earlier wording is another matter, since that undoes the later changes.
  pasted = Passage.of(texts[choice % 8])
  if today.ledger.memory.lineage.replaced_forms().has(form_of(pasted))
      and not today.ledger.cut_paragraphs().is_empty() {
    return
  }

  before = today.figures()
  jot(edit today, pasted.text)
  expect today.figures() == before
  today.record(book("1:{chapter}/2:{boat}|{pasted.text}"))
  after = today.figures().tally
  expect after.fresh <= before.tally.fresh and after.reworked_in <= before.tally.reworked_in
  expect after.reworked_out <= before.tally.reworked_out
}

fn turn(edit today: Day, is_open: Bool, text: Str) {
  today = if is_open {
    today.next(today.date)
  } else {
    today.next_after_break(today.date, book(text)).1
  }
}

test "a paragraph that has left the notes is remembered until a day's work has passed" {
  var today = day_after(["1:{boat}", "1:{boat}|{gulls}"]), text = "1:{boat}|{gulls}"
  jot(edit today, apron)
  is_open = each(true, false)
  for _ in 0..each(1, 3) { turn(edit today, is_open, text) }
  has_worked = each(false, true)
  if has_worked {
    text += "|{lamp}"
    today.record(book(text))
    turn(edit today, is_open, text)
  }

  today.record(book("{text}|{apron}"))
  expect today.figures().tally
    == if has_worked { Tally { fresh: 22 } } else { Tally { copied: 22 } }
}

test "one that was pasted from the notes and cut again is passed on" {
  var today = day_after(["1:{boat}"])
  jot(edit today, apron)
  turn(edit today, true, "1:{boat}")
  today = play(today, ["1:{boat}|{apron}", "1:{boat}"])
  turn(edit today, each(true, false), "1:{boat}")
  today.record(book("1:{apron}|{boat}"))
  expect today.figures().tally == Tally { copied: 22 }
}

test "a move that's saved with typing counts as the typing alone, after a paste from the notes" {
  saves: [Str] = ["1:{boat}|{rain}/2:{gulls}", "1:{boat}|{rain}/2:{gulls}|{apron}"]
  typed =
    each(shawl, "{apron}|{lamp}", "{apron} {lamp}", apron.replace(". ", ".|"), "{shawl}|{out_late}")
  notes = "{apron}|{out_late}"
  expect tally_after(saves + ["1:{rain}/2:{gulls}|{typed}|{boat}"], notes)
    == tally_after(saves + ["1:{boat}|{rain}/2:{gulls}|{typed}"], notes)
}

test "the morning's wording cancels its cut, though its last scrap was taken for another's start" {
  scraps = [out_late, "H", "H Then came more.", "H T", "T"].map(text => "1:{text}/2:{rain}")
  saves = scraps + ["1:/2:{slate}", "1:{out_late}/2:{slate}"]
  expect tally_after(saves.map(save => save[..]), notes: out_late)
    == Tally { reworked_in: 1, reworked_out: 1 }
}
