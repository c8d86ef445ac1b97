import ./day { Day }
import ./ledger { Tally }
import ./prose { Passage }
import ./samples { apron, book, day_after, ferry, gulls, storm, trimmed }

type Source = notes | yesterday | morning | today

// Returns the second chapter, which has the paragraph if that's copied from the book.
fn Source.chapter(self, paragraph: Str) -> Text {
  "2:{gulls}|{if self is :morning | :today { paragraph } else { "" }}"
}

// Returns a day that has the paragraph to paste, and whose first chapter is `text`.
fn Source.day(self, paragraph: Str, text: Str) -> Day {
  (without, holding) = ("1:{text}/2:{gulls}", "1:{text}/2:{gulls}|{paragraph}")
  var today = match self {
    :notes => day_after([without])
    :yesterday => day_after([holding, without])
    :morning => day_after([holding])
    :today => day_after([without, holding])
  }

  if self is :notes { _ = today.see_notes([Passage.of(paragraph)]) }
  if self is :yesterday { today.next(today.date) } else { today }
}

test "joining or splitting a saved paste changes no bar, and trimming it is a cut" {
  source = each(Source.all)
  (above, end, cut) = each(
    (apron, "{apron} {ferry}", 0),
    (storm, "{storm}|{ferry.replace("late. ", "late.|").replace("spoke. ", "spoke.|")}", 0),
    (storm, "{storm}|{trimmed}", 13),
  )

  var today = source.day(ferry, above)
  for text in ["{above}|{ferry}", end] { today.record(book("1:{text}/{source.chapter(ferry)}")) }
  fresh = if source is :today { 23 } else { 0 }
  expect today.figures().tally == Tally { fresh, cut, copied: 23 } and today.figures().moved == 0
}
