import ./day { Day }
import ./ledger { Tally }
import ./prose { Passage }
import ./samples { apron, book, day_after, ferry, gulls, home, lamp, no, storm, trimmed, yes }

type Source = notes | yesterday | morning | today

// Returns the second chapter, which has the paragraph if that's copied from the book.
fn Source.chapter(self, paragraph: Str) -> Text {
  "2:{gulls}|{if self is :morning | :today { paragraph } else { "" }}"
}

// Returns a day that has the paragraph to paste, and whose first chapter is `text`.
fn Source.day(self, paragraph: Str, text: Str) -> Day {
  (without, holding) = ("1:{text}/2:{gulls}", "1:{text}/2:{gulls}|{paragraph}")
  var today = match self {
    :notes => day_after([without])
    :yesterday => day_after([holding, without])
    :morning => day_after([holding])
    :today => day_after([without, holding])
  }

  if self is :notes { _ = today.see_notes([Passage.of(paragraph)]) }
  if self is :yesterday { today.next(today.date) } else { today }
}

test "joining or splitting a saved paste changes no bar, and trimming it is a cut" {
  source = each(Source.all)
  (above, end, cut) = each(
    (apron, "{apron} {ferry}", 0),
    (storm, "{storm}|{ferry.replace("late. ", "late.|").replace("spoke. ", "spoke.|")}", 0),
    (storm, "{storm}|{trimmed}", 13),
  )

  var today = source.day(ferry, above)
  for text in ["{above}|{ferry}", end] { today.record(book("1:{text}/{source.chapter(ferry)}")) }
  fresh = if source is :today { 23 } else { 0 }
  expect today.figures().tally == Tally { fresh, cut, copied: 23 } and today.figures().moved == 0
}

const pastes: List<Text> = [
  ferry,
  apron,
  "He ran. Why? Nobody knew.",
  "She thought he might come . . . “But I only meant to—” Où est le bateau ? Rain.",
  "{no} {yes} {no}",
  "{no} {home} {yes}",
  "It stopped.",
]

// A sentence with its marks, and whether a paragraph begins with it.
data Line { text: Text, is_first: Bool }

fn lines_of(paragraph: Str) -> List<Line> {
  var marked = paragraph.replace(". . .", "%")
  for stop in [".", "?", "%", "—”"] { marked = marked.replace("{stop} ", "{stop}|") }
  texts = marked.replace("%", ". . .").split('|').map(text => copy text)
  List.filled_by(texts.size, at => Line { text: texts[at], is_first: at == 0 })
}

type Reshaping = join_or_split(at: u8) | delete(at: u8)

// The paste may have had a word changed first, and its neighbor may have been typed today.
fn expect_only_cuts(
  source: Source,
  paste: Str,
  is_reworded: Bool,
  has_new_neighbor: Bool,
  saves: [List<Reshaping>],
) {
  var today = source.day(paste, "{storm}|{if has_new_neighbor { "" } else { lamp }}")
  wording = if is_reworded {
    paste.replace("gulls", "boats").replace("apron", "shawl")
  } else {
    paste
  }

  for middle in ["", paste, wording] {
    today.record(book("1:{storm}|{middle}|{lamp}/{source.chapter(paste)}"))
  }

  expected = today.figures()
  var lines = lines_of(storm) + lines_of(wording) + lines_of(lamp)
  for step, reshapings in saves {
    for reshaping in reshapings {
      match reshaping {
        :join_or_split(at) => {
          edit line = lines[1 + at % (lines.size - 1)]
          line.is_first = not line.is_first
        }
        :delete(at) => if lines.size > 3 {
          place = 1 + at % (lines.size - 2)
          line = lines.remove(place)
          lines[place].is_first = lines[place].is_first or line.is_first
        }
      }
    }

    text = lines.map(line => "{if line.is_first { "|" } else { " " }}{line.text}").join("")
    today.record(book("1:{text}/{source.chapter(paste)}"))
    (before, after) = (expected.tally, today.figures().tally)
    expect after.fresh == before.fresh

    // A reworded sentence may be deleted, and a piece that equals another is a copy by itself.
    if wording == paste and paste.count(no) < 2 {
      expect after == Tally { ..before, cut: expected.length - today.figures().length }
    }

    // Over several saves, the pieces of any paragraph may be taken for each other.
    if step == 0 and reshapings.size == 1 { expect today.figures().moved == 0 }
  }
}

test "however a saved paste is joined, split and trimmed, only what's deleted counts" (
  source: Source,
  which: u8,
  is_reworded: Bool,
  has_new_neighbor: Bool,
  pairs: [[Reshaping; 2]; 5],
  is_hurried: Bool,
) {
  saves = pairs.map(pair => copy pair.first_items(1 + Int(is_hurried)))
  expect_only_cuts(source, pastes[which % pastes.size], is_reworded, has_new_neighbor, saves)
}
