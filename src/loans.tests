import ./day { Day }
import ./ledger { Tally }
import ./samples { apron, day_after, ferry, gulls, home, lamp, no, play, storm, trimmed, yes }

type Source = notes | yesterday | morning | today

// Returns the second chapter, which has the paragraph if that's copied from the book.
fn Source.chapter(self, paragraph: Str) -> Text {
  "2:{gulls}|{if self is :morning | :today { paragraph } else { "" }}"
}

// Returns a day that has the paragraph to paste, and whose first chapter is `text`.
fn Source.day(self, paragraph: Str, text: Str) -> Day {
  (without, holding) = ("1:{text}/2:{gulls}", "1:{text}/2:{gulls}|{paragraph}")
  today = match self {
    :notes => day_after([without], notes: paragraph)
    :yesterday => day_after([holding, without])
    :morning => day_after([holding])
    :today => day_after([without, holding])
  }

  if self is :yesterday { today.next(today.date) } else { today }
}

// Returns a book for each of these first chapters.
fn Source.books(self, paragraph: Str, texts: [Str]) -> List<Text> {
  texts.map(text => "1:{text}/{@chapter(paragraph)}")
}

test "joining or splitting a saved paste changes no bar, and trimming it is a cut" {
  source = each(Source.all)
  (above, end, cut) = each(
    (apron, "{apron} {ferry}", 0),
    (storm, "{storm}|{ferry.replace("late. ", "late.|").replace("spoke. ", "spoke.|")}", 0),
    (storm, "{storm}|{trimmed}", 13),
  )

  today = play(source.day(ferry, above), source.books(ferry, ["{above}|{ferry}", end]))
  fresh = if source is :today { 23 } else { 0 }
  expect today.figures().tally == Tally { fresh, cut, copied: 23 } and today.figures().moved == 0
}

const pastes: List<Text> = [
  ferry,
  apron,
  "He ran. Why? Nobody knew.",
  "She thought he might come . . . “But I only meant to—” Où est le bateau ? Rain.",
  "{no} {yes} {no}",
  "{no} {home} {yes}",
  "It stopped.",
]

// A sentence with its marks, and whether a paragraph begins with it.
data Line { text: Text, is_first: Bool }

fn lines_of(paragraph: Str) -> List<Line> {
  var marked = paragraph.replace(". . .", "%")
  for stop in [".", "?", "%", "—”"] { marked = marked.replace("{stop} ", "{stop}|") }
  texts = marked.replace("%", ". . .").split('|').map(text => copy text)
  List.filled_by(texts.size, at => Line { text: texts[at], is_first: at == 0 })
}

type Reshaping = join_or_split(at: u8) | delete(at: u8)

// The paste may have had a word changed first, and its neighbor may have been typed today.
fn expect_only_cuts(
  source: Source,
  paste: Str,
  is_reworded: Bool,
  has_new_neighbor: Bool,
  saves: [List<Reshaping>],
) {
  var today = source.day(paste, "{storm}|{if has_new_neighbor { "" } else { lamp }}")
  wording = if is_reworded {
    paste.replace("gulls", "boats").replace("apron", "shawl")
  } else {
    paste
  }

  texts = ["", paste, wording].map(middle => "{storm}|{middle}|{lamp}")
  today = play(today, source.books(paste, texts))
  expected = today.figures()
  var lines = lines_of(storm) + lines_of(wording) + lines_of(lamp)
  for step, reshapings in saves {
    for reshaping in reshapings {
      match reshaping {
        :join_or_split(at) => {
          edit line = lines[1 + at % (lines.size - 1)]
          line.is_first = not line.is_first
        }
        :delete(at) => if lines.size > 3 {
          place = 1 + at % (lines.size - 2)
          line = lines.remove(place)
          lines[place].is_first = lines[place].is_first or line.is_first
        }
      }
    }

    text = lines.map(line => "{if line.is_first { "|" } else { " " }}{line.text}").join("")
    today = play(today, source.books(paste, [text]))
    (before, after) = (expected.tally, today.figures().tally)
    expect after.fresh == before.fresh

    // A reworded sentence may be deleted, and a piece that equals another is a copy by itself.
    if wording == paste and paste.count(no) < 2 {
      expect after == Tally { ..before, cut: expected.length - today.figures().length }
    }

    // Over several saves, the pieces of any paragraph may be taken for each other.
    if step == 0 and reshapings.size == 1 { expect today.figures().moved == 0 }
  }
}

test "however a saved paste is joined, split and trimmed, only what's deleted counts" (
  source: Source,
  which: u8,
  is_reworded: Bool,
  has_new_neighbor: Bool,
  pairs: [[Reshaping; 2]; 5],
  is_hurried: Bool,
) {
  saves = pairs.map(pair => copy pair.first_items(1 + Int(is_hurried)))
  expect_only_cuts(source, pastes[which % pastes.size], is_reworded, has_new_neighbor, saves)
}

test "a paste's sentences are followed from one neighbor to the other, and back" {
  (one, two, three) =
    (Reshaping.join_or_split(0), Reshaping.join_or_split(1), Reshaping.join_or_split(2))
  saves: List<List<Reshaping>> = each(
    [[one], [one, :join_or_split(3)]],
    [[:delete(0)], [:delete(1), :delete(1)], [one, :delete(0)]],
    [[two, one], [two, one], [two, one]],
    [[two], [two], [one]],
    [[two, three], [three, one]],
    [[three, one], [two, one], [three, one]],
    [[one, two], [:join_or_split(5), :delete(1)], [:delete(1), :delete(1)]],
  )
  expect_only_cuts(each(Source.all), pastes[each(0..pastes.size)], false, each(false, true), saves)
}

// Returns the tally after `ferry` is pasted below `storm` and saved, and then after each of these
// first chapters. It leaves out the writing of today's original.
fn tally_after_paste(source: Source, texts: [Str]) -> Tally {
  saves = source.books(ferry, ["{storm}|{ferry}"[..]] + texts)
  tally = play(source.day(ferry, storm), saves).figures().tally
  Tally { ..tally, fresh: tally.fresh - if source is :today { 23 } else { 0 } }
}

const in_pieces = ferry.replace(". ", ".|")

test "undoing it leaves just the copy, and deleting that leaves nothing" {
  source = each(Source.all)
  changed = each("{storm}|{trimmed}", "{storm} {ferry}", "{storm}|{in_pieces}", "{storm} {trimmed}")
  expect tally_after_paste(source, [changed, "{storm}|{ferry}"]) == Tally { copied: 23 }
  expect tally_after_paste(source, [changed, "{storm}|{ferry}", storm]) == Tally {}
  expect tally_after_paste(source, [changed, "{storm}|{ferry}", changed])
    == tally_after_paste(source, [changed])
}

test "a trimmed paste that's cut is restored by either wording" {
  saves: [Str] = ["{storm}|{trimmed}", storm]
  source = each(Source.notes, Source.yesterday)
  expect tally_after_paste(source, saves) == Tally { cut: 23, copied: 23 }
  expect tally_after_paste(source, saves + [saves[0]]) == Tally { cut: 13, copied: 23 }
  expect tally_after_paste(source, saves + ["{storm}|{ferry}"]) == Tally { copied: 23 }
}

test "what's typed in a paste as it's trimmed or joined, or afterward, counts as usual" {
  source = each(Source.all)
  expect tally_after_paste(source, ["{storm}|{trimmed} {lamp}"])
    == Tally { fresh: 6, cut: 13, copied: 23 }
  expect tally_after_paste(source, ["{storm} {ferry}", "{storm} {ferry} {lamp}"])
    == Tally { fresh: 6, copied: 23 }
  if source is :today { return }
  expect tally_after_paste(source, [
    "{storm}|{trimmed}",
    "{storm}|{trimmed.replace("rain", "snow")}",
  ]) == Tally { reworked_in: 1, reworked_out: 1, cut: 13, copied: 23 }
}

test "two pastes of a paragraph can be joined together, or split alike" {
  twice = "{storm}|{ferry}|{ferry}"
  end = each("{storm}|{ferry} {ferry}", "{storm}|{in_pieces}|{in_pieces}")
  expect tally_after_paste(each(Source.all), [
    twice,
    each(twice, "{storm}|{in_pieces}|{ferry}"),
    end,
  ]) == Tally { copied: 46 }
}

test "undoing one of two joins leaves the other" {
  source = each(Source.all)
  saves: [Str] = ["{storm}|{ferry}|{ferry}|{lamp}", "{storm} {ferry}|{ferry} {lamp}"]
  last = each("{storm}|{ferry}|{ferry} {lamp}", "{storm} {ferry}|{ferry}|{lamp}")
  expect tally_after_paste(source, saves + [last]) == Tally { fresh: 6, copied: 46 }
}

test "a paste can be joined to its own original, or broken up beside it" {
  start = "1:{storm}|{ferry}"
  (end, cut) = each(("{start} {ferry}", 0), ("{start}|{in_pieces}", 0), ("{start}|{trimmed}", 13))
  expect day_after([start, "{start}|{ferry}", end]).figures().tally == Tally { cut, copied: 23 }
}

test "deleting the original of a trimmed copy leaves just the trimming" {
  moved = "1:{storm}|{trimmed}/2:{gulls}"
  saves: [Str] = [
    "1:{storm}/2:{gulls}|{ferry}",
    "1:{storm}|{ferry}/2:{gulls}|{ferry}",
    "{moved}|{ferry}",
    moved,
  ]

  expect day_after(saves).figures().tally == Tally { cut: 13 }
  expect day_after(saves + [saves[2]]).figures().tally == Tally { cut: 13, copied: 23 }
  expect day_after(saves + ["1:{storm}|{ferry}/2:{gulls}"]).figures().tally == Tally {}
}
