import ./bags
import ./samples {
  apron, bars, bars_of, boat, book, day_after, gulls, he_left, lamp, no, not_back, out_late, play,
  rain, shawl, slate, sleepless, unlit, yes,
}

test "the day turns at 4 in the morning, local time" {
  tokyo = zone.parse_posix("JST-9") else panic("that's a valid rule")
  four = time.parse("2027-01-09T04:00:00+09:00") else panic("that's a valid time")
  expect "{writing_date(four - 1ms, tokyo)}" == "2027-01-08"
  expect "{writing_date(four, tokyo)}" == "2027-01-09"
}

type Edit =
  | write(to: u8, text: u8)
  | retype(at: u8, text: u8)
  | extend(at: u8, text: u8)
  | delete(at: u8)

const texts: List<Text> = [rain, slate, lamp, boat, gulls, "No.", "The rain", "{lamp} {boat}"]

// An empty paragraph marks the end of the first chapter.
fn chapters_of(paragraphs: [Text]) -> List<Chapter> {
  end = paragraphs.find("") else panic("the mark is never removed")
  book("1:{paragraphs[..end].join("|")}/2:{paragraphs[end + 1..].join("|")}")
}

fn apply(edit paragraphs: List<Text>, change: Edit) {
  size = paragraphs.size
  match change {
    :write(to, text) => paragraphs.insert(to % (size + 1), texts[text % 8])
    :retype(at, text) => if paragraphs[at % size] != "" { paragraphs[at % size] = texts[text % 8] }
    :extend(at, text) => if paragraphs[at % size] != "" {
      paragraphs[at % size].add(" {texts[text % 8]}")
    }
    :delete(at) => if paragraphs[at % size] != "" { _ = paragraphs.remove(at % size) }
  }
}

test "the rules hold for the files themselves, after any edits" (
  edits: List<Edit>,
  from: u8,
  to: u8,
) {
  var paragraphs: List<Text> = [rain, "No.", lamp, "", boat, "No."]
  var today = day_after(["1:{rain}|No.|{lamp}/2:{boat}|No."])
  for change in edits.first_items(12) {
    apply(edit paragraphs, change)
    today.record(chapters_of(paragraphs))
    tally = today.figures().tally
    expect tally.gained() - tally.lost() == paragraphs.join(" ").words().count() - 24
  }

  before = today.figures()
  (source, target) = (from % paragraphs.size, to % paragraphs.size)
  if paragraphs[source] == "" { return }

  // It's cut and restored, and then moved with the paste saved first.
  paragraph = paragraphs.remove(source)
  today.record(chapters_of(paragraphs))
  paragraphs.insert(source, paragraph)
  today.record(chapters_of(paragraphs))
  expect today.figures().tally == before.tally

  cut = today.ledger.cut_paragraphs()
  paragraphs.insert(target, paragraph)
  today.record(chapters_of(paragraphs))

  // The morning had "No." twice. If the other was changed and cut, the paste restores that.
  given_up =
    word_count(bags.unmatched(cut, today.ledger.cut_paragraphs() + [Passage.of(paragraph)]))
  if given_up > 0 {
    expect paragraph == "No." and today.ledger.drafts.count(draft => draft.text == "No.") == 2
    expect 0 <= before.tally.fresh - today.figures().tally.fresh <= given_up
    return
  }

  expect today.figures().tally.fresh == before.tally.fresh
  _ = paragraphs.remove(if target <= source { source + 1 } else { source })
  today.record(chapters_of(paragraphs))
  expect today.figures().tally == before.tally
}

// These are marked by an indent alone.
const headland =
  "    The storm came in over the headland a little after four, and\nMara did not light the lamp.\n"

const reef = "    Her father's boat was still out beyond the reef, with two\ndozen pots aboard.\n"

const village =
  "    Nobody in the village slept that night, and the slates went\none after another.\n"

const door =
  "    In the morning there was a green door lying on the strand,\nwith its knocker still on.\n"

const question = "    \"Where is he?\" she said.\n"
const broken_off = "    \"But I only wanted—\"\n"

test "an indented line of dialogue moves, whichever file is saved first" {
  start = "1:{headland}{reef}{question}/2:{village}{door}"
  pasted = "1:{headland}{reef}{question}/2:{village}{question}{door}"
  end = "1:{headland}{reef}/2:{village}{question}{door}"
  expect bars([start, pasted]) == (Tally { copied: 5 }, 0)
  expect day_after([start, pasted, end]).figures()
    == Figures { tally: Tally {}, moved: 5, morning_length: 68, length: 68 }
  expect bars(["1:{headland}{question}{reef}/2:{village}{door}", end]) == (Tally {}, 5)
}

test "an indented line that breaks off is cut, and then moved" {
  start = "1:{headland}{broken_off}{reef}/2:{village}{door}"
  cut = "1:{headland}{reef}/2:{village}{door}"
  expect bars([start, cut]) == (Tally { cut: 4 }, 0)
  expect bars([start, cut, "1:{headland}{reef}/2:{village}{broken_off}{door}"]) == (Tally {}, 4)
}

test "a line with a tab moves from below a long line with no stop" {
  log = "\tFrom the log of the Inishmore lifeboat, the ninth of November 1927\n"
  (came, dark) = ("\tThe storm came in after four.\n", "\t{unlit}\n")
  slept = "\tNobody slept that night.\n"
  expect bars(["1:{log}{came}{dark}/2:{slept}", "1:{log}{dark}/2:{slept}{came}"]) == (Tally {}, 6)
}

test "a paragraph moves as itself when the indents are em spaces or no-break spaces" {
  indent = each("\u{2003}", "\u{a0}\u{a0}")
  (first, second) = (headland.replace("    ", indent), reef.replace("    ", indent))
  (third, line) = (village.replace("    ", indent), question.replace("    ", indent))
  start = "1:{first}{line}{second}/2:{third}"
  pasted = "1:{first}{line}{second}/2:{third}{line}"
  expect bars([start, pasted]) == (Tally { copied: 5 }, 0)
  expect bars([start, pasted, "1:{first}{second}/2:{third}{line}"]) == (Tally {}, 5)
}

// Returns a chapter with `middle` between two other paragraphs.
fn around(middle: Str) -> Text {
  "1:The storm came in after four.|{middle}|Mara did not light the lamp."
}

test "rewrapping a passage that's indented throughout counts as nothing" {
  narrow = "    Her father's boat was still out beyond the reef. He had\n"
    + "    left before dawn with the Keane boy and two dozen pots,\n"
    + "    promising to be home for tea."
  wide = "    Her father's boat was still out beyond the reef. He had left before\n"
    + "    dawn with the Keane boy and two dozen pots, promising to be home for\n"
    + "    tea."
  expect bars([around(narrow), around(wide)]) == (Tally {}, 0)
  expect day_after([around(narrow)]).ledger.book.size == 3
}

test "a line that's wrapped after a title or a question isn't writing" {
  (start, rest) = each(
    ("“Have you seen anything of the Keane boy today?” she asked Mrs.", "Doyle."),
    ("{rain} {lamp} “Who?”", "she asked him."),
  )
  expect bars([around("{start} {rest}"), around("{start}\n{rest}")]) == (Tally {}, 0)
}

fn wrapped_at(text: Str, width: Int) -> Text {
  var lines: List<Text> = [""]
  for word in text.words() {
    if lines[lines.size - 1].char_count() + word.char_count() > width { lines.push("") }
    lines[lines.size - 1].add("{word} ")
  }

  lines.map(line => line.trim()).join("\n")
}

test "rewrapping at any usual width counts as nothing" (choices: List<u8>, width: u8) {
  sentences: [Str] = [rain, lamp, "No.", "“Who?” she asked Mrs. Doyle.", "Dr. Hale saw St. Bride."]
  text = choices.first_items(12).map(choice => sentences[choice % sentences.size]).join(" ")
  expect bars([around(text), around(wrapped_at(text, 66 + width % 55))]) == (Tally {}, 0)
}

const endings: List<Text> = [
  "She thought he might come . . .",
  "“But I only meant to—”",
  "\"But I only meant to--\"",
  "Où est le bateau ?",
  "« Où est le bateau ? »",
  "„Wo ist das Boot?“",
  "कोई नहीं सोया।",
]

test "a sentence is fresh when it's added after any ending, and cut when it's deleted" {
  line = endings[each(0..endings.size)]
  expect bars(["1:{line}", "1:{line} {unlit}"]) == (Tally { fresh: 6 }, 0)
  expect bars(["1:{line} {unlit}", "1:{line}"]) == (Tally { cut: 6 }, 0)
  expect bars(["1:{line}", "1:{line} she said."]) == (Tally { reworked_in: 2 }, 0)
}

test "a long line of German dialogue moves as itself, in a file with no blank lines" {
  line = "„Hast du das Boot heute Morgen unten am Hafen noch gesehen?“"
  expect bars([
    "1:{rain}\n{line}\n{unlit}\n{gulls}\n{apron}",
    "1:{rain}\n{unlit}\n{gulls}\n{line}\n{apron}",
  ]) == (Tally {}, 11)
}

type Marking = blank_line | tab | spaces | deeper_spaces | other_space(which: u8)

// These are the ways of beginning and ending that could pass for a wrapped line.
table Shape  | body: Str {
  wrapped    | "The storm came in over the headland on day % of the month, and\nMara waited."
  spoken     | "“Where is boat %?” she said."
  broken     | "“But I only wanted %—”"
  unstopped  | "From the log of the Inishmore lifeboat, the ninth of November, page %"
  lower_case | "and so on for % days"
}

const other_spaces = "\u{a0}\u{2002}\u{2003}\u{2007}\u{2009}\u{202f}\u{3000}".char_list()

fn marked(number: Int, shape: Shape, marking: Marking) -> Text {
  body = shape.body.replace("%", "{number}")
  match marking {
    :blank_line => "\n{body}\n"
    :tab => "\t{body}\n"
    :spaces => "  {body}\n"
    :deeper_spaces => "    {body}\n"
    :other_space(which) => "{other_spaces[which % other_spaces.size]}{body}\n"
  }
}

test "any paragraph moves as itself, however it and its neighbors are marked" (
  moving: (Shape, Marking),
  others: [(Shape, Marking); 6],
  from: u8,
  to: u8,
) {
  // A line at the margin keeps each chapter from being a passage that's indented throughout.
  var first: List<Text> = ["It began\n"], second: List<Text> = ["It went on\n"]
  for at, (shape, marking) in others {
    edit chapter = if at < 3 { first } else { second }
    chapter.push(marked(at, shape, marking))
  }

  paragraph = marked(9, moving.0, moving.1)
  words = paragraph.words().count()
  (first_without, second_without) = (first.join(""), second.join(""))
  first.insert(1 + from % 4, paragraph)
  second.insert(1 + to % 4, paragraph)
  start = "1:{first.join("")}/2:{second_without}"
  cut = "1:{first_without}/2:{second_without}"
  pasted = "1:{first.join("")}/2:{second.join("")}"
  end = "1:{first_without}/2:{second.join("")}"

  expect day_after([start]).ledger.book.size == 9
  expect bars([start, cut]) == (Tally { cut: words }, 0)
  expect bars([start, pasted]) == (Tally { copied: words }, 0)
  for halfway in [start, cut, pasted] { expect bars([start, halfway, end]) == (Tally {}, words) }
}

// Returns the bars after one paragraph has had each wording in turn, where "" is a cut.
fn bars_in_place(wordings: [Str]) -> (Tally, Size) {
  saves = wordings.map(wording => around(wording))
  bars(saves.map(save => save[..]))
}

const reworking = Tally { reworked_in: 14, reworked_out: 15 }

test "the morning's wording cancels a cut, and the reworking before it" {
  expect bars_in_place([out_late, not_back]) == (reworking, 0)
  expect bars_in_place([out_late, not_back, "", out_late]) == (Tally {}, 0)
}

test "a paragraph that's backspaced away can be pasted back whole" {
  sentence = "Her father's boat was still out beyond the reef."
  expect bars_in_place([out_late, sentence, "Her father's", "", out_late]) == (Tally {}, 0)
}

test "the wording that was cut cancels just the cut" {
  expect bars_in_place([out_late, not_back, "", not_back]) == (reworking, 0)
}

test "a paragraph that was reworked halfway through a move, and then cut, can be restored" {
  start = "1:{lamp}|{rain}/2:{boat}"
  saves: [Str] = [start, "1:{lamp}|{rain}/2:{boat}|{slate}", "1:{lamp}/2:{boat}|{slate}"]
  expect bars(saves) == (Tally { reworked_in: 1, reworked_out: 1 }, 10)
  expect bars(saves + ["1:{lamp}/2:{boat}", start]) == (Tally {}, 0)
  expect bars(saves + [start]) == (Tally {}, 0)
}

test "deleting today's paragraph finishes the move of its reworked copy" {
  (written, moved) = ("1:{boat}|{apron}/2:{gulls}", "2:{gulls}|{shawl}")

  // If the paste wasn't saved, the copy can't be told from a paragraph that was typed.
  (pasted, expected): (Text, (Tally, Size)) = each(
    ("{written}|{apron}", (Tally { fresh: 22 }, 22)),
    (written, (Tally { fresh: 36, cut: 22, copied: 8 }, 0)),
  )

  saves: [Str] = ["1:{boat}/2:{gulls}", written, pasted, "1:{boat}|{apron}/{moved}"]
  expect bars(saves + ["1:{boat}/{moved}"]) == expected
}

test "a reworked copy of today's paragraph is a copy until one of them is deleted" {
  start = "1:{boat}|{apron}/2:{gulls}"
  saves: [Str] = ["1:{boat}/2:{gulls}", start, "{start}|{apron}", "{start}|{shawl}"]
  expect bars(saves) == (Tally { fresh: 22, copied: 22 }, 0)
  expect bars(saves + [start]) == (Tally { fresh: 22, cut: 22, copied: 22 }, 0)
  moved = "1:{boat}/2:{gulls}|{shawl}"
  expect bars(saves + [moved, each(moved, saves[0]), start]) == (Tally { fresh: 22 }, 0)
}

test "a paragraph that was moved by a reworked copy can grow to any length" {
  (start, moved) = ("1:{boat}|{apron}/2:{gulls}", "1:{boat}/2:{gulls}|{shawl}")
  saves: [Str] = [start, "{start}|{shawl}", moved, "{moved} {sleepless}"]
  pasted: [Str] = ["1:{boat}/2:{gulls}", start, "{start}|{apron}"]
  expect bars(pasted + saves[1..]) == (Tally { fresh: 49 }, 49)
  expect bars(saves) == (Tally { fresh: 27, reworked_in: 1, reworked_out: 1 }, 49)
}

// Returns the next day's bars after its saves, when the first day had `yesterday`.
fn bars_next_day(yesterday: [Str], saves: [Str]) -> (Tally, Size) {
  first = day_after(yesterday)
  bars_of(play(first.next(first.date), saves))
}

test "yesterday's cut is a copy like any other, once it's pasted" {
  (cut, pasted) = ("1:{boat}/2:{gulls}", "1:{boat}/2:{gulls}|{apron}")
  yesterday: [Str] = ["1:{boat}|{each(apron, "")}/2:{gulls}", "1:{boat}|{apron}/2:{gulls}", cut]
  expect bars_next_day(yesterday, ["{cut} {apron}", pasted]) == (Tally { copied: 22 }, 0)
  expect bars_next_day(yesterday, [pasted, cut]) == (Tally {}, 0)
  expect bars_next_day(yesterday, [pasted, "{cut}|{shawl}"])
    == (Tally { reworked_in: 1, reworked_out: 1, copied: 22 }, 0)
}

test "yesterday's short line isn't an edit of one that's cut today, unless it takes its place" {
  yesterday: [Str] = ["1:{no}|{boat}|{yes}/2:{gulls}", "1:{boat}|{yes}/2:{gulls}"]
  expect bars_next_day(yesterday, [
    each(yesterday[1], "1:{boat}/2:{gulls}"),
    "1:{boat}/2:{gulls}|{no}",
  ]) == (Tally { cut: 3, copied: 3 }, 0)
  expect bars_next_day(yesterday, ["1:{boat}|{no}/2:{gulls}"])
    == (Tally { reworked_in: 1, reworked_out: 1 }, 0)
}

test "yesterday's cut is a copy, whatever is done to its twin" {
  yesterday: [Str] = ["1:{no}|{boat}|{no}/2:{gulls}", "1:{boat}|{no}/2:{gulls}"]
  halfway = each("{yesterday[1]}|{no}", "1:{boat}|{he_left}/2:{gulls}")
  expect bars_next_day(yesterday, [halfway, "1:{boat}|{he_left}/2:{gulls}|{no}"])
    == (Tally { fresh: 2, copied: 3 }, 0)
}

test "yesterday's cut is a copy, though a like line was typed somewhere else and taken for it" {
  typed = "1:{boat}/2:{gulls}|{yes}"
  yesterday: [Str] = ["1:{boat}|{no}/2:{gulls}", "1:{boat}/2:{gulls}", typed]
  expect bars_next_day(yesterday, ["{typed}|{no}"]) == (Tally { copied: 3 }, 0)
}

test "an old cut is kept through an idle day, or one that cuts it again, and else forgotten" {
  (cut, pasted) = ("1:{boat}/2:{gulls}", "1:{boat}/2:{gulls}|{apron}")
  (saves, expected): ([Str], Tally) = each(
    ([cut, cut], Tally { copied: 22 }),
    ([pasted, cut], Tally { copied: 22 }),
    (["{cut}|{lamp}", cut], Tally { fresh: 22 }),
  )

  first = day_after([pasted, cut])
  second = play(first.next(first.date), saves)
  expect play(second.next(first.date), [pasted]).figures().tally == expected
}

test "a paragraph that's cut while the screen is closed overnight is an old cut too" {
  first = day_after(["1:{boat}|{apron}/2:{gulls}"])
  var today = first.next_after_break(first.date, book("1:{boat}/2:{gulls}")).1
  today.record(book("1:{boat}/2:{gulls}|{apron}"))
  expect today.figures()
    == Figures { tally: Tally { copied: 22 }, moved: 0, morning_length: 10, length: 32 }
}

type Origin = morning | today | reworked_today
type Touch = reword(at: u8) | reword_and_move(at: u8, is_paste_saved: Bool) | add_sentence

test "a paragraph counts the same if it's reworked in place, or in a copy that replaces it" (
  origin: Origin,
  touches: List<Touch>,
) {
  var text = apron, chapter = 0
  first = match origin {
    :morning => apron
    :today => ""
    :reworked_today => shawl
  }

  var still = day_after(["1:{boat}|{first}/2:{gulls}", "1:{boat}|{text}/2:{gulls}"])
  var moving = copy still, places: List<Text> = [text, ""]
  for step, touch in touches.first_items(4) {
    var words: List<Text> = text.words().map(word => copy word)
    match touch {
      :reword(at) | :reword_and_move(at, _) => words[1 + at % 12] = "word{step}"
      :add_sentence => words.push("Then{step} came{step} many{step} more{step} words{step} too.")
    }

    var saves = List<List<Text>>()
    next = words.join(" ")
    if touch is :reword_and_move(_, is_paste_saved) {
      // A near copy of today's own paragraph is fresh unless it's first saved as an exact one.
      if is_paste_saved or origin is :today { saves.push([text, text]) }
      chapter = 1 - chapter
      places[chapter] = next
      saves.push(places)
      places[1 - chapter] = ""
    }

    (text, places[chapter]) = (next, next)
    for save in saves + [places] {
      moving.record(book("1:{boat}|{save[0]}/2:{gulls}|{save[1]}"))
    }

    still.record(book("1:{boat}|{text}/2:{gulls}"))
    expect moving.figures().tally == still.figures().tally
    expect moving.figures().moved == chapter * text.words().count()
  }
}

type Revision =
  | reword(at: u8)
  | add_sentence
  | split(at: u8)
  | backspace(keep: u8)
  | delete_from_start(keep: u8)
  | delete_middle(keep: u8)

// Each leaves some of the paragraph, but a few in a row can leave none of its words. `step` keeps
// the new words apart from all others.
fn revised(text: Str, revision: Revision, step: Int) -> List<Text> {
  var words: List<Text> = text.words().map(word => copy word)
  pieces: List<Text> = match revision {
    :reword(at) if words.size >= 4 => {
      words[at % words.size] = "word{step}"
      [words.join(" ")]
    }
    :split(at) if words.size >= 4 => {
      end = 2 + at % (words.size - 3)
      [words[..end].join(" "), words[end..].join(" ")]
    }
    :reword(_) | :split(_) => [text]
    :add_sentence => ["{text} Then{step} came{step} more{step}."]
    :backspace(keep) => [text.first_bytes(1 + keep % text.size)]
    :delete_from_start(keep) => [text.last_bytes(1 + keep % text.size)]
    :delete_middle(keep) => [text.first_bytes(keep % text.size) + text.last_bytes(1)]
  }

  if pieces.any(piece => prose.words_of(piece).is_empty()) { return [text] }
  pieces.map(piece => Passage.of(piece).text)
}

test "putting back the first wording undoes any changes and their cut, and no other work" (
  revisions: List<(u8, Revision)>,
  is_short: Bool,
  is_from_today: Bool,
  has_twin: Bool,
  is_cut_saved: Bool,
  is_noted: Bool,
) {
  original = if is_short { "\"Where is he?\" she said." } else { out_late }
  twin = if has_twin and not is_from_today { original } else { "" }
  morning = if is_from_today { "" } else { original }
  var today = day_after(["{around(morning)}/2:{twin}|{rain}", "{around(original)}/2:{twin}|{rain}"])
  var pieces: List<Text> = [original]
  for step, (piece, revision) in revisions.first_items(10) {
    at = piece % pieces.size
    next = pieces[..at] + revised(pieces[at], revision, step) + pieces[at + 1..]

    // A piece that comes to equal another is counted as a copy of it.
    if Set.of(next).size == next.size { pieces = next }
    today.record(book("{around(pieces.join("|"))}/2:{twin}|{rain}"))
    if pieces.size > 1 and pieces.has(original) { break }
  }

  // If a split left the first wording whole, the rest is new paragraphs, whose cut stands.
  length = original.words().count()
  apart = if pieces.has(original) { prose.words_of(pieces.join(" ")).size - length } else { 0 }

  // Meanwhile one paragraph is written and another is reworked, and both are cut for good. The new
  // one has its own save, since in the cut's it could be an edit of a piece such as "the".
  today.record(book("{around(pieces.join("|"))}/2:{twin}|{rain}|{gulls}"))
  waiting = around(if is_cut_saved { "" } else { pieces.join("|") })
  today.record(book("{waiting}/2:{twin}|{slate}|{gulls}"))
  today.record(book("{waiting}/2:{twin}"))

  // A scrap may have been taken for the start of another paragraph. If it was all that's left of
  // today's, there's no cut to cancel, and the wording from the notes is a copy.
  may_be_lost = is_from_today and pieces.any(piece => piece.words().count() <= 4)
  if is_noted and not may_be_lost { _ = today.see_notes([Passage.of(original)]) }
  today.record(book("{around(original)}/2:{twin}"))
  fresh = 4 + apart + if is_from_today { length } else { 0 }
  expect today.figures().tally == Tally { fresh, reworked_in: 1, reworked_out: 1, cut: 14 + apart }
  expect today.figures().moved == 0
}
