// Tests of whole days among lines that are equal or much alike.
import ./ledger { Tally }
import ./samples {
  apron, bars, boat, gulls, harbour, he_left, home, lamp, no, pub_line, rain, shawl, whisper, yes,
}

test "new dialogue is fresh, before or after a line like it is changed" {
  (start, end) = ("1:{boat}|{no}/2:{gulls}", "1:{boat}|{whisper}/2:{gulls}|{yes}|{home}")
  expected = (Tally { fresh: 7, reworked_in: 1, reworked_out: 1 }, 0)
  edited = "1:{boat}|{whisper}/2:{gulls}"
  expect bars([start, edited, "{edited}|{yes}", end]) == expected
  expect bars([start, "{start}|{yes}", "{start}|{yes}|{home}", end]) == expected
  expect bars([start, end]) == expected
}

const speeches: List<Text> = [
  no,
  yes,
  home,
  whisper,
  he_left,
  "“No,” he said.",
  "“Never,” she said softly.",
  "“Not yet,” he said softly.",
  "“Come home,” she whispered.",
]

fn speech(which: u8) -> Text { speeches[which % speeches.size] }

fn words_in(lines: [Text]) -> Size { lines.join(" ").words().count() }

// Changes one word, or adds a sentence. `step` keeps the new words apart from all others.
fn changed(line: Str, at: u8, step: Int) -> Text {
  var words: List<Text> = line.words().map(word => copy word)
  edit word = words.get(at % (words.size + 1)) else return "{line} Then{step} came{step}."
  word = if word.ends_with(".") { "Word{step}." } else { "Word{step}" }
  words.join(" ")
}

type Work = change(at: u8) | write(which: u8, is_beside: Bool)

test "new lines add their words to Fresh writing, whatever is done to a line like them" (
  which: u8,
  works: List<Work>,
) {
  var line = speech(which), beside = List<Text>(), elsewhere = List<Text>()
  var seen = Set.of([line])
  var plain: List<Text> = ["1:{boat}|{line}/2:{gulls}"]
  var busy = copy plain
  for step, work in works.first_items(8) {
    match work {
      :change(at) => line = changed(line, at, step)
      :write(next, is_beside) => {
        // A line that repeats another, or puts back a wording, isn't new.
        if seen.has(speech(next)) { continue }
        seen.add(speech(next))
        if is_beside { beside.push(speech(next)) } else { elsewhere.push(speech(next)) }
      }
    }

    plain.push("1:{boat}|{line}/2:{gulls}")
    busy.push("1:{boat}|{line}|{beside.join("|")}/2:{gulls}|{elsewhere.join("|")}")
  }

  (without, moved) = bars(plain)
  written = beside + elsewhere

  // A sentence that was rewritten beyond recognition is cut, so a line that has it exactly moved
  // it.
  (lost, _) = bars([plain[0], "{plain[plain.size - 1]}|{no}"])
  is_carried = speech(which).contains(no) and written.any(next => next.contains(no))
  carried = if is_carried and lost.cut < without.cut { 3 } else { 0 }
  fresh = without.fresh + words_in(written) - carried
  expect bars(busy) == (Tally { ..without, fresh, cut: without.cut - carried }, moved)
}

test "a line is reworked in its own chapter, though a closer one is typed in the same save" {
  expect bars(["1:{no}/2:{gulls}", "1:“No,” he said./2:{gulls}|{yes}|{home}"])
    == (Tally { fresh: 7, reworked_in: 1, reworked_out: 1 }, 0)
}

test "a new sentence is fresh beside the changed one that it's like" {
  expect bars(["1:{no}", "1:{whisper}", "1:{whisper} {yes}"])
    == (Tally { fresh: 3, reworked_in: 1, reworked_out: 1 }, 0)
}

test "a line that's split still gives its words, even over two saves" {
  (first, second) =
    each(("The rain came down all", "night on the tin roof."), ("“No,”", "she said."))
  start = "1:{first} {second}"
  expect bars([start, each(start, "1:{first}"), "1:{first}|{second}"]) == (Tally {}, 0)
}

test "a sentence that's carried to a new paragraph in two saves can be reworked there" {
  saves: List<Text> = ["1:{lamp} {rain}", "1:{lamp}", "1:{lamp}|{rain}"]
  expect bars(saves + ["1:{lamp}|{rain.replace("tin", "slate")}"])
    == (Tally { reworked_in: 1, reworked_out: 1 }, 0)
}

test "restoring a line cancels its cut, after a like one was typed elsewhere" {
  twin = each(no, "")
  start = "1:{boat}|{no}|{lamp}/2:{gulls}|{twin}"
  rest = "2:{yes}|{gulls}|{twin}"
  cut = each("1:{boat}|{lamp}/2:{gulls}|{twin}", start)
  expect bars([start, cut, "1:{boat}|{lamp}/{rest}", "1:{boat}|{no}|{lamp}/{rest}"])
    == (Tally { fresh: 3 }, 0)
}

test "a line's twin can be edited halfway through its move" {
  (whole, edited) = ("1:{boat}|{no}|{lamp}", "2:{no}|{gulls}|{he_left}")
  saves: List<Text> = ["{whole}/2:{gulls}|{no}", "{whole}/2:{no}|{gulls}|{no}", "{whole}/{edited}"]
  expect bars(saves + ["1:{boat}|{lamp}/{edited}"]) == (Tally { fresh: 2 }, 3)
}

type Errand = restore | cut_first | paste_first
type Typing = edit_twin(which: Bool, at: u8) | write(which: u8, chapter: u8)

// The line leaves the first chapter, and a move takes it to the third. Typing may be saved with the
// cut, or before it.
test "a cut and restoring, or a move, leave no trace on the typing among like lines" (
  which: u8,
  twin_count: u8,
  errand: Errand,
  typings: [List<Typing>; 3],
) {
  line = speech(which)
  var twins: List<Text> = List.filled_by(2, at => if at < twin_count % 3 { line } else { "" })
  var written: List<List<Text>> = [[], [], []], seen = Set.of([line])
  var still = List<Text>(), busy = List<Text>()
  (halfway, end): ((Str, Str), (Str, Str)) = match errand {
    :restore => (("", ""), (line, ""))
    :cut_first => (("", ""), ("", line))
    :paste_first => ((line, line), ("", line))
  }

  stages: [(Str, Str)] = [(line, ""), (line, ""), halfway, halfway, end]
  for stage, (source, target) in stages {
    some_typing = if 1 <= stage <= 3 { typings[stage - 1].first_items(2) } else { [] }
    for step, typing in some_typing {
      match typing {
        :edit_twin(is_last, at) => {
          // A paste in the very save that edits a twin could be that twin, moved out of the way.
          is_in_doubt = stage == 2 and errand is :paste_first
          edit twin = twins[Int(is_last)]
          if twin == line and not is_in_doubt { twin = changed(twin, at, 2 * stage + step) }
        }
        :write(next, chapter) => if not seen.has(speech(next)) {
          seen.add(speech(next))
          written[chapter % 3].push(speech(next))
        }
      }
    }

    [first, second, third] = written.map(lines => lines.join("|")) else panic("there are three")
    middle = "2:{second}|# Two|{twins[0]}|{gulls}|{twins[1]}|# End"
    still.push("1:{first}|{boat}|{line}/{middle}/3:{lamp}|{third}")
    busy.push("1:{first}|{boat}|{source}/{middle}/3:{target}|{lamp}|{third}")
  }

  (tally, moved) = bars(still)
  expect bars(busy) == (tally, moved + if errand is :restore { 0 } else { words_in([line]) })
}

test "a restored line isn't taken for another that was cut" {
  written = each("", whisper)
  saves: List<Text> = ["1:{no}|{lamp}|{written}/2:{gulls}", "1:{no}|{lamp}|{whisper}/2:{gulls}"]
  cuts: List<Text> = ["1:{no}|{lamp}/2:{gulls}", "1:{lamp}/2:{gulls}", "1:{lamp}/2:{gulls}|{yes}"]
  expect bars(saves + cuts + ["1:{no}|{lamp}/2:{gulls}|{yes}"])
    == (Tally { fresh: if written == "" { 6 } else { 3 }, cut: 3 }, 0)
}

test "a line is restored after its twin was changed, and a like one was typed" {
  edited = "2:{gulls}|{whisper}"
  saves: List<Text> = [
    "1:{no}|{lamp}/2:{gulls}|{no}",
    "1:{no}|{lamp}/{edited}",
    "1:{lamp}/{edited}",
  ]
  expect bars(saves + ["1:{lamp}|{yes}/{edited}", "1:{no}|{lamp}|{yes}/{edited}"])
    == (Tally { fresh: 3, reworked_in: 1, reworked_out: 1 }, 0)
}

test "a line that's cut from the end of a chapter isn't edited at the start of the next" {
  expect bars(["1:{boat}|{no}/2:{gulls}|{no}", "1:{boat}/2:{yes}|{gulls}|{no}"])
    == (Tally { fresh: 3, cut: 3 }, 0)
}

test "an equal line is still reworked in the save that renames its file, or moves its scene" {
  end = each(
    "0:{boat}|{whisper}|{lamp}/2:{gulls}|{no}",
    "1:/2:{gulls}|{no}|{boat}|{whisper}|{lamp}",
  )
  expect bars(["1:{boat}|{no}|{lamp}/2:{gulls}|{no}", end]).0
    == Tally { reworked_in: 1, reworked_out: 1 }
}

test "when a copy and its twin stand together, it's the twin that's edited" {
  edited = each("{no}|{he_left}", "{he_left}|{no}")
  saves: List<Text> = ["1:{no}/2:{gulls}|{no}", "1:{no}/2:{gulls}|{no}|{no}"]
  expect bars(saves + ["1:{no}/2:{gulls}|{edited}", "1:/2:{gulls}|{edited}"]).0
    == Tally { fresh: 2 }
}

test "a paste isn't an edit of a like line that's deleted somewhere else" {
  saves: List<Text> = ["1:{boat}|{no}/2:{gulls}|{yes}", "1:{boat}|{no}/2:{no}|{gulls}"]
  expect bars(saves + ["1:{boat}/2:{no}|{gulls}"]) == (Tally { cut: 3 }, 3)
}

test "nor of one that's deleted from the end of the chapter before" {
  saves: List<Text> = ["1:{boat}|{yes}/2:{gulls}|{no}", "1:{boat}/2:{no}|{gulls}|{no}"]
  expect bars(saves + ["1:{boat}/2:{no}|{gulls}"]) == (Tally { cut: 3 }, 3)
}

test "two nearly identical lines that are typed today are both fresh, and deleting one is a cut" {
  (start, first) = ("1:{boat}/2:{gulls}", "1:{boat}|{harbour}/2:{gulls}")
  both = each("1:{boat}|{harbour}|{pub_line}/2:{gulls}", "{first}|{pub_line}")
  saves: List<Text> = [start, each(start, first), both]
  expect bars(saves) == (Tally { fresh: 16 }, 0)
  expect bars(saves + [both.replace(harbour, "")]) == (Tally { fresh: 16, cut: 8 }, 0)
}

test "a long sentence that two typed paragraphs share is still a copy" {
  expect bars(["1:{boat}", "1:{boat}|{apron}|{shawl}"]) == (Tally { fresh: 36, copied: 8 }, 0)
}

test "a line that's pasted and deleted again isn't the original of one that's typed later" {
  first = "1:{boat}|{harbour}/2:{gulls}"
  saves: List<Text> = ["1:{boat}/2:{gulls}", first, "{first}|{harbour}", "{first}|{lamp}"]
  expect bars(saves + ["{first}|{lamp}|{pub_line}"]) == (Tally { fresh: 22 }, 0)
}

test "a paste stays a copy if it and its original are reworked in one save" {
  saves: List<Text> = ["1:{boat}/2:{gulls}", "1:{boat}|{apron}/2:{gulls}|{apron}"]
  expect bars(saves + ["1:{boat}|{apron.replace("knocker", "key")}/2:{gulls}|{shawl}"])
    == (Tally { fresh: 22, copied: 22 }, 0)
}

test "a typed line stays fresh when it's edited after a like one has moved by a reworked copy" {
  (church, quay) = (harbour.replace("harbour", "church"), harbour.replace("harbour", "quay"))
  saves: List<Text> = [
    "1:{boat}/2:{gulls}/3:{lamp}",
    "1:{boat}|{harbour}/2:{gulls}|{harbour}/3:{lamp}",
    "1:{boat}|{harbour}/2:{gulls}|{pub_line}/3:{lamp}",
    "1:{boat}|{harbour}/2:{gulls}|{pub_line}/3:{lamp}|{church}",
    "1:{boat}/2:{gulls}|{pub_line}/3:{lamp}|{church}",
  ]

  expect bars(saves).0 == Tally { fresh: 16 }
  expect bars(saves + ["1:{boat}/2:{gulls}|{pub_line}/3:{lamp}|{quay}"]).0 == Tally { fresh: 16 }
}

type Drafting = type_one | paste_and_rework(from: u8) | rework(at: u8)

test "among nearly identical lines, each that's typed is fresh and each that's pasted is a copy" (
  steps: List<Drafting>,
) {
  var lines = List<Text>(), saves: List<Text> = ["1:{boat}"], typed = 0
  for at, step in steps.first_items(14) {
    wording = harbour.replace("harbour", "place{at}")
    match step {
      :paste_and_rework(from) if lines.size > 0 => {
        saves.push("1:{boat}|{lines.join("|")}|{lines[from % lines.size]}")
        lines.push(wording)
      }
      :rework(which) if lines.size > 0 => lines[which % lines.size] = wording
      else => {
        lines.push(wording)
        typed += 1
      }
    }

    saves.push("1:{boat}|{lines.join("|")}")
  }

  expect bars(saves) == (Tally { fresh: 8 * typed, copied: 8 * (lines.size - typed) }, 0)
}
