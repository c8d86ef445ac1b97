// The promises leave resemblance to the tests, so these try them on paragraphs that are much alike.
import ./day { Day }
import ./ledger { Tally }
import ./samples { boat, book, day_after, lamp, no, rain, slate, sleepless, yes }

type Typing = add_sentence(at: u8) | add_word(at: u8) | write(at: u8)
type Way = at_once | cut_first | paste_first

const alike: List<Text> = [rain, no, "No.", yes, slate, lamp, "There was no boat.", no, "No."]

// `step` keeps the new words apart from all others.
fn typed(take paragraphs: List<Text>, typing: Typing, step: Int) -> List<Text> {
  size = paragraphs.size
  match typing {
    :add_sentence(at) => paragraphs[at % size].add(" Then{step} came{step} more{step}.")
    :add_word(at) => paragraphs[at % size].insert(0, "And{step} ")
    :write(at) => paragraphs.insert(at % size, "New{step} words{step} here{step}.")
  }

  paragraphs
}

fn save(edit today: Day, source: Str, others: [Text], target: Str) {
  today.record(book("1:{source}/2:{others.join("|")}/3:{target}"))
}

test "a day with a move has the counts of one without it, whatever is typed meanwhile" (
  which: u8,
  way: Way,
  typings: [List<Typing>; 4],
) {
  var others = alike
  line = others.remove(which % others.size)
  var still = day_after(["1:{line}/2:{others.join("|")}/3:"])
  var moving = copy still
  halfway: (Str, Str) = match way {
    :at_once => (line, "")
    :cut_first => ("", "")
    :paste_first => (line, line)
  }

  places: [(Str, Str)] = [(line, ""), halfway, halfway, ("", line)]
  pasted_at = if way is :paste_first { 1 } else { 3 }
  for at, (source, target) in places {
    for step, typing in typings[at].first_items(2) {
      next = typed(others, typing, 2 * at + step)

      // A test below has this case, which the saves can't settle.
      edits_twin = next.count(text => text == line) < others.count(text => text == line)
      if not (edits_twin and at == pasted_at) { others = next }
    }

    save(edit still, line, others, "")
    save(edit moving, source, others, target)
  }

  expect moving.figures() == day.Figures { ..still.figures(), moved: line.words().count() }
}

test "an edited line isn't taken for its equal that was cut, when another edit is as like them" {
  others = alike.first_items(8)
  edited = typed(typed(others, :add_sentence(2), 0), :add_word(7), 1).join("|")
  today = day_after(["1:No./2:{others.join("|")}/3:", "1:/2:{edited}/3:", "1:/2:{edited}/3:No."])
  expect today.figures().moved == 1
}

const mixed: List<Text> = alike + [sleepless, "She waited.", "{rain} {lamp}"]

test "whatever is deleted as a paragraph is pasted, the move leaves just that cut" (
  which: u8,
  is_deleted: [Bool; 11],
  is_at_top: Bool,
  is_from_today: Bool,
) {
  var others = mixed
  line = others.remove(which % others.size)
  var kept = List<Text>(), deleted = 0
  for at, other in others {
    if is_deleted[at] { deleted += other.words().count() } else { kept.push(other) }
  }

  var today = day_after(["1:{if is_from_today { "" } else { line }}/2:{others.join("|")}/3:{boat}"])
  save(edit today, line, others, boat)
  var still = copy today
  save(edit still, line, kept, boat)
  target = if is_at_top { "{line}|{boat}" } else { "{boat}|{line}" }
  save(edit today, line, kept, target)
  save(edit today, "", kept, target)
  expect today.figures() == day.Figures { ..still.figures(), moved: line.words().count() }
  if not is_from_today { expect today.figures().tally == Tally { cut: deleted } }
}

type Untidy = after_neighbor | before_neighbor | stray_key(at: u8) | stray_sentence

test "however a paste is saved before it's tidied, the move ends with the counts as they were" (
  which: u8,
  untidy: Untidy,
  is_from_today: Bool,
) {
  var others = mixed
  line = others.remove(which % others.size)
  var today = day_after(["1:{if is_from_today { "" } else { line }}/2:{others.join("|")}/3:{boat}"])
  save(edit today, line, others, boat)
  before = today.figures()

  (halfway, tidy) = match untidy {
    :after_neighbor => ("{boat} {line}", "{boat}|{line}")
    :before_neighbor => ("{line} {boat}", "{line}|{boat}")
    :stray_key(at) => {
      start = line.first_bytes(at % line.size)
      ("{boat}|{start} j{line[start.size..]}", "{boat}|{line}")
    }
    :stray_sentence => ("{boat}|{line} Then came more.", "{boat}|{line}")
  }

  for target in [halfway, tidy] { save(edit today, line, others, target) }
  save(edit today, "", others, tidy)
  expect today.figures() == day.Figures { ..before, moved: line.words().count() }
}

test "a paste counts the same, whether or not the typing before it was saved first" (
  typings: List<Typing>,
  which: u8,
) {
  var paragraphs = mixed
  for step, typing in typings.first_items(4) { paragraphs = typed(paragraphs, typing, step) }
  line = paragraphs[which % paragraphs.size]

  // The next test has an edit of the line's twin, which the saves can't settle.
  edits_twin = alike.any(twin => {
    edits = mixed.count(text => text == twin) - paragraphs.count(text => text == twin)
    line.contains(twin) and edits >= (if line == twin { 1 } else { 2 })
  })

  if edits_twin { return }

  var at_once = day_after(["1:/2:{mixed.join("|")}/3:{boat}"])
  var in_turn = copy at_once
  save(edit in_turn, "", paragraphs, boat)
  save(edit in_turn, "", paragraphs, "{boat}|{line}")
  save(edit at_once, "", paragraphs, "{boat}|{line}")
  expect at_once.figures().tally == in_turn.figures().tally
}

test "an edit of a line's twin is told from an edit of its copy, unless it's saved with the paste" {
  (start, rest) = ("1:{no}/2:{no}/3:", "2:{no} He left./3:{no}")
  later: List<Text> = ["1:{no}/{rest}", "1:/{rest}"]
  expect day_after([start, start + no, later[0], later[1]]).figures().tally == Tally { fresh: 2 }
  expect day_after([start, later[0], later[1]]).figures().tally == Tally { fresh: 5, cut: 3 }
  expect day_after([start, start + no, "{start}{no} He left."]).figures().tally
    == Tally { fresh: 5 }
}

test "a paste of an edited line is taken for its twin, if that's changed beyond recognition" {
  today = day_after(["1:No.|No./2:", "1:And No.|And so he said No./2:And No."])
  expect today.figures().tally == Tally { fresh: 5, reworked_in: 2 }
}

test "half of a move that could also be an edit is taken for one" {
  pasted_over = day_after(["1:{no}/2:{yes}", "1:{no}/2:{no}", "1:/2:{no}"])
  expect pasted_over.figures().tally == Tally { reworked_in: 1, reworked_out: 1, cut: 3 }
  typed_over = day_after(["1:{no}|{no}/2:", "1:{no}|{yes}/2:", "1:{no}|{yes}/2:{no}"])
  expect typed_over.figures().tally == Tally { reworked_in: 1, reworked_out: 1, copied: 3 }
}

test "a cut and its restoring leave no trace, whatever is typed among equal lines" (
  which: u8,
  typings: [List<Typing>; 2],
  is_cut_saved: Bool,
) {
  var others = alike + alike
  line = others.remove(which % others.size)
  var still = day_after(["1:{line}/2:{others.join("|")}/3:"])
  var cutting = copy still
  if is_cut_saved { save(edit cutting, "", others, "") }
  for at, some_typing in typings {
    for step, typing in some_typing.first_items(3) {
      next = typed(others, typing, 3 * at + step)

      // Each line is changed just once, so that it's always recognized.
      if next.count(text => alike.has(text)) < others.count(text => alike.has(text)) {
        others = next
      }
    }

    save(edit still, line, others, "")
    save(edit cutting, "", others, "")
    before = still.figures().tally
    expect cutting.figures().tally == Tally { ..before, cut: before.cut + line.words().count() }
  }

  save(edit cutting, line, others, "")
  expect cutting.figures().tally == still.figures().tally
}
