import ./day { Day }
import ./prose { Chapter }
import ./samples {
  apron, boat, ferry, gulls, january, lamp, no, out_late, rain, slate, sleepless, yes,
}

fn named(numbers: [Int], texts: [Text]) -> List<Chapter> {
  List.filled_by(texts.size, at => Chapter { name: "{numbers[at]}.md", text: texts[at] })
}

// Returns a rising number for each gap, so that the old and the new names overlap in every way.
fn numbered(gaps: [u8]) -> List<Int> {
  var last = -1
  gaps.map(gap => {
    last += 1 + gap % 3
    last
  })
}

const lines: List<Text> = [no, no, yes, "No.", rain, slate, lamp, apron]

fn texts_of(choices: [List<u8>]) -> List<Text> {
  choices.map(chapter => chapter.first_items(3).map(at => lines[at % lines.size]).join("\n\n"))
}

// The chapters may be empty, or equal, or have nothing but shared lines.
test "renaming chapters in order changes no figure, then or later" (
  saves: [[List<u8>; 3]; 4],
  when: u8,
  old_gaps: [u8; 3],
  new_gaps: [u8; 3],
) {
  (old_names, new_names) = (numbered(old_gaps), numbered(new_gaps))
  var plain = Day.new(january(8), named(old_names, texts_of(saves[0])))
  var renamed = copy plain
  for at, save in saves {
    texts = texts_of(save)
    plain.record(named(old_names, texts))
    renamed.record(named(if at > when % 4 { new_names } else { old_names }, texts))
    if at == when % 4 { renamed.record(named(new_names, texts)) }
    expect renamed.figures() == plain.figures()
  }
}

const bodies: List<Text> = [apron, out_late, sleepless, "{rain} {lamp} {boat}"]

type Errand = move(from: u8, to: u8) | reword(at: u8) | add(at: u8) | delete(at: u8)

// Each chapter has some shared lines, before or after a long paragraph of its own.
test "other work counts the same in the save that renames the chapters" (
  shared: [(u8, u8); 4],
  errand: Errand,
  gaps: [u8; 5],
) {
  var texts = List.filled_by(4, at => {
    (before, after) = ("{no}\n\n".repeat(shared[at].0 % 3), "\n\n{no}".repeat(shared[at].1 % 3))
    before + bodies[at] + after
  })

  var names: List<Int> = [2, 4, 6, 8]
  var morning = copy texts
  match errand {
    :move(from, to) => {
      morning[from % 4].add("\n\n{gulls}")
      texts[to % 4].add("\n\n{gulls}")
    }
    :reword(at) => texts[at % 4] = texts[at % 4].replace(" the ", " that ")
    :add(at) => {
      texts.insert(at % 5, "{no}\n\n{ferry}\n\n{no}")
      names.insert(at % 5, 1 + 2 * (at % 5))
    }
    :delete(at) => (_, _) = (texts.remove(at % 4), names.remove(at % 4))
  }

  var plain = Day.new(january(8), named([2, 4, 6, 8], morning))
  var renamed = copy plain
  plain.record(named(names, texts))
  renamed.record(named(numbered(gaps).map(number => 2 * number + 2), texts))
  expect renamed.figures() == plain.figures()
  expect plain.figures().moved
    == if errand is :move(from, to) and from % 4 != to % 4 { 4 } else { 0 }
}
