import ./samples { boat, book, gulls, lamp, no, rain, slate, sleepless, yes }

// Returns the trail after the morning's book, which comes first, and then each save.
fn trail_after(saves: [Str]) -> Trail {
  spots = track.spots_of(book(saves[0]))
  var trail = Trail.new(spots, renames.empty_among(book(saves[0]), spots))
  for save in saves[1..] { trail.follow(book(save), track.spots_of(book(save))) }
  trail
}

fn moved(saves: [Str]) -> Int { trail_after(saves).moved_words() }

test "the fewest paragraphs that explain a new order have moved" {
  expect moved(["1:{rain}|{lamp}|{gulls}", "1:{lamp}|{gulls}|{rain}"]) == 10
  expect moved(["1:{rain}|{gulls}", "1:{gulls}|{rain}"]) == 4
  expect moved(["1:{rain}|{gulls}", "1:{gulls}", "1:{gulls}|{rain}"]) == 10
}

test "a move to another file counts, whichever file is saved first" {
  (start, end) = ("1:{lamp}|{rain}/2:{boat}", "1:{lamp}/2:{rain}|{boat}")
  expect moved([start, end]) == 10
  expect moved([start, "1:{lamp}/2:{boat}", end]) == 10
  expect moved([start, "1:{lamp}|{rain}/2:{rain}|{boat}", end]) == 10
  expect moved([start, "1:{lamp}|{rain}/2:{slate}|{boat}", "1:{lamp}/2:{slate}|{boat}"]) == 10
  expect moved(["1:{rain}/2:", "1:/2:{rain}"]) == 10
}

test "editing two equal lines at once moves neither" {
  expect moved(["1:No.|{rain}|No.", "1:No. She left.|{rain}|Oh no."]) == 0
}

test "a line that's edited isn't taken for its equal, which left another chapter" {
  expect moved(["1:No./2:No./3:", "1:No./2:No./3:No.", "1:/2:No. She left./3:No."]) == 1
}

test "nor for its equal that was cut just before a run of edits" {
  edited = "2:{rain} {gulls}|{no} Then came more.|{lamp}|And {no}"
  expect moved(["1:{no}/2:{rain}|{no}|{lamp}|{no}", "1:/{edited}", "1:{no}/{edited}"]) == 0
}

test "a pasted paragraph is taken over by its own original, and not by a similar one too" {
  saves: [Str] = ["1:{rain}|{slate}/2:", "1:{rain}|{slate}/2:{slate}", "1:/2:{slate}"]
  expect moved(saves + ["1:/2:{slate}|{rain}"]) == 20
}

test "a new paragraph isn't taken for a deleted line that shares a word with it" {
  expect moved(["1:No.|{boat}", "1:{boat}|{sleepless}"]) == 0
}

test "a repeated line that's put back where it was cut hasn't moved" {
  start = "1:No.|{rain}|No."
  expect moved([start, "1:{rain}", "1:{rain}|No."]) == 0
  expect moved([start, "1:{rain}", "1:{rain}|No.", start]) == 0
}

test "typing a paragraph above a line that it begins like moves nothing" {
  rest = "{no}|{rain}"
  expect moved(["1:{rest}", "1:{no}|{rest}", "1:{no} “I will not go.”|{rest}"]) == 0
}

test "nor does typing it a few letters at a time" {
  typed = [18, 20, 21, 22].map(size => "1:{"{no} Then".first_bytes(size)}|{no}|{rain}")
  expect moved(["1:{no}|{rain}", typed[0], typed[1], typed[2], typed[3]]) == 0
}

test "a line that's pasted as a similar one is deleted is still the one that moved" {
  pasted = "2:# Two|Go.|{no}"
  expect moved(["1:{no}/2:# Two|{yes}|Go.", "1:{no}/{pasted}", "1:/{pasted}"]) == 3
}

test "today's paragraph can move too" {
  expect moved(["1:{lamp}/2:{boat}", "1:{lamp}|{rain}/2:{boat}", "1:{lamp}/2:{boat}|{rain}"]) == 10
  expect moved(["1:", "1:{rain}|{lamp}", "1:{lamp}", "1:{lamp}|{rain}"]) == 10
}

test "moving a paragraph back undoes the move" {
  start = "1:{lamp}|{rain}/2:{boat}"
  expect moved([start, "1:{lamp}/2:{boat}|{rain}", start]) == 0
}

test "a restored paragraph hasn't moved, on either side of what was written meanwhile" {
  (start, cut, written) = ("1:{lamp}|{rain}|{boat}", "1:{lamp}|{boat}", "1:{lamp}|{gulls}|{boat}")
  expect moved([start, cut, written, "1:{lamp}|{rain}|{gulls}|{boat}"]) == 0
  expect moved([start, cut, written, "1:{lamp}|{gulls}|{rain}|{boat}"]) == 0
}

test "renaming chapters moves nothing, unless it changes their order" {
  start = "1:{rain}|{lamp}/2:{boat}"
  expect moved([start, "1:{gulls}/2:{rain}|{lamp}/3:{boat}"]) == 0
  expect moved([start, "1:{rain}|{lamp}", "1:{rain}|{lamp}/end:{boat}"]) == 0
  expect moved([start, "0:{boat}/1:{rain}|{lamp}"]) == 6
}

test "most of a chapter can move without its file being taken for renamed" {
  start = "1:{gulls}|{sleepless}/2:{boat}|{rain}"
  (end, words) = each(
    ("1:{gulls}/2:{boat}|{rain}/3:{sleepless}", 27),
    ("1:{gulls}/2:{boat}|{rain}|{sleepless}/3:{lamp}", 27),
    ("2:{gulls}|{sleepless}|{boat}|{rain}", 31),
    ("1:{gulls}|{rain}/2:{boat}|{sleepless}", 37),
    ("1 gulls:{gulls}/2:{sleepless}|{boat}|{rain}", 27),
  )
  expect moved([start, end]) == words
}

test "a chapter that's saved under another name, and then deleted, was renamed" {
  name = each("0", "1 new")
  start = "1:{rain}|{lamp}"
  both = if name == "0" { "0:{rain}|{lamp}/{start}" } else { "{start}/{name}:{rain}|{lamp}" }
  expect moved([start, both, "{name}:{rain}|{lamp}"]) == 0
}

test "chapters can be renumbered along with their headings, or exchange names" {
  start = "1:# One|{rain}|{no}/2:# Two|{sleepless}|{no}"
  expect moved([start, "1:# One/2:# Two|{rain}|{no}/3:# Three|{sleepless}|{no}"]) == 2
  expect moved([start, "1:# One|{sleepless}|{no}"]) == 1
  expect moved([start, "1:# Two|{sleepless}|{no}/2:# One|{rain}|{no}"]) == 14
}

test "a paragraph has still moved when another chapter takes the name of its old one" {
  merged = "{rain}|{lamp}|{boat}"
  expect moved(["1:{rain}/2:{lamp}|{boat}", "2:{merged}", "1:{merged}"]) == 10
}

// Each wording is the whole book at one save.
fn times_changed_back(wordings: [Str]) -> List<Int> {
  saves = wordings.map(wording => "1:{wording}")
  trail_after(saves.map(save => save[..])).tracks.map(found => found.history.times_changed_back)
}

test "each return to an earlier wording is a change back" {
  expect times_changed_back([rain, slate]) == [0]
  expect times_changed_back([rain, slate, rain]) == [1]
  expect times_changed_back([rain, slate, rain, slate, rain]) == [3]
  expect times_changed_back([rain, slate, rain, rain.replace("tin", "iron"), rain]) == [2]
}

test "a run of undos is one change back" {
  typed: [Str] = ["The rain", "The rain came", "The rain came down"]
  expect times_changed_back(typed + typed.reversed()) == [1]
}

test "a paragraph can go back to a wording that it no longer resembles" {
  expect times_changed_back([gulls, "{gulls} {lamp}", lamp, gulls]) == [1]
}

test "restoring a paragraph is a change back, and pasting it elsewhere isn't" {
  expect times_changed_back([rain, lamp, rain, lamp, rain]).sorted() == [1, 2]
  expect times_changed_back(["{rain}|{lamp}", lamp, "{lamp}|{rain}"]) == [0, 0]
}

test "a paragraph is named once it's been changed back twice, wherever it has gone" {
  saves: [Str] = [
    "1:{rain}|{lamp}/2:{boat}",
    "1:{slate}|{lamp}/2:{boat}",
    "1:{rain}|{lamp}/2:{boat}",
  ]
  expect trail_after(saves).kept_changing_back().is_empty()
  named = trail_after(saves + ["1:{lamp}/2:{boat}|{slate}"]).kept_changing_back()
  expect named.map(found => (found.spot.chapter, found.history.rejected)) == [("2", :wording(rain))]
}

test "the tracks that aren't cut are always the book" (saves: List<List<u8>>) {
  pieces: [Str] = [rain, slate, lamp, boat, "No.", "|", "|", "|"]
  var trail = Trail.new([])
  for save in saves.first_items(8) {
    texts =
      save.first_items(24).chunks(8).map(choices => choices.map(at => pieces[at % 8]).join(" "))
    chapters = List.filled_by(texts.size, at => book("{at}:{texts[at]}")[0])
    spots = track.spots_of(chapters)
    trail.follow(chapters, spots)
    expect trail.spots() == spots
  }
}

test "whatever isn't on the Moves bar is where the morning had it" (steps: List<(u8, u8, Bool)>) {
  // The slash ends the first chapter. Each has a heading that stays, so that neither is renamed.
  morning: List<Text> = [rain, lamp, "No.", "/2:# Two", boat, gulls]
  var paragraphs = copy morning, saves: List<Text> = ["1:# One|{morning.join("|")}"]
  for (from, to, is_cut_saved) in steps.first_items(6) {
    if paragraphs[from % 6] == morning[3] { continue }
    paragraph = paragraphs.remove(from % 6)
    if is_cut_saved { saves.push("1:# One|{paragraphs.join("|")}") }
    paragraphs.insert(to % 6, paragraph)
    saves.push("1:# One|{paragraphs.join("|")}")
  }

  texts = saves.map(save => save[..])
  gone = trail_after(texts).tracks
    .filter(found => found.is_moved)
    .map(found => found.spot.paragraph.text)
  expect moved(texts) == prose.words_of(gone.join(" ")).size
  stayed = morning.filter(text => not gone.has(text.trim_prefix("/2:")))
  expect paragraphs.filter(text => stayed.has(text)) == stayed
  expect moved(texts + [texts[0]]) == 0
}

const repetitive: List<Text> = [no, rain, "No.", no, yes, "No.", "No.", lamp, no, sleepless]

test "cutting, restoring and typing in place never show as moves" (
  steps: List<(u8, Bool)>,
  place: u8,
  strides: List<u8>,
) {
  var paragraphs = repetitive, saves: List<Text> = ["1:{paragraphs.join("|")}"]
  for (at, is_saved) in steps.first_items(16) {
    paragraphs[at % 10] = if paragraphs[at % 10] == "" { repetitive[at % 10] } else { "" }
    if is_saved { saves.push("1:{paragraphs.join("|")}") }
  }

  saves.push(saves[0])
  paragraphs = repetitive
  paragraphs.insert(place % 11, "")
  var length = 0
  for stride in strides.first_items(6) {
    length += stride % 12
    paragraphs[place % 11] = "{no} Then came more.".first_bytes(length)
    saves.push("1:{paragraphs.join("|")}")
  }

  texts = saves.map(save => save[..])
  for count in 1..=texts.size { expect moved(texts[..count]) == 0 }
}
