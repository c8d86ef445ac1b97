import ./samples { boat, book, day_after, gulls, lamp, rain, slate }

test "the day turns at 4 in the morning, local time" {
  tokyo = zone.parse_posix("JST-9") else panic("that's a valid rule")
  four = time.parse("2027-01-09T04:00:00+09:00") else panic("that's a valid time")
  expect "{writing_date(four - 1ms, tokyo)}" == "2027-01-08"
  expect "{writing_date(four, tokyo)}" == "2027-01-09"
}

type Edit =
  | write(to: u8, text: u8)
  | retype(at: u8, text: u8)
  | extend(at: u8, text: u8)
  | delete(at: u8)

const texts: List<Text> = [rain, slate, lamp, boat, gulls, "No.", "The rain", "{lamp} {boat}"]

// An empty paragraph marks the end of the first chapter.
fn chapters_of(paragraphs: [Text]) -> List<Chapter> {
  end = paragraphs.find("") else panic("the mark is never removed")
  book("1:{paragraphs[..end].join("|")}/2:{paragraphs[end + 1..].join("|")}")
}

fn apply(edit paragraphs: List<Text>, change: Edit) {
  size = paragraphs.size
  match change {
    :write(to, text) => paragraphs.insert(to % (size + 1), texts[text % 8])
    :retype(at, text) => if paragraphs[at % size] != "" { paragraphs[at % size] = texts[text % 8] }
    :extend(at, text) => if paragraphs[at % size] != "" {
      paragraphs[at % size].add(" {texts[text % 8]}")
    }
    :delete(at) => if paragraphs[at % size] != "" { _ = paragraphs.remove(at % size) }
  }
}

test "the rules hold for the files themselves, after any edits" (
  edits: List<Edit>,
  from: u8,
  to: u8,
) {
  var paragraphs: List<Text> = [rain, "No.", lamp, "", boat, "No."]
  var today = day_after(["1:{rain}|No.|{lamp}/2:{boat}|No."])
  for change in edits.first_items(12) {
    apply(edit paragraphs, change)
    today.record(chapters_of(paragraphs))
    tally = today.figures().tally
    expect tally.gained() - tally.lost() == paragraphs.join(" ").words().count() - 24
  }

  before = today.figures()
  (source, target) = (from % paragraphs.size, to % paragraphs.size)
  if paragraphs[source] == "" { return }

  // It's cut and restored, and then moved with the paste saved first.
  paragraph = paragraphs.remove(source)
  today.record(chapters_of(paragraphs))
  paragraphs.insert(source, paragraph)
  today.record(chapters_of(paragraphs))
  expect today.figures().tally == before.tally

  paragraphs.insert(target, paragraph)
  today.record(chapters_of(paragraphs))
  expect today.figures().tally.fresh == before.tally.fresh
  _ = paragraphs.remove(if target <= source { source + 1 } else { source })
  today.record(chapters_of(paragraphs))
  expect today.figures().tally == before.tally
}
