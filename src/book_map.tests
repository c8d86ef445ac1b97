import ./samples { boat, day_after, gulls, lamp, rain, slate }

fn marks(saves: [Str]) -> List<(Kind?, Int, Int)> {
  BookMap.of(day_after(saves)).visits.map(visit => (visit.kind, Int(visit.start), Int(visit.end)))
}

const start = "1.md:{rain}|{lamp}/2.md:{boat}"

test "an untouched book has its chapters and no visits" {
  chapters = [ChapterStart { name: "1", start: 0 }, ChapterStart { name: "2", start: 16 }]
  expect BookMap.of(day_after([start])) == BookMap { length: 22, chapters, visits: [] }
}

test "each visit has its kind and its place, and the latest is last" {
  written = "1.md:{rain}|{lamp}/2.md:{boat}|{gulls}"
  expect marks([start, written, "1.md:{slate}|{lamp}/2.md:{boat}|{gulls}"])
    == [(:fresh, 22, 26), (:reworked, 0, 10)]
  expect marks([start, "1.md:{lamp}/2.md:{boat}|{rain}"]) == [(:moved, 12, 22)]
  expect marks([start, "{start}|{rain}"]) == [(:copied, 22, 32)]
}

test "a cut is marked inside its chapter, until it's restored" {
  cut = "1.md:{rain}/2.md:{boat}"
  expect marks([start, cut]) == [(:cut, 9, 9)]
  expect marks([start, "1.md:{rain}|{lamp}/2.md:"]) == [(:cut, 16, 16)]
  expect marks([start, cut, start]) == [(none, 10, 16)]
}

test "a paragraph that was joined to another isn't marked as cut" {
  expect marks([start, "1.md:{rain} {lamp}/2.md:{boat}"]) == [(none, 15, 15), (:reworked, 0, 16)]
}
