import ./samples { boat, day_after, gulls, lamp, rain, slate }

fn drawn(saves: [Str], columns: Int) -> List<Text> {
  var frame = Frame.new((columns, 3))
  draw(edit frame, BookMap.of(day_after(saves)))
  frame.text().lines().map(line => copy line.trim_end())
}

const start = "storm.md:{rain}|{lamp}/the long morning.md:{boat}"

const worked: List<Text> = [
  "storm.md:{slate}/the long morning.md:{boat}",
  "storm.md:{slate}/the long morning.md:{boat}|{gulls}",
]

test "the strip has a column for each share of the book" {
  expect drawn([start, worked[0], worked[1]], 20)
    == ["╷storm    ╷the long…", "▒▒▒▒▒▒▒▒▒╳┴─────████", "the long morning ▲"]
}

test "it can be drawn at any width, even for an empty book" {
  rows = drawn([start, each(worked[1][..], "storm.md:")], each(1, 2, 3, 500))
  expect rows[1].contains("╳") and rows[2].contains("▲")
  expect drawn([start, worked[0]], 0).all(row => row.is_empty())
}

test "a chapter with no room for its name goes by its own number" {
  expect label_for("part 2/chapter 14", 5) == "14" and label_for("chapter 14", 1) == ""
}
