import system { FakeDisk }

with Fs, Disk, FileInfo, FileControl = FakeDisk.new()

fn names_found(names: [Str]) -> List<Text> {
  for name in names { Fs.files["book/{name}"] = [] }
  read_chapters("book").map(chapter => chapter.name)
}

test "chapters are in reading order" {
  expect names_found(["ch10.md", "Ch2.txt", "ch01.md", "ch2a.md", "part 2/1.md", "0 prologue.MD"])
    == ["0 prologue.MD", "ch01.md", "Ch2.txt", "ch2a.md", "ch10.md", "part 2/1.md"]
}

test "an editor's own files aren't chapters" {
  others: [Str] = [".1.md.swp", "1.md~", ".#1.md", "~$1.txt", ".trash/2.md", "a/.b.md", "cover.png"]
  expect names_found(others + ["1.md"]) == ["1.md"]
}

test "text is read in the encodings that editors save" {
  expect decode("\u{feff}Café") == "Café"
  expect decode([0xff, 0xfe, 'H', 0, 0xe9, 0]) == "Hé"
  expect decode([0xfe, 0xff, 0, 'H', 0, 0xe9]) == "Hé"
  expect decode(['C', 'a', 'f', 0xe9, ' ', 'x']) == "Caf\u{fffd} x"
}
