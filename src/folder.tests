import file_details
import system { FakeDisk }

with Fs, Disk, FileInfo, FileControl = FakeDisk.new()

fn names_found(names: [Str]) -> List<Text> {
  for name in names { Fs.files["book/{name}"] = [] }
  var watch = Watch.new("book")
  :saved(chapters) = watch.settle() else return []
  chapters.map(chapter => chapter.name)
}

test "chapters are in reading order" {
  expect names_found(["ch10.md", "Ch2.txt", "ch01.md", "ch2a.md", "part 2/1.md", "0 prologue.MD"])
    == ["0 prologue.MD", "ch01.md", "Ch2.txt", "ch2a.md", "ch10.md", "part 2/1.md"]
}

test "chapters with the same number are in order of name" {
  expect names_found(["1/a.txt", "1/a.md", "1.md", "01.md"])
    == ["01.md", "1.md", "1/a.md", "1/a.txt"]
}

test "an editor's own files aren't chapters" {
  others: [Str] = [".1.md.swp", "1.md~", ".#1.md", "~$1.txt", ".trash/2.md", "a/.b.md", "cover.png"]
  expect names_found(others + ["1.md"]) == ["1.md"]
}

test "notes aren't chapters, in any capitals and at any depth" {
  notes: [Str] = ["Notes.txt", "a/notes.markdown", "notes/mara.md", "part 2/NOTES/old/plan.md"]
  expect names_found(notes + ["1.md"]) == ["1.md"]
}

test "a name that only has the word notes in it is a chapter" {
  name = each("footnotes.md", "12 notes.md", "notes.old.md", "notes-2/a.md", "notes.md/a.md")
  expect names_found([name]) == [name]
}

test "text is read in the encodings that editors save" {
  expect decode("\u{feff}Café") == "Café"
  expect decode([0xff, 0xfe, 'H', 0, 0xe9, 0]) == "Hé"
  expect decode([0xfe, 0xff, 0, 'H', 0, 0xe9]) == "Hé"
  expect decode(['C', 'a', 'f', 0xe9, ' ', 'x']) == "Caf\u{fffd} x"
}

test "paragraphs are found in a file that doesn't end its lines with LF" {
  text = each("It rained.\r\rShe left.\r", "It rained.\u{2029}She left.")
  expect prose.paragraphs_of(decode(text)).map(paragraph => paragraph.text)
    == ["It rained.", "She left."]
}

test "a file has the same paragraphs, whatever ends its lines" (choices: List<u8>) {
  pieces: [Str] = ["It rained.", "and", "Mara", " ", "\t", "#", "\n", "\n"]
  text = choices.map(choice => pieces[choice % pieces.size]).join("")
  ending = each("\r\n", "\r", "\u{2028}")
  expect prose.paragraphs_of(decode(text.replace("\n", ending))) == prose.paragraphs_of(text)
}

fn watch_book() -> Watch {
  Fs.files["book/1.md"] = copy "It rained.".bytes
  var watch = Watch.new("book")
  expect watch.settle() == :saved([Chapter { name: "1.md", text: "It rained." }])
  watch
}

test "a file is read once it has stopped changing" {
  var watch = watch_book()
  expect watch.poll() == :unchanged
  for text in ["It", "It rained all day."] {
    io.save("book/1.md", text)
    expect watch.poll() == :being_saved
  }

  expect watch.poll() == :saved([Chapter { name: "1.md", text: "It rained all day." }])
  expect watch.poll() == :unchanged
}

test "a file that's empty or missing for a moment isn't read that way" {
  var watch = watch_book()
  if each(true, false) { io.remove("book/1.md") } else { io.save("book/1.md", "") }
  for _ in 0..polls_to_vanish { expect watch.poll() == :being_saved }
  io.save("book/1.md", "It poured.")
  expect watch.settle() == :saved([Chapter { name: "1.md", text: "It poured." }])
}

test "a file that stays empty is believed" {
  var watch = watch_book()
  io.save("book/1.md", "")
  expect watch.settle() == :saved([Chapter { name: "1.md", text: "" }])
}

test "a file that can't be read is tried again" {
  var watch = watch_book()
  io.save("book/1.md", "It poured down.")
  Fs.denied = ["book/1.md"]
  expect watch.settle() fails io.Error { reason: :denied, .. }
  Fs.denied = []
  expect watch.settle() == :saved([Chapter { name: "1.md", text: "It poured down." }])
}

test "notes that can't be read don't hold up the chapters" {
  var watch = watch_book()
  for name in ["notes.md", "a/Notes/old/plan.md"] { Fs.files["book/{name}"] = copy "Plan.".bytes }
  denied = each("notes.md", "a/Notes", "a/Notes/old", "a/Notes/old/plan.md")
  if each(true, false) {
    Fs.denied = ["book/{denied}"]
  } else {
    book: Path = "book"
    file_details.chmod(book.inside(denied) else panic("that's a plain path"), 0)
  }

  io.save("book/1.md", "It poured down.")
  expect watch.settle() == :saved([Chapter { name: "1.md", text: "It poured down." }])
}

test "a folder of chapters that can't be read holds up the count, even if it's named like notes" {
  name = each("part 2", "notes.md")
  Fs.files["book/{name}/2.md"] = copy "She left.".bytes
  var watch = Watch.new("book")
  expect watch.settle() is :saved([_])
  if each(true, false) { Fs.denied = ["book/{name}"] } else { file_details.chmod("book/{name}", 0) }

  expect watch.settle() fails io.Error { reason: :denied, .. }
}

test "notes that keep changing don't hold up the chapters" {
  var watch = watch_book()
  io.save("book/1.md", "It poured down.")
  io.save("book/notes.md", "Plan.")
  expect watch.poll() == :being_saved
  io.save("book/notes.md", "")
  expect watch.poll() == :saved([Chapter { name: "1.md", text: "It poured down." }])
}

test "notes are read once for each change, and tried again if they can't be" {
  var watch = watch_book()
  io.save("book/notes.md", "Plan.")
  expect watch.poll() == :unchanged and watch.read_notes(at_once: false) == []
  expect watch.poll() == :unchanged
  Fs.read.answer_next(:failed(:denied))
  expect watch.read_notes(at_once: false) == []
  expect watch.read_notes(at_once: false) == [Passage.of("Plan.")]
  expect watch.read_notes(at_once: false) == []
}

test "a file that vanishes just as it's read is waited for" {
  var watch = watch_book()
  io.save("book/1.md", "It poured down.")
  expect watch.poll() == :being_saved
  Fs.read.answer_next(:failed(:missing))
  expect watch.poll() == :being_saved
  expect watch.poll() == :saved([Chapter { name: "1.md", text: "It poured down." }])
}

// An editor that has written half of chapter 2 by the time that any file has been read.
type BusyEditor {}

BusyEditor is Fs {
  forward begin,
    write,
    list,
    list_with_stat,
    stat_path,
    prefetch,
    mkdir,
    mkdir_above,
    rename,
    remove

  fn read(self, at: system.At, max_bytes: Int) -> Fs.read {
    :ok(contents) = Fs.read(at, max_bytes) else panic("the chapters are there")
    io.save("book/2.md", "She") catch _ { panic("the disk has room") }
    :ok(contents)
  }
}

test "a save that begins while the chapters are being read isn't read half done" {
  var watch = watch_book()
  io.save("book/2.md", "She left.")
  expect watch.poll() == :being_saved
  with Fs = BusyEditor {} { expect watch.poll() == :being_saved }
  io.save("book/2.md", "She left at dawn.")
  expect watch.settle() is :saved(chapters) and chapters[1].text == "She left at dawn."
}
