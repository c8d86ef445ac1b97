// Finds and reads the chapter files in a manuscript's folder.
import io
import ./prose { Chapter }

const extensions: List<Text> = [".txt", ".text", ".md", ".markdown"]

// Editors keep their locks, swap files and unsaved drafts under names like these.
fn is_hidden(name: Str) -> Bool {
  (before, after) = name.cut_last('/')
  last = after else before
  last.starts_with(".") or last.starts_with("~") or last.starts_with("#")
}

fn is_chapter(name: Str) -> Bool {
  lower = name.lower_ascii()
  not is_hidden(name) and extensions.any(extension => lower.ends_with(extension))
}

// Returns a key that sorts chapter 2 before chapter 10. It has the name's text and its numbers in
// turn, each with a length that's compared first for a number.
fn reading_order(name: Str) -> List<(Int, Text)> {
  (stem, _) = name.cut_last('.')
  var key = List<(Int, Text)>()
  for run in stem.lower_ascii().bytes.chunks_by(byte => byte.is_digit()) {
    if run.all(byte => byte.is_digit()) {
      digits = run[run.skip(0, "0")..]
      key.push((digits.size, digits.utf8_lossy()))
    } else {
      key.push((Int.max_value(), run.utf8_lossy()))
    }
  }

  key
}

fn chapter_files(folder: Path) -> List<io.WalkEntry> {
  var files = io.walk(folder, enter: below => not is_hidden(below))
  files.retain(entry => entry.stat.kind is :file and is_chapter(entry.name))
  files.sort_by(entry => reading_order(entry.name))
  files
}

// Reads UTF-8, or UTF-16 that begins with its byte-order mark. In any other encoding the accents
// are lost, but the words are still counted.
fn decode(bytes: [u8]) -> Text {
  utf16 = match bytes {
    [0xff, 0xfe, ..] => Text.from_utf16(bytes[2..].chunks(2).filter_map(unit => unit.le16(0)))
    [0xfe, 0xff, ..] => Text.from_utf16(bytes[2..].chunks(2).filter_map(unit => unit.be16(0)))
    else => none
  }

  utf16 else (bytes.strip_prefix("\u{feff}") else bytes).utf8_lossy()
}

// Returns the chapters in reading order.
pub fn read_chapters(folder: Path) -> List<Chapter> {
  chapter_files(folder).map(file => Chapter { name: file.name, text: decode(io.read(file.path)) })
}
