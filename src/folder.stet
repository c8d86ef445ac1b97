// Finds the chapter files in a manuscript's folder, and rereads them when they've been saved.
import io
import system
import tasks
import ./prose { Chapter }

const extensions: List<Text> = [".txt", ".text", ".md", ".markdown"]

// Editors keep their locks, swap files and unsaved drafts under names like these.
fn is_hidden(name: Str) -> Bool {
  (before, after) = name.cut_last('/')
  last = after else before
  last.starts_with(".") or last.starts_with("~") or last.starts_with("#")
}

fn is_text(name: Str) -> Bool {
  lower = name.lower_ascii()
  not is_hidden(name) and extensions.any(extension => lower.ends_with(extension))
}

// Says that a text file is notes, and not a chapter. `name` is its path below the book's folder.
fn is_notes(name: Str) -> Bool {
  (stem, _) = name.cut_last('.')
  stem.split('/').any(piece => piece.equals_no_case_ascii("notes"))
}

// Returns a key that sorts chapter 2 before chapter 10. It has the name's text and its numbers in
// turn, each with a length that's compared first for a number.
fn reading_order(name: Str) -> List<(Int, Text)> {
  (stem, _) = name.cut_last('.')
  var key = List<(Int, Text)>()
  for run in stem.lower_ascii().bytes.chunks_by(byte => byte.is_digit()) {
    if run.all(byte => byte.is_digit()) {
      digits = run[run.skip(0, "0")..]
      key.push((digits.size, digits.utf8_lossy()))
    } else {
      key.push((Int.max_value(), run.utf8_lossy()))
    }
  }

  key
}

fn chapter_files(folder: Path) -> List<io.WalkEntry> {
  var files = io.walk(folder, enter: below => not is_hidden(below))
  files.retain(
    entry => entry.stat.kind is :file and is_text(entry.name) and not is_notes(entry.name)
  )
  files.sort_by(entry => reading_order(entry.name))
  files
}

// Ends every line with LF or CR LF. A CR is a line's end by itself only in a file that has no LF.
fn with_plain_line_ends(text: Str) -> Text {
  lines: Text = if text.has('\n') { text } else { text.replace("\r", "\n") }
  lines.replace("\u{2028}", "\n").replace("\u{2029}", "\n\n")
}

// Reads UTF-8, or UTF-16 that begins with its byte-order mark. In any other encoding the accents
// are lost, but the words are still counted.
fn decode(bytes: [u8]) -> Text {
  utf16 = match bytes {
    [0xff, 0xfe, ..] => Text.from_utf16(bytes[2..].chunks(2).filter_map(unit => unit.le16(0)))
    [0xfe, 0xff, ..] => Text.from_utf16(bytes[2..].chunks(2).filter_map(unit => unit.be16(0)))
    else => none
  }

  with_plain_line_ends(utf16 else (bytes.strip_prefix("\u{feff}") else bytes).utf8_lossy())
}

fn read_files(files: [io.WalkEntry]) -> List<Chapter> {
  files.map(file => Chapter { name: file.name, text: decode(io.read(file.path)) })
}

pub const poll_interval = 250ms

// Many editors empty or remove a file before they write it, so that's believed only once it has
// lasted this many polls.
const polls_to_vanish = 8

type Listing = Map<Text, io.Stat>

fn listing_of(files: [io.WalkEntry]) -> Listing { Map.of(files, file => (file.name, file.stat)) }

// `seen` is what the last poll found, and `read` is what was there when the files were last read.
pub type Watch {
  folder: Path,
  written: Set<Text>,  // the files that had text when they were last read, even in another sitting
  seen: Listing? = none,
  read: Listing? = none,
  polls_lost: Size = 0,
}

pub fn Watch.new(take folder: Path, take written: Set<Text> = Set()) -> Watch {
  // An earlier version took notes for chapters, and there's no use in waiting for those.
  written.retain(name => not is_notes(name))
  Watch { folder, written }
}

// Before the first reading, an empty file that has only just been changed may have had text too.
fn Watch.has_lost_a_file(self, listing: Listing) -> Bool {
  recently = system.FileTime.of(Clock.now() - poll_interval * polls_to_vanish)
  @written.any(name => (listing.get(name)?.size else 0) == 0)
    or (@read is none and listing.any((_, stat) => stat.size == 0 and stat.modified >= recently))
}

pub type Poll = unchanged | being_saved | saved(List<Chapter>)

// Gives all the chapters, in reading order, once they've changed and then stayed the same from one
// poll to the next. After a failure, the next poll tries again.
pub fn Watch.poll(edit self) -> Poll {
  files = chapter_files(@folder)
  listing = listing_of(files)
  is_still = @seen == listing
  @seen = listing
  is_lost = @has_lost_a_file(listing)
  @polls_lost = if is_lost { @polls_lost + 1 } else { 0 }
  if @read == listing { return :unchanged }
  if not is_still or (is_lost and @polls_lost <= polls_to_vanish) { return :being_saved }

  chapters = read_files(files) catch io.Error { reason: :missing | :changed, .. } {
    return :being_saved
  }

  if listing_of(chapter_files(@folder)) != listing { return :being_saved }
  @written = Set.of(files.filter(file => file.stat.size > 0).map(file => file.name))
  (@read, @polls_lost) = (listing, 0)
  :saved(chapters)
}

// Like `poll`, but waits a few seconds for a save that's under way.
pub fn Watch.settle(edit self) -> Poll {
  // No caller can take a book that wasn't read for one that didn't change.
  claim if succeeds { result is not :being_saved }

  for _ in 0..2 * polls_to_vanish {
    found = @poll()
    if found is not :being_saved { return found }
    if tasks.sleep(poll_interval) is not :woke { break }
  }

  fail io.error(@folder, :changed)
}
