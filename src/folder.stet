// Finds the chapters and notes in a manuscript's folder, and rereads them when they've been saved.
import io
import system
import tasks
import ./prose { Chapter, Passage }

const extensions: List<Text> = [".txt", ".text", ".md", ".markdown"]

// Editors keep their locks, swap files and unsaved drafts under names like these.
fn is_hidden(name: Str) -> Bool {
  (before, after) = name.cut_last('/')
  last = after else before
  last.starts_with(".") or last.starts_with("~") or last.starts_with("#")
}

fn is_text(name: Str) -> Bool {
  lower = name.lower_ascii()
  not is_hidden(name) and extensions.any(extension => lower.ends_with(extension))
}

// Says that all that's in a folder is notes. `name` is its path below the book's folder.
fn is_notes_folder(name: Str) -> Bool {
  name.split('/').any(piece => piece.equals_no_case_ascii("notes"))
}

// Says that a text file is notes, and not a chapter.
pub fn is_notes(name: Str) -> Bool { is_notes_folder(name.cut_last('.').0) }

// Returns a key that sorts chapter 2 before chapter 10. It has the name's text and its numbers in
// turn, each with a length that's compared first for a number.
fn reading_order(name: Str) -> List<(Int, Text)> {
  (stem, _) = name.cut_last('.')
  var key = List<(Int, Text)>()
  for run in stem.lower_ascii().bytes.chunks_by(byte => byte.is_digit()) {
    if run.all(byte => byte.is_digit()) {
      digits = run[run.skip(0, "0")..]
      key.push((digits.size, digits.utf8_lossy()))
    } else {
      key.push((Int.max_value(), run.utf8_lossy()))
    }
  }

  key
}

// Like `io.list`, but a name that `may_skip` is left out if it can't be looked up.
fn entries_of(folder: Path, may_skip: fn(Str) -> Bool) -> List<io.Entry> {
  io.list(folder) catch e {
    var entries = List<io.Entry>()
    for name in io.list_names(folder) {
      stat = io.stat_no_follow("{folder}/{name}") catch _ {
        if may_skip(name) { continue }
        fail e
      }

      entries.push(io.Entry { name, stat: stat else continue })
    }

    entries
  }
}

// A folder of chapters could be named notes.md too, so this looks at those that were `written`.
fn has_only_notes(name: Str, written: Set<Text>) -> Bool {
  is_notes_folder(name)
    or (is_text(name) and is_notes(name) and not written.any(file => file.starts_with("{name}/")))
}

// Returns the text files in `folder` and below it, each named by `prefix` and its path from there.
// Notes that can't be looked up are left out, where `io.walk` would fail for all that's near them.
fn text_files(folder: Path, written: Set<Text>, prefix: Str = "") -> List<io.WalkEntry> {
  var files = List<io.WalkEntry>()
  for entry in entries_of(folder, last => has_only_notes("{prefix}{last}", written)) {
    name = "{prefix}{entry.name}"
    if entry.stat.kind is :file and is_text(name) {
      files.push(io.WalkEntry { name, path: "{folder}/{entry.name}", stat: entry.stat })
    } else if entry.stat.kind is :folder and not is_hidden(name) {
      files += text_files("{folder}/{entry.name}", written, "{name}/") catch e {
        if e.reason is :missing or is_notes_folder(name) { continue }
        fail e
      }
    }
  }

  files
}

fn chapters_among(files: [io.WalkEntry]) -> List<io.WalkEntry> {
  files
    .filter(file => not is_notes(file.name))
    .sorted_by(file => (reading_order(file.name), file.name[..]))
}

// Ends every line with LF or CR LF. A CR is a line's end by itself only in a file that has no LF.
fn with_plain_line_ends(text: Str) -> Text {
  lines: Text = if text.has('\n') { text } else { text.replace("\r", "\n") }
  lines.replace("\u{2028}", "\n").replace("\u{2029}", "\n\n")
}

// Reads UTF-8, or UTF-16 that begins with its byte-order mark. In any other encoding only ASCII is
// kept, so Latin words lose their accents, and those of other alphabets aren't words at all.
fn decode(bytes: [u8]) -> Text {
  utf16 = match bytes {
    [0xff, 0xfe, ..] => Text.from_utf16(bytes[2..].chunks(2).filter_map(unit => unit.le16(0)))
    [0xfe, 0xff, ..] => Text.from_utf16(bytes[2..].chunks(2).filter_map(unit => unit.be16(0)))
    else => none
  }

  with_plain_line_ends(utf16 else (bytes.strip_prefix("\u{feff}") else bytes).utf8_lossy())
}

fn read_files(files: [io.WalkEntry]) -> List<Chapter> {
  files.map(file => Chapter { name: file.name, text: decode(io.read(file.path)) })
}

pub const poll_interval = 250ms

// Many editors empty or remove a file before they write it, so that's believed only once it has
// lasted this many polls.
const polls_to_vanish = 8

type Listing = Map<Text, io.Stat>

fn listing_of(files: [io.WalkEntry]) -> Listing { Map.of(files, file => (file.name, file.stat)) }

// `seen` is what the last poll found, and `read` is what was there when the files were last read.
pub type Watch {
  folder: Path,
  written: Set<Text>,  // the files that had text when they were last read, even in another sitting
  seen: Listing? = none,
  read: Listing? = none,
  polls_lost: Size = 0,
  notes: List<io.WalkEntry> = [],  // as the last poll found them
  notes_before: Listing = Map(),   // and the one before that
  notes_read: Listing = Map(),
}

pub fn Watch.new(take folder: Path, take written: Set<Text> = Set()) -> Watch {
  Watch { folder, written }
}

// Before the first reading, an empty file that has only just been changed may have had text too.
fn Watch.has_lost_a_file(self, listing: Listing) -> Bool {
  recently = system.FileTime.of(Clock.now() - poll_interval * polls_to_vanish)
  @written.any(name => (listing.get(name)?.size else 0) == 0)
    or (@read is none and listing.any((_, stat) => stat.size == 0 and stat.modified >= recently))
}

pub type Poll = unchanged | being_saved | saved(List<Chapter>)

// Gives all the chapters, in reading order, once they've changed and then stayed the same from one
// poll to the next. After a failure, the next poll tries again.
pub fn Watch.poll(edit self) -> Poll {
  found = text_files(@folder, @written)
  (@notes_before, @notes) = (listing_of(@notes), found.filter(file => is_notes(file.name)))
  files = chapters_among(found)
  listing = listing_of(files)
  is_still = @seen == listing
  @seen = listing
  is_lost = @has_lost_a_file(listing)
  @polls_lost = if is_lost { @polls_lost + 1 } else { 0 }
  if @read == listing { return :unchanged }
  if not is_still or (is_lost and @polls_lost <= polls_to_vanish) { return :being_saved }

  chapters = read_files(files) catch io.Error { reason: :missing | :changed, .. } {
    return :being_saved
  }

  if listing_of(chapters_among(text_files(@folder, @written))) != listing { return :being_saved }
  @written = Set.of(files.filter(file => file.stat.size > 0).map(file => file.name))
  (@read, @polls_lost) = (listing, 0)
  :saved(chapters)
}

// Like `poll`, but waits a few seconds for a save that's under way.
pub fn Watch.settle(edit self) -> Poll {
  // No caller can take a book that wasn't read for one that didn't change.
  claim if succeeds { result is not :being_saved }

  for _ in 0..2 * polls_to_vanish {
    found = @poll()
    if found is not :being_saved { return found }
    if tasks.sleep(poll_interval) is not :woke { break }
  }

  fail io.error(@folder, :changed)
}

// Returns the paragraphs of the notes that had changed by the last poll. Unless it's `at_once`, a
// file waits for a poll, in case a chapter is being saved with it. One that can't be read is tried
// again next time.
pub fn Watch.read_notes(edit self, at_once: Bool) -> List<Passage> {
  var paragraphs = List<Passage>()
  for file in @notes {
    is_ready = at_once or @notes_before.get(file.name) == file.stat
    if not is_ready or @notes_read.get(file.name) == file.stat { continue }
    contents = io.read(file.path) catch _ { continue }
    paragraphs.append(prose.paragraphs_of(decode(contents)))
    @notes_read[file.name] = file.stat
  }

  paragraphs
}

// Has `read_notes` give them all again.
pub fn Watch.forget_notes(edit self) { @notes_read.clear() }
