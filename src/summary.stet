// The day in a few lines, for the screen and for the terminal after it closes.
import diff
import printf
import unicode
import zone
import extra/tui { Run, Style }
import ./book_map { title_of }
import ./day { Day, Figures }
import ./kinds
import ./track { Track }

const bold = Style { bold: true }
const dim = Style { dim: true }

pub fn date_of(day: Day) -> Text { zone.format("%A %-d %B", day.date.start_of_day()) }

pub fn count(words: Int) -> Text {
  if words == 1 { "1 word" } else { "{words.with_commas()} words" }
}

fn verdict(figures: Figures) -> Text {
  (fresh, change) = (figures.tally.fresh, figures.length - figures.morning_length)
  if fresh > 0 and change < 0 {
    "The book is {count(-change)} shorter, and you still wrote {count(fresh)} of new prose."
  } else if fresh > 0 {
    "You wrote {count(fresh)} of new prose."
  } else if kinds.Kind.all.any(kind => kind.words(figures) > 0) {
    "Today's work went into what was already there."
  } else {
    "No new prose today."
  }
}

fn quote(words: [Str], limit: Size) -> Text {
  "“{words.first_items(limit).join(" ")}{if words.size > limit { "…" } else { "" }}”"
}

// Returns the first run of words in which two wordings differ, as each of them has it.
fn first_difference(kept: Str, rejected: Str) -> (List<Str>, List<Str>) {
  (ours, theirs) = (unicode.words(kept), unicode.words(rejected))
  var only_ours = List<Str>(), only_theirs = List<Str>()
  for change in diff.items(ours, theirs) {
    match change {
      :removed(at) => only_ours.push(ours[at])
      :added(at) => only_theirs.push(theirs[at])
      :same(_, _) => if only_ours.size + only_theirs.size > 0 { break }
    }
  }

  (only_ours, only_theirs)
}

fn last_doubt(track: Track) -> Text {
  if track.is_cut() { return "It's cut for now." }
  rejected = match track.history.rejected else panic("it was changed back from something") {
    :being_cut => return "You cut it and restored it."
    :wording(text) => text
  }

  (now, then) = first_difference(track.spot.paragraph.text, rejected)
  if now.is_empty() and then.is_empty() { return "It's as it was before you last changed it back." }
  if now.is_empty() { return "It's without {quote(then, 5)} for now." }
  if then.is_empty() { return "It has {quote(now, 5)} for now." }
  "It has {quote(now, 5)} for now, and not {quote(then, 5)}"
}

// `firsts` has the position in the book of each chapter's first paragraph.
fn place_of(track: Track, firsts: Map<Text, Size>) -> Text {
  title = title_of(track.spot.chapter)
  if track.is_cut() { return title }
  first = firsts.get(track.spot.chapter) else panic("its chapter is in the book")
  "{title}, paragraph {track.position - first + 1}"
}

fn changed_back(day: Day) -> List<Run> {
  named = day.trail.kept_changing_back()
  if named.is_empty() {
    return [Run { text: "No paragraph was changed back more than once." }]
  }

  var firsts = Map<Text, Size>()
  for position, spot in day.trail.spots() { _ = firsts.get_or_insert(spot.chapter, position) }

  var lines: List<Run> = [Run { text: "Paragraphs you kept changing back", style: bold }]
  for track in named {
    times = track.history.times_changed_back
    lines.push(Run { text: "  {place_of(track, firsts)}: {times} times" })
    lines.push(Run { text: "    {quote(unicode.words(track.spot.paragraph.text), 10)}" })
    lines.push(Run { text: "    {last_doubt(track)}", style: dim })
  }

  lines
}

// Each run is one line.
pub fn lines_of(day: Day) -> List<Run> {
  figures = day.figures()
  blank = Run { text: "" }
  heading: List<Run> = [
    Run { text: "The Day's Real Writing, {date_of(day)}", style: bold },
    Run { text: verdict(figures) },
    blank,
  ]

  rows = kinds.shown_kinds(figures).map(kind => {
    Run {
      text: "  {kind.title.pad_end(14)}{kind.figure(figures).pad_start(14)}",
      style: kind.style(),
    }
  })

  totals: List<Run> = [
    blank,
    Run { text: "  {kinds.balance(figures)}" },
    Run { text: "  {kinds.lengths(figures)}" },
    blank,
  ]

  heading + rows + totals + changed_back(day)
}

// A manuscript or a file's name could hold an escape sequence, so control characters are replaced.
pub fn text_of(lines: [Run]) -> Text {
  lines.map(line => printf.replace_control_chars(line.text)).join("\n")
}
