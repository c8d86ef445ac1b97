// Works out where in the book the day's work was. Places are counted in words from the start.
import ./day { Day }
import ./kinds { Kind }
import ./prose { Passage, Stops, sentences_of }
import ./track { Track }

// A paragraph that was worked on. A cut one takes up no room, so its `start` and `end` are equal.
// It has no kind if the work was undone.
pub data Visit { kind: Kind?, start: Size, end: Size, chapter: Text, text: Text }

pub data ChapterStart { name: Text, start: Size }

// The latest visit is the last.
pub data BookMap { length: Size, chapters: List<ChapterStart>, visits: List<Visit> }

// Returns a chapter's name without its extension.
pub fn title_of(name: Str) -> Str { name.cut_last('.').0 }

// What the ledger has counted, so that the strip's colors agree with the bars.
data Counted { new_sentences: Set<Passage>, stops: Stops, cut: Set<Passage>, copies: Set<Passage> }

fn kind_of(track: Track, counted: Counted) -> Kind? {
  paragraph = track.spot.paragraph
  is_reworded = track.is_new or not track.history.forms.is_empty()
  if track.is_cut() {
    return if counted.cut.has(paragraph) { :cut } else { none }
  }

  if track.is_moved { return :moved }
  if not is_reworded { return none }
  if track.is_new and counted.copies.has(paragraph) { return :copied }
  is_fresh =
    sentences_of(paragraph, counted.stops).any(sentence => counted.new_sentences.has(sentence))
  if is_fresh { :fresh } else { :reworked }
}

pub fn BookMap.of(day: Day) -> BookMap {
  var starts = List<Size>(), length = 0
  for paragraph in day.ledger.book {
    starts.push(length)
    length += paragraph.words
  }

  counted = Counted {
    new_sentences: Set.of(day.ledger.writing.new_sentences),
    stops: day.ledger.memory.stops,
    cut: Set.of(day.ledger.cut_paragraphs()),
    copies: Set.of(day.ledger.copies()),
  }

  // A cut paragraph is shown at the end of the last one before it that's in place.
  var chapter_starts = Map<Text, Size>(), visits = List<(Size, Visit)>()
  var gap = 0, gap_chapter: Str = ""
  for track in day.trail.tracks {
    chapter = track.spot.chapter
    var start = if gap_chapter == track.home { gap - 1 } else { gap }, end = start
    if not track.is_cut() {
      (start, end) = (starts[track.position], starts[track.position] + track.spot.paragraph.words)
      chapter_starts[chapter] = min(chapter_starts.get(chapter) else start, start)
      if not track.is_moved { (gap, gap_chapter) = (end, track.home) }
    }

    if track.touched_in > 0 {
      (kind, text) = (kind_of(track, counted), track.spot.paragraph.text)
      visits.push((track.touched_in, Visit { kind, start, end, chapter: title_of(chapter), text }))
    }
  }

  BookMap {
    length,
    chapters: chapter_starts
      .map((name, start) => ChapterStart { name: title_of(name), start })
      .sorted_by(chapter => chapter.start),
    visits: visits
      .sorted_by(((save, visit)) => (save, visit.kind is not none))
      .map(found => found.1),
  }
}
