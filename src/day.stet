// One day's work on a manuscript.
import time
import zone { Zone }
import ./bags { in_both, is_part_of, unmatched, words_in }
import ./ledger { Ledger, Tally }
import ./memory { Memory }
import ./notes { Notes }
import ./pairing { Hints }
import ./places { Place, changed_places }
import ./prose { Chapter, Passage, have_words, word_count }
import ./renames
import ./track { Spot, form_of, spots_of, words_of_book }
import ./trail { Trail, moved_in }
import ./writing

// A day lasts until 4 in the morning, so that midnight doesn't divide a late sitting.
pub fn writing_date(now: Moment, local: Zone) -> time.Date {
  (local.to_local(now).plus(-4h) else panic("the clock is set before the year 0")).date
}

pub type Day {
  pub readonly date: time.Date,
  pub readonly ledger: Ledger,
  pub readonly trail: Trail,
  pub readonly notes: Notes,
}
  // Only the trail's copy of the book is saved, or handed to the next day.
  claim @ledger.book == @trail.spots().map(spot => spot.paragraph)

// Says that the day has these paragraphs as its morning, and that nothing has been done to them.
pub spec fn Day.begins_with(self, spots: [Spot]) -> Bool {
  @trail.spots() == spots
    and @ledger.morning == @ledger.book
    and @ledger.drafts == @ledger.book
    and @ledger.writing == writing.Writing {}
    and moved_in(@trail.tracks) == 0
}

fn begin(
  date: time.Date,
  spots: [Spot],
  empty_chapters: [Text],
  old_cuts: [Passage],
  take notes: Notes,
) -> Day {
  claim result.begins_with(spots) and result.ledger.memory.origins.old_cuts == old_cuts

  Day {
    date,
    ledger: Ledger.new(spots.map(spot => spot.paragraph), old_cuts),
    trail: Trail.new(spots, empty_chapters),
    notes,
  }
}

pub fn Day.new(date: time.Date, chapters: [Chapter]) -> Day {
  claim have_words(result.ledger.morning, words_of_book(chapters))
  claim result.begins_with(spots_of(chapters))

  spots = spots_of(chapters)
  begin(date, spots, renames.empty_among(chapters, spots), [], Notes.new())
}

// Returns the morning's paragraphs that seem to have been moved and reworded. Each may really be
// cut, with only a like one typed somewhere else.
fn Day.doubtful_cuts(self) -> List<Passage> {
  moved = @trail.tracks.filter(track => track.is_moved and not track.is_new)
  forms = Set.of(moved.filter_map(track => track.history.forms.first()))
  unmatched(@ledger.morning, @ledger.drafts).filter(paragraph => forms.has(form_of(paragraph)))
}

fn Day.is_idle(self) -> Bool { @trail.tracks.all(track => track.touched_in == 0) }

// Returns the cuts that the next day has to know. Older ones are forgotten after a day's work,
// unless it pasted them and cut them again.
fn Day.cuts_to_keep(self) -> List<Passage> {
  claim is_part_of(@ledger.cut_paragraphs(), result)

  removed = @trail.tracks.filter(track => track.is_cut()).map(track => track.spot.paragraph)
  outsiders = @ledger.memory.origins.outsiders()
  older = if @is_idle() { outsiders } else { in_both(outsiders, removed) }
  @ledger.cut_paragraphs() + @doubtful_cuts() + older
}

// Returns a day that begins with the book as this one left it.
pub fn Day.next(self, date: time.Date) -> Day {
  claim result.begins_with(@trail.spots()) and result.ledger.morning == @ledger.book
  claim is_part_of(@ledger.cut_paragraphs(), result.ledger.memory.origins.old_cuts)

  begin(date, @trail.spots(), @trail.empty_chapters, @cuts_to_keep(), @notes.next(@is_idle()))
}

// Like `next`, when the screen was closed in between. Returns a day whose only save is what changed
// meanwhile, and then the new day. That begins with the book as it now is, and whatever was cut
// meanwhile is an old cut too.
pub fn Day.next_after_break(self, date: time.Date, chapters: [Chapter]) -> (Day, Day) {
  claim result.0.date == date and result.1.date == date
  claim result.0.ledger
    == @next(date).ledger_after(result.0.ledger.book, @next(date).places_in(spots_of(chapters)))

  claim result.0.ledger.morning == @ledger.book and result.0.ledger.book == result.1.ledger.morning
  claim have_words(result.1.ledger.morning, words_of_book(chapters))
  claim result.1.begins_with(spots_of(chapters))
  claim is_part_of(@ledger.cut_paragraphs(), result.1.ledger.memory.origins.old_cuts)

  var unseen = @next(date)
  unseen.record(chapters)
  cuts =
    unseen.ledger.memory.origins.old_cuts + unseen.ledger.cut_paragraphs() + unseen.doubtful_cuts()
  (unseen, begin(date, spots_of(chapters), unseen.trail.empty_chapters, cuts, unseen.notes))
}

// Puts a saved day together again, or returns none if its parts don't agree.
pub fn Day.resume(
  date: time.Date,
  morning: [Passage],
  drafts: [Passage],
  take trail: Trail,
  take memory: Memory,
  take notes: Notes,
) -> Day? {
  claim every saved: Day {
    has_parts = saved.date == date
      and saved.trail == old trail
      and saved.notes == old notes
      and saved.ledger.morning == morning
      and saved.ledger.drafts == drafts
    if has_parts and saved.ledger.memory == old memory { result == saved }
  }

  book = trail.spots().map(spot => spot.paragraph)
  Day { date, ledger: try Ledger.resume(morning, drafts, book, memory), trail, notes }
}

pub fn Day.places_in(self, spots: [Spot]) -> List<Place> {
  changed_places(
    @trail.tracks,
    spots,
    unmatched(@ledger.book, @ledger.drafts),
    @ledger.memory.origins.backups,
  )
}

pub spec fn Day.ledger_after(self, book: [Passage], places: [Place]) -> Ledger {
  @ledger.admitting(book, places, @notes).after(book, places)
}

// Takes in the whole manuscript as it stands after a save.
pub fn Day.record(edit self, chapters: [Chapter]) {
  claim have_words(@ledger.book, words_of_book(chapters))
  claim @ledger.memory.origins.old_cuts == old @ledger.memory.origins.old_cuts
  claim if old @ledger.memory.origins.from_notes.size == 0 {
    @ledger.memory.origins.released == old @ledger.memory.origins.released
  }

  claim @notes == old @notes
  claim @ledger.morning == old @ledger.morning and @trail.spots() == spots_of(chapters)

  // The rules on moving and restoring are proved of ledgers, and this makes them the day's.
  claim @ledger == (old self).ledger_after(@ledger.book, (old self).places_in(spots_of(chapters)))

  spots = spots_of(chapters)
  (book, places) = (spots.map(spot => spot.paragraph), @places_in(spots))
  @ledger.admit(book, places, @notes)
  @ledger.record(book, places)
  (outsiders, backups) = (@ledger.memory.origins.outsiders(), @ledger.memory.origins.backups)
  @trail.follow(chapters, spots, Hints { outsiders, cuts: @ledger.cut_paragraphs(), backups })
}

// Takes in paragraphs that the notes have. Returns whether there's more to remember.
pub fn Day.see_notes(edit self, paragraphs: [Passage]) -> Bool {
  claim @ledger == old @ledger and @trail == old @trail and @date == old @date

  @notes.add(paragraphs)
}

// The numbers that the screen and the summary show.
pub data Figures { tally: Tally, moved: Size, morning_length: Size, length: Size }

pub fn Day.figures(self) -> Figures {
  claim result.morning_length == words_in(@ledger.morning)
  claim result.length == words_in(@ledger.book)
  claim result.moved == moved_in(@trail.tracks) <= result.length
  claim result.tally == @ledger.tally()
  claim result.tally.gained() - result.tally.lost() == result.length - result.morning_length

  Figures {
    tally: @ledger.tally(),
    moved: @trail.moved_words(),
    morning_length: word_count(@ledger.morning),
    length: word_count(@ledger.book),
  }
}
