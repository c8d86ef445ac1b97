// One day's work on a manuscript.
import time
import zone { Zone }
import ./bags { words_in }
import ./ledger { Ledger, Memory, Tally }
import ./prose { Chapter, Passage, word_count }
import ./track { Spot, spots_of }
import ./trail { Trail }

// A day lasts until 4 in the morning, so that midnight doesn't divide a late sitting.
pub fn writing_date(now: Moment, local: Zone) -> time.Date {
  (local.to_local(now).plus(-4h) else panic("the clock is set before the year 0")).date
}

pub type Day {
  pub readonly date: time.Date,
  pub readonly ledger: Ledger,
  pub readonly trail: Trail,
}

fn begin(date: time.Date, spots: [Spot]) -> Day {
  Day { date, ledger: Ledger.new(spots.map(spot => spot.paragraph)), trail: Trail.new(spots) }
}

pub fn Day.new(date: time.Date, chapters: [Chapter]) -> Day { begin(date, spots_of(chapters)) }

// Returns a day that begins with the book as this one left it.
pub fn Day.next(self, date: time.Date) -> Day { begin(date, @trail.spots()) }

// Puts a saved day together again, or returns none if its parts don't agree.
pub fn Day.resume(
  date: time.Date,
  morning: [Passage],
  drafts: [Passage],
  take trail: Trail,
  take memory: Memory,
) -> Day? {
  book = trail.spots().map(spot => spot.paragraph)
  Day { date, ledger: try Ledger.resume(morning, drafts, book, memory), trail }
}

// Takes in the whole manuscript as it stands after a save.
pub fn Day.record(edit self, chapters: [Chapter]) {
  spots = spots_of(chapters)
  @ledger.record(spots.map(spot => spot.paragraph))
  @trail.follow(chapters, spots)
}

// The numbers that the screen and the summary show.
pub data Figures { tally: Tally, moved: Size, morning_length: Size, length: Size }

pub fn Day.figures(self) -> Figures {
  claim result.morning_length == words_in(@ledger.morning)
  claim result.length == words_in(@ledger.book)
  claim result.tally.gained() - result.tally.lost() == result.length - result.morning_length

  Figures {
    tally: @ledger.tally(),
    moved: @trail.moved_words(),
    morning_length: word_count(@ledger.morning),
    length: word_count(@ledger.book),
  }
}
