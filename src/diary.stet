// Today, and the finished days that are on their way to the record. They're saved as one, so a day
// ends at the very moment that the next begins, whenever the program is killed.
import time
import ./day { Day }
import ./prose { Chapter }
import ./record { Record, Row }
import ./track

// `number` is today's. The record may have some of the `finished` days already.
pub data Diary { today: Day, number: Size, finished: List<Row> = [] }

// Starts counting afresh. It begins with a blank day, from which the record sees what was lost.
pub fn Diary.new(date: time.Date, chapters: [Chapter], record: Record) -> Diary {
  today = Day.new(date, chapters)
  Diary { number: record.next + 1, finished: [Row.of(today, record.next, :day)], today }
}

// Returns a row for each of its days, and today's is the last.
pub fn Diary.rows(self) -> List<Row> { @finished + [Row.of(@today, @number, :day)] }

// Says that the record already has one of its days.
pub fn Diary.overlaps(self, record: Record) -> Bool {
  (@finished.first()?.number else @number) < record.next
}

// Ends the day while the screen is open.
pub fn Diary.turn(edit self, date: time.Date) {
  claim @finished == (old self).rows() and @number == old @number + 1
  claim @today == (old @today).next(date)

  today = @today.next(date)
  self = Diary { finished: @rows(), number: @number + 1, today }
}

// Takes in the book as the screen finds it when it opens.
pub fn Diary.reopen(edit self, date: time.Date, chapters: [Chapter]) {
  claim @today.trail.spots() == track.spots_of(chapters)
  claim if date == old @today.date {
    @finished == old @finished and @number == old @number
  } else {
    (unwatched, today) = (old @today).next_after_break(date, chapters)
    @finished == (old self).rows() + [Row.of(unwatched, old @number + 1, :unwatched)]
      and @number == old @number + 2
      and @today == today
  }

  if date == @today.date {
    @today.record(chapters)
    return
  }

  (unwatched, today) = @today.next_after_break(date, chapters)
  finished = @rows() + [Row.of(unwatched, @number + 1, :unwatched)]
  self = Diary { finished, number: @number + 2, today }
}
