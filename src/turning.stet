// The rules about the rows that a day leaves when it ends.
part of promises

// A day ends with the screen open. Its row has its date and its last figures, and the next starts
// at the length at which it ended, so nothing is lost in between.
pub fn turn_while_open(take diary: Diary, date: time.Date) -> ProofOnly<Bool> {
  claim result

  (ended, figures) = (diary.today.date, diary.today.figures())
  diary.turn(date)
  row = diary.finished[diary.finished.size - 1]
  start = diary.today.figures().morning_length
  proof_only(
    row.kind is :day and row.date == ended and row.figures == figures and start == row.end()
  )
}

// It ends with the screen closed. Then an unwatched row, dated the day on which it's found, joins
// it to the next.
pub fn turn_while_closed(
  take diary: Diary,
  date: time.Date,
  chapters: [Chapter],
) -> ProofOnly<Bool> {
  proved require date != diary.today.date
  claim result

  (ended, figures) = (diary.today.date, diary.today.figures())
  diary.reopen(date, chapters)
  count = diary.finished.size
  (row, unwatched) = (diary.finished[count - 2], diary.finished[count - 1])
  start = diary.today.figures().morning_length
  proof_only(
    (row.kind is :day and row.date == ended and row.figures == figures)
      and (unwatched.kind is :unwatched and unwatched.date == date)
      and (unwatched.start() == row.end() and start == unwatched.end())
  )
}

// While the screen is closed, any paragraphs are moved, and any of the last day's cuts are pasted.
// The unwatched row has those under Copies, and no writing and no cut.
pub fn move_unwatched(
  take diary: Diary,
  date: time.Date,
  chapters: [Chapter],
  pasted: [Passage],
) -> ProofOnly<Bool> {
  proved require date != diary.today.date, is_part_of(pasted, diary.today.ledger.cut_paragraphs())
  proved require is_permutation(
    spots_of(chapters).map(spot => spot.paragraph),
    diary.today.ledger.book + pasted,
  )
  claim result

  yesterday = copy diary.today
  spots = spots_of(chapters)
  places = yesterday.next(date).places_in(spots)
  save = Save { book: spots.map(spot => spot.paragraph), places }
  expected = paste_next_day(yesterday, date, pasted, save)

  // It brings no new wording, so the notes make no difference.
  next = yesterday.next(date)
  prove every paragraph in save.book {
    save.book.count_of(paragraph) > 0 and next.ledger.knows(paragraph)
  }

  admitted = next.ledger.admitting(save.book, save.places, next.notes)
  prove identical(admitted, next.ledger)
  diary.reopen(date, chapters)
  tally = diary.finished[diary.finished.size - 1].figures.tally
  prove tally == expected
  proof_only(tally == Tally { copied: tally.copied } and tally.copied == words_in(pasted))
}
