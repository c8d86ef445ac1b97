// The rules about moving and restoring, proved for every ledger. Each function plays some saves,
// and returns whether its rule held. The program doesn't call them.
import ./bags { is_part_of, words_in }
import ./ledger { Ledger, Tally, puts_back }
import ./prose { Passage }

spec fn has_same_writing(a: Tally, b: Tally) -> Bool {
  a.fresh == b.fresh and a.reworked_in == b.reworked_in and a.reworked_out == b.reworked_out
}

spec fn has_no_more_writing(a: Tally, b: Tally) -> Bool {
  a.fresh <= b.fresh and a.reworked_in <= b.reworked_in and a.reworked_out <= b.reworked_out
}

// If two ledgers have the same drafts, and the later book has just some cut paragraphs more, then
// only the cuts differ.
fn compare_tallies(earlier: Ledger, later: Ledger, restored: [Passage]) -> (Tally, Tally) {
  proved require later.drafts == earlier.drafts and later.writing == earlier.writing
  proved require is_part_of(restored, earlier.cut_paragraphs())
  proved require is_permutation(later.book, earlier.book + restored)
  claim has_same_writing(result.0, result.1) and result.1.copied == result.0.copied
  claim result.1.cut == result.0.cut - words_in(restored)

  (cut, still_cut) = (earlier.cut_paragraphs(), later.cut_paragraphs())
  (copies, later_copies) = (earlier.copies(), later.copies())

  prove is_permutation(cut, still_cut + restored)

  // The same paragraphs in another order have the same words.
  proof permutation_sum(cut, still_cut + restored, passage => passage.words)
  prove is_permutation(copies, later_copies)
  proof permutation_sum(copies, later_copies, passage => passage.words)
  (earlier.tally(), later.tally())
}

// Paragraphs are cut in one save, and pasted anywhere in the next. If nothing is cut, this is a
// move in a single save.
pub fn cut_and_paste(take day: Ledger, shorter: [Passage], moved: [Passage]) -> ProofOnly<Bool> {
  proved require is_part_of(shorter, day.book), is_permutation(moved, day.book)
  claim result

  start = day
  day.record(shorter)
  between = day.tally()

  // Each paragraph that left is on the list of cuts, or else it was a copy.
  (cut, copies) = (day.cut_paragraphs(), start.copies())
  prove day.drafts == start.drafts and day.writing == start.writing and is_part_of(shorter, moved)
  prove every paragraph: Passage { not puts_back(day, moved, paragraph) } by {
    prove copies.count_of(paragraph) > 0
      or shorter.count_of(paragraph) + cut.count_of(paragraph) >= moved.count_of(paragraph)
    count_of_positive(copies, paragraph)
  }

  day.record(moved)
  (before, after) = compare_tallies(start, day, [])
  proof_only(has_same_writing(between, before) and after == before)
}

// The file that they're pasted into is saved before the one that they're cut from. If the
// morning had a paragraph twice and one has been changed, pasting the other may restore that one.
pub fn paste_and_cut(take day: Ledger, longer: [Passage], moved: [Passage]) -> ProofOnly<Bool> {
  proved require is_part_of(day.book, longer), is_permutation(moved, day.book)
  proved require every paragraph: Passage {
    if longer.count_of(paragraph) > 0 { day.book.count_of(paragraph) > 0 }
  }

  proved require every paragraph: Passage { not puts_back(day, longer, paragraph) }
  claim result

  start = day
  day.record(longer)
  between = day.tally()
  day.record(moved)
  (before, after) = compare_tallies(start, day, [])
  proof_only(has_same_writing(between, before) and after == before)
}

// Even a paste that does restore a changed paragraph adds no writing.
pub fn paste_and_cut_any(take day: Ledger, longer: [Passage], moved: [Passage]) -> ProofOnly<Bool> {
  proved require is_part_of(day.book, longer), is_permutation(moved, day.book)
  proved require every paragraph: Passage {
    if longer.count_of(paragraph) > 0 { day.book.count_of(paragraph) > 0 }
  }

  claim result

  before = day.tally()
  day.record(longer)
  between = day.tally()
  day.record(moved)
  after = day.tally()
  proof_only(has_no_more_writing(between, before) and has_same_writing(after, between))
}

// Any of the day's cut paragraphs are put back anywhere, however long ago they were cut.
pub fn restore(take day: Ledger, restored: [Passage], book: [Passage]) -> ProofOnly<Bool> {
  proved require is_part_of(restored, day.cut_paragraphs())
  proved require is_permutation(book, day.book + restored)
  claim result

  start = day
  day.record(book)
  (before, after) = compare_tallies(start, day, restored)
  proof_only(
    has_same_writing(after, before)
      and after.copied == before.copied
      and after.cut == before.cut - words_in(restored)
  )
}
