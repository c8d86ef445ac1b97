// The rules about the book's length and about moving, proved for every ledger. Each public function
// plays some saves, and returns whether its rule held. The program doesn't call them.
import time
import ./bags { is_part_of, remainder, words_in }
import ./day { Day }
import ./diary { Diary }
import ./ledger {
  Ledger, Tally, descends, fewest_kept, is_newcomer, may_repeat, may_replace, may_rewrite,
  puts_back,
}
import ./lineage { has_own_form, is_worth_remembering }
import ./notes { Notes }
import ./places { Place }
import ./prose { Chapter, Passage }
import ./track { spots_of, words_of_book }
import ./writing { has_near_copy, takes_back }

part restoring, turning

// The book after a save, and where it changed. The rules hold whatever those places are. What the
// `notes` have had makes no difference to a save with no new wording, so its rules leave them out.
pub data Save { book: List<Passage>, places: List<Place>, notes: Notes = Notes.new() }

proof fn length_is_word_count(paragraphs: [Passage]) {
  require every paragraph in paragraphs { paragraph.is_counted() }
  claim words_in(paragraphs)
    == paragraphs.flat_map(paragraph => prose.word_list(paragraph.text)).size
}

// After any saves, words gained minus words lost is the change in the number of words in the files.
pub fn balances(
  date: time.Date,
  morning: [Chapter],
  saves: [List<Chapter>],
  now: [Chapter],
) -> ProofOnly<Bool> {
  claim result

  var today = Day.new(date, morning)
  for chapters in saves { today.record(chapters) }

  today.record(now)
  proof length_is_word_count(today.ledger.morning)
  proof length_is_word_count(today.ledger.book)
  figures = today.figures()
  net = figures.tally.gained() - figures.tally.lost()
  proof_only(
    figures.morning_length == words_of_book(morning).size
      and figures.length == words_of_book(now).size
      and net == figures.length - figures.morning_length
  )
}

spec fn has_same_writing(a: Tally, b: Tally) -> Bool {
  a.fresh == b.fresh and a.reworked_in == b.reworked_in and a.reworked_out == b.reworked_out
}

spec fn has_no_more_writing(a: Tally, b: Tally) -> Bool {
  a.fresh <= b.fresh and a.reworked_in <= b.reworked_in and a.reworked_out <= b.reworked_out
}

// If two ledgers have the same drafts, and the later book has just some cut paragraphs more, then
// only the cuts differ.
fn compare_tallies(earlier: Ledger, later: Ledger, restored: [Passage]) -> (Tally, Tally) {
  proved require later.drafts == earlier.drafts and later.writing == earlier.writing
  proved require is_part_of(restored, earlier.cut_paragraphs())
  proved require is_permutation(later.book, earlier.book + restored)
  claim has_same_writing(result.0, result.1) and result.1.copied == result.0.copied
  claim result.1.cut == result.0.cut - words_in(restored)

  (cut, still_cut) = (earlier.cut_paragraphs(), later.cut_paragraphs())
  (copies, later_copies) = (earlier.copies(), later.copies())

  prove is_permutation(cut, still_cut + restored)

  // The same paragraphs in another order have the same words.
  proof permutation_sum(cut, still_cut + restored, passage => passage.words)
  prove is_permutation(copies, later_copies)
  proof permutation_sum(copies, later_copies, passage => passage.words)
  (earlier.tally(), later.tally())
}

// Paragraphs are cut in one save, and pasted anywhere in the next. If nothing is cut, this is a
// move in a single save.
pub fn cut_and_paste(take day: Ledger, shorter: Save, moved: Save) -> ProofOnly<Bool> {
  proved require is_part_of(shorter.book, day.book), is_permutation(moved.book, day.book)
  claim result

  start = day
  day.record(shorter.book, shorter.places)
  between = day.tally()

  // Each paragraph that left is on the list of cuts, or else it was a copy.
  (cut, copies) = (day.cut_paragraphs(), start.copies())
  prove day.drafts == start.drafts
    and day.writing == start.writing
    and is_part_of(shorter.book, moved.book)
  prove every paragraph: Passage { not puts_back(day, moved.book, paragraph) } by {
    prove copies.count_of(paragraph) > 0
      or shorter.book.count_of(paragraph) + cut.count_of(paragraph)
        >= moved.book.count_of(paragraph)
  }

  day.record(moved.book, moved.places)
  (before, after) = compare_tallies(start, day, [])
  proof_only(has_same_writing(between, before) and after == before)
}

fn paste_next_day(yesterday: Day, date: time.Date, pasted: [Passage], save: Save) -> Tally {
  proved require is_part_of(pasted, yesterday.ledger.cut_paragraphs())
  proved require is_permutation(save.book, yesterday.ledger.book + pasted)
  claim result == yesterday.next(date).ledger.after(save.book, save.places).tally()
  claim result == Tally { copied: result.copied } and result.copied == words_in(pasted)

  var today = copy yesterday.next(date).ledger
  start = copy today
  prove every paragraph: Passage { not puts_back(start, save.book, paragraph) }
  prove every paragraph: Passage {
    if pasted.count_of(paragraph) > 0 {
      start.memory.origins.old_cuts.count_of(paragraph) > 0 and start.knows(paragraph)
    }
  }

  today.record(save.book, save.places)
  prove today.drafts == start.book and today.writing == start.writing
  (cut, copies) = (today.cut_paragraphs(), today.copies())
  proof bags.part_has_fewer_words(cut, [])
  prove is_permutation(copies, pasted)
  proof permutation_sum(copies, pasted, passage => passage.words)
  today.tally()
}

// Any of the paragraphs that were still cut when a day ended are pasted anywhere on the next.
pub fn cut_and_paste_next_day(
  yesterday: Day,
  date: time.Date,
  pasted: [Passage],
  save: Save,
) -> ProofOnly<Bool> {
  proved require is_part_of(pasted, yesterday.ledger.cut_paragraphs())
  proved require is_permutation(save.book, yesterday.ledger.book + pasted)
  claim result

  tally = paste_next_day(yesterday, date, pasted, save)
  proof_only(tally == Tally { copied: tally.copied } and tally.copied == words_in(pasted))
}

// If two ledgers have the same drafts, and the later book has just some paragraphs more that aren't
// drafts, then only the copies differ.
fn compare_copies(earlier: Ledger, later: Ledger, pasted: [Passage]) -> (Tally, Tally) {
  proved require later.drafts == earlier.drafts and later.writing == earlier.writing
  proved require every paragraph in pasted { earlier.drafts.count_of(paragraph) == 0 }
  proved require is_permutation(later.book, earlier.book + pasted)
  claim has_same_writing(result.0, result.1) and result.1.cut == result.0.cut
  claim result.1.copied == result.0.copied + words_in(pasted)

  (cut, still_cut) = (earlier.cut_paragraphs(), later.cut_paragraphs())
  (copies, later_copies) = (earlier.copies(), later.copies())
  prove every paragraph: Passage {
    if pasted.count_of(paragraph) > 0 {
      pasted.has(paragraph) and earlier.drafts.count_of(paragraph) == 0
    }
  }

  prove is_permutation(cut, still_cut)
  proof permutation_sum(cut, still_cut, passage => passage.words)
  prove is_permutation(later_copies, copies + pasted)
  proof permutation_sum(later_copies, copies + pasted, passage => passage.words)
  (earlier.tally(), later.tally())
}

// Any paragraphs that the notes have had, and that the book hasn't had today, are pasted anywhere
// in it. They're copies, and nothing else changes.
pub fn paste_from_notes(take day: Ledger, pasted: [Passage], save: Save) -> ProofOnly<Bool> {
  proved require every paragraph in pasted {
    day.may_be_pasted(paragraph, save.notes)
      and day.drafts.count_of(paragraph) + day.times_restorable(paragraph) == 0
  }

  proved require is_permutation(save.book, day.book + pasted)
  claim result

  start = copy day
  prove every paragraph in save.book {
    save.book.count_of(paragraph) > 0
      and (start.book.count_of(paragraph) > 0 or pasted.has(paragraph))
  }

  day.admit(save.book, save.places, save.notes)
  prove every paragraph: Passage { not puts_back(day, save.book, paragraph) }
  day.record(save.book, save.places)
  (before, after) = compare_copies(start, day, pasted)
  proof_only(
    has_same_writing(after, before)
      and after.cut == before.cut
      and after.copied == before.copied + words_in(pasted)
  )
}

// Says that `longer` is the day's book with second copies of some of its paragraphs.
spec fn is_paste(day: Ledger, longer: [Passage]) -> Bool {
  is_part_of(day.book, longer) and every paragraph: Passage {
    if longer.count_of(paragraph) > 0 { day.book.count_of(paragraph) > 0 }
  }
}

// Says that `draft` is cut, and was made from the morning's twin of a pasted paragraph.
spec fn is_cut_twin(day: Ledger, longer: [Passage], draft: Passage) -> Bool {
  day.book.count_of(draft) < day.drafts.count_of(draft) and any pasted: Passage {
    puts_back(day, longer, pasted) and descends(day, pasted, draft)
  }
}

// Returns the day halfway through a move that begins with the paste, and after it.
fn paste_then_cut(day: Ledger, longer: Save, moved: Save) -> (Ledger, Ledger) {
  proved require is_paste(day, longer.book), is_permutation(moved.book, day.book)
  claim result.0.writing == result.1.writing
    and result.1.book == moved.book
    and result.1.morning == day.morning
  claim takes_back(result.1.writing, day.writing, words_in(remainder(day.drafts, result.1.drafts)))
  claim every draft: Passage {
    (had, has) = (day.drafts.count_of(draft), result.1.drafts.count_of(draft))
    if has < had {
      has >= day.book.count_of(draft) and is_cut_twin(day, longer.book, draft)
    }
  }

  claim every draft: Passage {
    if result.1.drafts.count_of(draft) > day.drafts.count_of(draft) {
      puts_back(day, longer.book, draft)
    }
  }

  var between = copy day
  between.record(longer.book, longer.places)
  var after = copy between
  after.record(moved.book, moved.places)
  (between, after)
}

// The file that they're pasted into is saved before the one that they're cut from. If the morning
// had a paragraph twice, and one has been changed and cut, pasting the other restores that one. If
// it's already counted as a copy, that copy may be taken for the twin instead.
pub fn paste_and_cut(day: Ledger, longer: Save, moved: Save) -> ProofOnly<Bool> {
  proved require is_paste(day, longer.book), is_permutation(moved.book, day.book)
  proved require every draft: Passage { not is_cut_twin(day, longer.book, draft) }
  claim result

  (halfway, end) = paste_then_cut(day, longer, moved)
  proof bags.part_has_fewer_words(remainder(day.drafts, end.drafts), [])
  prove end.writing.all_borrowed() == day.writing.all_borrowed()
    and is_part_of(day.drafts, end.drafts)
  (copies, later_copies) = (day.copies(), end.copies())
  spec has_copy_of_twin = any twin: Passage {
    puts_back(day, longer.book, twin) and copies.count_of(twin) > 0
  }

  prove has_copy_of_twin or is_permutation(copies, later_copies)
  proof permutation_sum(copies, later_copies, passage => passage.words)

  (before, between, after) = (day.tally(), halfway.tally(), end.tally())
  proof_only(
    has_same_writing(between, before)
      and has_same_writing(after, before)
      and (after == before or has_copy_of_twin)
  )
}

// Even a paste that does restore a twin adds no writing, and takes back no more than the `twins`
// that were cut have words. It adds nothing to Copies or to the words lost. Those three limits
// allow for the originals of any reworked copies, which the restoring may judge differently.
pub fn paste_and_cut_any(
  day: Ledger,
  longer: Save,
  moved: Save,
  twins: [Passage],
) -> ProofOnly<Bool> {
  proved require is_paste(day, longer.book), is_permutation(moved.book, day.book)
  proved require every draft: Passage {
    if is_cut_twin(day, longer.book, draft) {
      twins.count_of(draft) == day.drafts.count_of(draft) - day.book.count_of(draft)
    }
  }

  claim result

  (halfway, end) = paste_then_cut(day, longer, moved)
  proof bags.part_has_fewer_words(remainder(day.drafts, end.drafts), twins)
  (copies, later_copies) = (day.copies(), end.copies())
  proof bags.part_has_fewer_words(later_copies, copies + end.writing.all_borrowed())

  (before, between, after) = (day.tally(), halfway.tally(), end.tally())
  proof permutation_sum(moved.book, day.book, passage => passage.words)
  prove after.net() == before.net()
  prove words_in(end.writing.all_borrowed()) >= 0
  spec originals = words_in(day.writing.all_borrowed())
  proof_only(
    has_no_more_writing(between, before)
      and has_same_writing(after, between)
      and before.fresh + before.reworked_in - after.fresh - after.reworked_in
        <= words_in(twins) + originals
      and after.copied <= before.copied + originals
      and after.cut + after.reworked_out <= before.cut + before.reworked_out + originals
  )
}

spec fn is_arrival(day: Ledger, book: [Passage], paragraph: Passage) -> Bool {
  book.count_of(paragraph) > day.book.count_of(paragraph)
}

// Says that no repeat in a save stands in the very place of a like paragraph that has left. One
// that does is taken for an edit.
spec fn overwrites_nothing(day: Ledger, book: [Passage]) -> Bool {
  every draft: Passage {
    every repeat: Passage { not day.is_overwritten(book, draft, repeat) }
  }
}

// A save pastes some paragraphs and deletes any others, however alike they are. Unless a paste
// takes the place of one of those, or may restore a twin, it's no edit of them: each keeps its
// draft, so its cut is counted whole, and nothing is written or reworked.
pub fn paste_and_delete(take day: Ledger, save: Save) -> ProofOnly<Bool> {
  proved require every paragraph in save.book { day.knows(paragraph) }
  proved require overwrites_nothing(day, save.book)
  proved require every paragraph: Passage { not puts_back(day, save.book, paragraph) }
  claim result

  start = copy day
  change = start.change_to(save.book, save.places)
  prove change.overwrites.size == 0 and change.restorable.size == 0
  prove every next in change.newcomers {
    change.newcomers.count_of(next) > 0 and save.book.has(next)
  }

  count = start.count_after(change)
  day.record(save.book, save.places)
  prove day.drafts == count.drafts and day.writing == count.writing
  (before, after) = (start.tally(), day.tally())
  proof_only(day.drafts == start.drafts and has_same_writing(after, before))
}

// Says that two saves differ only in where they have the paragraphs that were already in the book.
spec fn differ_by_a_move(day: Ledger, typed: [Passage], moved: [Passage]) -> Bool {
  is_permutation(moved, typed)
    and moved.filter(paragraph => is_arrival(day, typed, paragraph))
      == typed.filter(paragraph => is_arrival(day, typed, paragraph))
}

proof fn same_remainders(day: Ledger, typed: [Passage], moved: [Passage]) {
  require differ_by_a_move(day, typed, moved)
  claim remainder(moved, day.book) == remainder(typed, day.book)
  claim remainder(day.book, moved) == remainder(day.book, typed)
  claim remainder(day.drafts, moved) == remainder(day.drafts, typed)

  bags.matched_may_move(typed, day.book, paragraph => is_arrival(day, typed, paragraph))
  bags.matched_may_move(moved, day.book, paragraph => is_arrival(day, typed, paragraph))
  bags.partners_may_move(day.book, typed, moved)
}

// Says that no new wording which the notes have stands in the very place of a like paragraph that
// has left. One that does is taken for an edit too.
spec fn notes_overwrite_nothing(day: Ledger, save: Save) -> Bool {
  every draft: Passage {
    every wording: Passage {
      not day.is_overwritten_from(save.notes, save.book, draft, wording)
    }
  }
}

// Returns the ledgers that are ready for two saves which differ only by a move.
fn admit_both(day: Ledger, typed: Save, moved: Save) -> (Ledger, Ledger) {
  proved require differ_by_a_move(day, typed.book, moved.book), identical(moved.notes, typed.notes)
  proved require notes_overwrite_nothing(day, typed), notes_overwrite_nothing(day, moved)
  claim identical(result.0, day.admitting(typed.book, typed.places, typed.notes))
  claim identical(result.1, result.0) and result.0.book == day.book

  proof same_remainders(day, typed.book, moved.book)
  typing = day.intake_of(typed.book, typed.places, typed.notes)
  both = day.intake_of(moved.book, moved.places, moved.notes)
  prove typing.overwrites.size == 0 and both.overwrites.size == 0
  prove both == typing
  (
    day.admitting(typed.book, typed.places, typed.notes),
    day.admitting(moved.book, moved.places, moved.notes),
  )
}

// Returns the tallies after two such saves, from ledgers that are ready for them.
fn record_both(
  take still: Ledger,
  take moving: Ledger,
  typed: Save,
  moved: Save,
) -> (Tally, Tally) {
  proved require identical(moving, still), differ_by_a_move(still, typed.book, moved.book)
  proved require places_decide_nothing(still, typed.book, moved.book)
  claim result.1 == result.0

  proof same_remainders(still, typed.book, moved.book)
  (typing, both) =
    (still.change_to(typed.book, typed.places), still.change_to(moved.book, moved.places))
  prove typing.overwrites.size == 0 and both.overwrites.size == 0
  prove every line: Passage { not may_rewrite(still, moved.book, line) }
  prove typing.rewritten.size == 0 and both.rewritten.size == 0
  prove both == typing

  still.record(typed.book, typed.places)
  moving.record(moved.book, moved.places)
  compare_tallies(still, moving, [])
}

spec fn places_decide_nothing(day: Ledger, typed: [Passage], moved: [Passage]) -> Bool {
  overwrites_nothing(day, typed)
    and overwrites_nothing(day, moved)
    and every line: Passage { not may_rewrite(day, typed, line) }
}

// One save has any typing and any pastes from the notes, and another has the same and moves any
// other paragraphs. They're counted alike, whatever has come from the notes before.
pub fn move_and_type(day: Ledger, typed: Save, moved: Save) -> ProofOnly<Bool> {
  proved require differ_by_a_move(day, typed.book, moved.book), identical(moved.notes, typed.notes)
  proved require notes_overwrite_nothing(day, typed), notes_overwrite_nothing(day, moved)
  proved require places_decide_nothing(
    day.admitting(typed.book, typed.places, typed.notes),
    typed.book,
    moved.book,
  )
  claim result

  (still, moving) = admit_both(day, typed, moved)
  (without_move, with_move) = record_both(still, moving, typed, moved)
  proof_only(with_move == without_move)
}

// A paragraph is moved in the course of any saves, with any typing in them. After each, it has just
// the drafts that it had, so none of it is counted as written, reworked or trimmed. That holds
// until a save brings something that could be a form of it, or pastes it as something like it
// leaves.
pub fn move_amid_typing(take day: Ledger, paragraph: Passage, saves: [Save]) -> ProofOnly<Bool> {
  proved require day.book.count_of(paragraph) > 0
  claim result

  spec had = day.drafts.count_of(paragraph)
  spec var is_in_doubt = false
  for save in saves {
    invariant is_in_doubt or (day.drafts.count_of(paragraph) == had and day.knows(paragraph))

    book = save.book
    day.admit(book, save.places, save.notes)
    spec is_in_doubt = is_in_doubt
      or (fewest_kept(day, book, paragraph) < had and may_replace(day, book, paragraph))
      or (is_newcomer(day, book, paragraph) and may_repeat(day, book, paragraph))
    day.record(save.book, save.places)
  }

  proof_only(is_in_doubt or day.drafts.count_of(paragraph) == had)
}

// If it's never in the book twice, as when it's cut first, then no resemblance matters once it's
// back. It isn't cut, and has its one draft again. Or else something like it took that meanwhile,
// and it's a copy, which it can be only if the notes have it too, or it's an outsider.
pub fn cut_first_amid_typing(
  take day: Ledger,
  paragraph: Passage,
  saves: [Save],
) -> ProofOnly<Bool> {
  proved require day.drafts.count_of(paragraph) == 1, day.book.count_of(paragraph) <= 1
  proved require every save in saves { save.book.count_of(paragraph) <= 1 }
  claim result

  spec var may_be_copy = day.memory.origins.is_outsider(paragraph)
  for save in saves {
    invariant day.drafts.count_of(paragraph) <= 1 and day.book.count_of(paragraph) <= 1
    invariant may_be_copy or not day.memory.origins.is_outsider(paragraph)

    spec may_be_copy = may_be_copy or save.notes.has(paragraph)
    day.admit(save.book, save.places, save.notes)
    day.record(save.book, save.places)
  }

  copies = day.copies()
  proof_only(
    if day.book.count_of(paragraph) > 0 {
      drafts = day.drafts.count_of(paragraph)
      day.times_cut(paragraph) == 0
        and (drafts == 1 or (drafts == 0 and may_be_copy and copies.count_of(paragraph) > 0))
    }
  )
}
