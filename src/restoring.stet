// The rules about restoring.
part of promises

// Any of the day's cut paragraphs are put back anywhere, however long ago they were cut.
pub fn restore(take day: Ledger, restored: [Passage], save: Save) -> ProofOnly<Bool> {
  proved require is_part_of(restored, day.cut_paragraphs())
  proved require is_permutation(save.book, day.book + restored)
  claim result

  start = day
  day.record(save.book, save.places)
  (before, after) = compare_tallies(start, day, restored)
  proof_only(
    has_same_writing(after, before)
      and after.copied == before.copied
      and after.cut == before.cut - words_in(restored)
  )
}

// A paragraph is cut in the course of any saves, with any typing in them, and is then put back.
// That cancels its cut, unless a save brought something that could be a form or a near copy of it,
// or a copy of it was joined, split or trimmed.
pub fn cut_and_restore(
  take day: Ledger,
  paragraph: Passage,
  saves: [Save],
  whole: Save,
) -> ProofOnly<Bool> {
  proved require saves.size > 0

  // It isn't just a copy that's deleted.
  proved require saves[saves.size - 1].book.count_of(paragraph)
    < day.book.count_of(paragraph)
    <= day.drafts.count_of(paragraph)
  proved require is_permutation(whole.book, saves[saves.size - 1].book + [paragraph])
  claim result

  spec had = day.drafts.count_of(paragraph)
  spec var is_in_doubt = false
  for at, save in saves {
    invariant is_in_doubt or day.drafts.count_of(paragraph) >= had
    invariant at == 0 or day.book == saves[at - 1].book

    book = save.book
    day.admit(book, save.places, save.notes)
    spec is_in_doubt =
      is_in_doubt or (fewest_kept(day, book, paragraph) < had and may_replace(day, book, paragraph))
    day.record(book, save.places)
  }

  cut = day.cut_paragraphs()
  spec is_copied = has_near_copy(
    paragraph,
    remainder(day.drafts, day.morning),
    day.morning + (day.memory.origins.old_cuts + day.memory.origins.released),
  ) or day.memory.origins.loans.wordings().has(paragraph)
  originals = day.memory.writing_of(day.morning, day.drafts).borrowed()
  prove originals == day.writing.all_borrowed()
    and (is_copied or originals.count_of(paragraph) == 0)
  if not cut.has(paragraph) { return proof_only(is_in_doubt or is_copied) }
  restore(day, [paragraph], whole)
}

// A save, and the wording that one paragraph has after it, whether or not that's in the book.
pub data Stage { book: List<Passage>, places: List<Place>, notes: Notes, wording: Passage }

// A stage `is_plain` if it left the paragraph as it was, or cut it, or else was counted as a
// rewording of it. It `is_alone` if no twin shared the change, or kept the wording that it
// replaced.
data Outcome { is_plain: ProofOnly<Bool>, is_alone: ProofOnly<Bool> }

fn Stage.play(self, edit day: Ledger, original: Passage, latest: Passage) -> Outcome {
  claim day.morning == old day.morning
  claim if result.is_plain and has_become(old day, original, latest) {
    has_become(day, original, @wording)
  }

  claim if result.is_plain
      and result.is_alone
      and has_become(old day, original, latest)
      and has_only_become(old day, original, latest) {
    has_only_become(day, original, @wording)
  }

  day.admit(@book, @places, @notes)
  start = copy day
  change = start.change_to(@book, @places)
  count = start.count_after(change)
  day.record(@book, @places)
  prove day.drafts == count.drafts and day.memory.lineage == count.memory.lineage
  spec is_plain = if @wording == latest {
    fewest_kept(start, @book, latest) > 0 or not may_replace(start, @book, latest)
  } else {
    start.is_reworded(count, change, latest, @wording)
  }

  spec is_followed = if latest == original {
    @wording == original or is_worth_remembering(original, @wording, start.morning)
  } else {
    change.leaves_out(original)
  }

  Outcome {
    is_plain: proof_only(is_plain and is_followed),
    is_alone: proof_only(start.leaves_only(count, change, latest, @wording)),
  }
}

spec fn has_only_become(day: Ledger, original: Passage, latest: Passage) -> Bool {
  latest == original or day.memory.lineage.led_only_to(original, latest)
}

spec fn has_become(day: Ledger, original: Passage, latest: Passage) -> Bool {
  day.drafts.count_of(latest) > 0
    and (latest == original or day.memory.lineage.last_led_to(original, latest))
}

// A paragraph is reworded or shortened any number of times and cut, amid any other typing. When its
// original wording is put back, that's its draft again, and its last wording is neither a draft nor
// a cut. Writing is counted from the drafts alone, so the changes are canceled too. If the notes
// have that wording, it takes a little more to tell it from a paste: the paragraph had no twin at
// any stage, and its last wording isn't the original of a copy.
pub fn change_and_restore(
  take day: Ledger,
  original: Passage,
  stages: [Stage],
  save: Save,
) -> ProofOnly<Bool> {
  proved require day.drafts.count_of(original) > 0, save.book.count_of(original) == 1
  claim result

  var latest = original
  spec var is_plain = true
  spec var had_no_twin = true
  for stage in stages {
    invariant if is_plain { has_become(day, original, latest) }
    invariant if is_plain and had_no_twin { has_only_become(day, original, latest) }

    outcome = stage.play(edit day, original, latest)
    spec is_plain = is_plain and outcome.is_plain
    spec had_no_twin = had_no_twin and outcome.is_alone
    latest = stage.wording
  }

  (book, places) = (save.book, save.places)
  spec is_unknown = not day.knows(original)
  spec is_cut = day.times_cut(latest) > 0 or day.book.count_of(latest) > 0
  spec is_told_from_notes = not save.notes.has(original) or (had_no_twin and is_cut)

  day.admit(book, places, save.notes)

  // Neither wording is shared with another paragraph.
  change = day.change_to(book, places)
  spec is_alone = is_unknown
    and day.drafts.count_of(latest) == 1
    and book.count_of(latest) == 0
    and has_own_form(change.missing, latest)
  spec is_covered = is_plain and is_alone and is_told_from_notes
  prove if is_covered { not day.knows(original) }
  prove if is_covered {
    change.newcomers.has(original) and change.missing.has(latest)
  }

  count = day.count_after(change)
  day.record(book, places)
  prove day.drafts == count.drafts
  proof_only(
    if is_covered {
      day.drafts.count_of(original) == 1
        and day.drafts.count_of(latest) == 0
        and day.times_cut(original) + day.times_cut(latest) == 0
    }
  )
}

// Once every change has been canceled like that, nothing is counted at all.
pub fn back_to_morning(day: Ledger) -> ProofOnly<Bool> {
  proved require is_permutation(day.drafts, day.morning), is_permutation(day.book, day.morning)
  claim result

  counted = day.memory.writing_of(day.morning, day.drafts)
  prove counted == day.writing
  (cut, copies) = (day.cut_paragraphs(), day.copies())
  proof bags.part_has_fewer_words(cut, [])
  proof bags.part_has_fewer_words(copies, [])
  tally = day.tally()
  proof_only(tally == Tally {})
}
