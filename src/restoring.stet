// The rules about restoring.
part of promises

// Any of the day's cut paragraphs are put back anywhere, however long ago they were cut.
pub fn restore(take day: Ledger, restored: [Passage], book: [Passage]) -> ProofOnly<Bool> {
  proved require is_part_of(restored, day.cut_paragraphs())
  proved require is_permutation(book, day.book + restored)
  claim result

  start = day
  day.record(book)
  (before, after) = compare_tallies(start, day, restored)
  proof_only(
    has_same_writing(after, before)
      and after.copied == before.copied
      and after.cut == before.cut - words_in(restored)
  )
}

// A paragraph is cut in the course of any saves, with any typing in them, and is then put back.
// That cancels its cut, unless a save brought something that could be a form or a near copy of it.
pub fn cut_and_restore(
  take day: Ledger,
  paragraph: Passage,
  saves: [List<Passage>],
  whole: [Passage],
) -> ProofOnly<Bool> {
  proved require saves.size > 0

  // It isn't just a copy that's deleted.
  proved require saves[saves.size - 1].count_of(paragraph)
    < day.book.count_of(paragraph)
    <= day.drafts.count_of(paragraph)
  proved require is_permutation(whole, saves[saves.size - 1] + [paragraph])
  claim result

  spec had = day.drafts.count_of(paragraph)
  spec var is_in_doubt = false
  for at, book in saves {
    invariant is_in_doubt or day.drafts.count_of(paragraph) >= had
    invariant at == 0 or day.book == saves[at - 1]

    spec is_in_doubt =
      is_in_doubt or (book.count_of(paragraph) < had and may_replace(day, book, paragraph))
    day.record(book)
  }

  cut = day.cut_paragraphs()
  spec is_copied = has_near_copy(paragraph, remainder(day.drafts, day.morning))
  originals = writing.compare(day.morning, day.drafts).borrowed
  prove originals == day.writing.borrowed and (is_copied or originals.count_of(paragraph) == 0)
  prove is_in_doubt or is_copied or cut.count_of(paragraph) > 0
  if not cut.has(paragraph) { return proof_only(is_in_doubt or is_copied) }
  restore(day, [paragraph], whole)
}
