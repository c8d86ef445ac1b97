// The day's word counts. Writing is the difference between the morning's paragraphs and the latest
// draft of every paragraph, whether or not that's in the book just now. Cuts and copies are the
// difference between those drafts and the book. So taking a paragraph out, putting it back and
// moving it can't touch the count of writing, though putting back an earlier wording of it does.
import ./bags {
  distinct, either, extras, in_both, is_part_of, is_remainder, remainder, unmatched, without_last,
  words_in,
}
import ./edits { comes_back_as, is_first_keystrokes, may_become }
import ./in_place { Overwrite, are_overwrites, find_overwrites, find_rewrites }
import ./likeness
import ./lineage {
  Heir, Lineage, Step, has_form_of, has_own_form, has_step_from, is_sole_heir, is_worth_remembering,
  rewords,
}
import ./loans { Loans, Paste }
import ./memory { Memory }
import ./notes { Notes }
import ./origins { Origins }
import ./places { Place, changed_gaps, share_a_gap }
import ./prose { Passage, word_count }
import ./succession { Succession, find_succession, leads_to, redraft, replaces }
import ./track { form_of }
import ./writing { Writing, growth, takes_back }

part intake, counting, copies

pub data Tally {
  fresh: Size = 0,
  reworked_in: Size = 0,
  reworked_out: Size = 0,
  cut: Size = 0,
  copied: Size = 0,
}

pub fn Tally.gained(self) -> Size { @fresh + @reworked_in + @copied }
pub fn Tally.lost(self) -> Size { @cut + @reworked_out }

// Words gained minus words lost, even if one of those is too large to hold.
pub spec fn Tally.net(self) -> Int { @fresh + @reworked_in + @copied - @cut - @reworked_out }

pub type Ledger {
  pub readonly morning: List<Passage>,
  pub readonly drafts: List<Passage>,
  pub readonly book: List<Passage>,
  pub readonly writing: Writing,
  pub readonly memory: Memory,
}
  // The count of writing is never stale.
  claim @writing == @memory.writing_of(@morning, @drafts)
  claim growth(@writing) == words_in(@drafts) - words_in(@morning)
  claim every paragraph: Passage {
    if @book.count_of(paragraph) > 0 {
      @drafts.count_of(paragraph) > 0 or @memory.origins.is_outsider(paragraph)
    }
  }

// Says that a paragraph with this wording would be a repeat, and not new writing.
pub spec fn Ledger.knows(self, wording: Passage) -> Bool {
  @drafts.count_of(wording) > 0 or @memory.origins.is_outsider(wording)
}

fn Ledger.known(self) -> Set<Passage> {
  claim every wording: Passage { result.has(wording) == @knows(wording) }

  Set.of(@drafts).union(Set.of(@memory.origins.outsiders()))
}

pub fn Ledger.new(morning: [Passage], old_cuts: [Passage] = []) -> Ledger {
  claim result.morning == morning and result.drafts == morning and result.book == morning
  claim result.writing == Writing {} and result.memory.origins.old_cuts == old_cuts
  claim result.memory.origins.backups.size == 0

  memory = Memory { lineage: Lineage.new(), origins: Origins { old_cuts }, stops: :all }
  Ledger {
    morning,
    drafts: morning,
    book: morning,
    writing: memory.writing_of(morning, morning),
    memory,
  }
}

// Returns none unless each paragraph of the book is a draft or an outsider, as in any ledger.
pub fn Ledger.resume(
  morning: [Passage],
  drafts: [Passage],
  book: [Passage],
  take memory: Memory,
) -> Ledger? {
  claim (result is not none) == every paragraph in book {
    drafts.has(paragraph) or (old memory).origins.is_outsider(paragraph)
  }

  claim if result is some(found) {
    found.morning == morning
      and found.drafts == drafts
      and found.book == book
      and found.memory == old memory
  }

  known = Set.of(drafts).union(Set.of(memory.origins.outsiders()))
  if not book.all(paragraph => known.has(paragraph)) { return none }
  Ledger { morning, drafts, book, writing: memory.writing_of(morning, drafts), memory }
}

pub spec fn Ledger.times_cut(self, paragraph: Passage) -> Int {
  in_use = @book.count_of(paragraph) + @writing.all_borrowed().count_of(paragraph)
  max(@drafts.count_of(paragraph) - in_use, 0)
}

// Returns the paragraphs that were cut today, and are still out of the book. The original of a
// reworked copy isn't one of them, since deleting it only finishes a move.
pub fn Ledger.cut_paragraphs(self) -> List<Passage> {
  claim every paragraph: Passage { result.count_of(paragraph) == @times_cut(paragraph) }

  unmatched(@drafts, @book + @writing.borrowed())
}

pub fn Ledger.copies(self) -> List<Passage> { unmatched(@book + @writing.borrowed(), @drafts) }

pub fn Ledger.tally(self) -> Tally {
  claim result.net() == words_in(@book) - words_in(@morning)

  (cut, copies) = (@cut_paragraphs(), @copies())
  proof bags.remainders_balance(@drafts, @book + @writing.all_borrowed(), cut, copies)
  Tally {
    fresh: word_count(@writing.new_sentences),
    reworked_in: @writing.reworked_in,
    reworked_out: @writing.reworked_out,
    cut: @writing.trimmed + word_count(cut),
    copied: @writing.repeated + word_count(copies),
  }
}

// Says that a save brings a paragraph, and doesn't just put a cut one back.
pub spec fn is_newcomer(ledger: Ledger, book: [Passage], paragraph: Passage) -> Bool {
  book.count_of(paragraph) > max(ledger.drafts.count_of(paragraph), ledger.book.count_of(paragraph))
}

// How many of a paragraph's drafts a save can't replace. Each one that's in the book keeps its own,
// but a copy doesn't stand in for an original that has left.
pub spec fn fewest_kept(ledger: Ledger, book: [Passage], paragraph: Passage) -> Int {
  (had, now) = (ledger.drafts.count_of(paragraph), book.count_of(paragraph))
  departed = max(ledger.book.count_of(paragraph) - now, 0)
  min(min(had, now), max(had - departed, 0))
}

// Says that a save takes out one of several equal lines, and brings something like it. Only their
// places can tell whether that's an edit.
pub spec fn may_rewrite(ledger: Ledger, book: [Passage], line: Passage) -> Bool {
  ledger.has_twin(line)
    and book.count_of(line) < ledger.book.count_of(line)
    and any wording: Passage {
      is_newcomer(ledger, book, wording) and may_become(line, wording)
    }
}

// Says that a save only cuts, restores and rearranges paragraphs.
pub spec fn only_shuffles(ledger: Ledger, book: [Passage]) -> Bool {
  every paragraph: Passage {
    book.count_of(paragraph)
      <= max(ledger.drafts.count_of(paragraph), ledger.book.count_of(paragraph))
  }
}

// Says that a save takes nothing out, and adds only paragraphs that the day has already seen.
pub spec fn only_pastes(ledger: Ledger, book: [Passage]) -> Bool {
  is_part_of(ledger.book, book) and every paragraph: Passage {
    if book.count_of(paragraph) > 0 { ledger.knows(paragraph) }
  }
}

// How many times restoring could bring the book to have a paragraph. That's as often as the morning
// had it, or once if it's the original of a changed copy. If only its backups are left, it's once
// more than the book has it, since their original can still come back.
pub spec fn Ledger.times_restorable(self, paragraph: Passage) -> Int {
  had = max(@morning.count_of(paragraph), min(@writing.all_borrowed().count_of(paragraph), 1))
  is_backup = @memory.origins.backups.has(paragraph) and @drafts.count_of(paragraph) == 0
  if is_backup { max(had, @book.count_of(paragraph) + 1) } else { had }
}

// Says that `book` has a paragraph more often than the ledger's book and cuts do, as the morning's
// did, and doesn't just finish the move of a copy. So it may be the morning's wording of a twin
// that was changed, put back.
pub spec fn puts_back(ledger: Ledger, book: [Passage], paragraph: Passage) -> Bool {
  ledger.book.count_of(paragraph) + ledger.times_cut(paragraph)
      < min(book.count_of(paragraph), ledger.times_restorable(paragraph))
    and not (is_part_of(ledger.book, book) and ledger.memory.last_removed.has(form_of(paragraph)))
}

// Says that `draft` was made from a paragraph with the wording `earlier`, or from a copy of one.
pub spec fn descends(ledger: Ledger, earlier: Passage, draft: Passage) -> Bool {
  opaque
  ledger.memory.lineage.leads_to(earlier, draft)
    or ledger.memory.origins.loans.leads_to(earlier, draft)
    or (ledger.writing.all_borrowed().has(earlier)
      and likeness.overlap_of(draft, earlier).is_near_copy())
}

// Says that a save brings something that could be taken for a new form of `draft`: an edit of it,
// its return in other words, or an earlier wording.
pub spec fn may_replace(ledger: Ledger, book: [Passage], draft: Passage) -> Bool {
  has_left = book.count_of(draft) < ledger.book.count_of(draft)
  any wording: Passage {
    is_typed = not ledger.knows(wording)
    book.count_of(wording) > ledger.book.count_of(wording)
      and ((has_left and is_newcomer(ledger, book, wording) and may_become(draft, wording))
        or (is_typed and comes_back_as(draft, wording))
        or ((is_typed or puts_back(ledger, book, wording)) and descends(ledger, wording, draft)))
  }
}

// Says that a wording is new today, and that nothing which is out of the book could have become it.
pub spec fn is_brand_new(ledger: Ledger, book: [Passage], wording: Passage) -> Bool {
  not ledger.knows(wording) and not ledger.morning.has(wording) and every draft: Passage {
    has_left = book.count_of(draft) < ledger.book.count_of(draft)
    if has_left or book.count_of(draft) < ledger.drafts.count_of(draft) {
      not (has_left and may_become(draft, wording))
        and not comes_back_as(draft, wording)
        and not descends(ledger, wording, draft)
    }
  }
}

// Says that a save's extra copy of a paragraph could be taken for an edit of one that left in that
// save, or for its twin put back.
pub spec fn may_repeat(ledger: Ledger, book: [Passage], paragraph: Passage) -> Bool {
  puts_back(ledger, book, paragraph) or any other: Passage {
    book.count_of(other) < ledger.book.count_of(other) and may_become(other, paragraph)
  }
}

fn forms_in_both(these: [Passage], those: [Passage]) -> Set<u64> {
  claim every passage: Passage {
    if these.count_of(passage) > 0 and those.has(passage) { result.has(form_of(passage)) }
  }

  others = Set.of(those)
  var forms = Set<u64>()
  for passage in these {
    if others.has(passage) { forms.add(form_of(passage)) }
  }

  forms
}

// Returns those of the `missing` drafts that the book still has copies of, unless they're `known`.
fn left_without_drafts(missing: [Passage], book: [Passage], known: [Passage]) -> List<Passage> {
  claim every line: Passage {
    result.has(line)
      == (missing.count_of(line) > 0 and book.count_of(line) > 0 and known.count_of(line) == 0)
  }

  unmatched(distinct(in_both(missing, book)), known)
}

// Takes in the book as it stands after a save, which changed it in these places.
pub fn Ledger.record(edit self, book: [Passage], places: [Place]) {
  claim @book == book
    and @morning == old @morning
    and @memory.origins.old_cuts == old @memory.origins.old_cuts
  claim @memory.origins.released == old @memory.origins.released
  claim @has_count((old self).count_after((old self).change_to(book, places)))

  // Whatever else a save does, a paragraph keeps its draft unless it's out of the book and
  // something may have replaced it. It gets another only if it's typed, or may have been.
  claim every paragraph: Passage {
    (had, has) = ((old @drafts).count_of(paragraph), @drafts.count_of(paragraph))
    fewest_kept(old self, book, paragraph) <= has <= max(had, book.count_of(paragraph))
      and (has > 0 or book.count_of(paragraph) == 0 or @memory.origins.is_outsider(paragraph))
  }

  // A paragraph is left in the book with no draft only if one that equals it has just left.
  claim every paragraph: Passage {
    if @memory.origins.is_outsider(paragraph) != (old @memory).origins.is_outsider(paragraph) {
      @memory.origins.is_outsider(paragraph)
        and 0 < book.count_of(paragraph) < (old @book).count_of(paragraph)
    }
  }

  claim every paragraph: Passage {
    if @drafts.count_of(paragraph) < (old @drafts).count_of(paragraph) {
      may_replace(old self, book, paragraph)
    }
  }

  claim every paragraph: Passage {
    if @drafts.count_of(paragraph) > (old @drafts).count_of(paragraph)
        and (old self).knows(paragraph) {
      is_newcomer(old self, book, paragraph) and may_repeat(old self, book, paragraph)
    }
  }

  // A new paragraph is written once, however many times it's pasted before its first save.
  claim every paragraph in book {
    if is_brand_new(old self, book, paragraph) { @drafts.count_of(paragraph) == 1 }
  }

  claim if only_shuffles(old self, book) or only_pastes(old self, book) {
    takes_back(@writing, old @writing, words_in(remainder(old @drafts, @drafts)))
  }

  claim if (only_shuffles(old self, book) or only_pastes(old self, book))
      and every paragraph: Passage { not puts_back(old self, book, paragraph) } {
    @drafts == old @drafts and @writing == old @writing and @memory.has_edits_of(old @memory)
  }

  claim every paragraph: Passage {
    if book.count_of(paragraph) < (old @book).count_of(paragraph)
        and (old self).copies().has(paragraph) {
      @memory.last_removed.has(form_of(paragraph))
    }
  }

  change = @change_to(book, places)

  // A newcomer, or a paragraph that left, shows that the save did more than shuffle or paste.
  prove if change.left.size > 0 {
    change.left.count_of(change.left[0]) > 0 and not is_part_of(@book, book)
  }

  prove every newcomer in change.newcomers {
    change.newcomers.count_of(newcomer) > 0 and is_newcomer(self, book, newcomer)
  }

  prove every other in change.left {
    change.left.count_of(other) > 0 and book.count_of(other) < @book.count_of(other)
  }

  prove every paragraph in book {
    if is_brand_new(self, book, paragraph) {
      change.newcomers.count_of(paragraph) > 0 and @is_written_in(change, paragraph)
    }
  }

  // So only a save that does more than that is searched for edits.
  prove if @is_edited_by(change) {
    not only_shuffles(self, book) and not only_pastes(self, book)
  }

  prove if change.restorable.size > 0 { puts_back(self, book, change.restorable[0]) }

  Count { drafts, writing: counted, memory: recounted } = take @count_after(change)
  var memory = recounted
  if not change.left.is_empty() { memory.last_removed = forms_in_both(change.left, @copies()) }
  memory.origins.backups.extend(
    left_without_drafts(change.missing, book, drafts + @memory.origins.backups)
  )
  (@drafts, @writing, @memory, @book) = (drafts, counted, memory, book)
}

// Returns the ledger after a save. Only claims call this.
pub fn Ledger.after(self, book: [Passage], places: [Place]) -> Ledger {
  var next = copy self
  next.record(book, places)
  next
}
