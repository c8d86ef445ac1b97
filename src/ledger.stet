// The day's word counts. Writing is the difference between the morning's paragraphs and the latest
// draft of every paragraph, whether or not that's in the book just now. Cuts and copies are the
// difference between those drafts and the book. So taking a paragraph out, putting it back and
// moving it can't touch the count of writing, though putting back an earlier wording of it does.
import ./bags { is_part_of, unmatched, words_in }
import ./likeness
import ./lineage { Lineage, Step }
import ./prose { Passage, word_count }
import ./succession { Succession, find_succession, redraft }
import ./track { form_of }
import ./writing { Writing, growth }

pub data Tally {
  fresh: Size = 0,
  reworked_in: Size = 0,
  reworked_out: Size = 0,
  cut: Size = 0,
  copied: Size = 0,
}

pub fn Tally.gained(self) -> Size { @fresh + @reworked_in + @copied }
pub fn Tally.lost(self) -> Size { @cut + @reworked_out }

// What tells an earlier wording that's put back from a new paragraph or a moved one. `last_removed`
// has the forms of the copies among the paragraphs that left the book most recently, since deleting
// a copy doesn't put it on the list of cuts.
pub data Memory { lineage: Lineage, last_removed: Set<u64> = Set() }

pub type Ledger {
  pub readonly morning: List<Passage>,
  pub readonly drafts: List<Passage>,
  pub readonly book: List<Passage>,
  pub readonly writing: Writing,
  pub readonly memory: Memory,
}
  claim growth(@writing) == words_in(@drafts) - words_in(@morning)
  claim every paragraph: Passage {
    if @book.count_of(paragraph) > 0 { @drafts.count_of(paragraph) > 0 }
  }

pub fn Ledger.new(morning: [Passage]) -> Ledger {
  claim result.morning == morning and result.book == morning

  memory = Memory { lineage: Lineage.new() }
  Ledger { morning, drafts: morning, book: morning, writing: Writing {}, memory }
}

// Returns none unless each paragraph of the book is among the drafts, as it is in any ledger.
pub fn Ledger.resume(
  morning: [Passage],
  drafts: [Passage],
  book: [Passage],
  take memory: Memory,
) -> Ledger? {
  known = Set.of(drafts)
  if not book.all(paragraph => known.has(paragraph)) { return none }
  Ledger { morning, drafts, book, writing: writing.compare(morning, drafts), memory }
}

// Returns the paragraphs that were cut today, and are still out of the book. The original of a
// reworked copy isn't one of them, since deleting it only finishes a move.
pub fn Ledger.cut_paragraphs(self) -> List<Passage> {
  unmatched(@drafts, @book + @writing.borrowed)
}

pub fn Ledger.copies(self) -> List<Passage> { unmatched(@book + @writing.borrowed, @drafts) }

pub fn Ledger.tally(self) -> Tally {
  claim result.gained() - result.lost() == words_in(@book) - words_in(@morning)

  (cut, copies) = (@cut_paragraphs(), @copies())
  proof bags.remainders_balance(@drafts, @book + @writing.borrowed, cut, copies)
  Tally {
    fresh: word_count(@writing.new_sentences),
    reworked_in: @writing.reworked_in,
    reworked_out: @writing.reworked_out,
    cut: @writing.trimmed + word_count(cut),
    copied: @writing.repeated + word_count(copies),
  }
}

// Says that a save only cuts, restores and rearranges paragraphs.
pub spec fn only_shuffles(ledger: Ledger, book: [Passage]) -> Bool {
  every paragraph: Passage {
    book.count_of(paragraph)
      <= max(ledger.drafts.count_of(paragraph), ledger.book.count_of(paragraph))
  }
}

// Says that a save takes nothing out, and adds only paragraphs that the day has already seen.
pub spec fn only_pastes(ledger: Ledger, book: [Passage]) -> Bool {
  is_part_of(ledger.book, book) and every paragraph: Passage {
    if book.count_of(paragraph) > 0 { ledger.drafts.count_of(paragraph) > 0 }
  }
}

// Says that `book` has a paragraph more often than the ledger's book and cuts do, as the morning's
// did, and doesn't just finish the move of a copy. So it may be the morning's wording of a twin
// that was changed, put back.
pub spec fn puts_back(ledger: Ledger, book: [Passage], paragraph: Passage) -> Bool {
  ledger.book.count_of(paragraph) + ledger.cut_paragraphs().count_of(paragraph)
      < min(book.count_of(paragraph), ledger.morning.count_of(paragraph))
    and not (is_part_of(ledger.book, book) and ledger.memory.last_removed.has(form_of(paragraph)))
}

// How a save differs from the day so far. It doesn't say where any paragraph is.
pub data Change {
  left: List<Passage>,       // These were in the book until this save.
  missing: List<Passage>,    // the drafts that aren't in the book now
  newcomers: List<Passage>,  // These arrived, and aren't cut paragraphs that came back.
  twins: List<Passage>,      // the arrivals that equal a draft, but may be another one put back
}

// An arrival that equals a draft is ordinarily a copy or a move.
fn Ledger.twins_among(self, arrivals: [Passage], left: [Passage]) -> List<Passage> {
  known = Set.of(@drafts)
  if not arrivals.any(arrival => known.has(arrival)) { return [] }
  cut = @cut_paragraphs()
  changed = Set.of(unmatched(@morning, @book + cut))
  unmatched(arrivals, cut).filter(arrival => {
    finishes_move = left.is_empty() and @memory.last_removed.has(form_of(arrival))
    known.has(arrival) and changed.has(arrival) and not finishes_move
  })
}

pub fn Ledger.change_to(self, book: [Passage]) -> Change {
  (left, arrivals) = (unmatched(@book, book), unmatched(book, @book))
  Change {
    left,
    missing: unmatched(@drafts, book),
    newcomers: unmatched(arrivals, unmatched(@drafts, @book)),
    twins: @twins_among(arrivals, left),
  }
}

// A reworked copy replaced no draft, so it has no lineage. Returns a step from each missing one to
// its original, if that's among `returns`.
fn Ledger.copies_given_up(self, missing: [Passage], returns: [Passage]) -> List<Step> {
  originals = Set.of(returns).intersection(Set.of(@writing.borrowed)).keys()
  likeness.links(missing, originals)
    .filter(link => link.overlap.is_near_copy())
    .map(link => Step { draft: link.before, wording: originals[link.after] })
}

// One way of counting a save.
pub data Count { drafts: List<Passage>, writing: Writing, lineage: Lineage }

// Counts the edits that were `found`, and takes `returns` for earlier wordings that are back.
fn Ledger.recount(self, change: Change, take found: Succession, returns: [Passage]) -> Count {
  missing = change.missing
  var lineage = @memory.lineage
  found.steps.extend(lineage.revert(missing, returns) + @copies_given_up(missing, returns))
  found.edited.extend(returns)
  drafts = redraft(@drafts, missing, change.newcomers, found)
  lineage.follow(missing, found.steps, @morning, drafts)
  Count { drafts, writing: writing.compare(@morning, drafts), lineage }
}

pub fn Ledger.count_after(self, change: Change) -> Count {
  known = Set.of(@drafts)
  typed = change.newcomers.filter(newcomer => not known.has(newcomer))
  is_edit = not typed.is_empty() or not (change.newcomers.is_empty() or change.left.is_empty())
  var found = Succession {}
  plain = if is_edit {
    found = find_succession(change.missing, Set.of(change.left), change.newcomers, known)
    @recount(change, found, typed)
  } else {
    Count { drafts: @drafts, writing: @writing, lineage: @memory.lineage }
  }

  if change.twins.is_empty() { return plain }

  // The paste may be half of a move, so it restores a twin only if that touches no other writing.
  restoring = @recount(change, found, typed + change.twins)
  given_up = word_count(unmatched(plain.drafts, restoring.drafts))
  if restoring.writing.only_takes_back(plain.writing, given_up) { restoring } else { plain }
}

// Takes in the book as it stands after a save.
pub fn Ledger.record(edit self, book: [Passage]) {
  claim @book == book and @morning == old @morning
  claim if only_shuffles(old self, book) or only_pastes(old self, book) {
    words_in(@writing.new_sentences) <= words_in(old @writing.new_sentences)
      and @writing.reworked_in <= old @writing.reworked_in
      and @writing.reworked_out <= old @writing.reworked_out
  }

  claim if (only_shuffles(old self, book) or only_pastes(old self, book))
      and every paragraph: Passage { not puts_back(old self, book, paragraph) } {
    @drafts == old @drafts and @writing == old @writing
  }

  claim every paragraph: Passage {
    if book.count_of(paragraph) < (old @book).count_of(paragraph)
        and (old self).copies().has(paragraph) {
      @memory.last_removed.has(form_of(paragraph))
    }
  }

  change = @change_to(book)
  Count { drafts, writing: counted, lineage } = take @count_after(change)
  if not change.left.is_empty() {
    copies = Set.of(@copies()).intersection(Set.of(change.left))
    @memory.last_removed = Set.of(copies.map(paragraph => form_of(paragraph)))
  }

  (@drafts, @writing, @memory.lineage, @book) = (drafts, counted, lineage, book)
}
