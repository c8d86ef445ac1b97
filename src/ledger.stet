// The day's word counts. Writing is the difference between the morning's paragraphs and the latest
// draft of every paragraph, whether or not that's in the book just now. Cuts and copies are the
// difference between those drafts and the book. So taking a paragraph out, putting it back and
// moving it can't touch the count of writing, though putting back an earlier wording of it does.
import ./bags { is_part_of, unmatched, words_in }
import ./likeness
import ./lineage { Lineage, Step }
import ./prose { Passage, word_count }
import ./succession { Succession, find_succession, redraft }
import ./track { form_of }
import ./writing { Writing, growth }

pub data Tally {
  fresh: Size = 0,
  reworked_in: Size = 0,
  reworked_out: Size = 0,
  cut: Size = 0,
  copied: Size = 0,
}

pub fn Tally.gained(self) -> Size { @fresh + @reworked_in + @copied }
pub fn Tally.lost(self) -> Size { @cut + @reworked_out }

// What tells an earlier wording that's put back from a new paragraph or a moved one. `last_removed`
// has the forms of the copies among the paragraphs that left the book most recently, since deleting
// a copy doesn't put it on the list of cuts.
pub data Memory { lineage: Lineage, last_removed: Set<u64> = Set() }

pub type Ledger {
  pub readonly morning: List<Passage>,
  pub readonly drafts: List<Passage>,
  pub readonly book: List<Passage>,
  pub readonly writing: Writing,
  pub readonly memory: Memory,
}
  claim growth(@writing) == words_in(@drafts) - words_in(@morning)
  claim every paragraph: Passage {
    if @book.count_of(paragraph) > 0 { @drafts.count_of(paragraph) > 0 }
  }

pub fn Ledger.new(morning: [Passage]) -> Ledger {
  claim result.morning == morning and result.book == morning

  memory = Memory { lineage: Lineage.new() }
  Ledger { morning, drafts: morning, book: morning, writing: Writing {}, memory }
}

// Returns none unless each paragraph of the book is among the drafts, as it is in any ledger.
pub fn Ledger.resume(
  morning: [Passage],
  drafts: [Passage],
  book: [Passage],
  take memory: Memory,
) -> Ledger? {
  known = Set.of(drafts)
  if not book.all(paragraph => known.has(paragraph)) { return none }
  Ledger { morning, drafts, book, writing: writing.compare(morning, drafts), memory }
}

// Returns the paragraphs that were cut today, and are still out of the book. The original of a
// reworked copy isn't one of them, since deleting it only finishes a move.
pub fn Ledger.cut_paragraphs(self) -> List<Passage> {
  unmatched(@drafts, @book + @writing.borrowed)
}

pub fn Ledger.copies(self) -> List<Passage> { unmatched(@book + @writing.borrowed, @drafts) }

pub fn Ledger.tally(self) -> Tally {
  claim result.gained() - result.lost() == words_in(@book) - words_in(@morning)

  (cut, copies) = (@cut_paragraphs(), @copies())
  proof bags.remainders_balance(@drafts, @book + @writing.borrowed, cut, copies)
  Tally {
    fresh: word_count(@writing.new_sentences),
    reworked_in: @writing.reworked_in,
    reworked_out: @writing.reworked_out,
    cut: @writing.trimmed + word_count(cut),
    copied: @writing.repeated + word_count(copies),
  }
}

// Says that a save only cuts, restores and rearranges paragraphs.
pub spec fn only_shuffles(ledger: Ledger, book: [Passage]) -> Bool {
  every paragraph: Passage {
    book.count_of(paragraph)
      <= max(ledger.drafts.count_of(paragraph), ledger.book.count_of(paragraph))
  }
}

// Says that a save takes nothing out, and adds only paragraphs that the day has already seen.
pub spec fn only_pastes(ledger: Ledger, book: [Passage]) -> Bool {
  is_part_of(ledger.book, book) and every paragraph: Passage {
    if book.count_of(paragraph) > 0 { ledger.drafts.count_of(paragraph) > 0 }
  }
}

// Says that `book` has a paragraph more often than the ledger's book and cuts do, as the morning's
// did. So it may be the morning's wording of one that was changed, put back.
pub spec fn puts_back(ledger: Ledger, book: [Passage], paragraph: Passage) -> Bool {
  ledger.book.count_of(paragraph) + ledger.cut_paragraphs().count_of(paragraph)
    < min(book.count_of(paragraph), ledger.morning.count_of(paragraph))
}

// Says that a save takes nothing out, and adds only what was last taken out.
pub spec fn finishes_move(ledger: Ledger, book: [Passage]) -> Bool {
  is_part_of(ledger.book, book) and every paragraph: Passage {
    if book.count_of(paragraph) > ledger.book.count_of(paragraph) {
      ledger.memory.last_removed.has(form_of(paragraph))
    }
  }
}

// Returns the arrivals that may be a changed paragraph's earlier wording. One that equals a draft
// is ordinarily a copy or a move, so it's among them only if the morning had more of it than are in
// the book or cut, and it isn't what was last taken out.
fn Ledger.possible_returns(self, arrivals: [Passage], known: Set<Passage>) -> List<Passage> {
  claim every paragraph in result {
    arrivals.count_of(paragraph) > 0
      and if known.has(paragraph) {
        arrivals.count_of(paragraph) > @cut_paragraphs().count_of(paragraph)
          and @morning.count_of(paragraph)
            > @book.count_of(paragraph) + @cut_paragraphs().count_of(paragraph)
          and not @memory.last_removed.has(form_of(paragraph))
      }
  }

  if not arrivals.any(arrival => known.has(arrival)) { return arrivals }
  cut = @cut_paragraphs()
  changed = Set.of(unmatched(@morning, @book + cut))
  unmatched(arrivals, cut).filter(arrival => {
    not known.has(arrival)
      or (changed.has(arrival) and not @memory.last_removed.has(form_of(arrival)))
  })
}

// A reworked copy replaced no draft, so it has no lineage. Returns a step from each missing one to
// its original, if that's among `returns`.
fn Ledger.copies_given_up(self, missing: [Passage], returns: [Passage]) -> List<Step> {
  originals = Set.of(returns).intersection(Set.of(@writing.borrowed)).keys()
  likeness.links(missing, originals)
    .filter(link => link.overlap.is_near_copy())
    .map(link => Step { draft: link.before, wording: originals[link.after] })
}

// Takes in the book as it stands after a save.
pub fn Ledger.record(edit self, book: [Passage]) {
  claim @book == book and @morning == old @morning
  claim if only_shuffles(old self, book) or only_pastes(old self, book) {
    words_in(@writing.new_sentences) <= words_in(old @writing.new_sentences)
      and @writing.reworked_in <= old @writing.reworked_in
      and @writing.reworked_out <= old @writing.reworked_out
  }

  claim if (only_shuffles(old self, book) or only_pastes(old self, book))
      and (finishes_move(old self, book)
        or every paragraph: Passage { not puts_back(old self, book, paragraph) }) {
    @drafts == old @drafts and @writing == old @writing
  }

  claim every paragraph: Passage {
    if book.count_of(paragraph) < (old @book).count_of(paragraph)
        and (old self).copies().has(paragraph) {
      @memory.last_removed.has(form_of(paragraph))
    }
  }

  (left, arrivals) = (unmatched(@book, book), unmatched(book, @book))
  if not left.is_empty() {
    copies = Set.of(@copies()).intersection(Set.of(left))
    @memory.last_removed = Set.of(copies.map(paragraph => form_of(paragraph)))
  }

  // These arrived in this save, and aren't cut paragraphs that came back.
  newcomers = unmatched(arrivals, unmatched(@drafts, @book))
  (known, missing) = (Set.of(@drafts), unmatched(@drafts, book))
  is_edit = newcomers.any(newcomer => not known.has(newcomer) or not left.is_empty())

  // Only an edit can bring a paragraph that has no draft yet.
  prove every paragraph: Passage {
    if book.count_of(paragraph) > 0 and @drafts.count_of(paragraph) == 0 {
      newcomers.count_of(paragraph) > 0 and is_edit
    }
  }

  // In a mere paste, a morning wording that's back is taken for a draft and not for a copy.
  returns = @possible_returns(arrivals, known)
  var found = Succession { edited: Set.of(returns) }, lineage = @memory.lineage
  if is_edit {
    // That newcomer, or a paragraph that left, shows that the save did more than shuffle or paste.
    prove newcomers.count_of(newcomers[0]) > 0
    prove not only_shuffles(self, book)
    prove if not left.is_empty() { left.count_of(left[0]) > 0 and not is_part_of(@book, book) }
    prove every newcomer in newcomers {
      newcomers.count_of(newcomer) > 0 and book.count_of(newcomer) > 0
    }

    prove not only_pastes(self, book)

    found = find_succession(missing, Set.of(left), newcomers, known)
  }

  for step in lineage.revert(missing, returns) + @copies_given_up(missing, returns) {
    found.add_edit(step)
  }

  if is_edit or not returns.is_empty() {
    // If nothing was edited, a morning wording was put back, and that didn't finish a move.
    prove if not is_edit {
      known.has(returns[0]) and puts_back(old self, book, returns[0])
    }

    prove if not left.is_empty() { left.count_of(left[0]) > 0 and not is_part_of(@book, book) }
    prove is_edit or not finishes_move(old self, book)

    drafts = redraft(@drafts, book, newcomers, found)
    recount = writing.compare(@morning, drafts)

    // A mere paste may be half of a move, so it can take writing back, but never add any.
    if is_edit or recount.is_within(@writing) {
      lineage.follow(missing, found.steps, @morning, drafts)
      (@drafts, @writing, @memory.lineage) = (drafts, recount, lineage)
    }
  }

  @book = book
}
