// The day's word counts. Writing is the difference between the morning's paragraphs and the latest
// draft of every paragraph, whether or not that's in the book just now. Cuts and copies are the
// difference between those drafts and the book. So taking a paragraph out, putting it back and
// moving it can't touch the count of writing.
import ./bags { is_part_of, unmatched, words_in }
import ./likeness
import ./prose { Passage, word_count }
import ./writing { Writing, growth }

pub data Tally {
  fresh: Size = 0,
  reworked_in: Size = 0,
  reworked_out: Size = 0,
  cut: Size = 0,
  copied: Size = 0,
}

pub fn Tally.gained(self) -> Size { @fresh + @reworked_in + @copied }
pub fn Tally.lost(self) -> Size { @cut + @reworked_out }

pub type Ledger {
  pub readonly morning: List<Passage>,
  pub readonly drafts: List<Passage>,
  pub readonly book: List<Passage>,
  pub readonly writing: Writing,
}
  claim growth(@writing) == words_in(@drafts) - words_in(@morning)
  claim every paragraph: Passage {
    if @book.count_of(paragraph) > 0 { @drafts.count_of(paragraph) > 0 }
  }

pub fn Ledger.new(morning: [Passage]) -> Ledger {
  claim result.morning == morning and result.book == morning

  Ledger { morning, drafts: morning, book: morning, writing: Writing {} }
}

// Returns none unless each paragraph of the book is among the drafts, as it is in any ledger.
pub fn Ledger.resume(morning: [Passage], drafts: [Passage], book: [Passage]) -> Ledger? {
  known = Set.of(drafts)
  if not book.all(paragraph => known.has(paragraph)) { return none }
  Ledger { morning, drafts, book, writing: writing.compare(morning, drafts) }
}

// Returns the paragraphs that were cut today, and are still out of the book. The original of a
// reworked copy isn't one of them, since deleting it only finishes a move.
pub fn Ledger.cut_paragraphs(self) -> List<Passage> {
  unmatched(@drafts, @book + @writing.borrowed)
}

pub fn Ledger.copies(self) -> List<Passage> { unmatched(@book + @writing.borrowed, @drafts) }

pub fn Ledger.tally(self) -> Tally {
  claim result.gained() - result.lost() == words_in(@book) - words_in(@morning)

  (cut, copies) = (@cut_paragraphs(), @copies())
  proof bags.remainders_balance(@drafts, @book + @writing.borrowed, cut, copies)
  Tally {
    fresh: word_count(@writing.new_sentences),
    reworked_in: @writing.reworked_in,
    reworked_out: @writing.reworked_out,
    cut: @writing.trimmed + word_count(cut),
    copied: @writing.repeated + word_count(copies),
  }
}

// A paragraph that was saved in the middle of its first few words may have no whole word in common
// with its next form.
fn is_first_keystrokes(before: Passage, after: Passage) -> Bool {
  before.words <= 4 and after.text.starts_with(before.text)
}

// The missing drafts that have a new form, and the newcomers that were edited from one just now.
data Succession { replaced: List<Passage>, edited: Set<Passage> }

// A paragraph that left in this very save was probably edited, but one that was cut earlier is
// replaced only if it's plainly back.
fn find_succession(missing: [Passage], left: Set<Passage>, newcomers: [Passage]) -> Succession {
  var replaced = Set<Size>(), edited = Set<Passage>()
  for link in likeness.links(missing, newcomers) {
    has_just_left = left.has(missing[link.before])
    if has_just_left or link.overlap.is_return() { replaced.add(link.before) }
    if has_just_left { edited.add(newcomers[link.after]) }
  }

  for at, draft in missing {
    if replaced.has(at) or not left.has(draft) { continue }
    if newcomers.first_where(newcomer => is_first_keystrokes(draft, newcomer)) is some(next) {
      replaced.add(at)
      edited.add(next)
    }
  }

  Succession { replaced: replaced.map(at => missing[at]), edited }
}

// Returns the drafts with each new wording in place of its earlier form. A newcomer that equals
// another paragraph is a copy and no draft, unless it was an edit that made them equal.
fn redraft(
  drafts: [Passage],
  book: [Passage],
  left: [Passage],
  newcomers: [Passage],
) -> List<Passage> {
  claim every paragraph: Passage {
    if book.count_of(paragraph) > 0
        and drafts.count_of(paragraph) + newcomers.count_of(paragraph) > 0 {
      result.count_of(paragraph) > 0
    }
  }

  missing = unmatched(drafts, book)
  succession = find_succession(missing, Set.of(left), newcomers)
  known = Set.of(drafts)
  wordings =
    newcomers.filter(newcomer => not known.has(newcomer) or succession.edited.has(newcomer))
  unmatched(drafts, missing) + unmatched(missing, succession.replaced) + wordings
}

// Says that a save only cuts, restores and rearranges paragraphs.
pub spec fn only_shuffles(ledger: Ledger, book: [Passage]) -> Bool {
  every paragraph: Passage {
    book.count_of(paragraph)
      <= max(ledger.drafts.count_of(paragraph), ledger.book.count_of(paragraph))
  }
}

// Says that a save takes nothing out, and adds only paragraphs that the day has already seen.
pub spec fn only_pastes(ledger: Ledger, book: [Passage]) -> Bool {
  is_part_of(ledger.book, book) and every paragraph: Passage {
    if book.count_of(paragraph) > 0 { ledger.drafts.count_of(paragraph) > 0 }
  }
}

// Takes in the book as it stands after a save.
pub fn Ledger.record(edit self, book: [Passage]) {
  claim @book == book and @morning == old @morning
  claim if only_shuffles(old self, book) or only_pastes(old self, book) {
    @drafts == old @drafts and @writing == old @writing
  }

  left = unmatched(@book, book)

  // These arrived in this save, and aren't cut paragraphs that came back.
  newcomers = unmatched(unmatched(book, @book), unmatched(@drafts, @book))
  known = Set.of(@drafts)
  if newcomers.any(newcomer => not known.has(newcomer) or not left.is_empty()) {
    // That newcomer, or a paragraph that left, shows that the save did more than shuffle or paste.
    prove newcomers.count_of(newcomers[0]) > 0
    prove not only_shuffles(self, book)
    prove if not left.is_empty() { left.count_of(left[0]) > 0 and not is_part_of(@book, book) }
    prove every newcomer in newcomers {
      newcomers.count_of(newcomer) > 0 and book.count_of(newcomer) > 0
    }

    prove not only_pastes(self, book)

    @drafts = redraft(@drafts, book, left, newcomers)
    @writing = writing.compare(@morning, @drafts)
  }

  @book = book
}
