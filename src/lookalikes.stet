// Tells the pieces of a split passage from new passages that only look like it. Lines of dialogue
// are much alike, but each word of the earlier one can have gone into just one of them.
import ./likeness { Family, letters_of }
import ./prose { Passage }

// A writer often types a shorter sentence than this, such as "He nodded.", a second time.
pub const min_repeated_words = 6

fn plain_words(passage: Passage) -> List<Text> {
  prose.words_of(passage.text).map(word => letters_of(word))
}

fn counts_of(words: [Text]) -> Map<Text, Int> {
  var counts = Map<Text, Int>()
  for word in words { counts.increment(word) }
  counts
}

fn count_found(words: [Text], among: Map<Text, Int>) -> Int {
  counts_of(words).map((word, count) => min(count, among.get(word) else 0)).sum()
}

// A later passage, and how many of its words the earlier ones have.
data Claimant { at: Size, words: List<Text>, shared: Int, is_written_apart: Bool }

// Says that it got its words from the earlier passages, whose text is `source`. `unused` has their
// words that no closer passage took.
fn Claimant.is_piece(self, source: Str, unused: Map<Text, Int>) -> Bool {
  taken = count_found(@words, unused)
  if 2 * taken <= @shared and 2 * taken < @words.size { return false }
  not @is_written_apart
    or taken >= min_repeated_words
    or (taken == @words.size and source.contains(" {@words.join(" ")} "))
}

// Removes and returns the later passages that only look like the earlier ones. One that was written
// apart, while those stayed in the book, is a piece only if it plainly has their words.
pub fn split_off_lookalikes(
  edit family: Family,
  is_written_apart: fn(Passage) -> Bool,
) -> List<Passage> {
  if family.before.is_empty() { return [] }
  apart = family.after.map(passage => is_written_apart(passage))
  if apart.size <= 1 and not apart.has(true) { return [] }

  earlier = family.before.flat_map(passage => plain_words(passage))
  source = " {earlier.join(" ")} "
  var unused = counts_of(earlier)
  var claimants = List.filled_by(family.after.size, at => {
    words = plain_words(family.after[at])
    Claimant { at, words, shared: count_found(words, unused), is_written_apart: apart[at] }
  })

  claimants.sort_by(next => (next.is_written_apart, -next.shared, next.words.size))
  var is_lookalike = List.filled(claimants.size, true)
  for claimant in claimants {
    if not claimant.is_piece(source, unused) { continue }
    is_lookalike[claimant.at] = false
    for word in claimant.words {
      if edit unused.get(word) is some(rest) and rest > 0 { rest -= 1 }
    }
  }

  var lookalikes = List<Passage>()
  for at, passage in take replace(edit family.after, []) {
    if is_lookalike[at] { lookalikes.push(passage) } else { family.after.push(passage) }
  }

  lookalikes
}
