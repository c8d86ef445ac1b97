// Sorts the differences between the morning's paragraphs and their latest drafts into new prose,
// reworking and trimming. It looks at nothing in between, so it doesn't matter how often the writer
// saved, and undoing a change undoes its count.
import diff
import ./bags { remainder, unmatched, words_in }
import ./likeness { Family }
import ./prose { Passage, sentences_of, word_count }

pub data Writing {
  new_sentences: List<Passage> = [],
  repeated: Size = 0,      // the words in added sentences that the book already had
  trimmed: Size = 0,       // the words in sentences that are gone
  reworked_in: Size = 0,   // the words that were put into sentences that were already there
  reworked_out: Size = 0,  // and those that were taken out of them

  // The morning's paragraphs that were copied, and then reworked in their new place.
  borrowed: List<Passage> = [],
}

pub spec fn growth(writing: Writing) -> Int {
  words_in(writing.new_sentences)
    + writing.repeated
    + words_in(writing.borrowed)
    + writing.reworked_in
    - writing.reworked_out
    - writing.trimmed
}

// Says that `later` differs from `earlier` only as if drafts of `words` words had been given up. It
// has no more fresh writing, reworking or copying, and at most that many added words fewer. If none
// were given up, only its trimming differs.
pub spec fn takes_back(later: Writing, earlier: Writing, words: Int) -> Bool {
  less_fresh = words_in(earlier.new_sentences) - words_in(later.new_sentences)
  less_in = earlier.reworked_in - later.reworked_in
  less_repeated = earlier.repeated - later.repeated
  less_fresh >= 0
    and less_in >= 0
    and later.reworked_out <= earlier.reworked_out
    and words_in(later.borrowed) <= words_in(earlier.borrowed) + less_repeated
    and less_fresh + less_in + less_repeated <= words
    and (words > 0
      or (later.reworked_out == earlier.reworked_out and later.borrowed == earlier.borrowed))
}

fn Writing.added(self) -> Size { word_count(@new_sentences) + @reworked_in + @repeated }

pub fn Writing.only_takes_back(self, earlier: Writing, words: Size) -> Bool {
  claim result == takes_back(self, earlier, words)

  word_count(@new_sentences) <= word_count(earlier.new_sentences)
    and @reworked_in <= earlier.reworked_in
    and @reworked_out <= earlier.reworked_out
    and @repeated + word_count(@borrowed) <= earlier.repeated + word_count(earlier.borrowed)
    and earlier.added() - @added() <= words
    and (words > 0 or (@reworked_out == earlier.reworked_out and @borrowed == earlier.borrowed))
}

// A writer often types a shorter sentence than this, such as "He nodded.", a second time.
pub const min_repeated_words = 6

pub spec fn has_near_copy(original: Passage, passages: [Passage]) -> Bool {
  any passage in passages { likeness.overlap_of(original, passage).is_near_copy() }
}

// Returns the paragraphs that the newcomers are nearly copies of, leaving out newcomers that took
// the place of a paragraph that's gone.
fn originals_of_copies(morning: [Passage], gone: [Passage], came: [Passage]) -> List<Passage> {
  claim every original in result { has_near_copy(original, came) }

  strangers = likeness.families(gone, came)
    .filter(family => family.before.is_empty())
    .flat_map(family => copy family.after)

  prove every stranger in strangers { came.has(stranger) }
  var originals = Map<Size, Passage>()
  for link in likeness.links(morning, strangers) {
    invariant every _, original in originals { has_near_copy(original, came) }

    if link.overlap.is_near_copy() { originals[link.after] = morning[link.before] }
  }

  originals.values()
}

// Removes each sentence that `partners` has a partner for, and uses that partner up.
fn cancel(edit sentences: List<Passage>, edit partners: Map<Passage, Int>) {
  sentences.retain(sentence => {
    edit free = partners.get(sentence) else return true
    free -= 1
    free < 0
  })
}

// Returns the families of the sentences that differ. One that's the same but in another paragraph
// doesn't count as differing.
fn changed_sentences(gone: [Passage], came: [Passage]) -> List<Family> {
  var groups = List<Family>(), departures = Map<Passage, Int>(), arrivals = Map<Passage, Int>()
  for family in likeness.families(gone, came) {
    before = family.before.flat_map(paragraph => sentences_of(paragraph))
    after = family.after.flat_map(paragraph => sentences_of(paragraph))
    group = Family { before: unmatched(before, after), after: unmatched(after, before) }
    for sentence in group.before { departures.increment(sentence) }
    for sentence in group.after { arrivals.increment(sentence) }
    groups.push(group)
  }

  for edit group in groups {
    cancel(edit group.before, edit arrivals)
    cancel(edit group.after, edit departures)
  }

  groups.flat_map(group => likeness.families(group.before, group.after))
}

fn words_kept(family: Family) -> Size {
  before = family.before.flat_map(sentence => prose.words_of(sentence.text))
  after = family.after.flat_map(sentence => prose.words_of(sentence.text))
  diff.items(before, after).count(change => change is :same(_, _))
}

// What became of whole sentences. `kept` counts the words that are on both sides.
data Sorting {
  new_sentences: List<Passage> = [],
  repeated: Size = 0,
  trimmed: Size = 0,
  kept: Size,
}

fn sort_sentences(morning: [Passage], gone: [Passage], came: [Passage]) -> Sorting {
  changed = changed_sentences(gone, came)
  var sorting = Sorting { kept: word_count(came) - changed.sum(family => word_count(family.after)) }
  var seen = Set.of(morning.flat_map(paragraph => sentences_of(paragraph)))
  for family in changed {
    if family.after.is_empty() {
      sorting.trimmed += word_count(family.before)
    } else if not family.before.is_empty() {
      sorting.kept += words_kept(family)
    } else {
      for sentence in family.after {
        if sentence.words >= min_repeated_words and seen.has(sentence) {
          sorting.repeated += sentence.words
        } else {
          sorting.new_sentences.push(sentence)
          seen.add(sentence)
        }
      }
    }
  }

  sorting
}

pub fn compare(morning: [Passage], drafts: [Passage]) -> Writing {
  claim growth(result) == words_in(drafts) - words_in(morning)

  // Nothing is counted for a draft that the morning had, wherever it is now.
  claim if is_permutation(drafts, morning) { result == Writing {} }
  claim words_in(result.new_sentences) + result.repeated + result.reworked_in
    <= words_in(remainder(drafts, morning))
  claim result.trimmed + result.reworked_out
    <= words_in(remainder(morning, drafts)) + words_in(result.borrowed)
  claim every original in result.borrowed { has_near_copy(original, remainder(drafts, morning)) }

  (gone, came) = (unmatched(morning, drafts), unmatched(drafts, morning))
  proof bags.remainders_balance(morning, drafts, gone, came)
  prove if gone.size > 0 {
    gone.count_of(gone[0]) > 0 and not is_permutation(drafts, morning)
  }

  prove if came.size > 0 {
    came.count_of(came[0]) > 0 and not is_permutation(drafts, morning)
  }

  if gone.is_empty() and came.is_empty() { return Writing {} }
  borrowed = originals_of_copies(morning, gone, came)
  Sorting { new_sentences, repeated, trimmed, kept } =
    take sort_sentences(morning, gone + borrowed, came)

  // A word that was neither kept, nor added or removed with its whole sentence, was reworked.
  reworked_in = word_count(came) - kept - word_count(new_sentences) - repeated
  reworked_out = word_count(gone) + word_count(borrowed) - kept - trimmed
  Writing { new_sentences, repeated, trimmed, reworked_in, reworked_out, borrowed }
}
