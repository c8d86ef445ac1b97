// Sorts the differences between the morning's paragraphs and their latest drafts into new prose,
// reworking and trimming. It looks at no wording in between, so it doesn't matter how often the
// writer saved, and undoing a change undoes its count.
import diff
import ./bags { in_both, is_part_of, remainder, unmatched, words_in }
import ./likeness { Family, Link, is_link }
import ./lineage { Lineage }
import ./loans { Lent, Loans }
import ./lookalikes { min_repeated_words, split_off_lookalikes }
import ./prose { Passage, Stops, sentences_of, word_count }
import ./roots { Roots }
import ./track { form_of }

pub data Writing {
  new_sentences: List<Passage> = [],
  repeated: Size = 0,      // the words in added sentences that the book already had
  trimmed: Size = 0,       // the words in sentences that are gone
  reworked_in: Size = 0,   // the words that were put into sentences that were already there
  reworked_out: Size = 0,  // and those that were taken out of them

  // The paragraphs that have a lightly reworked copy, which is known by its likeness.
  originals: List<Passage> = [],

  // The pastes that were joined, split or trimmed, which are known by their loans.
  lent: List<Passage> = [],
}

// Returns the paragraphs whose words are in a changed copy of either kind. For the tally, each is
// in the book once more.
pub fn Writing.borrowed(self) -> List<Passage> {
  claim result == @all_borrowed()

  @originals + @lent
}

// The same for claims, whose lists have no limit.
pub spec fn Writing.all_borrowed(self) -> [Passage] { @originals + @lent }

pub spec fn growth(writing: Writing) -> Int {
  words_in(writing.new_sentences)
    + writing.repeated
    + words_in(writing.all_borrowed())
    + writing.reworked_in
    - writing.reworked_out
    - writing.trimmed
}

// Says that `later` differs from `earlier` only as if drafts of `words` words had been given up. It
// has no more fresh writing, reworking or copying, and at most that many added words fewer. If none
// were given up, only its trimming differs.
pub spec fn takes_back(later: Writing, earlier: Writing, words: Int) -> Bool {
  less_fresh = words_in(earlier.new_sentences) - words_in(later.new_sentences)
  less_in = earlier.reworked_in - later.reworked_in
  less_repeated = earlier.repeated - later.repeated
  less_fresh >= 0
    and less_in >= 0
    and later.reworked_out <= earlier.reworked_out
    and words_in(later.all_borrowed()) <= words_in(earlier.all_borrowed()) + less_repeated
    and less_fresh + less_in + less_repeated <= words
    and (words > 0
      or (later.reworked_out == earlier.reworked_out
        and later.all_borrowed() == earlier.all_borrowed()))
}

fn Writing.added(self) -> Size { word_count(@new_sentences) + @reworked_in + @repeated }

pub fn Writing.only_takes_back(self, earlier: Writing, words: Size) -> Bool {
  claim result == takes_back(self, earlier, words)

  word_count(@new_sentences) <= word_count(earlier.new_sentences)
    and @reworked_in <= earlier.reworked_in
    and @reworked_out <= earlier.reworked_out
    and @repeated + word_count(@borrowed()) <= earlier.repeated + word_count(earlier.borrowed())
    and earlier.added() - @added() <= words
    and (words > 0 or (@reworked_out == earlier.reworked_out and @borrowed() == earlier.borrowed()))
}

// Says that one of the passages is nearly a copy of `original`. One that equals it is that very
// paragraph, unless it's among the `earlier` ones.
pub spec fn has_near_copy(original: Passage, passages: [Passage], earlier: [Passage]) -> Bool {
  any passage in passages {
    likeness.overlap_of(original, passage).is_near_copy()
      and (passage != original or earlier.has(original))
  }
}

// The paragraphs that are gone and what they became, and the new ones that only look like them.
data Kinship { families: List<Family> = [], lookalikes: List<Passage> = [] }

// `heirs` has the forms that the gone paragraphs were seen to become.
fn Kinship.of(gone: [Passage], lent: Lent, came: [Passage], heirs: Map<u64, Set<u64>>) -> Kinship {
  var kinship = Kinship { families: likeness.families(lent.sources + gone, came, lent.ties(came)) }
  for edit family in kinship.families {
    var descendants = Set<u64>(), is_known = true
    for paragraph in family.before {
      if heirs.get(form_of(paragraph)) is some(forms) {
        descendants.add_all(forms)
      } else {
        is_known = false
      }
    }

    lookalikes = split_off_lookalikes(edit family, paragraph => {
      is_known and not descendants.has(form_of(paragraph))
    })

    // What's left of a paste is its heir, even if its original has more of its words.
    for paragraph in take lookalikes {
      edit side = if lent.is_heir(paragraph) { family.after } else { kinship.lookalikes }
      side.push(paragraph)
    }
  }

  kinship
}

// Returns those of `came` that didn't take the place of a paragraph that's gone.
fn Kinship.strangers(self, came: [Passage]) -> List<Passage> {
  claim is_part_of(result, came)

  kin = @families
    .filter(family => not family.before.is_empty())
    .flat_map(family => copy family.after)
  unmatched(came, kin)
}

// Links some of the strangers, by their positions, to the earlier paragraphs that they're nearly
// copies of.
fn links_to_originals(earlier: [Passage], strangers: [Passage]) -> List<Link> {
  claim every link in result {
    is_link(link, earlier, strangers) and link.overlap.is_near_copy()
  }

  var found = Map<Size, Link>()
  for link in likeness.links(earlier, strangers) {
    invariant every _, kept in found {
      is_link(kept, earlier, strangers) and kept.overlap.is_near_copy()
    }

    if link.overlap.is_near_copy() { found[link.after] = link }
  }

  found.values()
}

// Returns those of today's wordings that a later stranger is nearly a copy of. Only that copy is
// then counted as writing. One that has a closer link to an `earlier` paragraph was made from that.
// Two that were both typed today are both fresh, unless one began as a paste of the other.
fn todays_originals(
  came: [Passage],
  strangers: [Passage],
  earlier: [Link],
  roots: Roots,
  lent: Lent,
) -> List<Passage> {
  proved require is_part_of(strangers, came)
  claim is_part_of(result, came)
  claim every original in result { has_near_copy(original, came, []) }

  wordings = unmatched(came, strangers) + strangers
  first = wordings.size - strangers.size
  rivals = Map.of(earlier, link => (first + link.after, link.overlap.likeness()))
  is_typed = List.filled_by(wordings.size, at => at >= first and not rivals.has(at))
  links = likeness.near_copies(wordings, first, is_typed, roots.roots_of(wordings))
  prove every wording in wordings { wordings.count_of(wording) > 0 and came.has(wording) }
  prove every link in links { has_near_copy(wordings[link.before], came, []) }

  // What's left of a paste is like its original, but is already counted as a copy.
  is_lent = wordings.map(wording => lent.todays_heirs.has(form_of(wording)))
  originals = links
    .filter(link => not (rivals.get(link.after) is some(rival) and rival > link.overlap.likeness()))
    .filter(link => is_lent[link.before] == is_lent[link.after])
    .map(link => copy wordings[link.before])
  prove every original in originals { has_near_copy(original, came, []) }
  in_both(originals, came)
}

// The originals of the reworked copies, and the paragraphs' families once those are allowed for.
// The `older` ones are from before today.
data Borrowing { older: List<Passage>, todays: List<Passage>, kinship: Kinship }

fn Borrowing.of(
  earlier: [Passage],
  gone: [Passage],
  came: [Passage],
  lineage: Lineage,
  roots: Roots,
  lent: Lent,
) -> Borrowing {
  claim is_part_of(result.todays, came)
  claim every original in result.older + result.todays { has_near_copy(original, came, earlier) }

  var heirs = lineage.heirs_of(gone)
  for form, found in lent.heirs { heirs.get_or_insert(form, Set()).add_all(found) }
  var kinship = Kinship.of(gone, lent, came, heirs)
  var strangers = kinship.strangers(came)
  var links = links_to_originals(earlier, strangers)
  todays = todays_originals(came, strangers, links, roots, lent)
  latest = unmatched(came, todays)

  // Each copy takes its original's place, which may be that of an heir or of another copy.
  if not todays.is_empty() {
    forms = Set.of(todays.map(original => form_of(original)))
    heirs.retain((_, found) => not found.has_any(forms))
    kinship = Kinship.of(gone, lent, latest, heirs)
    strangers = kinship.strangers(latest)
    links = links_to_originals(earlier, strangers)
  }

  older = links.map(link => copy earlier[link.before])
  prove every stranger in strangers { strangers.count_of(stranger) > 0 and came.has(stranger) }
  prove every link in links { has_near_copy(earlier[link.before], came, earlier) }
  if not older.is_empty() { kinship = Kinship.of(gone + older, lent, latest, heirs) }
  Borrowing { older, todays, kinship }
}

// Removes each sentence that `partners` has a partner for, and uses that partner up.
fn cancel(edit sentences: List<Passage>, edit partners: Map<Passage, Int>) {
  sentences.retain(sentence => {
    edit free = partners.get(sentence) else return true
    free -= 1
    free < 0
  })
}

// Returns the families of the sentences that differ. One that's the same but in another paragraph
// doesn't count as differing.
fn changed_sentences(kinship: Kinship, stops: Stops) -> List<Family> {
  var groups = List<Family>(), departures = Map<Passage, Int>(), arrivals = Map<Passage, Int>()
  for family in kinship.families {
    before = family.before.flat_map(paragraph => sentences_of(paragraph, stops))
    after = family.after.flat_map(paragraph => sentences_of(paragraph, stops))
    group = Family { before: unmatched(before, after), after: unmatched(after, before) }
    for sentence in group.before { departures.increment(sentence) }
    for sentence in group.after { arrivals.increment(sentence) }
    groups.push(group)
  }

  for edit group in groups {
    cancel(edit group.before, edit arrivals)
    cancel(edit group.after, edit departures)
  }

  var changed = List<Family>(), dropped = List<Passage>(), added = List<Passage>()
  for group in groups {
    for found in take likeness.families(group.before, group.after) {
      var family = found
      added.append(split_off_lookalikes(edit family, _ => false))
      if family.after.is_empty() { dropped.append(family.before) } else { changed.push(family) }
    }
  }

  // A lookalike may have a reworked sentence's old wording, so it gets only those that were
  // dropped.
  added.append(kinship.lookalikes.flat_map(paragraph => sentences_of(paragraph, stops)))
  changed
    + [Family { before: unmatched(dropped, added) }, Family { after: unmatched(added, dropped) }]
}

fn words_kept(family: Family) -> Size {
  before = family.before.flat_map(sentence => prose.words_of(sentence.text))
  after = family.after.flat_map(sentence => prose.words_of(sentence.text))
  diff.items(before, after).count(change => change is :same(_, _))
}

// What became of whole sentences. `kept` counts the words that are on both sides.
data Sorting {
  new_sentences: List<Passage> = [],
  repeated: Size = 0,
  trimmed: Size = 0,
  kept: Size,
}

fn sort_sentences(earlier: [Passage], came: [Passage], kinship: Kinship, stops: Stops) -> Sorting {
  changed = changed_sentences(kinship, stops)
  var sorting = Sorting { kept: word_count(came) - changed.sum(family => word_count(family.after)) }
  var seen = Set.of(earlier.flat_map(paragraph => sentences_of(paragraph, stops)))
  for family in changed {
    if family.after.is_empty() {
      sorting.trimmed += word_count(family.before)
    } else if not family.before.is_empty() {
      sorting.kept += words_kept(family)
    } else {
      for sentence in family.after {
        if sentence.words >= min_repeated_words and seen.has(sentence) {
          sorting.repeated += sentence.words
        } else {
          sorting.new_sentences.push(sentence)
          seen.add(sentence)
        }
      }
    }
  }

  sorting
}

// Text that repeats the morning's, or that of these `outsiders`, isn't new.
pub fn compare(
  morning: [Passage],
  drafts: [Passage],
  outsiders: [Passage],
  lineage: Lineage,
  roots: Roots,
  loans: Loans,
  stops: Stops,
) -> Writing {
  claim growth(result) == words_in(drafts) - words_in(morning)

  // Nothing is counted for a draft that the morning had, wherever it is now.
  claim if is_permutation(drafts, morning) { result == Writing {} }
  claim words_in(result.new_sentences) + result.repeated + result.reworked_in
    <= words_in(remainder(drafts, morning))
  claim result.trimmed + result.reworked_out
    <= words_in(remainder(morning, drafts)) + words_in(result.all_borrowed())
  claim every original in result.originals {
    has_near_copy(original, remainder(drafts, morning), morning + outsiders)
  }

  claim every paste in result.lent { loans.wordings().has(paste) }

  (gone, came) = (unmatched(morning, drafts), unmatched(drafts, morning))
  proof bags.remainders_balance(morning, drafts, gone, came)
  prove if gone.size > 0 {
    gone.count_of(gone[0]) > 0 and not is_permutation(drafts, morning)
  }

  prove if came.size > 0 {
    came.count_of(came[0]) > 0 and not is_permutation(drafts, morning)
  }

  if gone.is_empty() and came.is_empty() { return Writing {} }
  earlier = morning + outsiders
  lent = loans.lent_to(came)
  Borrowing { older, todays, kinship } =
    take Borrowing.of(earlier, gone, came, lineage, roots, lent)
  latest = unmatched(came, todays)
  proof bags.remainders_balance(todays, came, [], latest)
  Sorting { new_sentences, repeated, trimmed, kept } =
    take sort_sentences(earlier, latest, kinship, stops)

  // A word that was neither kept, nor added or removed with its whole sentence, was reworked.
  reworked_in = word_count(latest) - kept - word_count(new_sentences) - repeated
  reworked_out = word_count(gone) + word_count(older) + word_count(lent.sources) - kept - trimmed
  Writing {
    new_sentences,
    repeated,
    trimmed: trimmed + Size(word_count(lent.wordings) - word_count(lent.sources)),
    reworked_in,
    reworked_out,
    originals: older + todays,
    lent: lent.wordings,
  }
}
