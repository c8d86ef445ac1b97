// Finds which passages are forms of each other.
import fnv
import graph
import unicode
import ./prose { Passage }

// Returns a word without its case and punctuation.
pub fn letters_of(word: Str) -> Text {
  var letters = ""
  for c in word.chars {
    if prose.is_word_character(c) { letters.push_char(unicode.lower_char(c)) }
  }

  letters
}

// Returns a sorted hash of each word and each pair of neighboring words, ignoring case and
// punctuation. Any two long paragraphs share many words, but few pairs.
pub fn features_of(passage: Passage) -> List<u64> {
  var features = List<u64>(), previous: u64? = none
  for word in prose.words_of(passage.text) {
    letters = letters_of(word)
    hash = fnv.hash_64(letters)
    features.push(hash)
    if previous is some(earlier) { features.push(fnv.hash_64(" {letters}", earlier)) }
    previous = hash
  }

  features.sort()
  features
}

// How many features two passages have in common, and how many each of them has.
pub data Overlap { shared: Size, before: Size, after: Size }

// Returns how many features two sorted lists have in common. One may be a whole book's, so that's
// searched and not walked.
pub fn count_shared(these: [u64], those: [u64]) -> Size {
  (few, many) = if these.size <= those.size { (these, those) } else { (those, these) }
  is_lopsided = many.size > 16 * few.size
  var shared = 0, at = 0
  for feature in few {
    if is_lopsided { at += many[at..].partition_point(other => other < feature) }
    while at < many.size and many[at] < feature { at += 1 }
    if many.get(at) == feature { (shared, at) = (shared + 1, at + 1) }
  }

  shared
}

fn Overlap.of(before: [u64], after: [u64]) -> Overlap {
  Overlap { shared: count_shared(before, after), before: before.size, after: after.size }
}

pub spec fn overlap_of(before: Passage, after: Passage) -> Overlap {
  Overlap.of(features_of(before), features_of(after))
}

pub fn overlap(before: Passage, after: Passage) -> Overlap {
  claim result == overlap_of(before, after)

  Overlap.of(features_of(before), features_of(after))
}

// Returns the features of a passage that its source doesn't account for.
pub fn features_beyond(passage: Passage, source: Passage) -> List<u64> {
  known = features_of(source)
  var rest = List<u64>(), at = 0
  for feature in features_of(passage) {
    while at < known.size and known[at] < feature { at += 1 }
    if known.get(at) == feature { at += 1 } else { rest.push(feature) }
  }

  rest
}

// Goes from 0, for nothing in common, to 1, for the same words in the same order.
pub fn Overlap.likeness(self) -> F64 { F64(2 * @shared) / F64(@before + @after) }

fn Overlap.covers(self, size: Size) -> Bool { 10 * @shared >= 7 * size }

// Unrelated paragraphs score about 0.2. The extra 1 lets in "He ran" and "He walked".
fn Overlap.is_similar(self) -> Bool { 5 * @shared + 1 >= @before + @after }

// Says that the earlier passage is plainly there again, by itself or inside a longer one.
pub fn Overlap.is_return(self) -> Bool { @likeness() >= 0.6 or (@covers(@before) and @shared >= 7) }

// Says that the two are too long and too much alike for one to have been written afresh.
pub fn Overlap.is_near_copy(self) -> Bool { @likeness() >= 0.7 and @shared >= 11 }

// Says that two passages are alike, or that one is mostly a part of the other.
pub fn Overlap.is_resemblance(self) -> Bool {
  @is_similar() or @covers(@before) or @covers(max(@after, 3))
}

// The positions of an earlier passage and a later one that resembles it.
pub data Link { before: Size, after: Size, overlap: Overlap }

pub spec fn is_link(link: Link, before: [Passage], after: [Passage]) -> Bool {
  link.before < before.size
    and link.after < after.size
    and link.overlap == overlap_of(before[link.before], after[link.after])
    and link.overlap.is_resemblance()
}

// These bound the search for one passage's partner. Without them, a name that's replaced throughout
// the book would have every paragraph compared with every other.
const max_votes = 400
const max_candidates = 8

type Index { holders: Map<u64, List<Size>> }

fn Index.of(passages: [List<u64>]) -> Index {
  var holders = Map<u64, List<Size>>()
  for at, features in passages {
    for feature in features {
      edit found = holders.get_or_insert(feature, [])
      if found.last() != at { found.push(at) }
    }
  }

  Index { holders }
}

// Returns the passages that have the most of these features, where a rare one counts for more.
// Among equals it prefers those near the position `near`.
fn Index.candidates(self, features: [u64], near: Size) -> List<Size> {
  var lists = List<[Size]>()
  for feature in features {
    if @holders.get(feature) is some(found) { lists.push(found) }
  }

  lists.sort_by_int(found => found.size)
  var votes = Map<Size, F64>(), cast = 0
  for found in lists {
    if cast >= max_votes { break }
    start = max(found.partition_point(at => at < near) - max_votes / 2, 0)
    voters = found[start..].first_items(max_votes)
    for at in voters { votes.get_or_insert(at, 0.0) += 1.0 / F64(found.size) }
    cast += voters.size
  }

  ranked = votes.entry_list().sorted_by(vote => (-vote.value, (vote.key - near).abs()))
  ranked.first_items(max_candidates).map(vote => vote.key)
}

pub fn best(links: [Link]) -> Link? { links.min_by(link => -link.overlap.likeness()) }

// Links each earlier passage to the later one that it most resembles or is a part of, and each
// later one likewise to an earlier. So a passage that was split or joined has several links.
pub fn links(before: [Passage], after: [Passage]) -> List<Link> {
  claim every link in result { is_link(link, before, after) }

  if before.is_empty() or after.is_empty() { return [] }
  earlier = before.map(passage => features_of(passage))
  later = after.map(passage => features_of(passage))
  (earlier_index, later_index) = (Index.of(earlier), Index.of(later))

  var found = List<Link>()
  for from, features in earlier {
    options = later_index.candidates(features, from)
      .map(to => Link { before: from, after: to, overlap: Overlap.of(features, later[to]) })
      .filter(link => link.overlap.is_similar() or link.overlap.covers(link.overlap.before))
    if best(options) is some(link) { found.push(link) }
  }

  // A new line of one word is no sign that a long passage with that word in it has survived.
  for to, features in later {
    options = earlier_index.candidates(features, to)
      .map(from => Link { before: from, after: to, overlap: Overlap.of(earlier[from], features) })
      .filter(link => link.overlap.is_similar() or link.overlap.covers(max(link.overlap.after, 3)))
    if best(options) is some(link) { found.push(link) }
  }

  found
}

// Links each passage from the position `first` on to the closest earlier one that it's nearly a
// copy of, but doesn't equal. None is the original of two, and the latest wins a tie. One that
// `is_typed` is an original only if the two have the same root, or if it's a copy of one that
// isn't.
pub fn near_copies(
  passages: [Passage],
  first: Size,
  take is_typed: List<Bool>,
  roots: [u64],
) -> List<Link> {
  claim every link in result {
    is_link(link, passages, passages)
      and link.overlap.is_near_copy()
      and passages[link.before] != passages[link.after]
  }

  if first >= passages.size { return [] }
  features = passages.map(passage => features_of(passage))
  index = Index.of(features)
  by_root = List.filled_by(roots.size, at => Size(at)).group_by(at => roots[at])
  var found = List<Link>(), taken = Set<Size>()
  for to in first..passages.size {
    // Among many like lines, the index may not offer the one that was pasted.
    kin = by_root[roots[to]]
    nearest = kin[..kin.partition_point(at => at < to)].last_items(max_candidates)
    options = (index.candidates(features[to], to) + nearest)
      .filter(from => from < to and not taken.has(from) and passages[from] != passages[to])
      .filter(from => not is_typed[from] or roots[from] == roots[to])
      .map(from => Link {
        before: from,
        after: to,
        overlap: Overlap.of(features[from], features[to]),
      })
      .filter(link => link.overlap.is_near_copy() and link.overlap.is_resemblance())
    link = options.max_by(option => (option.overlap.likeness(), option.before)) else continue
    taken.add(link.before)
    is_typed[to] = is_typed[to] and is_typed[link.before]
    found.push(link)
  }

  found
}

fn first_word(paragraph: Passage) -> List<Char> {
  word = paragraph.text.split(' ').first_where(piece => prose.words_of(piece).size > 0)
  (word else panic("a paragraph has a word")).chars.filter(c => prose.is_word_character(c))
}

// A long paragraph often has a short line's few words. It's that line's heir only if the line was
// joined to it as it stood, or if it goes on from the line's beginning.
fn is_coincidence(overlap: Overlap, before: Passage, after: Passage) -> Bool {
  overlap.after > 8 * overlap.before
    and not overlap.is_return()
    and not after.text.contains(before.text)
    and first_word(after) != first_word(before)
}

// Like `links`, for paragraphs that may be anywhere in the book.
pub fn paragraph_links(before: [Passage], after: [Passage]) -> List<Link> {
  claim every link in result { is_link(link, before, after) }

  links(before, after)
    .filter(link => not is_coincidence(link.overlap, before[link.before], after[link.after]))
}

// Earlier passages and the later ones that they became. Either side may be empty.
pub data Family { before: List<Passage> = [], after: List<Passage> = [] }

// Puts each passage in one family, with all those that it's linked to. `ties` are the positions of
// earlier and later ones that are known to be related, however unlike they are.
pub fn families(before: [Passage], after: [Passage], ties: [(Size, Size)] = []) -> List<Family> {
  var sets = graph.UnionFind.new()
  for (from, to) in ties { _ = sets.union(from, before.size + to) }
  for link in links(before, after) { _ = sets.union(link.before, before.size + link.after) }

  var by_root = Map<Size, Family>()
  for at, passage in before {
    by_root.get_or_insert(sets.find(at), Family {}).before.push(passage)
  }

  for at, passage in after {
    by_root.get_or_insert(sets.find(before.size + at), Family {}).after.push(passage)
  }

  by_root.values()
}
