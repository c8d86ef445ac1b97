// Compares lists of passages without regard to their order, which is why a move changes no count.
import ./prose { Passage }

pub spec fn words_in(passages: [Passage]) -> Int { passages.sum(passage => passage.words) }

// Says that `whole` has each paragraph at least as often as `part` does.
pub spec fn is_part_of(part: [Passage], whole: [Passage]) -> Bool {
  every paragraph: Passage { part.count_of(paragraph) <= whole.count_of(paragraph) }
}

// Says that `rest` is what remains of `these` once each of `those` has canceled one that equals it.
pub spec fn is_remainder(rest: [Passage], these: [Passage], those: [Passage]) -> Bool {
  every passage: Passage {
    rest.count_of(passage) == max(these.count_of(passage) - those.count_of(passage), 0)
  }
}

// The same in order, where it's the earliest of several equal passages that are canceled.
pub spec fn remainder(these: [Passage], those: [Passage]) -> [Passage] {
  claim is_remainder(result, these, those)

  last = these.last() else return []
  rest = remainder(these[..these.size - 1], those)
  if these.count_of(last) > those.count_of(last) { rest + [last] } else { rest }
}

// Returns the passages in `these` that have no partner in `those`, in their order.
pub fn unmatched(these: [Passage], those: [Passage]) -> List<Passage> {
  claim is_remainder(result, these, those)
  claim result == remainder(these, those)

  var partners = Map<Passage, Int>()
  for at, passage in those {
    invariant every other: Passage { (partners.get(other) else 0) == those[..at].count_of(other) }

    partners[passage] = (partners.get(passage) else 0) + 1
  }

  var rest = List<Passage>()
  for at, passage in these {
    invariant rest == remainder(these[..at], those)
    invariant every other: Passage {
      (partners.get(other) else 0) == max(those.count_of(other) - these[..at].count_of(other), 0)
    }

    if partners.get(passage) is some(free) and free > 0 {
      partners[passage] = free - 1
    } else {
      rest.push(passage)
    }
  }

  rest
}

// The same, where it's the latest of several equal passages that are canceled.
pub fn without_last(these: [Passage], those: [Passage]) -> List<Passage> {
  claim is_remainder(result, these, those)

  unmatched(these.reversed(), those).reversed()
}

// Returns the first of each wording.
pub fn distinct(passages: [Passage]) -> List<Passage> {
  claim every passage: Passage {
    result.count_of(passage) == min(passages.count_of(passage), 1)
  }

  var seen = Set<Passage>(), firsts = List<Passage>()
  for at, passage in passages {
    invariant every other: Passage {
      seen.has(other) == (passages[..at].count_of(other) > 0)
        and firsts.count_of(other) == min(passages[..at].count_of(other), 1)
    }

    if not seen.has(passage) { firsts.push(passage) }
    seen.add(passage)
  }

  firsts
}

// Returns all but the first of each wording.
pub fn extras(passages: [Passage]) -> List<Passage> {
  claim every passage: Passage {
    result.count_of(passage) == max(passages.count_of(passage) - 1, 0)
  }

  unmatched(passages, distinct(passages))
}

// Returns the position of each passage's first equal, which is a cheaper key than a long text.
pub fn first_equals(passages: [Passage]) -> List<Size> {
  claim result.size == passages.size
  claim every at in 0..passages.size { passages.get(result[at]) == passages[at] }

  var seen = Map<Passage, Size>(), firsts = List<Size>()
  for at, passage in passages {
    invariant every other, first in seen { passages.get(first) == other }

    firsts.push(seen.get_or_insert(passage, at))
  }

  firsts
}

// Returns each passage as often as the list that has more of it does.
pub fn either(these: [Passage], those: [Passage]) -> List<Passage> {
  claim every passage: Passage {
    result.count_of(passage) == max(these.count_of(passage), those.count_of(passage))
  }

  claim if these.size == 0 { result == those }

  unmatched(these, those) + those
}

// Returns each passage as often as the list that has fewer of it does.
pub fn in_both(these: [Passage], those: [Passage]) -> List<Passage> {
  claim every passage: Passage {
    result.count_of(passage) == min(these.count_of(passage), those.count_of(passage))
  }

  claim every passage in result { these.has(passage) and those.has(passage) }
  claim result.size <= these.size

  unmatched(these, unmatched(these, those))
}

// What two lists have in common makes no difference to which is longer.
pub proof fn remainders_balance(
  before: [Passage],
  after: [Passage],
  gone: [Passage],
  came: [Passage],
) {
  require is_remainder(gone, before, after), is_remainder(came, after, before)
  claim words_in(came) - words_in(gone) == words_in(after) - words_in(before)

  prove is_permutation(came + before, gone + after)
}

pub proof fn part_has_fewer_words(part: [Passage], whole: [Passage]) {
  require is_part_of(part, whole)
  claim 0 <= words_in(part) <= words_in(whole)

  remainders_balance(part, whole, [], remainder(whole, part))
}

pub proof fn partners_may_move(these: [Passage], those: [Passage], moved: [Passage]) {
  require is_permutation(moved, those)
  claim remainder(these, moved) == remainder(these, those)

  if these.size > 0 { partners_may_move(these[..these.size - 1], those, moved) }
}

// Passages that all have partners can be left out, so it doesn't matter where they are.
pub proof fn matched_may_move(these: [Passage], those: [Passage], is_kept: fn(Passage) -> Bool) {
  require every passage: Passage {
    is_kept(passage) or these.count_of(passage) <= those.count_of(passage)
  }

  claim remainder(these.filter(is_kept), those) == remainder(these, those)

  if these.size > 0 { matched_may_move(these[..these.size - 1], those, is_kept) }
}

test "a repeated passage needs a partner for each time that it appears" {
  (yes, no) = (Passage.of("Yes."), Passage.of("No."))
  expect unmatched([yes, no, yes, yes], [no, yes, no]) == [yes, yes]
  expect unmatched([yes, no], [no, yes]).is_empty()
}
