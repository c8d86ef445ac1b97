// Finds the edits that only their places can show: a paragraph that was changed until it equals
// another, and one of several equal lines that was changed where it stood.
import ./bags { unmatched }
import ./edits {
  holders_of_sentences, is_first_keystrokes, is_remnant, may_become, sentences_in, share_a_sentence,
}
import ./likeness
import ./lookalikes { min_repeated_words }
import ./places { Place, Whereabouts, changed_gaps, share_a_gap }
import ./prose { Passage }
import ./track { form_of }

// A paragraph that has left, and a repeat of another paragraph that it was edited into.
pub data Overwrite { draft: Passage, wording: Passage }

pub spec fn are_overwrites(found: [Overwrite], left: [Passage], repeats: [Passage]) -> Bool {
  every overwrite in found {
    left.has(overwrite.draft)
      and repeats.has(overwrite.wording)
      and may_become(overwrite.draft, overwrite.wording)
  }
}

fn overwrites_in(
  left: [Passage],
  repeats: [Passage],
  heirs: Map<u64, Set<u64>>,
) -> List<Overwrite> {
  claim are_overwrites(result, left, repeats)

  var found = likeness.links(left, repeats)
    .map(link => Overwrite { draft: left[link.before], wording: repeats[link.after] })
  for draft in left {
    wording = repeats.first_where(
      next => is_first_keystrokes(draft, next) or is_remnant(draft, next)
    ) else continue
    found.push(Overwrite { draft, wording })
  }

  // Nobody types most of a long paragraph a second time, but Undo can bring it back.
  found.filter(overwrite => {
    is_undone =
      heirs.get(form_of(overwrite.wording)) is some(forms) and forms.has(form_of(overwrite.draft))
    is_undone or overwrite.wording.words <= max(2 * overwrite.draft.words, min_repeated_words - 1)
  })
}

// Returns the edits that made a paragraph equal another. Such a repeat may also be half of a move,
// so it's an edit only if it shares both a gap and a place with the paragraph. `heirs` has the
// forms that the repeats' wordings have become today.
pub fn find_overwrites(
  before: [Passage],
  after: [Passage],
  places: [Place],
  left: [Passage],
  repeats: [Passage],
  heirs: Map<u64, Set<u64>>,
) -> List<Overwrite> {
  claim are_overwrites(result, left, repeats)
  claim every overwrite in result {
    share_a_gap(changed_gaps(before, after, left, repeats), overwrite.draft, overwrite.wording)
  }

  if left.is_empty() or repeats.is_empty() { return [] }
  (gone, repeated) = (Set.of(left), Set.of(repeats))
  var found = List<Overwrite>()
  gaps = changed_gaps(before, after, left, repeats)
  for gap in gaps {
    drafts = gap.before.filter(draft => gone.has(draft))
    wordings = gap.after.filter(wording => repeated.has(wording))
    found.append(overwrites_in(drafts, wordings, heirs))
  }

  if found.is_empty() { return [] }
  whereabouts = Whereabouts.of(places)
  found.filter(overwrite => whereabouts.is_in_place_of(overwrite.wording, overwrite.draft))
}

// Returns those of the `lines` that have a sentence in one of the `wordings`.
fn carried_into(lines: [Passage], wordings: [Passage]) -> Set<Passage> {
  claim every line in result {
    any wording in wordings { may_become(line, wording) }
  }

  holders = holders_of_sentences(wordings)
  var carried = Set<Passage>()
  for line in lines {
    for sentence in sentences_in(line) {
      heir = holders.get(sentence)?.first() else continue
      prove share_a_sentence(line, heir.wording.value) and may_become(line, heir.wording.value)
      carried.add(line)
    }
  }

  carried
}

// Returns those of a place's `lines` that one of its `newcomers` could be an edit of.
fn rewritten_in(lines: [Passage], newcomers: [Passage]) -> List<Passage> {
  claim every line in result {
    lines.has(line) and any wording in newcomers { may_become(line, wording) }
  }

  if lines.is_empty() { return [] }
  alike = Set.of(likeness.paragraph_links(lines, newcomers).map(link => lines[link.before]))
  carried = carried_into(lines, newcomers)
  lines.filter(line => {
    alike.has(line)
      or carried.has(line)
      or newcomers.any(next => is_first_keystrokes(line, next) or is_remnant(line, next))
  })
}

// The equal lines that were changed where they stood, and those of them that weren't just copies.
pub data Rewrites { lines: List<Passage> = [], originals: List<Passage> = [] }

// `equals` are the paragraphs that have left, and that have had equals today.
pub fn find_rewrites(places: [Place], equals: [Passage], newcomers: [Passage]) -> Rewrites {
  claim every line in result.lines {
    equals.has(line) and any wording in newcomers { may_become(line, wording) }
  }

  if equals.is_empty() { return Rewrites {} }
  (gone, come) = (Set.of(equals), Set.of(newcomers))
  var found = Rewrites {}
  for place in places {
    lines = rewritten_in(
      place.before.filter(line => gone.has(line)),
      place.after.filter(next => come.has(next)),
    )
    found.originals.append(unmatched(lines, place.copies))
    found.lines.append(lines)
  }

  found
}
