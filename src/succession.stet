// Decides which of the drafts that are missing from a save became which of its new paragraphs.
import ./bags { unmatched }
import ./likeness
import ./lineage { Step, is_first_keystrokes }
import ./prose { Passage }

// A paragraph that's saved while it's being deleted may have too little left to resemble it.
fn is_remnant(before: Passage, after: Passage) -> Bool {
  start = before.text.common_prefix(after.text).size
  before.text[start..].ends_with(after.text[start..])
}

// The missing drafts that have a new form, and the newcomers that were edited from one just now.
pub data Succession { steps: Set<Step> = Set(), edited: Set<Passage> = Set() }

pub fn Succession.add_edit(edit self, take step: Step) {
  @edited.add(step.wording)
  @steps.add(step)
}

// Adds the edits to or from a paragraph that's too short to resemble anything: a word that was
// split off, the first keystrokes, or a remnant. One that's `known` may be half of a move.
fn Succession.add_scraps(
  edit self,
  missing: [Passage],
  left: Set<Passage>,
  newcomers: [Passage],
  known: Set<Passage>,
) {
  var words_carried = Map<Size, Size>()
  for step in @steps {
    words_carried.get_or_insert(step.draft, 0) += step.wording.words
  }

  strays = newcomers.filter(newcomer => not known.has(newcomer) and not @edited.has(newcomer))
  lone_words = strays.filter(stray => stray.words == 1)
  for at, draft in missing {
    if not left.has(draft) { continue }
    wordings: List<Passage> = if words_carried.get(at) is some(carried) {
      lone_words.filter(word => carried < draft.words and draft.text.contains(word.text))
    } else if newcomers.first_where(next => is_first_keystrokes(draft, next)) is some(typed) {
      [typed]
    } else {
      strays.filter(stray => is_remnant(draft, stray))
    }

    for wording in wordings { @add_edit(Step { draft: at, wording }) }
  }
}

// A paragraph that left in this very save was probably edited, but one that was cut earlier is
// replaced only if it's plainly back. `known` has all the drafts.
pub fn find_succession(
  missing: [Passage],
  left: Set<Passage>,
  newcomers: [Passage],
  known: Set<Passage>,
) -> Succession {
  var found = Succession {}
  for link in likeness.links(missing, newcomers) {
    step = Step { draft: link.before, wording: newcomers[link.after] }
    if left.has(missing[link.before]) {
      found.add_edit(step)
    } else if link.overlap.is_return() {
      found.steps.add(step)
    }
  }

  found.add_scraps(missing, left, newcomers, known)
  found
}

// Returns the drafts with each new wording in place of its earlier form. A newcomer that equals
// another paragraph is a copy and no draft, unless it was an edit that made them equal. The other
// drafts keep their order, since the pieces of a split sentence are compared in that order.
pub fn redraft(
  drafts: [Passage],
  book: [Passage],
  newcomers: [Passage],
  succession: Succession,
) -> List<Passage> {
  claim every paragraph: Passage {
    if book.count_of(paragraph) > 0
        and drafts.count_of(paragraph) + newcomers.count_of(paragraph) > 0 {
      result.count_of(paragraph) > 0
    }
  }

  missing = unmatched(drafts, book)
  replaced = Set.of(succession.steps.map(step => step.draft)).map(at => missing[at])
  known = Set.of(drafts)
  wordings =
    newcomers.filter(newcomer => not known.has(newcomer) or succession.edited.has(newcomer))
  unmatched(drafts, replaced) + wordings
}
