// Decides which of the drafts that are missing from a save became which of its new paragraphs.
import ./bags { unmatched }
import ./likeness { Link }
import ./lineage { Step, is_first_keystrokes }
import ./prose { Passage }

// A paragraph that's saved while it's being deleted may have too little left to resemble it.
fn is_remnant(before: Passage, after: Passage) -> Bool {
  start = before.text.common_prefix(after.text).size
  before.text[start..].ends_with(after.text[start..])
}

// The missing drafts that have a new form, and the newcomers that were edited from one just now.
pub data Succession { steps: Set<Step> = Set(), edited: Set<Passage> = Set() }

fn Succession.add_edit(edit self, take step: Step) {
  @edited.add(step.wording)
  @steps.add(step)
}

// Returns how many words each draft that has a new form has become.
fn Succession.words_carried(self) -> Map<Size, Size> {
  var carried = Map<Size, Size>()
  for step in @steps { carried.get_or_insert(step.draft, 0) += step.wording.words }
  carried
}

// Adds the edits to or from a paragraph that's too short to resemble anything: a word that was
// split off, the first keystrokes, or a remnant.
fn Succession.add_scraps(edit self, missing: [Passage], left: Set<Passage>, typed: [Passage]) {
  words_carried = @words_carried()
  strays = typed.filter(newcomer => not @edited.has(newcomer))
  lone_words = strays.filter(stray => stray.words == 1)
  for at, draft in missing {
    if not left.has(draft) { continue }
    wordings: List<Passage> = if words_carried.get(at) is some(carried) {
      lone_words.filter(word => carried < draft.words and draft.text.contains(word.text))
    } else if typed.first_where(next => is_first_keystrokes(draft, next)) is some(longer) {
      [longer]
    } else {
      strays.filter(stray => is_remnant(draft, stray))
    }

    for wording in wordings { @add_edit(Step { draft: at, wording }) }
  }
}

// Adds the edits that made a paragraph equal another. Such a repeat may also be half of a move, so
// it's an edit only of a draft that has just left, and that became nothing else or was split.
fn Succession.add_repeats(edit self, missing: [Passage], left: Set<Passage>, repeats: [Passage]) {
  var steps = likeness.links(missing, repeats)
    .map(link => Step { draft: link.before, wording: repeats[link.after] })
  for at, draft in missing {
    wording = repeats.first_where(next => is_first_keystrokes(draft, next)) else continue
    steps.push(Step { draft: at, wording })
  }

  words_carried = @words_carried()
  for step in steps {
    draft = missing[step.draft]
    if words_carried.get(step.draft) is some(carried) {
      has_room = carried + step.wording.words <= draft.words
      if not has_room or not draft.text.contains(step.wording.text) { continue }
    }

    if left.has(draft) { @add_edit(step) }
  }
}

// Leaves out each link whose resemblance comes mostly from the draft that was really edited.
// Otherwise a cut "No." would seem to be joined to any edited paragraph that has that word.
fn without_bystanders(links: [Link], missing: [Passage], typed: [Passage]) -> List<Link> {
  (sources, equals) = (links.group_by(link => link.after), missing.group_by(draft => draft))
  var heirs = Map<Passage, Set<Size>>()
  for link in links {
    heirs.get_or_insert(missing[link.before], Set()).add(link.after)
  }

  links.filter(link => {
    closest = likeness.best(sources[link.after]) else panic("this link is one of them")
    (draft, edited) = (missing[link.before], missing[closest.before])

    // If that wording has heirs to spare, this draft may be the true source of one.
    needed = if draft == edited { 1 } else { equals[edited].size }
    if link.before == closest.before or heirs[edited].size > needed { return true }
    together = likeness.overlap_of(Passage.of("{edited.text} {draft.text}"), typed[link.after])
    2 * (together.shared - closest.overlap.shared) >= link.overlap.shared
  })
}

// A paragraph that left in this very save was probably edited, but one that was cut earlier is
// replaced only if it's plainly back. `known` has all the drafts.
pub fn find_succession(
  missing: [Passage],
  left: Set<Passage>,
  newcomers: [Passage],
  known: Set<Passage>,
) -> Succession {
  typed = newcomers.filter(newcomer => not known.has(newcomer))
  var found = Succession {}
  for link in without_bystanders(likeness.links(missing, typed), missing, typed) {
    step = Step { draft: link.before, wording: typed[link.after] }
    if left.has(missing[link.before]) {
      found.add_edit(step)
    } else if link.overlap.is_return() {
      found.steps.add(step)
    }
  }

  found.add_scraps(missing, left, typed)
  found.add_repeats(missing, left, newcomers.filter(newcomer => known.has(newcomer)))
  found
}

// Returns the drafts with each new wording in place of its earlier form. A newcomer that equals
// another paragraph is a copy and no draft, unless it was an edit that made them equal. The other
// drafts keep their order, since the pieces of a split sentence are compared in that order.
pub fn redraft(
  drafts: [Passage],
  missing: [Passage],
  newcomers: [Passage],
  succession: Succession,
) -> List<Passage> {
  claim every paragraph: Passage {
    if drafts.count_of(paragraph) > missing.count_of(paragraph)
        or (drafts.count_of(paragraph) == 0 and newcomers.count_of(paragraph) > 0) {
      result.count_of(paragraph) > 0
    }
  }

  replaced = Set.of(succession.steps.map(step => step.draft)).map(at => missing[at])
  known = Set.of(drafts)
  wordings =
    newcomers.filter(newcomer => not known.has(newcomer) or succession.edited.has(newcomer))
  unmatched(drafts, replaced) + wordings
}
