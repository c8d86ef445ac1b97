// Remembers what each of the day's wordings has become. A paragraph can be changed until it's
// nothing like it was, so resemblance can't tell when an earlier wording of it is back.
import bytes { Bytes }
import ./prose { Passage }
import ./track { Track, form_of }

// Says that the draft at this position, among those missing from the book, now has this wording.
pub data Step { draft: Size, wording: Passage }

// A wording that was replaced, and the forms of the drafts that it has become.
data Ancestor { form: u64, heirs: List<u64> }

// The latest ancestor is the last. Paragraphs that had the same wording have one each.
pub type Lineage { ancestors: List<Ancestor> }

pub Lineage is Bytes

// Says that a draft with the wording `earlier` has become `later`.
pub spec fn Lineage.leads_to(self, earlier: Passage, later: Passage) -> Bool {
  any ancestor in @ancestors {
    ancestor.form == form_of(earlier) and ancestor.heirs.has(form_of(later))
  }
}

pub fn Lineage.new() -> Lineage { Lineage { ancestors: [] } }

// Returns what these tracks know of what the morning's wordings have become.
pub fn Lineage.of(tracks: [Track]) -> Lineage {
  ancestors = tracks.filter_map(track => {
    if track.is_new { return none }
    Ancestor { form: try track.history.forms.first(), heirs: [form_of(track.spot.paragraph)] }
  })

  Lineage { ancestors }
}

// A paragraph that was saved in the middle of its first few words may have no whole word in common
// with its next form.
pub fn is_first_keystrokes(before: Passage, after: Passage) -> Bool {
  before.words <= 4 and after.text.starts_with(before.text)
}

type Positions = Map<u64, List<Size>>

spec fn points_into(positions: Positions, passages: [Passage]) -> Bool {
  every form, found in positions {
    every at in found { at < passages.size and form_of(passages[at]) == form }
  }
}

fn positions_by_form(passages: [Passage]) -> Positions {
  claim points_into(result, passages)

  var positions: Positions = Map()
  for at, passage in passages {
    invariant points_into(positions, passages)

    positions.get_or_insert(form_of(passage), []).push(at)
  }

  positions
}

// Returns the position of one missing draft for each of these heirs that's `gone`.
fn take_heirs(edit gone: Positions, heirs: [u64], missing: ProofOnly<List<Passage>>) -> List<Size> {
  proved require points_into(gone, missing)
  claim points_into(gone, missing)
  claim every at in result { at < missing.size and heirs.has(form_of(missing[at])) }

  var taken = List<Size>()
  for heir in heirs {
    invariant points_into(gone, missing)
    invariant every at in taken { at < missing.size and heirs.has(form_of(missing[at])) }

    edit equals = gone.get(heir) else continue
    taken.push(equals[equals.size - 1])

    // Paragraphs that were joined share their heir, so the last of its equals stays on offer.
    if equals.size > 1 { _ = equals.pop() }
  }

  taken
}

spec fn Lineage.goes_back(self, step: Step, missing: [Passage], wordings: [Passage]) -> Bool {
  step.draft < missing.size
    and wordings.has(step.wording)
    and @leads_to(step.wording, missing[step.draft])
}

// Returns a step from each missing draft back to any of these wordings that it once had, and
// forgets that descent.
pub fn Lineage.revert(edit self, missing: [Passage], wordings: [Passage]) -> List<Step> {
  claim every step in result { (old self).goes_back(step, missing, wordings) }

  var gone = positions_by_form(missing), back = positions_by_form(wordings), steps = List<Step>()
  for at in reverse 0..@ancestors.size {
    invariant points_into(gone, missing) and points_into(back, wordings)
    invariant @ancestors.size == old @ancestors.size
    invariant every i in 0..at { @ancestors[i] == (old @ancestors)[i] }
    invariant every step in steps { (old self).goes_back(step, missing, wordings) }

    edit ancestor = @ancestors[at]
    edit unclaimed = back.get(ancestor.form) else continue
    if not ancestor.heirs.any(heir => gone.has(heir)) { continue }
    wording = wordings[unclaimed.pop() else continue]
    drafts = take_heirs(edit gone, ancestor.heirs, proof_only(missing))
    steps.append(drafts.map(draft => Step { draft, wording }))
    ancestor.heirs.retain(heir => not gone.has(heir))
  }

  steps
}

// Takes in one save's steps. `drafts` are all that there are afterward.
pub fn Lineage.follow(
  edit self,
  missing: [Passage],
  steps: Set<Step>,
  morning: [Passage],
  drafts: [Passage],
) {
  var longest_source = Map<Passage, Size>()
  for step in steps {
    edit longest = longest_source.get_or_insert(step.wording, 0)
    longest = max(longest, missing[step.draft].words)
  }

  var successors = Map<u64, List<u64>>(), replaced = Map<Size, Ancestor>()
  for step in steps {
    draft = missing[step.draft]

    // A scrap's words may be found in a paragraph by chance. If that didn't grow, they weren't
    // joined.
    has_grown = longest_source.get(step.wording) is some(longest) and longest < step.wording.words
    if 2 * draft.words < step.wording.words and not has_grown { continue }
    (form, heir) = (form_of(draft), form_of(step.wording))
    successors.get_or_insert(form, [form]).push_unique(heir)

    // Many new paragraphs begin with "She", and typing that again restores none of them.
    if is_first_keystrokes(draft, step.wording) and not morning.has(draft) { continue }
    replaced.get_or_insert(step.draft, Ancestor { form, heirs: [] }).heirs.push_unique(heir)
  }

  // A replaced form stays an heir only while another draft has it, which may be the true heir.
  current = Set.of(drafts.map(draft => form_of(draft)))
  for edit ancestor in @ancestors {
    heirs = ancestor.heirs.flat_map(heir => copy (successors.get(heir) else [heir]))
    ancestor.heirs = Set.of(heirs).keys().filter(heir => current.has(heir))
  }

  @ancestors.append(replaced.values())
}
