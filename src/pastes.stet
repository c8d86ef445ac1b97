// Remembers which of today's wordings were made from an exact copy of another. Nothing else tells a
// reworked copy from a line that was typed afresh, and happens to be nearly the same.
import bytes { Bytes }
import ./bags { unmatched }
import ./likeness
import ./lineage { Step }
import ./prose { Passage }
import ./track { form_of }

// A pasted paragraph, its copies and all that they become have one root, which is the first's form.
type Roots = Map<u64, u64>

// Each form and its root. It's a list, so that equal days are alike in every way.
pub type Pastes { roots: List<(u64, u64)> = [] }

pub Pastes is Bytes

pub fn Pastes.new() -> Pastes { Pastes {} }

pub fn Pastes.of(take roots: List<(u64, u64)>) -> Pastes { Pastes { roots } }

// A wording that was never pasted is its own root.
pub fn Pastes.roots_of(self, wordings: [Passage]) -> List<u64> {
  roots = Map.of_pairs(@roots)
  wordings.map(form_of).map(form => roots.get(form) else form)
}

fn plant(edit roots: Roots, pasted: Passage) -> u64 {
  form = form_of(pasted)
  roots.get_or_insert(form, form)
}

// Each of the `copies` has left the book, and became at most one of the `strays`, the closest.
fn rework(edit roots: Roots, copies: [Passage], strays: [Passage]) {
  var spare = Map<Passage, Int>(), taken = Set<Size>()
  for pasted in copies { spare.increment(pasted) }
  for link in likeness.links(copies, strays).sorted_by(link => -link.overlap.likeness()) {
    edit count = spare[copies[link.before]]
    if count == 0 or taken.has(link.after) { continue }
    count -= 1
    taken.add(link.after)
    root = plant(edit roots, copies[link.before])
    roots[form_of(strays[link.after])] = root
  }
}

// Notes that these wordings have copies, before their originals are changed.
pub fn Pastes.add(edit self, pasted: [Passage]) {
  var roots = Map.of_pairs(@roots)
  for wording in pasted { _ = plant(edit roots, wording) }
  @roots = roots.map((form, root) => (form, root))
}

// Takes in a save in which these paragraphs `left`, and the steps led from the `missing` drafts. An
// original whose move was finished isn't the source of a wording that has another.
pub fn Pastes.follow(
  edit self,
  left: [Passage],
  missing: [Passage],
  newcomers: [Passage],
  steps: [Step],
  originals: [Passage],
) {
  var roots = Map.of_pairs(@roots)
  copies = unmatched(left, missing)
  if not copies.is_empty() {
    heirs = Set.of(steps.map(step => step.heir.form))
    rework(edit roots, copies, newcomers.filter(newcomer => not heirs.has(form_of(newcomer))))
    for pasted in bags.in_both(copies, missing) { _ = plant(edit roots, pasted) }
  }

  if roots.is_empty() { return }
  (forms, moved) = (missing.map(draft => form_of(draft)), Set.of(originals.map(form_of)))
  edits = steps.filter(step => not moved.has(forms[step.draft]))
  edited = Set.of(edits.map(step => step.heir.form))
  for step in edits + steps.filter(step => not edited.has(step.heir.form)) {
    if roots.get(forms[step.draft]) is some(root) { roots[step.heir.form] = root }
  }

  @roots = roots.map((form, root) => (form, root))
}
