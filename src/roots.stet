// Remembers which of today's wordings were made from an exact copy of another. Nothing else tells a
// reworked copy from a line that was typed afresh, and happens to be nearly the same.
import bytes { Bytes }
import ./bags { unmatched }
import ./likeness
import ./lineage { Step }
import ./prose { Passage }
import ./track { form_of }

// A pasted paragraph, its copies and all that they become have one root, which is the first's form.
type ByForm = Map<u64, u64>

// Each form and its root. It's a list, so that equal days are alike in every way.
pub type Roots { pairs: List<(u64, u64)> = [] }

pub Roots is Bytes { pairs as "roots" }

pub fn Roots.new() -> Roots { Roots {} }

pub fn Roots.of(take pairs: List<(u64, u64)>) -> Roots { Roots { pairs } }

// A wording that was never pasted is its own root.
pub fn Roots.roots_of(self, wordings: [Passage]) -> List<u64> {
  roots = Map.of_pairs(@pairs)
  wordings.map(form_of).map(form => roots.get(form) else form)
}

fn plant(edit roots: ByForm, pasted: Passage) -> u64 {
  form = form_of(pasted)
  roots.get_or_insert(form, form)
}

// Each of the `copies` has left the book, and became at most one of the `strays`, the closest.
fn rework(edit roots: ByForm, copies: [Passage], strays: [Passage]) {
  var spare = Map<Passage, Int>(), taken = Set<Size>()
  for pasted in copies { spare.increment(pasted) }
  for link in likeness.links(copies, strays).sorted_by(link => -link.overlap.likeness()) {
    edit count = spare[copies[link.before]]
    if count == 0 or taken.has(link.after) { continue }
    count -= 1
    taken.add(link.after)
    root = plant(edit roots, copies[link.before])
    roots[form_of(strays[link.after])] = root
  }
}

// Notes that these wordings have copies, before their originals are changed.
pub fn Roots.add(edit self, pasted: [Passage]) {
  var roots = Map.of_pairs(@pairs)
  for wording in pasted { _ = plant(edit roots, wording) }
  @pairs = roots.map((form, root) => (form, root))
}

// Takes in a save in which these paragraphs `left`, and the steps led from the `missing` drafts. An
// original whose move was finished isn't the source of a wording that has another.
pub fn Roots.follow(
  edit self,
  left: [Passage],
  missing: [Passage],
  newcomers: [Passage],
  steps: [Step],
  originals: [Passage],
) {
  var roots = Map.of_pairs(@pairs)
  copies = unmatched(left, missing)
  if not copies.is_empty() {
    heirs = Set.of(steps.map(step => step.heir.form))
    rework(edit roots, copies, newcomers.filter(newcomer => not heirs.has(form_of(newcomer))))
    for pasted in bags.in_both(copies, missing) { _ = plant(edit roots, pasted) }
  }

  if roots.is_empty() { return }
  (forms, moved) = (missing.map(draft => form_of(draft)), Set.of(originals.map(form_of)))
  edits = steps.filter(step => not moved.has(forms[step.draft]))
  edited = Set.of(edits.map(step => step.heir.form))
  for step in edits + steps.filter(step => not edited.has(step.heir.form)) {
    if roots.get(forms[step.draft]) is some(root) { roots[step.heir.form] = root }
  }

  @pairs = roots.map((form, root) => (form, root))
}
