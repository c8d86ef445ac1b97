// Works out what a save does to the copies that have been changed, or that it changes.
part of ledger

// A reworked copy replaced no draft, so it has no lineage. Returns a step from each missing one to
// its original, if that's among `restored`.
fn Ledger.copies_given_up(self, missing: [Passage], restored: [Passage]) -> List<Step> {
  claim every step in result {
    step.draft < missing.size
      and restored.has(step.wording())
      and descends(self, step.wording(), missing[step.draft])
  }

  originals = Set.of(restored).intersection(Set.of(@writing.borrowed())).keys()
  heirs = originals.map(original => Heir.of(original))
  likeness.links(missing, originals)
      .filter(link => link.overlap.is_near_copy())
      .map(link => Step { draft: link.before, heir: heirs[link.after] })
    + @memory.origins.loans.steps_back(missing, Set.of(originals))
}

// Returns the originals whose copies a save has to find by their likeness. That isn't quite
// `writing.originals`, since a loan goes on following its paste when no sentence of it is left,
// and then stands for one original that has its wording.
fn Ledger.originals_without_loans(self) -> List<Passage> {
  claim is_part_of(result, @writing.all_borrowed())

  unmatched(@writing.borrowed(), @memory.origins.loans.wordings())
}

// Returns the pastes that leave in a change, as they were or lightly reworked. A copy of a draft
// may leave to finish a move, so it's among them only if something like it took its place.
fn Ledger.pastes_leaving(self, change: Change) -> List<Paste> {
  (copies, originals) = (unmatched(change.left, change.missing), @originals_without_loans())
  if copies.is_empty() and originals.is_empty() { return [] }
  (drafts, rewritten) = (Set.of(@drafts), Set.of(change.rewritten))
  older = Set.of(@morning + @memory.origins.reworkable() + @memory.origins.from_notes)
  var pastes = copies
    .filter(paragraph => not drafts.has(paragraph) or rewritten.has(paragraph))
    .map(paragraph => Paste { paragraph, wording: paragraph, is_todays: not older.has(paragraph) })

  gone = in_both(change.left, change.missing).filter(draft => not older.has(draft))
  changed = unmatched(gone, @memory.origins.loans.heirs_among(gone))
  links = likeness.links(originals, changed).filter(link => link.overlap.is_near_copy())
  for at, found in links.group_by(link => link.after) {
    wording = originals[(likeness.best(found) else panic("a group isn't empty")).before]
    pastes.push(Paste { paragraph: changed[at], wording, is_todays: not older.has(wording) })
  }

  pastes
}

// Returns the loans once a change has left these drafts.
fn Ledger.loans_after(self, change: Change, steps: [Step], drafts: [Passage]) -> Loans {
  (drafted, pastes) =
    (in_both(change.newcomers, unmatched(drafts, @drafts)), @pastes_leaving(change))
  var loans = copy @memory.origins.loans
  loans.follow(change.missing, steps, drafted, drafts)
  others = unmatched(change.left, pastes.map(paste => paste.paragraph))
  loans.add(pastes, others, drafted, unmatched(change.newcomers, drafted))
  loans
}

// Returns where the copies came from, once a change has taken these steps and left these drafts.
fn Ledger.origins_after(self, change: Change, steps: [Step], drafts: [Passage]) -> Origins {
  claim result.has_outsiders_of(@memory.origins)

  var roots = copy @memory.origins.roots
  if not change.rewritten.is_empty() { roots.add(in_both(change.rewritten, @copies())) }
  roots.follow(change.left, change.missing, change.newcomers, steps, @writing.borrowed())
  Origins { ..@memory.origins, roots, loans: @loans_after(change, steps, drafts) }
}

// Once its original is deleted, a reworked copy has moved, however much more it's changed. Returns
// a step from each such original to what its copy has just become.
fn Ledger.finished_moves(
  self,
  missing: [Passage],
  steps: [Step],
  known: Set<Passage>,
) -> List<Step> {
  claim every step in result {
    step.draft < missing.size
      and comes_back_as(missing[step.draft], step.wording())
      and not known.has(step.wording())
      and any other in steps { other.heir == step.heir }
  }

  originals = in_both(missing, @originals_without_loans())
  if originals.is_empty() { return [] }
  by_draft = steps.group_by(step => step.draft)
  (edited, positions) =
    (by_draft.keys(), Map.of_pairs(List.filled_by(missing.size, at => (missing[at], at))))
  var finished = List<Step>()
  for link in likeness.links(originals, edited.map(at => copy missing[at])) {
    invariant every step in finished {
      step.draft < missing.size
        and comes_back_as(missing[step.draft], step.wording())
        and not known.has(step.wording())
        and any other in steps { other.heir == step.heir }
    }

    draft = positions[originals[link.before]]
    if not link.overlap.is_near_copy() or by_draft.has(draft) { continue }
    heir = by_draft[edited[link.after]].max_by(step => step.wording().words)?.heir else continue
    is_back = likeness.overlap(missing[draft], heir.wording.value).is_return()
    if is_back and not known.has(heir.wording.value) { finished.push(Step { draft, heir }) }
  }

  finished
}
