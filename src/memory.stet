// What a day has learned from its saves, beyond the wordings that it has now. It tells an earlier
// wording that's put back, or a copy, from a new paragraph.
import bytes { Bytes }
import ./lineage { Lineage }
import ./older_days { MemoryV1 }
import ./origins { Origins }
import ./prose { Passage, Stops }
import ./writing { Writing }

pub data Memory {
  lineage: Lineage,
  origins: Origins,
  stops: Stops,  // the ones that the drafts were last counted by

  // The forms of the copies among the paragraphs that left the book most recently, since deleting a
  // copy doesn't put it on the list of cuts.
  last_removed: Set<u64> = Set(),
}

pub Memory is Bytes {
  version = 2
  fn upgrade(take old: MemoryV1) -> Memory { older_days.upgraded(old) }
}

// Returns what has been written, if the morning's paragraphs have become these drafts.
pub fn Memory.writing_of(self, morning: [Passage], drafts: [Passage]) -> Writing {
  writing.compare(
    morning,
    drafts,
    @origins.reworkable(),
    @lineage,
    @origins.roots,
    @origins.loans,
    @stops,
  )
}

// Returns the forms that these wordings have become, as drafts or as pastes.
pub fn Memory.heirs_of(self, wordings: [Passage]) -> Map<u64, Set<u64>> {
  var heirs = @lineage.heirs_of(wordings)
  for form, found in @origins.loans.heirs() { heirs.get_or_insert(form, Set()).add_all(found) }
  heirs
}

// Says that two memories agree on all that changes when the drafts are counted again.
pub spec fn Memory.has_edits_of(self, other: Memory) -> Bool {
  @lineage == other.lineage
    and @origins.roots == other.origins.roots
    and @origins.loans == other.origins.loans
    and @stops == other.stops
}
