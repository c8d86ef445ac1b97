// Where the day's copies came from. An exact copy of a draft needs no entry here, since the book
// just has that wording more often than the drafts do. Every other kind of copy has a field.
import ./loans { Loans }
import ./prose { Passage }
import ./roots { Roots }

// The first four lists are the outsiders: the wordings that need no draft to be in the book, and
// are copies while they're there. The last two follow the copies that have been changed.
pub data Origins {
  // These were still cut when the day began.
  old_cuts: List<Passage> = [],

  // These were pasted from the notes. No draft is compared with them, so their arrival can't change
  // the count of what was typed before.
  from_notes: List<Passage> = [],

  // These were too, but have since left the book in a save with typing, and may have been reworked.
  released: List<Passage> = [],

  // These were copies in the book when their original was changed, and took its draft with it.
  backups: List<Passage> = [],

  // Which of today's wordings began as exact copies of each other.
  roots: Roots = Roots.new(),

  // The pastes that were joined, split or trimmed.
  loans: Loans = Loans.new(),
}

pub spec fn Origins.is_outsider(self, wording: Passage) -> Bool {
  @old_cuts.has(wording)
    or @released.has(wording)
    or @from_notes.has(wording)
    or @backups.has(wording)
}

pub fn Origins.outsiders(self) -> List<Passage> {
  claim every wording: Passage { result.has(wording) == @is_outsider(wording) }

  @old_cuts + @released + @from_notes + @backups
}

pub spec fn Origins.has_outsiders_of(self, other: Origins) -> Bool {
  @old_cuts == other.old_cuts
    and @released == other.released
    and @from_notes == other.from_notes
    and @backups == other.backups
}

// Returns the outsiders that a draft may be a reworked copy of.
pub fn Origins.reworkable(self) -> List<Passage> { @old_cuts + @released }
