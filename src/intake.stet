// Decides which of a save's new wordings came from the notes, before the save is counted.
part of ledger

// Says that the notes have a wording, and that no draft was made from it.
pub spec fn Ledger.may_be_pasted(self, wording: Passage, notes: Notes) -> Bool {
  notes.has(wording) and not @memory.lineage.has_replaced(form_of(wording))
}

// Says that a wording has become just `latest`, which is cut, or leaves as `book` is saved.
pub spec fn Ledger.is_put_back(self, wording: Passage, latest: Passage, book: [Passage]) -> Bool {
  @memory.lineage.last_led_to(wording, latest)
    and @memory.lineage.led_only_to(wording, latest)
    and book.count_of(latest) < @drafts.count_of(latest)
    and (@times_cut(latest) > 0 or book.count_of(latest) < @book.count_of(latest))
}

// What a save has that bears on the notes. Only `overwrites` depends on where a paragraph is.
pub data Intake {
  unknown: List<Passage> = [],  // its new wordings
  left: List<Passage> = [],
  absent: List<Passage> = [],        // the drafts that aren't in the book now
  overwrites: List<Overwrite> = [],  // by the new wordings that the notes have
}

fn Ledger.unknown_in(self, book: [Passage]) -> List<Passage> {
  claim every wording: Passage {
    result.has(wording) == (book.has(wording) and not @knows(wording))
  }

  known = @known()
  unknown = distinct(unmatched(book, @book).filter(paragraph => not known.has(paragraph)))

  unknown
}

// Says that a save brings a new wording that the notes have, in the very place of a like paragraph
// that it takes out.
pub spec fn Ledger.is_overwritten_from(
  self,
  notes: Notes,
  book: [Passage],
  draft: Passage,
  wording: Passage,
) -> Bool {
  noted = @unknown_in(book).filter(next => notes.has(next))
  noted.has(wording)
    and book.count_of(draft) < @book.count_of(draft)
    and may_become(draft, wording)
    and share_a_gap(changed_gaps(@book, book, unmatched(@book, book), noted), draft, wording)
}

pub fn Ledger.intake_of(self, book: [Passage], places: [Place], notes: Notes) -> Intake {
  claim result.unknown == @unknown_in(book)
  claim result.left == remainder(@book, book) and result.absent == remainder(@drafts, book)
  claim every found in result.overwrites {
    @is_overwritten_from(notes, book, found.draft, found.wording)
  }

  (unknown, left) = (@unknown_in(book), unmatched(@book, book))
  noted = unknown.filter(next => notes.has(next))

  overwrites = find_overwrites(@book, book, places, left, noted, Map())
  Intake { unknown, left, absent: unmatched(@drafts, book), overwrites }
}

spec fn Ledger.is_restored_by(self, intake: Intake, wording: Passage, latest: Passage) -> Bool {
  @memory.lineage.last_led_to(wording, latest)
    and @memory.lineage.led_only_to(wording, latest)
    and intake.absent.count_of(latest) > 0
    and @times_cut(latest) + intake.left.count_of(latest) > 0
}

// Returns those of a save's new wordings that were pasted from the notes. One that the notes have
// is still the chapter's own if it takes the place of a like draft, or is an earlier wording that's
// put back for all that it became.
fn Ledger.pasted_from(self, notes: Notes, intake: Intake) -> List<Passage> {
  claim every wording in result { intake.unknown.has(wording) and notes.has(wording) }
  claim if intake.overwrites.size == 0
      and every wording in intake.unknown { @may_be_pasted(wording, notes) } {
    result == intake.unknown
  }

  claim every wording in result {
    every latest: Passage { not @is_restored_by(intake, wording, latest) }
  }

  noted = intake.unknown.filter(wording => notes.has(wording))
  if noted.is_empty() { return [] }
  cut = @cut_paragraphs() + intake.left
  missing = forms_in_both(intake.absent, cut)
  prove every latest: Passage {
    if @times_cut(latest) + intake.left.count_of(latest) > 0 {
      cut.count_of(latest) > 0 and cut.has(latest)
    }
  }

  edited = Set.of(
    intake.overwrites.filter(found => missing.has(form_of(found.draft))).map(found => found.wording)
  )
  heirs = @memory.lineage.last_heirs(noted)
  noted.filter(wording => {
    is_put_back =
      heirs.get(form_of(wording)) is some(forms) and forms.all(form => missing.has(form))
    not is_put_back and not edited.has(wording)
  })
}

pub spec fn Ledger.has_drafts_of(self, other: Ledger) -> Bool {
  @morning == other.morning
    and @drafts == other.drafts
    and @book == other.book
    and @memory.has_edits_of(other.memory)
    and @memory.origins.old_cuts == other.memory.origins.old_cuts
    and @memory.origins.backups == other.memory.origins.backups
}

// Gets ready for a save that has typing. A copy from the notes that leaves in it may have been
// reworked, and is released so that its new wording is compared with it. One that has
// gained a draft is like any other paragraph.
fn Ledger.release_copies(edit self, left: [Passage]) {
  claim @has_drafts_of(old self)
  claim every wording: Passage {
    if @memory.origins.is_outsider(wording) { (old @memory).origins.is_outsider(wording) }
  }

  claim every wording: Passage {
    if (old self).knows(wording) { @knows(wording) }
  }

  claim if (old @memory).origins.from_notes.size == 0 { identical(self, old self) }

  if @memory.origins.from_notes.is_empty() { return }
  copies = unmatched(@memory.origins.from_notes, @drafts)
  leaving = in_both(copies, left)
  prove every paste in leaving {
    copies.count_of(paste) > 0 and @memory.origins.from_notes.has(paste)
  }

  @memory.origins.from_notes = unmatched(copies, leaving)
  if leaving.is_empty() { return }
  @memory.origins.released.extend(leaving)
  @writing = @memory.writing_of(@morning, @drafts)
}

fn Ledger.take_in(edit self, intake: Intake, notes: Notes) {
  pasted = @pasted_from(notes, intake)
  prove if pasted.size > 0 { intake.unknown.has(pasted[0]) and notes.has(pasted[0]) }
  if pasted.size < intake.unknown.size { @release_copies(intake.left) }
  @memory.origins.from_notes.extend(pasted)
}

// Call this before `record`, so that the paragraphs which a save brings from the notes are copies.
pub fn Ledger.admit(edit self, book: [Passage], places: [Place], notes: Notes) {
  claim @has_drafts_of(old self)
  claim every wording: Passage {
    if @memory.origins.is_outsider(wording) {
      (old @memory).origins.is_outsider(wording) or notes.has(wording)
    }
  }

  claim every wording: Passage {
    if (old self).knows(wording) { @knows(wording) }
  }

  // An earlier wording that's put back is no paste, whatever the notes have.
  claim every wording: Passage {
    every latest: Passage {
      if (old self).is_put_back(wording, latest, book) and not (old self).knows(wording) {
        not @knows(wording)
      }
    }
  }

  // It does nothing for a save that has no new wording, or until a new one comes from the notes.
  claim if every paragraph in book { (old self).knows(paragraph) } { identical(self, old self) }
  claim if (old @memory).origins.from_notes.size == 0 {
    @memory.origins.released == old @memory.origins.released
  }

  claim if (old @memory).origins.from_notes.size == 0
      and every paragraph in book { (old self).knows(paragraph) or not notes.has(paragraph) } {
    identical(self, old self)
  }

  claim if is_part_of(old @book, book) and every paragraph in book {
    (old self).knows(paragraph) or (old self).may_be_pasted(paragraph, notes)
  } {
    @writing == old @writing and every paragraph in book { @knows(paragraph) }
  }

  intake = @intake_of(book, places, notes)
  prove if intake.overwrites.size > 0 { not is_part_of(@book, book) } by {
    prove @is_overwritten_from(
      notes,
      book,
      intake.overwrites[0].draft,
      intake.overwrites[0].wording,
    )
  }

  prove if intake.unknown.size > 0 { intake.unknown.has(intake.unknown[0]) }

  @take_in(intake, notes)
}

// Returns the ledger that's ready for a save. Only claims call this.
pub fn Ledger.admitting(self, book: [Passage], places: [Place], notes: Notes) -> Ledger {
  claim if every paragraph in book { @knows(paragraph) } { identical(result, self) }

  var next = copy self
  next.admit(book, places, notes)
  next
}
