// Works out the drafts, the writing and the memory after a save.
part of ledger

// How a save differs from the day so far. Only `overwrites`, `rewritten` and any originals
// in `missing` depend on where a paragraph is.
pub data Change {
  left: List<Passage>,        // These were in the book until this save.
  missing: List<Passage>,     // the drafts that aren't in the book now, though a copy may be
  newcomers: List<Passage>,   // These arrived, and aren't cut paragraphs that came back.
  restorable: List<Passage>,  // the repeats that may be a changed paragraph's wording, put back
  overwrites: List<Overwrite>,
  rewritten: List<Passage>,  // those of `left` that have twins, and were changed in their places
}

pub spec fn Ledger.is_change(self, change: Change) -> Bool {
  is_part_of(change.missing, @drafts)
    and (every draft in change.missing { change.newcomers.count_of(draft) == 0 })
    and are_overwrites(change.overwrites, change.left, change.newcomers)
    and (every wording in change.restorable { @knows(wording) })
    and every overwrite in change.overwrites { @knows(overwrite.wording) }
}

// An arrival that equals a draft is ordinarily a copy or a move. Returns those that may instead
// restore a twin that was changed.
fn Ledger.restorable_among(self, arrivals: [Passage], left: [Passage]) -> List<Passage> {
  claim every wording in result {
    on_list = @times_cut(wording)
    @knows(wording)
      and arrivals.count_of(wording) > on_list
      and @times_restorable(wording) > @book.count_of(wording) + on_list
      and not (left.is_empty() and @memory.last_removed.has(form_of(wording)))
  }

  known = @known()
  if not arrivals.any(arrival => known.has(arrival)) { return [] }
  cut = @cut_paragraphs()
  had = either(distinct(@writing.borrowed()), @morning)
  lacking = unmatched(had, @book + cut) + unmatched(distinct(@memory.origins.backups), @drafts)
  extra = unmatched(arrivals, cut)
  changed = Set.of(lacking)
  prove every wording in changed { lacking.count_of(wording) > 0 }
  prove every wording in changed {
    @times_restorable(wording) > @book.count_of(wording) + cut.count_of(wording)
  }

  prove every wording in extra {
    extra.count_of(wording) > 0 and arrivals.count_of(wording) > cut.count_of(wording)
  }

  extra.filter(arrival => {
    finishes_move = left.is_empty() and @memory.last_removed.has(form_of(arrival))
    known.has(arrival) and changed.has(arrival) and not finishes_move
  })
}

// Says that several paragraphs have this wording or had it this morning, counting the reworkable
// outsiders.
pub spec fn Ledger.has_equal(self, line: Passage) -> Bool {
  outsiders = @memory.origins.old_cuts + @memory.origins.released
  @drafts.count_of(line) + outsiders.count_of(line) > 1 or @morning.count_of(line) > 1
}

fn Ledger.equal_lines(self) -> Set<Passage> {
  claim every line in result { @has_equal(line) }

  Set.of(extras(@drafts + @memory.origins.reworkable()) + extras(@morning))
}

// The same, or that it has a copy in the book. This is what README.md means by having a twin.
pub spec fn Ledger.has_twin(self, line: Passage) -> Bool {
  @has_equal(line) or @book.count_of(line) > 1
}

fn Ledger.twinned_lines(self) -> Set<Passage> {
  claim every line in result { @has_twin(line) }

  repeated = extras(@book)
  @equal_lines().union(Set.of(repeated))
}

// Returns the newcomers in a save that equal a draft or an outsider.
fn Ledger.repeats_in(self, book: [Passage]) -> List<Passage> {
  claim every repeat in result { @knows(repeat) and is_newcomer(self, book, repeat) }

  known = @known()
  unmatched(unmatched(book, @book), unmatched(@drafts, @book)).filter(next => known.has(next))
}

// Says that a save brings a repeat of a paragraph in the very place of a like one that it takes
// out.
pub spec fn Ledger.is_overwritten(self, book: [Passage], draft: Passage, repeat: Passage) -> Bool {
  gaps = changed_gaps(@book, book, unmatched(@book, book), @repeats_in(book))
  @knows(repeat)
    and is_newcomer(self, book, repeat)
    and book.count_of(draft) < @book.count_of(draft)
    and may_become(draft, repeat)
    and share_a_gap(gaps, draft, repeat)
}

pub fn Ledger.change_to(self, book: [Passage], places: [Place]) -> Change {
  claim @is_change(result)
  claim is_remainder(result.left, @book, book)
  claim every draft: Passage {
    (had, missing) = (@drafts.count_of(draft), result.missing.count_of(draft))
    had - book.count_of(draft) <= missing <= had - fewest_kept(self, book, draft)
  }

  claim every line in result.rewritten { may_rewrite(self, book, line) }
  claim if result.rewritten.size == 0 { result.missing == remainder(@drafts, book) }
  claim every paragraph: Passage {
    had = max(@drafts.count_of(paragraph), @book.count_of(paragraph))
    result.newcomers.count_of(paragraph) == max(book.count_of(paragraph) - had, 0)
  }

  claim every wording in result.restorable { puts_back(self, book, wording) }
  claim every found in result.overwrites { @is_overwritten(book, found.draft, found.wording) }

  (left, arrivals) = (unmatched(@book, book), unmatched(book, @book))
  prove if left.size > 0 { left.count_of(left[0]) > 0 and not is_part_of(@book, book) }
  newcomers = unmatched(arrivals, unmatched(@drafts, @book))
  twinned = @twinned_lines()
  rewrites = find_rewrites(places, left.filter(line => twinned.has(line)), newcomers)
  prove every next in newcomers {
    newcomers.count_of(next) > 0 and is_newcomer(self, book, next)
  }

  prove every line in left {
    left.count_of(line) > 0 and book.count_of(line) < @book.count_of(line)
  }

  // A copy doesn't stand in for a line that was changed.
  rewritten = in_both(rewrites.lines, left)
  displaced = in_both(in_both(rewritten, rewrites.originals), @drafts)
  repeats = @repeats_in(book)
  heirs = @memory.heirs_of(repeats)
  Change {
    left,
    missing: either(displaced, unmatched(@drafts, book)),
    rewritten,
    newcomers,
    restorable: @restorable_among(arrivals, left),
    overwrites: find_overwrites(@book, book, places, left, repeats, heirs),
  }
}

// One way of counting a save.
pub data Count { drafts: List<Passage>, writing: Writing, memory: Memory }

pub spec fn Ledger.has_count(self, count: Count) -> Bool {
  @drafts == count.drafts and @writing == count.writing and @memory.has_edits_of(count.memory)
}

// Says that only missing drafts are dropped, that only newcomers are added, and that each one that
// was typed is.
pub spec fn Ledger.is_count_of(self, count: Count, change: Change) -> Bool {
  count.writing == count.memory.writing_of(@morning, count.drafts)
    and count.memory.origins.has_outsiders_of(@memory.origins)
    and growth(count.writing) == words_in(count.drafts) - words_in(@morning)
    and every draft: Passage {
      (had, has) = (@drafts.count_of(draft), count.drafts.count_of(draft))
      had - change.missing.count_of(draft) <= has <= had + change.newcomers.count_of(draft)
        and (@knows(draft) or has > 0 or change.newcomers.count_of(draft) == 0)
    }
}

// Says that `wording` arrives in a change, and could be taken for a new form of `draft`.
pub spec fn Ledger.may_succeed(self, change: Change, draft: Passage, wording: Passage) -> Bool {
  is_typed = change.newcomers.has(wording) and not @knows(wording)
  (change.newcomers.has(wording) and change.left.has(draft) and may_become(draft, wording))
    or (is_typed and comes_back_as(draft, wording))
    or ((is_typed or change.restorable.has(wording)) and descends(self, wording, draft))
}

// Says that a change was counted as an edit of `draft`, which could only have become `wording`, and
// that this no more than doubled it.
pub spec fn Ledger.is_reworded(
  self,
  count: Count,
  change: Change,
  draft: Passage,
  wording: Passage,
) -> Bool {
  count.drafts.count_of(draft) < @drafts.count_of(draft)
    and count.drafts.has(wording)
    and wording.words <= 2 * draft.words
    and has_own_form(change.missing, draft)
    and every other: Passage { other == wording or not @may_succeed(change, draft, other) }
}

// Says that a wording neither arrives in a change, nor is a missing draft.
pub spec fn Change.leaves_out(self, wording: Passage) -> Bool {
  not has_form_of(@missing, wording)
    and not has_form_of(@newcomers, wording)
    and not has_form_of(@restorable, wording)
}

// Says that the count remembers each rewording, and follows earlier wordings through it.
pub spec fn Ledger.is_remembered_in(self, count: Count, change: Change) -> Bool {
  every earlier: Passage {
    every later in count.drafts {
      was_heir = @memory.lineage.last_led_to(earlier, later) or any draft: Passage {
        @memory.lineage.last_led_to(earlier, draft) and @is_reworded(count, change, draft, later)
      }

      is_new_heir = @is_reworded(count, change, earlier, later)
        and is_worth_remembering(earlier, later, @morning)
      if is_new_heir or (was_heir and change.leaves_out(earlier)) {
        count.memory.lineage.last_led_to(earlier, later)
      }
    }
  }
}

// Says that a change leaves nothing of `draft` but `later`, which may be the same.
pub spec fn Ledger.leaves_only(
  self,
  count: Count,
  change: Change,
  draft: Passage,
  later: Passage,
) -> Bool {
  @drafts.has(draft)
    and has_own_form(change.missing, draft)
    and (later == draft or not has_form_of(count.drafts, draft))
    and (not change.missing.has(draft)
      or every other: Passage { other == later or not @may_succeed(change, draft, other) })
}

// Says that the count makes up no other heirs for a wording that has only been reworded.
pub spec fn Ledger.adds_no_heirs_in(self, count: Count, change: Change) -> Bool {
  every earlier: Passage {
    every later in count.drafts {
      was_sole_heir = change.leaves_out(earlier) and any draft: Passage {
        @memory.lineage.led_only_to(earlier, draft) and @leaves_only(count, change, draft, later)
      }

      is_new_heir = @is_reworded(count, change, earlier, later)
        and is_worth_remembering(earlier, later, @morning)
      if is_new_heir or was_sole_heir { count.memory.lineage.led_only_to(earlier, later) }
    }
  }
}

// Says that each earlier wording that's back has replaced the missing drafts that it had become.
pub spec fn Ledger.is_restored_in(self, count: Count, change: Change) -> Bool {
  every earlier in change.newcomers {
    every draft in change.missing {
      if not @knows(earlier)
          and @memory.lineage.last_led_to(earlier, draft)
          and has_own_form(change.missing, draft) {
        count.drafts.count_of(draft) < @drafts.count_of(draft)
      }
    }
  }
}

// Says that a change brings a new wording that no missing draft could have become.
pub spec fn Ledger.is_written_in(self, change: Change, wording: Passage) -> Bool {
  change.newcomers.has(wording)
    and not @knows(wording)
    and not @morning.has(wording)
    and every draft in change.missing { not @may_succeed(change, draft, wording) }
}

// Says that all but the first of each such wording are among the `copies`.
spec fn Ledger.has_every_copy(self, copies: [Passage], change: Change) -> Bool {
  every wording: Passage {
    if @is_written_in(change, wording) {
      copies.count_of(wording) == change.newcomers.count_of(wording) - 1
    }
  }
}

// Counts the edits that were `found`, and takes `restored` for earlier wordings that are back.
fn Ledger.recount(self, change: Change, take found: Succession, restored: [Passage]) -> Count {
  proved require @is_change(change), @are_plausible(found.steps, change)
  proved require @are_copies(found.copies, change), @has_every_copy(found.copies, change)
  proved require every wording: Passage {
    is_typed = change.newcomers.has(wording) and not @knows(wording)
    if restored.has(wording) { is_typed or change.restorable.has(wording) } else { not is_typed }
  }

  claim @is_count_of(result, change)
  claim @is_remembered_in(result, change) and @is_restored_in(result, change)
  claim @adds_no_heirs_in(result, change)
  claim every wording: Passage {
    if @is_written_in(change, wording) { result.drafts.count_of(wording) == 1 }
  }

  claim every draft: Passage {
    if result.drafts.count_of(draft) < @drafts.count_of(draft) {
      any wording: Passage { @may_succeed(change, draft, wording) }
    }
  }

  claim every draft: Passage {
    if result.drafts.count_of(draft) > @drafts.count_of(draft) and @knows(draft) {
      (old found.edited).has(draft) or restored.has(draft)
    }
  }

  missing = change.missing
  var lineage = @memory.lineage
  var undone = lineage.revert(missing, restored)
  spec reverted = undone
  undone.append(@copies_given_up(missing, restored))

  found.steps.extend(undone)
  prove @are_plausible(found.steps, change)
  found.edited.extend(restored)
  drafts = redraft(@drafts, @known(), missing, without_last(change.newcomers, found.copies), found)
  prove every draft in missing {
    if has_step_from(reverted, missing, form_of(draft)) and has_own_form(missing, draft) {
      replaces(found.steps, missing, draft) and drafts.count_of(draft) < @drafts.count_of(draft)
    }
  }

  lineage.follow(missing, found.steps, @morning, drafts)

  // From here on, an older day is counted by all of today's stops too.
  origins = @origins_after(change, found.steps, drafts)
  memory = Memory { lineage, origins, stops: :all, last_removed: @memory.last_removed }
  count = Count { drafts, writing: memory.writing_of(@morning, drafts), memory }

  prove every draft: Passage {
    every later: Passage {
      if @is_reworded(count, change, draft, later) {
        missing.has(draft) and rewords(found.steps, missing, draft, later)
      }
    }
  }

  prove every draft: Passage {
    every later: Passage {
      if @leaves_only(count, change, draft, later) {
        is_sole_heir(later, draft, found.steps, missing, count.drafts)
      }
    }
  }

  prove every earlier: Passage {
    if change.leaves_out(earlier) { not has_form_of(restored, earlier) }
  }

  count
}

spec fn Ledger.are_plausible(self, steps: [Step], change: Change) -> Bool {
  every step in steps {
    change.missing.get(step.draft) is some(draft) and @may_succeed(change, draft, step.wording())
  }
}

// Says that a change has a new wording, or a repeat in the place of a paragraph that's like it.
pub spec fn Ledger.is_edited_by(self, change: Change) -> Bool {
  change.overwrites.size > 0 or any newcomer in change.newcomers { not @knows(newcomer) }
}

// Says that the first of each new wording isn't among these.
spec fn Ledger.are_copies(self, copies: [Passage], change: Change) -> Bool {
  every wording: Passage {
    if not @knows(wording) and copies.count_of(wording) > 0 {
      copies.count_of(wording) < change.newcomers.count_of(wording)
    }
  }
}

// Returns the newcomers that equal a draft or an earlier newcomer, apart from any that were seen
// being typed, or that the morning had, or that one of its paragraphs plainly became, or that were
// changed back to equal their backups.
fn Ledger.likely_copies(
  self,
  change: Change,
  found: Succession,
  typed: [Passage],
) -> List<Passage> {
  claim every wording: Passage {
    if typed.has(wording) and result.count_of(wording) > 0 {
      result.count_of(wording) < change.newcomers.count_of(wording)
    }
  }

  claim every wording in typed {
    if not @morning.has(wording) and not leads_to(found.steps, wording) {
      result.count_of(wording) == max(change.newcomers.count_of(wording) - 1, 0)
    }
  }

  claim is_part_of(result, change.newcomers)

  begun = change.overwrites
    .filter(overwrite => is_first_keystrokes(overwrite.draft, overwrite.wording))
    .map(overwrite => overwrite.wording)
  undone = unmatched(@memory.origins.backups, @drafts).filter(wording => found.edited.has(wording))
  firsts = distinct(typed + begun + undone)
  if unmatched(change.newcomers, firsts).is_empty() { return [] }
  wordings = Set.of(typed)
  put_back = @morning.filter(paragraph => wordings.has(paragraph))
  heirs = found.sole_heirs(change.missing, @morning, typed)
  unmatched(change.newcomers, either(firsts, either(put_back, heirs)))
}

fn Ledger.words_lost(self, count: Count, change: Change) -> Size {
  still_cut = unmatched(change.missing, unmatched(@drafts, count.drafts))
  word_count(still_cut) + count.writing.trimmed + count.writing.reworked_out
}

// Returns which of the missing drafts became which of these newcomers.
fn Ledger.search(self, change: Change, newcomers: [Passage], known: Set<Passage>) -> Succession {
  proved require @is_change(change), every draft: Passage { known.has(draft) == @knows(draft) }
  proved require every wording in newcomers { change.newcomers.has(wording) }
  proved require every overwrite in change.overwrites { newcomers.has(overwrite.wording) }
  claim @are_plausible(result.steps, change) and result.copies.size == 0
  claim every wording in result.edited {
    any other in change.left { may_become(other, wording) }
  }

  (left, equals) = (Set.of(change.left), @equal_lines())

  // Something like these is in the book already: an equal, or the copy that one was moved by.
  cut = equals.difference(Set.of(change.rewritten))
    .union(Set.of(@writing.borrowed()).difference(left))
  pasted = Set.of(@memory.origins.loans.heirs_among(change.left))
  var found =
    find_succession(change.missing, left, cut, pasted, newcomers, known, change.overwrites)

  // An earlier wording that's put back isn't the return of some other paragraph that was cut.
  (has_left, replaced) =
    (change.missing.map(draft => left.has(draft)), @memory.lineage.replaced_forms())
  found.steps.retain(step => has_left[step.draft] or not replaced.has(step.heir.form))
  changed = either(change.left.filter(line => not equals.has(line)), change.rewritten)
  found.spare_cut_equals(change.missing, changed, newcomers)
  found.steps.append(@finished_moves(change.missing, found.steps, known))
  found
}

// A newcomer that equals another paragraph is a copy, which may be half of a move, unless it
// carries on some words that would otherwise be lost.
fn Ledger.succession_in(self, change: Change, known: Set<Passage>, typed: [Passage]) -> Succession {
  proved require @is_change(change), every draft: Passage { known.has(draft) == @knows(draft) }
  proved require every wording: Passage {
    typed.has(wording) == (change.newcomers.has(wording) and not @knows(wording))
  }

  claim @are_plausible(result.steps, change) and @are_copies(result.copies, change)
  claim @has_every_copy(result.copies, change)
  claim every wording in result.edited {
    any other in change.left { may_become(other, wording) }
  }

  var editing = @search(change, change.newcomers, known)
  copies = @likely_copies(change, editing, typed)

  // However the other repeats are counted, a new wording that nothing explains twice was pasted.
  editing.copies = copies.filter(wording => {
    not known.has(wording) and not editing.explains_repeat(change.missing, wording)
  })

  if copies.all(wording => known.has(wording) and not editing.edited.has(wording)) {
    return editing
  }

  // Look again, since a copy may have been taken for the heir of a line that was really cut.
  others = without_last(change.newcomers, copies.filter(wording => not known.has(wording)))
  var copying = @search(change, others, known)
  copying.copies = copies
  if not copies.any(
    wording => known.has(wording) or editing.explains_repeat(change.missing, wording)
  ) {
    return copying
  }

  (as_edits, as_copies) = (@recount(change, editing, typed), @recount(change, copying, typed))
  if @words_lost(as_edits, change) < @words_lost(as_copies, change) { editing } else { copying }
}

pub fn Ledger.count_after(self, change: Change) -> Count {
  proved require @is_change(change)
  claim @is_count_of(result, change)
  claim @is_remembered_in(result, change) and @is_restored_in(result, change)
  claim @adds_no_heirs_in(result, change)
  claim every wording: Passage {
    if @is_written_in(change, wording) { result.drafts.count_of(wording) == 1 }
  }

  claim every draft: Passage {
    if result.drafts.count_of(draft) < @drafts.count_of(draft) {
      any wording: Passage { @may_succeed(change, draft, wording) }
    }
  }

  claim every draft: Passage {
    if result.drafts.count_of(draft) > @drafts.count_of(draft) and @knows(draft) {
      change.restorable.has(draft) or any other in change.left { may_become(other, draft) }
    }
  }

  claim if not @is_edited_by(change) {
    takes_back(result.writing, @writing, words_in(remainder(@drafts, result.drafts)))
  }

  claim if not @is_edited_by(change) and change.restorable.size == 0 { @has_count(result) }

  known = @known()
  typed = change.newcomers.filter(newcomer => not known.has(newcomer))
  is_edit = not typed.is_empty() or not change.overwrites.is_empty()

  // The code and the claims mean the same by an edit.
  prove is_edit == @is_edited_by(change)

  found = if is_edit { @succession_in(change, known, typed) } else { Succession {} }
  plain = if is_edit {
    @recount(change, found, typed)
  } else {
    Count { drafts: @drafts, writing: @writing, memory: @memory }
  }

  if change.restorable.is_empty() { return plain }

  // The paste may be half of a move, so it restores a twin only if that touches no other writing.
  with_restored = Succession { ..found, copies: unmatched(found.copies, change.restorable) }
  restoring = @recount(change, with_restored, typed + change.restorable)
  given_up = word_count(unmatched(plain.drafts, restoring.drafts))
  if restoring.writing.only_takes_back(plain.writing, given_up) { restoring } else { plain }
}
