// Remembers what each of the day's wordings has become. A paragraph can be changed until it's
// nothing like it was, so resemblance can't tell when an earlier wording of it is back.
import bytes { Bytes }
import ./edits { is_first_keystrokes }
import ./prose { Passage }
import ./track { form_of }

// A new wording. Thousands of paragraphs may have been joined into it, so their steps share its
// text and its form.
pub type Heir { pub readonly wording: Frozen<Passage>, pub readonly form: u64 }
  claim @form == form_of(@wording.value)

pub fn Heir.of(wording: Passage) -> Heir {
  claim result.wording.value == wording

  Heir { wording: Frozen.of(copy wording), form: form_of(wording) }
}

// Says that the draft at this position, among those missing from the book, has become its heir.
pub data Step { draft: Size, heir: Heir }

pub fn Step.wording(self) -> read Passage { @heir.wording.value }

// A wording that was replaced, and the forms of the drafts that it has become.
pub data Ancestor { form: u64, heirs: List<u64> }

// The latest ancestor is the last. Paragraphs that had the same wording have one each.
pub type Lineage { ancestors: List<Ancestor> }

// An older day's lineage has these fields, and is read as an `older_days.LineageV1`.
pub Lineage is Bytes { removed = ["pastes", "loans", "stops"] }

// Says that a draft with the wording `earlier` has become `later`.
pub spec fn Lineage.leads_to(self, earlier: Passage, later: Passage) -> Bool {
  any ancestor in @ancestors {
    ancestor.form == form_of(earlier) and ancestor.heirs.has(form_of(later))
  }
}

// Says that a draft with this form has been replaced today.
pub spec fn Lineage.has_replaced(self, form: u64) -> Bool {
  any ancestor in @ancestors { ancestor.form == form }
}

spec fn is_latest(ancestors: [Ancestor], at: Int, form: u64) -> Bool {
  0 <= at < ancestors.size
    and ancestors[at].form == form
    and every later in at + 1..ancestors.size { ancestors[later].form != form }
}

// The same, of the last draft to have had that wording, which is the one that it would restore.
pub spec fn Lineage.last_led_to(self, earlier: Passage, later: Passage) -> Bool {
  any at in 0..@ancestors.size {
    is_latest(@ancestors, at, form_of(earlier)) and @ancestors[at].heirs.has(form_of(later))
  }
}

// Says that the last draft to have had the wording `earlier` has become nothing but `later`.
pub spec fn Lineage.led_only_to(self, earlier: Passage, later: Passage) -> Bool {
  every at in 0..@ancestors.size {
    if is_latest(@ancestors, at, form_of(earlier)) {
      has_only(@ancestors[at].heirs, form_of(later))
    }
  }
}

pub spec fn has_only(heirs: [u64], form: u64) -> Bool {
  every heir in heirs { heir == form }
}

pub spec fn has_form_of(passages: [Passage], wording: Passage) -> Bool {
  any passage in passages { form_of(passage) == form_of(wording) }
}

// Says that no other passage has the same hash, which is all but certain.
pub spec fn has_own_form(passages: [Passage], wording: Passage) -> Bool {
  every passage in passages { passage == wording or form_of(passage) != form_of(wording) }
}

pub fn Lineage.new() -> Lineage { Lineage { ancestors: [] } }

pub fn Lineage.of(take ancestors: List<Ancestor>) -> Lineage { Lineage { ancestors } }

// Returns the forms of the wordings that live on as others.
pub fn Lineage.replaced_forms(self) -> Set<u64> {
  Set.of(
    @ancestors.filter(ancestor => not ancestor.heirs.is_empty()).map(ancestor => ancestor.form)
  )
}

// Returns the forms that these wordings have become, by the form of each one that has any. If more
// paragraphs have had a wording than are given, it's the latest of them that are meant.
pub fn Lineage.heirs_of(self, wordings: [Passage]) -> Map<u64, Set<u64>> {
  claim every form: u64 {
    if result.has(form) { @has_replaced(form) }
  }

  var wanted = Map<u64, Int>(), heirs = Map<u64, Set<u64>>()
  for wording in wordings { wanted.increment(form_of(wording)) }
  for ancestor in reverse @ancestors {
    edit count = wanted.get(ancestor.form) else continue
    if count == 0 or ancestor.heirs.is_empty() { continue }
    count -= 1
    heirs.get_or_insert(ancestor.form, Set()).extend(ancestor.heirs)
  }

  heirs
}

// Returns the forms that the last draft with this wording to live on has become.
pub fn Lineage.last_heirs(self, wordings: [Passage]) -> Map<u64, List<u64>> {
  claim every form: u64 {
    if result.has(form) { @has_replaced(form) }
  }

  claim every earlier in wordings {
    every later: Passage {
      if @last_led_to(earlier, later) and @led_only_to(earlier, later) {
        result.get(form_of(earlier)) is some(heirs) and has_only(heirs, form_of(later))
      }
    }
  }

  wanted = Set.of(wordings.map(wording => form_of(wording)))
  var found = Map<u64, List<u64>>()
  for done, ancestor in @ancestors {
    invariant every at in 0..done {
      own = @ancestors[at]
      if is_latest(@ancestors, at, own.form) and wanted.has(own.form) and own.heirs.size > 0 {
        found.get(own.form) == own.heirs
      }
    }

    if wanted.has(ancestor.form) and not ancestor.heirs.is_empty() {
      found[ancestor.form] = ancestor.heirs
    }
  }

  found
}

type Positions = Map<u64, List<Size>>

spec fn points_into(positions: Positions, passages: [Passage]) -> Bool {
  every form, found in positions {
    every at in found { at < passages.size and form_of(passages[at]) == form }
  }
}

fn positions_by_form(passages: [Passage]) -> Positions {
  claim points_into(result, passages)
  claim every passage in passages {
    result.get(form_of(passage)) is some(found) and found.size > 0
  }

  var positions: Positions = Map()
  for at, passage in passages {
    invariant points_into(positions, passages)
    invariant every done in passages[..at] {
      positions.get(form_of(done)) is some(found) and found.size > 0
    }

    positions.get_or_insert(form_of(passage), []).push(at)
  }

  positions
}

// Returns the position of one missing draft for each of these heirs that's `gone`.
fn take_heirs(edit gone: Positions, heirs: [u64], missing: ProofOnly<List<Passage>>) -> List<Size> {
  proved require points_into(gone, missing)
  claim points_into(gone, missing) and every form: u64 { gone.has(form) == (old gone).has(form) }
  claim every heir in heirs {
    if gone.has(heir) {
      any at in result { missing.get(at) is some(draft) and form_of(draft) == heir }
    }
  }

  claim every at in result { at < missing.size and heirs.has(form_of(missing[at])) }

  var taken = List<Size>()
  for done, heir in heirs {
    invariant points_into(gone, missing)
      and every form: u64 { gone.has(form) == (old gone).has(form) }
    invariant every form in heirs[..done] {
      if gone.has(form) {
        any at in taken { missing.get(at) is some(draft) and form_of(draft) == form }
      }
    }

    invariant every at in taken { at < missing.size and heirs.has(form_of(missing[at])) }

    edit equals = gone.get(heir) else continue
    taken.push(equals[equals.size - 1])

    // Paragraphs that were joined share their heir, so the last of its equals stays on offer.
    if equals.size > 1 { _ = equals.pop() }
  }

  taken
}

spec fn Lineage.goes_back(self, step: Step, missing: [Passage], wordings: [Passage]) -> Bool {
  step.draft < missing.size
    and wordings.has(step.wording())
    and @leads_to(step.wording(), missing[step.draft])
}

// Says that one of the steps is from a draft that has this form.
pub spec fn has_step_from(steps: [Step], missing: [Passage], form: u64) -> Bool {
  any step in steps {
    missing.get(step.draft) is some(draft) and form_of(draft) == form
  }
}

// Returns a step from each missing draft back to any of these wordings that it once had, and
// forgets that descent.
pub fn Lineage.revert(edit self, missing: [Passage], wordings: [Passage]) -> List<Step> {
  claim every step in result { (old self).goes_back(step, missing, wordings) }
  claim every wording in wordings {
    every draft in missing {
      if (old self).last_led_to(wording, draft) { has_step_from(result, missing, form_of(draft)) }
    }
  }

  claim every earlier: Passage {
    every later: Passage {
      if (old self).last_led_to(earlier, later) and not has_form_of(wordings, earlier) {
        @last_led_to(earlier, later)
      }
    }
  }

  claim every earlier: Passage {
    every later: Passage {
      if (old self).led_only_to(earlier, later) and not has_form_of(wordings, earlier) {
        @led_only_to(earlier, later)
      }
    }
  }

  spec was = @ancestors
  var gone = positions_by_form(missing), back = positions_by_form(wordings), steps = List<Step>()
  for at in reverse 0..@ancestors.size {
    invariant points_into(gone, missing) and points_into(back, wordings)
    invariant every draft in missing { gone.has(form_of(draft)) }
    invariant @ancestors.size == was.size
    invariant every i in 0..was.size {
      @ancestors[i].form == was[i].form
        and (@ancestors[i] == was[i]
          or (i >= at and any back_now in wordings { form_of(back_now) == was[i].form }))
    }

    invariant every step in steps { (old self).goes_back(step, missing, wordings) }

    // A wording is on offer until the last ancestor that had it, which then takes it.
    invariant every offered in wordings {
      (back.get(form_of(offered)) is some(found) and found.size > 0)
        or any i in at..was.size { was[i].form == form_of(offered) }
    }

    invariant every i in at..was.size { is_reverted(was, i, steps, missing, wordings) }

    edit ancestor = @ancestors[at]
    edit unclaimed = back.get(ancestor.form) else continue
    if not ancestor.heirs.any(heir => gone.has(heir)) { continue }
    restored = Heir.of(wordings[unclaimed.pop() else continue])
    drafts = take_heirs(edit gone, ancestor.heirs, proof_only(missing))
    undone = drafts.map(draft => Step { draft, heir: restored })
    prove is_reverted(was, at, undone, missing, wordings)
    steps.append(undone)
    ancestor.heirs.retain(heir => not gone.has(heir))
  }

  steps
}

// Says that if this ancestor was the last to have one of the wordings, its missing heirs have
// steps.
spec fn is_reverted(
  ancestors: [Ancestor],
  at: Int,
  steps: [Step],
  missing: [Passage],
  wordings: [Passage],
) -> Bool {
  if any wording in wordings { is_latest(ancestors, at, form_of(wording)) } {
    every draft in missing {
      if ancestors[at].heirs.has(form_of(draft)) { has_step_from(steps, missing, form_of(draft)) }
    }
  }
}

// A scrap's words may be found in a paragraph by chance. If that didn't grow, they weren't joined.
fn without_chance_steps(missing: [Passage], steps: [Step]) -> List<Step> {
  claim every step in result { steps.has(step) }
  claim every step in steps {
    if missing.get(step.draft) is some(draft) and step.wording().words <= 2 * draft.words {
      result.has(step)
    }
  }

  var longest_source = Map<u64, Size>()
  for step in steps {
    edit longest = longest_source.get_or_insert(step.heir.form, 0)
    longest = max(longest, missing[step.draft].words)
  }

  steps.filter(step => {
    words = step.wording().words
    has_grown = longest_source.get(step.heir.form) is some(longest) and longest < words
    words <= 2 * missing[step.draft].words or has_grown
  })
}

// Returns what each replaced form has become. It's among its own successors, since another draft
// that has it may be the true heir.
fn successors_of(missing: [Passage], steps: [Step]) -> Map<u64, List<u64>> {
  claim every form, heirs in result { heirs.has(form) }
  claim every step in steps { is_listed(step, missing, result) }
  claim are_stepped_to(result, steps, missing)

  forms = missing.map(draft => form_of(draft))
  var successors = Map<u64, List<u64>>()
  for at, step in steps {
    invariant every form, heirs in successors { heirs.has(form) }
    invariant every done in steps[..at] { is_listed(done, missing, successors) }
    invariant are_stepped_to(successors, steps, missing)

    replaced = forms[step.draft]
    successors.get_or_insert(replaced, [replaced]).push_unique(step.heir.form)
  }

  successors
}

// Says that one of the steps is from a draft with the form `from` to a wording with the form `to`.
spec fn has_step(steps: [Step], missing: [Passage], from: u64, to: u64) -> Bool {
  any step in steps {
    missing.get(step.draft) is some(draft)
      and form_of(draft) == from
      and form_of(step.wording()) == to
  }
}

spec fn are_stepped_to(successors: Map<u64, List<u64>>, steps: [Step], missing: [Passage]) -> Bool {
  every form, heirs in successors {
    every heir in heirs { heir == form or has_step(steps, missing, form, heir) }
  }
}

spec fn is_listed(step: Step, missing: [Passage], successors: Map<u64, List<u64>>) -> Bool {
  missing.get(step.draft) is some(draft)
    and successors.get(form_of(draft)) is some(heirs)
    and heirs.has(form_of(step.wording()))
}

// Returns what these heirs have become, among the `current` forms.
fn passed_on(heirs: [u64], successors: Map<u64, List<u64>>, current: Set<u64>) -> List<u64> {
  claim is_passed_on(heirs, result, successors, current)
  claim every form in result { current.has(form) and is_inherited(form, heirs, successors) }

  var next = List<u64>()
  for at, heir in heirs {
    invariant is_passed_on(heirs[..at], next, successors, current)
    invariant every form in next { is_inherited(form, heirs, successors) }

    if successors.get(heir) is some(forms) { next.extend(forms) } else { next.push(heir) }
  }

  Set.of(next).keys().filter(heir => current.has(heir))
}

spec fn is_inherited(form: u64, heirs: [u64], successors: Map<u64, List<u64>>) -> Bool {
  any heir in heirs {
    form == heir or (successors.get(heir) is some(forms) and forms.has(form))
  }
}

spec fn is_passed_on(
  heirs: [u64],
  next: [u64],
  successors: Map<u64, List<u64>>,
  current: Set<u64>,
) -> Bool {
  every heir in heirs {
    every form in current {
      is_successor = if successors.get(heir) is some(forms) {
        forms.has(form)
      } else {
        form == heir
      }

      if is_successor { next.has(form) }
    }
  }
}

// Many new paragraphs begin with "She", and typing that again restores none of them.
pub fn is_worth_remembering(draft: Passage, wording: Passage, morning: [Passage]) -> Bool {
  not is_first_keystrokes(draft, wording) or morning.has(draft)
}

spec fn records(ancestor: Ancestor, step: Step, missing: [Passage]) -> Bool {
  missing.get(step.draft) is some(draft)
    and ancestor.form == form_of(draft)
    and ancestor.heirs.has(form_of(step.wording()))
}

// Returns an ancestor for each draft that the steps replace.
fn ancestors_of(missing: [Passage], steps: [Step]) -> List<Ancestor> {
  claim every ancestor in result {
    any step in steps { records(ancestor, step, missing) }
  }

  claim every step in steps {
    any ancestor in result { records(ancestor, step, missing) }
  }

  claim every ancestor in result {
    every heir in ancestor.heirs { has_step(steps, missing, ancestor.form, heir) }
  }

  forms = missing.map(draft => form_of(draft))
  var replaced = Map<Size, Ancestor>()
  for at, step in steps {
    invariant every _, ancestor in replaced {
      every heir in ancestor.heirs { has_step(steps, missing, ancestor.form, heir) }
    }

    invariant every draft, ancestor in replaced {
      any done in steps { done.draft == draft and records(ancestor, done, missing) }
    }

    invariant every done in steps[..at] {
      replaced.get(done.draft) is some(ancestor) and records(ancestor, done, missing)
    }

    form = forms[step.draft]
    replaced.get_or_insert(step.draft, Ancestor { form, heirs: [] }).heirs
      .push_unique(step.heir.form)
  }

  replaced.values()
}

// Says that the steps lead from `draft` to `wording` and to nothing else, and no more than double
// it.
pub spec fn rewords(steps: [Step], missing: [Passage], draft: Passage, wording: Passage) -> Bool {
  wording.words <= 2 * draft.words
    and (any step in steps { missing.get(step.draft) == draft })
    and go_only_to(steps, missing, draft, wording)
}

// Says that any steps from `draft` lead to `wording`.
pub spec fn go_only_to(
  steps: [Step],
  missing: [Passage],
  draft: Passage,
  wording: Passage,
) -> Bool {
  every step in steps {
    if missing.get(step.draft) is some(from) and form_of(from) == form_of(draft) {
      step.wording() == wording
    }
  }
}

// Says that `later` is all that's left of `draft` among the `drafts`, after these steps.
pub spec fn is_sole_heir(
  later: Passage,
  draft: Passage,
  steps: [Step],
  missing: [Passage],
  drafts: [Passage],
) -> Bool {
  go_only_to(steps, missing, draft, later) and (later == draft or not has_form_of(drafts, draft))
}

// Says that an earlier wording which had become just one draft has now become just its sole heir.
pub spec fn Lineage.keeps_sole_heirs(
  self,
  was: Lineage,
  earlier: Passage,
  steps: [Step],
  missing: [Passage],
  drafts: [Passage],
) -> Bool {
  every draft: Passage {
    every later: Passage {
      if was.led_only_to(earlier, draft) and is_sole_heir(later, draft, steps, missing, drafts) {
        @led_only_to(earlier, later)
      }
    }
  }
}

// Has each earlier wording lead to what its heirs have now become.
fn Lineage.pass_on(edit self, missing: [Passage], steps: [Step], drafts: [Passage]) {
  claim every earlier: Passage {
    every later in drafts {
      is_heir = (old self).last_led_to(earlier, later) or any step in steps {
        step.wording() == later
          and missing.get(step.draft) is some(draft)
          and (old self).last_led_to(earlier, draft)
      }

      if is_heir { @last_led_to(earlier, later) }
    }
  }

  claim every earlier: Passage { @keeps_sole_heirs(old self, earlier, steps, missing, drafts) }

  spec was = @ancestors
  successors = successors_of(missing, steps)
  current = Set.of(drafts.map(draft => form_of(draft)))
  prove every draft in drafts { current.has(form_of(draft)) }
  @ancestors = @ancestors.map(ancestor => Ancestor {
    form: ancestor.form,
    heirs: passed_on(ancestor.heirs, successors, current),
  })

  prove every at in 0..was.size {
    @ancestors[at].form == was[at].form
      and is_passed_on(was[at].heirs, @ancestors[at].heirs, successors, current)
  }

  prove every at in 0..was.size {
    every form in @ancestors[at].heirs {
      current.has(form) and is_inherited(form, was[at].heirs, successors)
    }
  }

  prove every at in 0..was.size {
    every draft: Passage {
      every later: Passage {
        if has_only(was[at].heirs, form_of(draft))
            and is_sole_heir(later, draft, steps, missing, drafts) {
          has_only(@ancestors[at].heirs, form_of(later))
        }
      }
    }
  }
}

const max_shared_heirs = 10_000

// If thousands of paragraphs were joined into one that's now split into thousands, each of them
// would have every piece as an heir. Then they get just the first, and resemblance does the rest.
fn Lineage.without_crowds(self, missing: [Passage], steps: [Step]) -> List<Step> {
  claim every step in result { steps.has(step) }
  claim every step in steps {
    if missing.get(step.draft) is some(draft) and rewords(steps, missing, draft, step.wording()) {
      result.has(step)
    }
  }

  forms = missing.map(draft => form_of(draft))
  var sources = Map<u64, Int>(), pieces = Map<Size, Int>(), firsts = Map<Size, u64>()
  for ancestor in @ancestors {
    for heir in ancestor.heirs { sources.increment(heir) }
  }

  for step in steps {
    invariant every draft, form in firsts {
      any first in steps { first.draft == draft and first.heir.form == form }
    }

    pieces.increment(step.draft)
    _ = firsts.get_or_insert(step.draft, step.heir.form)
  }

  steps.filter(step => {
    heirs = (sources.get(forms[step.draft]) else 0) * pieces[step.draft]
    heirs <= max_shared_heirs or firsts[step.draft] == step.heir.form
  })
}

// Remembers the wordings that these steps replace.
fn Lineage.add_ancestors(edit self, missing: [Passage], steps: [Step]) {
  claim every earlier: Passage {
    every later: Passage {
      if (old self).last_led_to(earlier, later) and not has_form_of(missing, earlier) {
        @last_led_to(earlier, later)
      }
    }
  }

  claim every draft in missing {
    if has_step_from(steps, missing, form_of(draft)) {
      any step in steps {
        has_step_from([step], missing, form_of(draft)) and @last_led_to(draft, step.wording())
      }
    }
  }

  claim every earlier: Passage {
    every later: Passage {
      is_replaced = has_step_from(steps, missing, form_of(earlier)) and missing.has(earlier)
      if ((old self).led_only_to(earlier, later) and not has_form_of(missing, earlier))
          or (is_replaced and go_only_to(steps, missing, earlier, later)) {
        @led_only_to(earlier, later)
      }
    }
  }

  spec was = @ancestors
  added = ancestors_of(missing, steps)
  @ancestors.extend(added)
  prove every draft in missing {
    if has_step_from(steps, missing, form_of(draft)) {
      any at in 0..added.size {
        added[at].form == form_of(draft) and is_latest(@ancestors, was.size + at, form_of(draft))
      }
    }
  } by {
    prove added.find_last_where(ancestor => ancestor.form == form_of(draft)) is some(at)
      and is_latest(@ancestors, was.size + at, form_of(draft))
  }
}

// Takes in one save's steps. `drafts` are all that there are afterward.
pub fn Lineage.follow(
  edit self,
  missing: [Passage],
  steps: [Step],
  morning: [Passage],
  drafts: [Passage],
) {
  claim every earlier: Passage {
    every later in drafts {
      is_heir = (old self).last_led_to(earlier, later) or any draft in missing {
        (old self).last_led_to(earlier, draft) and rewords(steps, missing, draft, later)
      }

      if is_heir and not has_form_of(missing, earlier) { @last_led_to(earlier, later) }
    }
  }

  claim every draft in missing {
    every later in drafts {
      if rewords(steps, missing, draft, later) and is_worth_remembering(draft, later, morning) {
        @last_led_to(draft, later) and @led_only_to(draft, later)
      }
    }
  }

  claim every earlier: Passage {
    has_form_of(missing, earlier) or @keeps_sole_heirs(old self, earlier, steps, missing, drafts)
  }

  descents = without_chance_steps(missing, steps)
  kept = descents.filter(step => is_worth_remembering(missing[step.draft], step.wording(), morning))
  passed = @without_crowds(missing, descents)
  prove every step in passed + kept { steps.has(step) }
  prove every draft in missing {
    every later: Passage {
      if rewords(steps, missing, draft, later) {
        rewords(descents, missing, draft, later)
          and (any step in passed { step.wording() == later and missing.get(step.draft) == draft })
          and go_only_to(kept, missing, draft, later)
          and (has_step_from(kept, missing, form_of(draft))
            or not is_worth_remembering(draft, later, morning))
      }
    }
  }

  @pass_on(missing, passed, drafts)
  @add_ancestors(missing, kept)
}
