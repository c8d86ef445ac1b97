// Decides which of the drafts that are missing from a save became which of its new paragraphs.
import ./bags { first_equals, is_part_of, unmatched }
import ./edits {
  are_holders, comes_back_as, holders_of_sentences, is_first_keystrokes, is_remnant, may_become,
  sentences_in,
}
import ./in_place { Overwrite }
import ./likeness { Link }
import ./lineage { Heir, Step }
import ./lookalikes { min_repeated_words }
import ./prose { Passage }
import ./track { form_of }

// The missing drafts that have a new form, and the newcomers that were edited from one just now.
pub data Succession {
  steps: List<Step> = [],
  edited: Set<Passage> = Set(),
  copies: List<Passage> = [],  // the newcomers that are only copies of others
}

// Says that a step leads from a draft that has just left to one of `wordings` that's like it.
pub spec fn is_edit(
  step: Step,
  missing: [Passage],
  left: Set<Passage>,
  wordings: [Passage],
) -> Bool {
  step.draft < missing.size
    and wordings.has(step.wording())
    and left.has(missing[step.draft])
    and may_become(missing[step.draft], step.wording())
}

// Says that it leads from an earlier cut to one of `wordings` in which that's plainly back.
pub spec fn is_return(step: Step, missing: [Passage], wordings: [Passage]) -> Bool {
  step.draft < missing.size
    and wordings.has(step.wording())
    and comes_back_as(missing[step.draft], step.wording())
}

// Returns the first of the steps that have each key.
fn distinct_by(steps: [Step], key: fn(Step) -> (Size, u64)) -> List<Step> {
  claim every step in result { steps.has(step) }

  var seen = Set<(Size, u64)>(), firsts = List<Step>()
  for step in steps {
    if not seen.has(key(step)) { firsts.push(step) }
    seen.add(key(step))
  }

  firsts
}

fn distinct_steps(steps: [Step]) -> List<Step> {
  claim every step in result { steps.has(step) }

  distinct_by(steps, step => (step.draft, step.heir.form))
}

fn Succession.add_edits(edit self, steps: [Step]) {
  claim every step in @steps { (old @steps).has(step) or steps.has(step) }
  claim every wording in @edited {
    (old @edited).has(wording) or any step in steps { step.wording() == wording }
  }

  @edited.extend(distinct_by(steps, step => (0, step.heir.form)).map(step => copy step.wording()))
  @steps = distinct_steps(@steps + steps)
}

// Returns how many words each draft that has a new form has become.
fn Succession.words_carried(self) -> Map<Size, Size> {
  var carried = Map<Size, Size>()
  for step in @steps { carried.get_or_insert(step.draft, 0) += step.wording().words }
  carried
}

// Returns the edits to or from a paragraph that's too short to resemble anything: a word that was
// split off, the first keystrokes, or a remnant.
fn Succession.scraps(self, missing: [Passage], left: Set<Passage>, typed: [Passage]) -> List<Step> {
  claim every step in result { is_edit(step, missing, left, typed) }

  words_carried = @words_carried()
  strays = typed.filter(newcomer => not @edited.has(newcomer))
  lone_words = strays.filter(stray => stray.words == 1)
  var steps = List<Step>()
  for at, draft in missing {
    if not left.has(draft) { continue }
    wordings: List<Passage> = if words_carried.get(at) is some(carried) {
      lone_words.filter(word => carried < draft.words and draft.text.contains(word.text))
    } else if typed.first_where(next => is_first_keystrokes(draft, next)) is some(longer) {
      [longer]
    } else {
      strays.filter(stray => is_remnant(draft, stray))
    }

    steps.append(wordings.map(wording => Step { draft: at, heir: Heir.of(wording) }))
  }

  steps
}

// Returns the edits that carried a sentence of a `pasted` draft to a wording that's not yet known
// to be its heir. However little of a paste is left, it wasn't typed.
fn Succession.carried_sentences(
  self,
  missing: [Passage],
  left: Set<Passage>,
  pasted: Set<Passage>,
  typed: [Passage],
) -> List<Step> {
  claim every step in result { is_edit(step, missing, left, typed) }

  if pasted.is_empty() { return [] }
  var holders = holders_of_sentences(typed)
  known = Set.of(@steps.map(step => (step.draft, step.heir.form)))
  var steps = List<Step>()
  for at, draft in missing {
    invariant are_holders(holders, typed)

    if not left.has(draft) or not pasted.has(draft) { continue }
    for sentence in sentences_in(draft) {
      edit heirs = holders.get(sentence) else continue
      if heirs.find_where(heir => known.has((at, heir.form))) is some(index) {
        _ = heirs.remove(index)
      } else if heirs.pop() is some(heir) {
        steps.push(Step { draft: at, heir })
      }
    }
  }

  steps
}

// Returns the steps to repeats from drafts that have just left. One that became nothing else was
// overwritten, and one that did become something else was split.
fn Succession.edits_into(
  self,
  missing: [Passage],
  left: Set<Passage>,
  repeats: [Passage],
  overwrites: [Overwrite],
) -> List<Step> {
  proved require every overwrite in overwrites {
    repeats.has(overwrite.wording) and may_become(overwrite.draft, overwrite.wording)
  }

  claim every step in result { is_edit(step, missing, left, repeats) }

  words_carried = @words_carried()
  (has_left, heirs) = (missing.map(draft => left.has(draft)), repeats.map(next => Heir.of(next)))
  var steps = likeness.links(missing, repeats)
    .filter(link => has_left[link.before])
    .map(link => Step { draft: link.before, heir: heirs[link.after] })
    .filter(step => {
      carried = words_carried.get(step.draft) else return false
      draft = missing[step.draft]
      carried + step.wording().words <= draft.words and draft.text.contains(step.wording().text)
    })

  by_draft = overwrites.group_by(overwrite => overwrite.draft)
  for at, draft in missing {
    invariant every step in steps { is_edit(step, missing, left, repeats) }

    if not left.has(draft) or words_carried.has(at) { continue }
    found = by_draft.get(draft) else continue
    steps.append(found.map(overwrite => Step { draft: at, heir: Heir.of(overwrite.wording) }))
  }

  steps
}

// Leaves out each link whose resemblance comes mostly from the draft that was really edited.
// Otherwise a cut "No." would seem to be joined to any edited paragraph that has that word.
fn without_bystanders(links: [Link], missing: [Passage], typed: [Passage]) -> List<Link> {
  claim every link in result { links.has(link) }

  (drafts, wordings) = (first_equals(missing), first_equals(typed))
  var equals = Map<Size, Int>(), heirs = Map<Size, Set<Size>>(), forms = Map<Size, Set<Size>>()
  for draft in drafts { equals.increment(draft) }
  for link in links {
    heirs.get_or_insert(drafts[link.before], Set()).add(link.after)
    forms.get_or_insert(drafts[link.before], Set()).add(wordings[link.after])
  }

  var bystanders = Set<(Size, Size)>()
  for after, sources in links.group_by(link => link.after) {
    closest = likeness.best(sources) else panic("a group isn't empty")
    edited = drafts[closest.before]

    // If that wording has heirs to spare, another draft may be the true source of one. Equal heirs
    // may be copies, so only an equal draft gets one of those.
    doubtful = sources.filter(link => {
      has_spare = if drafts[link.before] == edited {
        heirs[edited].size > 1
      } else {
        forms[edited].size > equals[edited]
      }

      link.before != closest.before and not has_spare
    })

    if doubtful.is_empty() { continue }
    rest = likeness.features_beyond(typed[after], missing[edited])
    for link in doubtful {
      brought = likeness.count_shared(likeness.features_of(missing[link.before]), rest)
      if 2 * brought < link.overlap.shared { bystanders.add((link.before, after)) }
    }
  }

  links.filter(link => not bystanders.has((link.before, link.after)))
}

// Leaves out the links from equal lines that were `cut`, since a new line that's like one is as
// like the others. Such a line can still come back whole, joined to another or too long to be
// retyped.
fn without_cut_equals(
  links: [Link],
  missing: [Passage],
  cut: Set<Passage>,
  typed: [Passage],
) -> List<Link> {
  claim every link in result { links.has(link) }

  is_cut = missing.map(draft => cut.has(draft))
  whole = links.filter(link => link.overlap.shared == link.overlap.before)
  joins = Set.of(whole.filter(link => not is_cut[link.before]).map(link => link.after))
  links.filter(link => {
    draft = missing[link.before]
    not is_cut[link.before]
      or ((joins.has(link.after) or draft.words >= min_repeated_words)
        and typed[link.after].text.contains(draft.text))
  })
}

// A paragraph that left in this very save was probably edited, but one that was cut earlier is
// replaced only if it's plainly back.
fn resemblances(
  missing: [Passage],
  left: Set<Passage>,
  cut_equals: Set<Passage>,
  typed: [Passage],
) -> List<Step> {
  claim every step in result {
    is_edit(step, missing, left, typed)
      or (is_return(step, missing, typed) and not left.has(missing[step.draft]))
  }

  (has_left, heirs) = (missing.map(draft => left.has(draft)), typed.map(next => Heir.of(next)))
  links = without_cut_equals(likeness.paragraph_links(missing, typed), missing, cut_equals, typed)
  var steps = List<Step>()
  for link in without_bystanders(links, missing, typed) {
    invariant every step in steps {
      is_edit(step, missing, left, typed)
        or (is_return(step, missing, typed) and not left.has(missing[step.draft]))
    }

    if has_left[link.before] or link.overlap.is_return() {
      steps.push(Step { draft: link.before, heir: heirs[link.after] })
    }
  }

  steps
}

pub spec fn is_edited_from(wording: Passage, left: Set<Passage>) -> Bool {
  any draft in left { may_become(draft, wording) }
}

// `known` has the drafts and the outsiders. `cut_equals` are the drafts that have an equal or a
// reworked copy, and weren't changed in place. `pasted` are those that have what's left of a paste.
pub fn find_succession(
  missing: [Passage],
  left: Set<Passage>,
  cut_equals: Set<Passage>,
  pasted: Set<Passage>,
  newcomers: [Passage],
  known: Set<Passage>,
  overwrites: [Overwrite],
) -> Succession {
  proved require every overwrite in overwrites {
    newcomers.has(overwrite.wording)
      and known.has(overwrite.wording)
      and may_become(overwrite.draft, overwrite.wording)
  }

  claim every step in result.steps {
    is_edit(step, missing, left, newcomers)
      or (is_return(step, missing, newcomers) and not known.has(step.wording()))
  }

  claim every wording in result.edited { is_edited_from(wording, left) }
  claim result.copies.size == 0

  typed = newcomers.filter(newcomer => not known.has(newcomer))
  repeats = newcomers.filter(newcomer => known.has(newcomer))
  steps = resemblances(missing, left, cut_equals, typed)
  var found = Succession { steps }
  has_left = missing.map(draft => left.has(draft))
  edits = steps.filter(step => has_left[step.draft])
  found.add_edits(edits)
  carried = found.carried_sentences(missing, left, pasted, typed)
  found.add_edits(carried)
  prove every step in edits + carried { is_edited_from(step.wording(), left) }
  prove every wording in found.edited { is_edited_from(wording, left) }
  scraps = found.scraps(missing, left.difference(cut_equals), typed)
  found.add_edits(scraps)
  others = found.edits_into(missing, left, repeats, overwrites)
  found.add_edits(others)
  prove every step in scraps + others { is_edited_from(step.wording(), left) }

  found
}

// Returns how many drafts with each wording the steps can account for, by the position of the first
// of them. That's no more than have heirs, nor than have just `left`, if any have.
fn Succession.room_for_equals(
  self,
  missing: [Passage],
  left: [Passage],
  newcomers: [Passage],
) -> Map<Size, Int> {
  (firsts, departures) = (first_equals(missing), left.group_by(draft => draft))
  var arrivals = Map<u64, Int>(), equals = Map<Size, Int>(), room = Map<Size, Int>()
  for next in newcomers { arrivals.increment(form_of(next)) }
  for first in firsts { equals.increment(first) }
  for step in distinct_by(@steps, step => (firsts[step.draft], step.heir.form)) {
    (first, draft, wording) = (firsts[step.draft], missing[step.draft], step.wording())
    may_join_equals = equals[first] > 1 and wording.words >= 2 * draft.words
    joined = if may_join_equals { wording.text.count(draft.text) } else { 1 }
    room.get_or_insert(first, 0) += arrivals[step.heir.form] * max(joined, 1)
  }

  // Equal drafts all link to the closest heir, so one that has the draft whole may have no step.
  strays = newcomers.filter(next => not @edited.has(next))
  for first in room.keys() {
    draft = missing[first]
    departed = departures.get(draft)?.size else continue
    edit count = room[first]
    if count < departed {
      count += strays.count(stray => stray.text.contains(draft.text))
    }

    count = min(count, departed)
  }

  room
}

// Equal drafts all resemble the same heirs, so one that was cut would seem to be edited along with
// the others. Hands its steps to one of those.
pub fn Succession.spare_cut_equals(
  edit self,
  missing: [Passage],
  left: [Passage],
  newcomers: [Passage],
) {
  claim identical(@edited, old @edited) and @copies == old @copies
  claim every step in @steps {
    any was in old @steps {
      was.heir == step.heir and missing.get(was.draft) == missing.get(step.draft)
    }
  }

  (room, firsts) = (@room_for_equals(missing, left, newcomers), first_equals(missing))
  var replaced = Map<Size, Set<Size>>(), latest = Map<Size, Size>(), steps = List<Step>()
  for step in @steps {
    invariant every first, at in latest { missing.get(at) == missing.get(first) }
    invariant every done in steps {
      any was in @steps {
        was.heir == done.heir and missing.get(was.draft) == missing.get(done.draft)
      }
    }

    first = firsts[step.draft]
    edit positions = replaced.get_or_insert(first, Set())
    if positions.has(step.draft) or positions.size < room[first] {
      positions.add(step.draft)
      latest[first] = step.draft
    }

    steps.push(Step { ..step, draft: latest[first] })
  }

  @steps = distinct_steps(steps)
}

pub spec fn leads_to(steps: [Step], wording: Passage) -> Bool {
  any step in steps { step.wording() == wording }
}

// Says that a wording could be there twice without being copied, since two drafts became it, or one
// that had it twice was split.
pub fn Succession.explains_repeat(self, missing: [Passage], wording: Passage) -> Bool {
  claim if result { leads_to(@steps, wording) }

  form = form_of(wording)
  sources = @steps.filter(step => step.heir.form == form and step.wording() == wording)
  sources.size > 1 or sources.any(step => missing[step.draft].text.count(wording.text) > 1)
}

// Returns a wording once for each of several equal paragraphs of the morning that plainly became
// it.
pub fn Succession.sole_heirs(
  self,
  missing: [Passage],
  morning: [Passage],
  typed: [Passage],
) -> List<Passage> {
  claim every heir in result { leads_to(@steps, heir) }

  strays = typed.filter(wording => not @edited.has(wording))
  (old_ones, carried) = (Set.of(morning), @words_carried())
  sole = @steps.filter(step => {
    draft = missing[step.draft]
    carried[step.draft] == step.wording().words
      and old_ones.has(draft)
      and not is_remnant(draft, step.wording())
      and not strays.any(stray => is_first_keystrokes(draft, stray))
  })

  var heirs = List<Passage>()
  for _, steps in sole.group_by(step => step.heir.form) {
    equals = steps.group_by(step => missing[step.draft]).map((_, found) => found.size)
    prove sole.has(steps[0]) and leads_to(@steps, steps[0].wording())
    heirs.grow_by(equals.max() else panic("a group isn't empty"), steps[0].wording())
  }

  heirs
}

// Says that one of the steps leads from this draft.
pub spec fn replaces(steps: [Step], missing: [Passage], draft: Passage) -> Bool {
  any step in steps { missing.get(step.draft) == draft }
}

fn replaced_by(steps: [Step], missing: [Passage]) -> List<Passage> {
  claim is_part_of(result, missing)
  claim every draft: Passage { result.has(draft) == replaces(steps, missing, draft) }

  positions = Set.of(steps.map(step => step.draft))
  var replaced = List<Passage>()
  for at, draft in missing {
    invariant is_part_of(replaced, missing[..at])
    invariant every other in replaced { replaces(steps, missing, other) }
    invariant every step in steps {
      if step.draft < at { replaced.has(missing[step.draft]) }
    }

    if positions.has(at) { replaced.push(draft) }
  }

  replaced
}

// Returns the drafts with each new wording in place of its earlier form. A newcomer that equals
// another paragraph is a copy and no draft, unless it was an edit that made them equal. The other
// drafts keep their order, since the pieces of a split sentence are compared in that order.
pub fn redraft(
  drafts: [Passage],
  known: Set<Passage>,
  missing: [Passage],
  newcomers: [Passage],
  succession: Succession,
) -> List<Passage> {
  proved require is_part_of(missing, drafts)
  claim every paragraph: Passage {
    had = drafts.count_of(paragraph)
    is_wording = not known.has(paragraph) or succession.edited.has(paragraph)
    dropped = had
      + (if is_wording { newcomers.count_of(paragraph) } else { 0 })
      - result.count_of(paragraph)
    0 <= dropped <= missing.count_of(paragraph)
      and (dropped > 0) == replaces(succession.steps, missing, paragraph)
  }

  wordings =
    newcomers.filter(newcomer => not known.has(newcomer) or succession.edited.has(newcomer))
  unmatched(drafts, replaced_by(succession.steps, missing)) + wordings
}
