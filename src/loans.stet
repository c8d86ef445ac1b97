// Remembers the pastes that were joined, split or trimmed. What's left of one may be nothing like a
// copy, so it's compared with the paste, as the morning's paragraphs are with what they become.
import bytes { Bytes }
import ./bags { distinct, unmatched }
import ./likeness
import ./lineage { Heir, Step }
import ./prose { Passage, sentences_of }
import ./track { form_of }

// A paragraph that was pasted, and the wording that it had then. It `is_todays` if its original was
// written or changed today.
pub data Paste { paragraph: Passage, wording: Passage, is_todays: Bool }

// `heirs` are the forms of the drafts that the paste has become.
data Loan { wording: Passage, is_todays: Bool, heirs: List<u64> }

pub type Loans { all: List<Loan> = [] }

pub Loans is Bytes

pub fn Loans.new() -> Loans { Loans {} }

pub fn Loans.wordings(self) -> List<Passage> { @all.map(loan => copy loan.wording) }

// Returns those of the drafts that a paste has become.
pub fn Loans.heirs_among(self, drafts: [Passage]) -> List<Passage> {
  if @all.is_empty() { return [] }
  heirs = Set.of(@all.flat_map(loan => copy loan.heirs))
  drafts.filter(draft => heirs.has(form_of(draft)))
}

// Returns the forms that each wording has become, by its own.
pub fn Loans.heirs(self) -> Map<u64, Set<u64>> {
  var heirs = Map<u64, Set<u64>>()
  for loan in @all {
    heirs.get_or_insert(form_of(loan.wording), Set()).extend(loan.heirs)
  }

  heirs
}

// Says that a paste with the wording `earlier` has become `later`.
pub spec fn Loans.leads_to(self, earlier: Passage, later: Passage) -> Bool {
  any loan in @all { loan.wording == earlier and loan.heirs.has(form_of(later)) }
}

// Returns a step from each missing draft back to the paste that it was, if that's `restored`.
pub fn Loans.steps_back(self, missing: [Passage], restored: Set<Passage>) -> List<Step> {
  claim every step in result {
    step.draft < missing.size
      and restored.has(step.wording())
      and @leads_to(step.wording(), missing[step.draft])
  }

  if @all.is_empty() { return [] }
  forms = missing.map(draft => form_of(draft))
  var steps = List<Step>()
  for loan in @all.filter(loan => restored.has(loan.wording)) {
    heir = Heir.of(loan.wording)
    for at, form in forms {
      if loan.heirs.has(form) { steps.push(Step { draft: at, heir }) }
    }
  }

  steps
}

// A stop that's set off keeps the sentences apart, and is no part of them.
fn without(paragraph: Passage, sentences: [Passage]) -> Passage {
  if sentences.is_empty() { return paragraph }
  Passage.of(unmatched(sentences_of(paragraph), sentences).map(kept => kept.text).join(" . "))
}

// The sentences of some paragraphs that nothing has claimed yet, with their paragraphs' positions.
type Pool { holders: Map<Passage, List<Size>> }

fn Pool.of(paragraphs: [Passage]) -> Pool {
  var holders = Map<Passage, List<Size>>()
  for at, paragraph in reverse paragraphs {
    for sentence in sentences_of(paragraph) { holders.get_or_insert(sentence, []).push(at) }
  }

  Pool { holders }
}

// If a whole book was pasted, joined and split, each loan would have every piece as an heir.
const max_heirs = 100

fn Pool.holders_of(self, paragraph: Passage) -> List<Size> {
  sentences_of(paragraph)
    .filter_map(sentence => @holders.get(sentence)?.last_items(max_heirs))
    .flat_map(found => copy found)
}

// What became of a paragraph's sentences.
data Fate { kept: List<(Size, Passage)> = [], lost: List<Passage> = [] }

fn Pool.take_for(edit self, paragraph: Passage, may_hold: fn(Size) -> Bool) -> Fate {
  var fate = Fate {}
  for sentence in sentences_of(paragraph) {
    if edit @holders.get(sentence) is some(found) and found.find_last_where(may_hold) is some(at) {
      fate.kept.push((found.remove(at), sentence))
    } else {
      fate.lost.push(sentence)
    }
  }

  fate
}

// Takes out of each fate's `lost` the sentences that were reworded into an unclaimed one. Returns
// the positions of the fates that had any.
fn Pool.find_reworded(self, edit fates: [Fate], may_hold: fn(Size, Size) -> Bool) -> Set<Size> {
  lost = distinct(fates.flat_map(fate => copy fate.lost))
  spare = @holders.filter((_, found) => not found.is_empty()).keys()
  links = likeness.links(lost, spare).group_by(link => lost[link.before])
  var found = Set<Size>()
  for index, edit fate in fates {
    count = fate.lost.size
    fate.lost.retain(sentence => {
      alike = links.get(sentence) else return true
      not alike.any(link => @holders[spare[link.after]].any(at => may_hold(index, at)))
    })

    if fate.lost.size < count { found.add(index) }
  }

  found
}

// Takes in a save in which these pastes and some `others` left. Of its newcomers, `drafted` have
// drafts, and the `copies` don't.
pub fn Loans.add(
  edit self,
  pastes: [Paste],
  others: [Passage],
  drafted: [Passage],
  copies: [Passage],
) {
  if pastes.is_empty() { return }
  arrivals = Pool.of(drafted + copies)
  var pool = copy arrivals, sources = Map<Size, Int>()
  var fates = (others + pastes.map(paste => paste.paragraph)).map(
    paragraph => pool.take_for(paragraph, _ => true)
  )
  pieces = fates.map(fate => Set.of(fate.kept.map(((at, _)) => at)))
  for found in pieces {
    for at in found { sources.increment(at) }
  }

  _ = pool.find_reworded(edit fates, (fate, at) => pieces[fate].has(at))
  forms = drafted.map(form_of)
  for index, paste in pastes {
    (fate, own) = (fates[others.size + index], pieces[others.size + index])
    is_reshaped = own.size > 1 or own.any(at => sources[at] > 1) or not fate.lost.is_empty()
    is_whole = own.all(at => at >= drafted.size or drafted[at] == paste.wording)
    if not is_reshaped or is_whole { continue }

    // Of equal sentences, any may be the paste's.
    heirs = own.union(Set.of(arrivals.holders_of(paste.paragraph))).filter_map(at => forms.get(at))

    // A piece that equals another paragraph is still counted as a copy by itself.
    counted = fate.kept.filter(((at, _)) => at >= drafted.size).map(((_, sentence)) => sentence)
    @all.push(Loan { wording: without(paste.wording, counted), is_todays: paste.is_todays, heirs })
  }
}

// Has each loan lead to what its heirs have become. `drafted` are the drafts that a save adds, and
// `drafts` are all that there are afterward.
pub fn Loans.follow(
  edit self,
  missing: [Passage],
  steps: [Step],
  drafted: [Passage],
  drafts: [Passage],
) {
  if @all.is_empty() { return }
  (old_forms, new_forms) = (missing.map(form_of), drafted.map(form_of))
  (added, current, pool) = (Set.of(new_forms), Set.of(drafts.map(form_of)), Pool.of(drafted))
  var successors = Map<u64, Set<u64>>(), undone = Set<(u64, u64)>()
  for step in steps {
    (from, to) = (old_forms[step.draft], step.heir.form)
    if added.has(to) {
      successors.get_or_insert(from, Set()).add(to)
    } else {
      undone.add((from, to))
    }
  }

  // A paste that's whole again, and has no draft, is a copy like any other.
  @all.retain(loan => {
    form = form_of(loan.wording)
    not loan.heirs.any(heir => undone.swap_remove((heir, form)))
  })

  for edit loan in @all {
    var heirs = Set.of(loan.heirs.filter(heir => current.has(heir)))
    for heir in loan.heirs {
      forms = successors.get(heir) else continue

      // Any draft that still has the paste's own wording is its original.
      if heir == form_of(loan.wording) { _ = heirs.swap_remove(heir) }
      if forms.size <= max_heirs {
        heirs.add_all(forms)
      } else {
        heirs.extend(pool.holders_of(loan.wording).map(holder => new_forms[holder]))
      }
    }

    loan.heirs = heirs.keys()
  }

  @all.retain(loan => not loan.heirs.is_empty())
}

// The pastes that still have a sentence in the drafts.
pub data Lent {
  wordings: List<Passage> = [],
  sources: List<Passage> = [],        // the same, without the sentences that are plainly trimmed
  heirs: Map<u64, Set<u64>> = Map(),  // by the forms of the sources
  all_heirs: Set<u64> = Set(),
  todays_heirs: Set<u64> = Set(),
}

pub fn Lent.is_heir(self, draft: Passage) -> Bool { @all_heirs.has(form_of(draft)) }

// Returns the position of each source with that of each of its heirs among these drafts.
pub fn Lent.ties(self, drafts: [Passage]) -> List<(Size, Size)> {
  if @sources.is_empty() { return [] }
  positions = List.filled_by(drafts.size, at => Size(at)).group_by(at => form_of(drafts[at]))
  var ties = List<(Size, Size)>()
  for from, source in @sources {
    for heir in @heirs[form_of(source)] {
      if positions.get(heir) is some(found) { ties.push((from, found[0])) }
    }
  }

  ties
}

// `came` are the drafts that the morning didn't have.
pub fn Loans.lent_to(self, came: [Passage]) -> Lent {
  claim every wording in result.wordings { @wordings().has(wording) }

  if @all.is_empty() { return Lent {} }
  holders = @heirs_among(came)
  (forms, heirs) = (holders.map(form_of), @all.map(loan => Set.of(loan.heirs)))
  var pool = Pool.of(holders), lent = Lent {}
  var fates = List.filled_by(@all.size, index => {
    pool.take_for(@all[index].wording, at => heirs[index].has(forms[at]))
  })

  reworded = pool.find_reworded(edit fates, (index, at) => heirs[index].has(forms[at]))
  for index, loan in @all {
    if fates[index].kept.is_empty() and not reworded.has(index) { continue }

    // Otherwise today's original would seem to have the trimmed sentences from the paste.
    source = if loan.is_todays { without(loan.wording, fates[index].lost) } else { loan.wording }
    lent.heirs.get_or_insert(form_of(source), Set()).add_all(heirs[index])
    lent.all_heirs.add_all(heirs[index])
    if loan.is_todays { lent.todays_heirs.add_all(heirs[index]) }
    lent.wordings.push(loan.wording)
    lent.sources.push(source)
  }

  lent
}
