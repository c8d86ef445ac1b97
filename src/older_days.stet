// What's needed only to open the days that earlier versions saved, with the figures that they had.
//
// One more thing exists just for them. Earlier versions knew only the English stops, as part of a
// word, so their days open with `Stops.english`. Such a day keeps that until a save changes its
// drafts, when `Ledger.recount` counts all of it by today's stops.
import bytes { Bytes }
import ./bags { unmatched }
import ./folder
import ./lineage { Ancestor, Lineage }
import ./loans { Loans }
import ./memory { Memory }
import ./origins { Origins }
import ./prose { Passage, Stops }
import ./roots { Roots }
import ./track { Track, form_of }

// The first release saved no memory, but its tracks know what the morning's wordings have become.
pub fn first_release_memory(tracks: [Track]) -> Memory {
  ancestors = tracks.filter_map(track => {
    if track.is_new { return none }
    Ancestor { form: try track.history.forms.first(), heirs: [form_of(track.spot.paragraph)] }
  })

  Memory { lineage: Lineage.of(ancestors), origins: Origins {}, stops: :english }
}

// Before there was a record, any near copy was taken for a paste. So all of such a day's new
// wordings get one root.
pub fn keep_near_copies(edit memory: Memory, morning: [Passage], drafts: [Passage]) {
  forms = unmatched(drafts, morning).map(form_of)
  memory.origins.roots = Roots.of(forms.map(form => (form, forms[0])))
}

// Notes were once taken for chapters. The opening mustn't wait for those as it does for a chapter
// that has gone, so this leaves them out of a saved day's `chapters`.
pub fn without_notes(take chapters: Set<Text>) -> Set<Text> {
  chapters.retain(name => not folder.is_notes(name))
  chapters
}

// The memory as it was saved before there were Origins. Its `old_cuts` have the released pastes
// too, which are counted the same in either list.
pub data MemoryV1 {
  lineage: LineageV1,
  last_removed: Set<u64> = Set(),
  old_cuts: List<Passage> = [],
  from_notes: List<Passage> = [],
  backups: List<Passage> = [],
}

pub MemoryV1 is Bytes

pub data LineageV1 {
  ancestors: List<Ancestor>,
  pastes: Roots = Roots.new(),
  loans: Loans = Loans.new(),
  stops: Stops = :english,
}

pub LineageV1 is Bytes

pub fn upgraded(take saved: MemoryV1) -> Memory {
  MemoryV1 { lineage, last_removed, old_cuts, from_notes, backups } = take saved
  LineageV1 { ancestors, pastes, loans, stops } = take lineage
  origins = Origins { old_cuts, from_notes, backups, roots: pastes, loans }
  Memory { lineage: Lineage.of(ancestors), origins, stops, last_removed }
}
