// Finds where in the book a save's changes were, which is all that tells equal lines apart.
//
// It has two measures of whether a wording stands where a line stood, and neither implies the
// other. A Place ends with its chapter, but all those that a move touches count as one, so that a
// line can be edited as its scene is carried off. A Gap doesn't follow a move, but can run from one
// chapter into the next. A repeat may be half of a move, so it's taken for an edit only if it meets
// both. The claims speak of gaps, since those need only the two books, and a ledger has no
// chapters.
import diff
import ./bags { unmatched }
import ./prose { Passage }
import ./track { Spot, Track }

// A run of changes in one chapter: the paragraphs that it had, and those that it has now. `copies`
// are those of `before` that were only copies of a paragraph somewhere else.
pub data Place { before: List<Passage> = [], after: List<Passage> = [], copies: List<Passage> = [] }

// What tells a copy from its original, among equal lines. The line with the greater signs is the
// likelier copy, and each field counts only where those above it are equal.
data CopySigns {
  // An original that's cut while it has a copy seems to move there. If it's then put back, a new
  // track has its place at home, and the old one is at the copy.
  is_replaced_at_home: Bool,

  // The morning's lines are originals.
  is_new: Bool,

  // A copy was touched after its original, but a backup has outlasted a change to that. So this is
  // the last save that touched the line, negated if its wording has a backup.
  timing: Int,

  // Otherwise the copy is the one that arrived last.
  id: Size,
}

CopySigns is Ordered

// `arrivals` are the spots of the lines that are new today.
fn CopySigns.of(track: Track, backups: Set<Passage>, arrivals: Set<Spot>) -> CopySigns {
  at_home = Spot { ..track.spot, chapter: track.home }
  CopySigns {
    is_replaced_at_home: at_home != track.spot and arrivals.has(at_home),
    is_new: track.is_new,
    timing: if backups.has(track.spot.paragraph) { -track.touched_in } else { track.touched_in },
    id: track.id,
  }
}

// Returns the positions of the `copies` in the book. One that stands beside an original can't be
// told from it, and is left out.
fn positions_of(
  copies: [Passage],
  backups: Set<Passage>,
  tracks: [Track],
  book: [Spot],
) -> Set<Size> {
  var wanted = Map<Passage, Int>(), positions = Set<Size>()
  for paragraph in copies { wanted.increment(paragraph) }
  equals = tracks.filter(track => not track.is_cut() and wanted.has(track.spot.paragraph))
  arrivals = Set.of(equals.filter(track => track.is_new).map(track => track.spot))
  ranked = equals.sorted_by(track => CopySigns.of(track, backups, arrivals))
  for track in reverse ranked {
    edit count = wanted[track.spot.paragraph]
    if count > 0 { positions.add(track.position) }
    count -= 1
  }

  Set.of(positions.keys().filter(at => {
    [at - 1, at + 1].all(next => book.get(next) != book[at] or positions.has(next))
  }))
}

// Returns the places in which `spots` differ from the book that the tracks were last in.
pub fn changed_places(
  tracks: [Track],
  spots: [Spot],
  copies: [Passage] = [],
  backups: [Passage] = [],
) -> List<Place> {
  before = track.spots_in_book(tracks)
  (was, now) = (before.map(spot => spot.paragraph), spots.map(spot => spot.paragraph))
  unsure = Set.of(unmatched(was, now) + unmatched(now, was))
  copy_positions = positions_of(copies, Set.of(backups), tracks, before)

  // A line whose equal has left or arrived can't end a run, since the diff may have matched the
  // wrong one.
  var runs = Map<(Size, Text), Place>(), run = 0
  for change in diff.items(before, spots) {
    match change {
      :removed(at) => {
        edit place = runs.get_or_insert((run, before[at].chapter), Place {})
        place.before.push(before[at].paragraph)
        if copy_positions.has(at) { place.copies.push(before[at].paragraph) }
      }
      :added(at) => {
        runs.get_or_insert((run, spots[at].chapter), Place {}).after.push(spots[at].paragraph)
      }
      :same(at, _) => if not unsure.has(before[at].paragraph) { run += 1 }
    }
  }

  with_moves_as_one(runs.values())
}

// A line may have been edited and carried off with its neighbors, as when its file is renamed. So
// all the places that paragraphs moved from or to count as one.
fn with_moves_as_one(take places: List<Place>) -> List<Place> {
  removed = Set.of(places.flat_map(place => copy place.before))
  moved = Set.of(places.flat_map(place => place.after.filter(next => removed.has(next))))
  var still = List<Place>(), moving = Place {}
  for place in take places {
    if place.before.any(line => moved.has(line)) or place.after.any(line => moved.has(line)) {
      moving.before.extend(place.before)
      moving.after.extend(place.after)
      moving.copies.extend(place.copies)
    } else {
      still.push(place)
    }
  }

  still + [moving]
}

// The places that each wording left, and those that it came to.
pub type Whereabouts { left: Map<Passage, Set<Size>>, came: Map<Passage, Set<Size>> }

pub fn Whereabouts.of(places: [Place]) -> Whereabouts {
  var found = Whereabouts { left: Map(), came: Map() }
  for at, place in places {
    for line in place.before { found.left.get_or_insert(line, Set()).add(at) }
    for line in place.after { found.came.get_or_insert(line, Set()).add(at) }
  }

  found
}

// Says that `wording` came to a place that `line` left.
pub fn Whereabouts.is_in_place_of(self, wording: Passage, line: Passage) -> Bool {
  @left.get(line) is some(from) and @came.get(wording) is some(to) and from.has_any(to)
}

// What two books have between two paragraphs that stayed put.
pub data Gap { before: List<Passage> = [], after: List<Passage> = [] }

// Returns the gaps in which two books differ. A wording that has left or is repeated can't end one,
// since the diff may have matched the wrong one of several.
pub fn changed_gaps(
  before: [Passage],
  after: [Passage],
  left: [Passage],
  repeats: [Passage],
) -> List<Gap> {
  unsure = Set.of(left).union(Set.of(repeats))
  var gaps = List<Gap>(), gap = Gap {}
  for change in diff.items(before, after) {
    match change {
      :removed(at) => gap.before.push(before[at])
      :added(at) => gap.after.push(after[at])
      :same(at, _) => if gap != Gap {} and not unsure.has(before[at]) {
        gaps.push(replace(edit gap, Gap {}))
      }
    }
  }

  gaps + [gap]
}

// Says that no paragraph that stayed put stands between where `draft` was and where `wording` is.
pub spec fn share_a_gap(gaps: [Gap], draft: Passage, wording: Passage) -> Bool {
  any gap in gaps { gap.before.has(draft) and gap.after.has(wording) }
}
