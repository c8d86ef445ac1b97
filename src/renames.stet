// Tells which file each chapter has become. Names can't be trusted for that, since renumbering
// gives each chapter its neighbor's.
import ./bags { extras, unmatched }
import ./prose { Chapter }
import ./track { Spot, Track }

// The book's paragraphs, and the names of its chapters that have none.
pub data Contents { spots: List<Spot>, empty: List<Text> }

pub fn empty_among(chapters: [Chapter], spots: [Spot]) -> List<Text> {
  written = Set.of(spots.map(spot => spot.chapter))
  chapters.map(chapter => chapter.name).filter(name => not written.has(name))
}

pub fn Contents.names(self) -> Set<Text> { Set.of(@spots.map(spot => spot.chapter) + @empty) }

// What a chapter has left under its old name. It's `settled` if that's most of it, not counting
// shared lines, and `partial` if it's any of it.
type Hold = partial | settled

fn holds_of(
  tracks: [Track],
  owners: [Size?],
  before: Contents,
  after: Contents,
) -> Map<Text, Hold> {
  shared = Set.of(
    extras(before.spots.map(spot => spot.paragraph))
      + extras(after.spots.map(spot => spot.paragraph))
  )

  var kept = Map<Text, Size>(), holds = Map<Text, Hold>(), latest_ids = Map<Text, Size>()
  for at, spot in after.spots {
    owner = tracks[owners[at] else continue]
    was = owner.spot
    latest_ids[spot.chapter] = max(latest_ids.get(spot.chapter) else 0, owner.id)
    if was.chapter == spot.chapter and not shared.has(was.paragraph) {
      kept.get_or_insert(was.chapter, 0) += was.paragraph.words
      holds[was.chapter] = :partial
    }
  }

  files = after.spots.group_by(spot => spot.chapter)
  for name, own in tracks
      .filter(track => not track.is_cut())
      .group_by(track => track.spot.chapter) {
    file = files.get(name) else continue
    had = own.map(track => track.spot.paragraph)
    if 2 * (kept.get(name) else 0) > prose.word_count(had) {
      holds[name] = :settled
    } else if unmatched(had, file.map(spot => spot.paragraph)).is_empty() {
      // An older chapter may have been saved under this name today, and then deleted.
      is_copy =
        latest_ids.get(name) is some(id) and own.all(track => track.is_new and track.id > id)
      holds[name] = if is_copy { :partial } else { :settled }
    }
  }

  holds
}

// Returns each chapter with each file that has some of its words. The most words come first, and
// among equals a chapter that has kept its name.
fn candidates(tracks: [Track], owners: [Size?], spots: [Spot]) -> List<(Text, Text)> {
  var words = Map<(Text, Text), Size>()
  for at, spot in spots {
    was = tracks[owners[at] else continue].spot
    words.get_or_insert((was.chapter, spot.chapter), 0) += was.paragraph.words
  }

  words.keys().sorted_by(pair => (-words[pair], pair.0 != pair.1))
}

// Gives each chapter the first of its candidates that's free. Those that are `staying` keep theirs.
fn assign(candidates: [(Text, Text)], staying: Set<Text>) -> Map<Text, Text> {
  var files = Map.of(staying.keys(), name => (name, name)), taken = copy staying
  for (from, to) in candidates {
    if files.has(from) or taken.has(to) { continue }
    files[from] = to
    taken.add(to)
  }

  files
}

// Like `assign`, but a chapter isn't replaced by one that was only added to it, and isn't renamed
// by being divided. One that's in a run of files which took each other's names was renumbered.
fn assign_with_holds(
  candidates: [(Text, Text)],
  holds: Map<Text, Hold>,
  take staying: Set<Text>,
) -> Map<Text, Text> {
  loop {
    files = assign(candidates, staying)
    taken = Set.of(files.values())
    unmoved = holds.filter((name, hold) => {
      to = files.get(name) else return hold is :settled
      not taken.has(name) and not files.has(to)
    })

    if unmoved.is_empty() { return files }
    staying.extend(unmoved.keys())
  }
}

// Returns the name that each chapter now has, if it's still in the book. `owners` has the index of
// each later spot's track.
pub fn find(
  tracks: [Track],
  owners: [Size?],
  before: Contents,
  after: Contents,
) -> Map<Text, Text> {
  holds = holds_of(tracks, owners, before, after)
  (was_empty, is_empty) = (Set.of(before.empty), Set.of(after.empty))

  // What was cut from a file that's still there has moved, if it's now in another.
  options = candidates(tracks, owners, after.spots)
    .filter(((from, _)) => not (was_empty.has(from) and is_empty.has(from)))

  // With no new name and none missing, a file that's empty or has kept anything wasn't renamed.
  if after.names() == before.names() { return assign(options, Set.of(holds.keys() + after.empty)) }
  var files = assign_with_holds(options, holds, Set())

  // An empty chapter may be the home of a cut or moved paragraph, and has only its order to go by.
  if before.empty.size == after.empty.size {
    (taken, names) = (Set.of(files.values()), after.names())
    for at, from in before.empty {
      is_written_in = names.has(from) and not is_empty.has(from) and not taken.has(from)
      if not files.has(from) and not is_written_in { files[from] = after.empty[at] }
    }
  }

  files
}
