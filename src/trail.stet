// Follows each paragraph through the day's saves, to tell which have moved or been changed back.
import bytes { Bytes }
import ./order
import ./pairing { Pairs }
import ./prose { Chapter }
import ./track { Spot, Track }

// The tracks are in the order that the book would have if nothing had been moved or cut. So a
// paragraph is moved when it's out of that order or in another chapter, and moving it back undoes
// that.
pub type Trail { pub readonly tracks: List<Track>, next_id: Size, saves: Size = 0 }

pub Trail is Bytes

pub fn Trail.new(spots: [Spot]) -> Trail {
  tracks = List.filled_by(spots.size, at => Track.new(at, spots[at], at))
  Trail { tracks, next_id: spots.size }
}

// Returns the book as it stood at the last save.
pub fn Trail.spots(self) -> List<Spot> {
  @tracks
    .filter(track => not track.is_cut())
    .sorted_by(track => track.position)
    .map(track => track.spot)
}

pub fn Trail.moved_words(self) -> Size {
  @tracks.sum(track => if track.is_moved and not track.is_cut() {
    track.spot.paragraph.words
  } else {
    0
  })
}

// Returns the paragraphs that were changed back more than once, with the most changed first.
pub fn Trail.kept_changing_back(self) -> List<Track> {
  @tracks
    .filter(track => track.history.times_changed_back >= 2)
    .sorted_by(track => -track.history.times_changed_back)
}

// A file was renamed if all of its paragraphs went to one other file, which has nobody else's, and
// it wasn't left behind empty.
fn Trail.follow_renames(edit self, chapters: [Chapter], spots: [Spot], owners: [Size?]) {
  var destinations = Map<Text, Set<Text>>(), sources = Map<Text, Set<Text>>()
  for at, owner in owners {
    from = @tracks[owner else continue].spot.chapter
    destinations.get_or_insert(from, Set()).add(spots[at].chapter)
    sources.get_or_insert(spots[at].chapter, Set()).add(from)
  }

  emptied = Set.of(chapters.map(chapter => chapter.name))
    .difference(Set.of(spots.map(spot => spot.chapter)))
  var new_names = Map<Text, Text>()
  for to, names in sources {
    [from] = names.keys() else continue
    if destinations.get(from)?.size == 1 and not emptied.has(from) { new_names[from] = to }
  }

  for edit track in @tracks {
    if new_names.get(track.home) is some(name) { track.home = name }
    if new_names.get(track.spot.chapter) is some(name) { track.spot.chapter = name }
  }
}

// Returns the tracks that need a new place in the order. They were written while a paragraph that's
// now restored was away, so nobody knew which side of it they were on.
fn Trail.unsettled(self, spots: [Spot], owners: [Size?]) -> Set<Size> {
  first = owners.filter_map(owner => @tracks[try owner].cut_before).min() else return Set()
  var found = Set<Size>()
  for at, owner in owners {
    index = owner else continue
    track = @tracks[index]
    is_at_home = not track.is_moved and not track.is_cut() and track.home == spots[at].chapter
    if track.id >= first and is_at_home { found.add(index) }
  }

  found
}

// Returns the tracks that are in their own chapter and in order. When two have changed places, the
// one that moved is the one that was cut or moved before, or else the shorter.
fn Trail.in_place(self, spots: [Spot], owners: [Size?], unsettled: Set<Size>) -> Set<Size> {
  var items = List<order.Item>()
  for at, owner in owners {
    rank = owner else continue
    track = @tracks[rank]
    if track.home == spots[at].chapter and not unsettled.has(rank) {
      is_steady = not track.is_cut() and not track.is_moved
      items.push(order.Item { rank, weight: (Int(is_steady), spots[at].paragraph.words) })
    }
  }

  var found = Set<Size>()
  for at, has_stayed in order.unmoved(items) {
    if has_stayed { found.add(items[at].rank) }
  }

  found
}

// Takes in the book as it stands after a save. `spots` are the paragraphs of `chapters`.
pub fn Trail.follow(edit self, chapters: [Chapter], spots: [Spot]) {
  @saves += 1
  Pairs { owners, merged } = pairing.pair_up(@tracks, spots)
  @follow_renames(chapters, spots, owners)
  unsettled = @unsettled(spots, owners)
  in_place = @in_place(spots, owners, unsettled)

  present = Set.of(owners.filter_map(owner => owner))
  for at, edit track in @tracks {
    if not present.has(at) and not track.is_cut() {
      (track.cut_before, track.touched_in) = (@next_id, @saves)
    }
  }

  // A new track goes after the last one before it that's in place. `insertions[0]` is the start.
  var insertions = List.filled(@tracks.size + 1, List<Track>()), slot = 0
  for position, spot in spots {
    index = owners[position] else {
      insertions[slot].push(Track.new(@next_id, spot, position, @saves))
      @next_id += 1
      continue
    }

    is_moved = not in_place.has(index) and not unsettled.has(index)
    @tracks[index].continue_at(spot, position, is_moved, @saves)
    if unsettled.has(index) { insertions[slot].push(@tracks[index]) }
    if in_place.has(index) { slot = index + 1 }
  }

  var tracks = replace(edit insertions[0], [])
  for at, track in replace(edit @tracks, []) {
    if not merged.has(at) and not unsettled.has(at) { tracks.push(track) }
    tracks.extend(insertions[at + 1])
  }

  @tracks = tracks
}
