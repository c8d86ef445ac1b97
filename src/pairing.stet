// Decides which paragraph of the last save, or which cut one, each paragraph of a new save is.
import diff
import ./likeness
import ./track { Spot, Track, form_of }

// `owners` has the index of each spot's track, and `is_paired` says which tracks are taken.
type Pairing { owners: List<Size?>, is_paired: List<Bool> }

fn indexes(count: Size) -> List<Size> { List.filled_by(count, at => at) }

fn Pairing.pair(edit self, track: Size, spot: Size) {
  if @owners[spot] is none and not @is_paired[track] {
    (@owners[spot], @is_paired[track]) = (track, true)
  }
}

fn Pairing.free_spots(self) -> List<Size> {
  indexes(@owners.size).filter(at => @owners[at] is none)
}

// Those that were in the book until this save come first.
fn Pairing.free_tracks(self, tracks: [Track]) -> List<Size> {
  indexes(tracks.size)
    .filter(at => not @is_paired[at])
    .sorted_by(at => (tracks[at].is_cut(), tracks[at].position))
}

// A diff keeps paragraphs that are alike, such as "No.", from changing places with each other.
fn Pairing.pair_undisturbed(edit self, tracks: [Track], spots: [Spot]) {
  in_book = @free_tracks(tracks).filter(at => not tracks[at].is_cut())
  for change in diff.items(in_book.map(at => tracks[at].spot), spots) {
    if change is :same(before, after) { @pair(in_book[before], after) }
  }
}

fn Pairing.pair_equal(edit self, tracks: [Track], spots: [Spot], key: fn(Spot) -> Text) {
  var waiting = Map<Text, List<Size>>()
  for at in @free_tracks(tracks).reversed() {
    waiting.get_or_insert(key(tracks[at].spot), []).push(at)
  }

  for at in @free_spots() {
    edit equals = waiting.get(key(spots[at])) else continue
    if equals.pop() is some(track) { @pair(track, at) }
  }
}

// Many small edits can take a paragraph too far from an earlier wording to resemble it.
fn Pairing.pair_earlier_forms(edit self, tracks: [Track], spots: [Spot]) {
  var had_by = Map<u64, Size>()
  for at in @free_tracks(tracks).reversed() {
    for form in tracks[at].history.forms { had_by[form] = at }
  }

  for at in @free_spots() {
    if had_by.get(form_of(spots[at].paragraph)) is some(track) { @pair(track, at) }
  }
}

// The links hold indexes of `tracks` and `spots`. The closest come first, and among equals those
// that explain the save with the least movement.
fn Pairing.links_between(
  self,
  tracks: [Track],
  spots: [Spot],
  from: [Size],
  to: [Size],
) -> List<likeness.Link> {
  // A spot that has no track yet would have been just after the one before it.
  var old_positions = List<Int>(), position = -1
  for owner in @owners {
    position = if owner is some(index) { tracks[index].position } else { position + 1 }
    old_positions.push(position)
  }

  likeness.paragraph_links(
    from.map(at => tracks[at].spot.paragraph),
    to.map(at => spots[at].paragraph),
  )
    .map(link => likeness.Link { ..link, before: from[link.before], after: to[link.after] })
    .sorted_by(link => {
      track = tracks[link.before]
      distance = (track.position - old_positions[link.after]).abs()
      (-link.overlap.likeness(), track.spot.chapter != spots[link.after].chapter, distance)
    })
}

fn Pairing.pair_similar(edit self, tracks: [Track], spots: [Spot]) {
  for link in @links_between(tracks, spots, @free_tracks(tracks), @free_spots()) {
    if not tracks[link.before].is_cut() or link.overlap.is_return() {
      @pair(link.before, link.after)
    }
  }
}

// A paragraph that has just left takes the place of a later copy of itself, which finishes a move
// that began with the paste. Returns the indexes of the copies' tracks.
fn Pairing.take_over_copies(edit self, tracks: [Track], spots: [Spot]) -> Set<Size> {
  left = @free_tracks(tracks).filter(at => not tracks[at].is_cut())
  todays = indexes(spots.size).filter(at => @owners[at] is some(owner) and tracks[owner].is_new)
  var copies = Set<Size>(), taken = Set<Size>()
  for link in @links_between(tracks, spots, left, todays) {
    if taken.has(link.after) { continue }
    original = tracks[link.before]
    owner = @owners[link.after] else panic("these spots were chosen by their owners")
    is_copy = link.overlap.is_near_copy() or original.spot.paragraph == spots[link.after].paragraph
    if is_copy and tracks[owner].id > original.id and not @is_paired[link.before] {
      copies.add(owner)
      taken.add(link.after)
      (@owners[link.after], @is_paired[link.before]) = (link.before, true)
    }
  }

  copies
}

// `owners` has the index of each spot's track, or none for a new paragraph. The tracks in `merged`
// turned out to be copies of others, and are no longer needed.
pub data Pairs { owners: List<Size?>, merged: Set<Size> }

pub fn pair_up(tracks: [Track], spots: [Spot]) -> Pairs {
  var pairing = Pairing {
    owners: List.filled(spots.size, none),
    is_paired: List.filled(tracks.size, false),
  }

  pairing.pair_undisturbed(tracks, spots)
  pairing.pair_equal(tracks, spots, spot => "{spot.chapter}\n{spot.paragraph.text}")
  pairing.pair_equal(tracks, spots, spot => spot.paragraph.text)
  pairing.pair_earlier_forms(tracks, spots)
  pairing.pair_similar(tracks, spots)
  merged = pairing.take_over_copies(tracks, spots)
  Pairs { owners: pairing.owners, merged }
}
