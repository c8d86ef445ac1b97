// Decides which paragraph of the last save, or which cut one, each paragraph of a new save is.
import diff
import ./bags
import ./likeness
import ./lookalikes { min_repeated_words }
import ./places { Whereabouts, changed_places }
import ./prose { Passage }
import ./track { Spot, Track, form_of }

// `owners` has the index of each spot's track, and `is_paired` says which tracks are taken.
type Pairing { owners: List<Size?>, is_paired: List<Bool> }

fn indexes(count: Size) -> List<Size> { List.filled_by(count, at => at) }

fn Pairing.pair(edit self, track: Size, spot: Size) {
  if @owners[spot] is none and not @is_paired[track] {
    (@owners[spot], @is_paired[track]) = (track, true)
  }
}

fn Pairing.free_spots(self) -> List<Size> {
  indexes(@owners.size).filter(at => @owners[at] is none)
}

// Those that were in the book until this save come first.
fn Pairing.free_tracks(self, tracks: [Track]) -> List<Size> {
  indexes(tracks.size)
    .filter(at => not @is_paired[at])
    .sorted_by(at => (tracks[at].is_cut(), tracks[at].position))
}

// A diff keeps paragraphs that are alike, such as "No.", from changing places with each other.
fn Pairing.pair_undisturbed(edit self, tracks: [Track], spots: [Spot]) {
  in_book = @free_tracks(tracks).filter(at => not tracks[at].is_cut())
  for change in diff.items(in_book.map(at => tracks[at].spot), spots) {
    if change is :same(before, after) { @pair(in_book[before], after) }
  }
}

fn Pairing.pair_equal(
  edit self,
  tracks: [Track],
  spots: [Spot],
  key: fn(Spot) -> Text,
  may_pair: fn(Track) -> Bool,
) {
  var waiting = Map<Text, List<Size>>()
  for at in @free_tracks(tracks).filter(at => may_pair(tracks[at])).reversed() {
    waiting.get_or_insert(key(tracks[at].spot), []).push(at)
  }

  for at in @free_spots() {
    edit equals = waiting.get(key(spots[at])) else continue
    if equals.pop() is some(track) { @pair(track, at) }
  }
}

// Many small edits can take a paragraph too far from an earlier wording to resemble it.
fn Pairing.pair_earlier_forms(edit self, tracks: [Track], spots: [Spot]) {
  var had_by = Map<u64, Size>()
  for at in @free_tracks(tracks).reversed() {
    for form in tracks[at].history.forms { had_by[form] = at }
  }

  for at in @free_spots() {
    if had_by.get(form_of(spots[at].paragraph)) is some(track) { @pair(track, at) }
  }
}

// Returns where each spot was before the save. One that has no track yet would have been just after
// the one before it.
fn Pairing.old_positions(self, tracks: [Track]) -> List<Int> {
  var positions = List<Int>(), position = -1
  for owner in @owners {
    position = if owner is some(index) { tracks[index].position } else { position + 1 }
    positions.push(position)
  }

  positions
}

// The links hold indexes of `tracks` and `spots`. The closest come first, and among equals those
// that explain the save with the least movement. A mere likeness in another chapter comes last.
fn Pairing.links_between(
  self,
  tracks: [Track],
  spots: [Spot],
  from: [Size],
  to: [Size],
) -> List<likeness.Link> {
  old_positions = @old_positions(tracks)
  (earlier, later) = (from.map(at => tracks[at].spot.paragraph), to.map(at => spots[at].paragraph))
  firsts = bags.first_equals(earlier)
  var equals = Map<(Text, Size), List<Size>>(), links = List<likeness.Link>()
  for index, at in from {
    if tracks[at].is_cut() { continue }
    equals.get_or_insert((tracks[at].spot.chapter, firsts[index]), []).push(at)
  }

  for link in likeness.paragraph_links(earlier, later) {
    (before, after) = (from[link.before], to[link.after])
    links.push(likeness.Link { ..link, before, after })

    // The link is as good for the equal paragraphs that stood nearest, in the same chapter.
    local = equals.get((spots[after].chapter, firsts[link.before])) else continue
    next = local.partition_point(at => tracks[at].position < old_positions[after])
    for at in local[max(next - 1, 0)..].first_items(2) {
      links.push(likeness.Link { ..link, before: at, after })
    }
  }

  links.sorted_by(link => {
    track = tracks[link.before]
    distance = (track.position - old_positions[link.after]).abs()
    is_away = track.spot.chapter != spots[link.after].chapter
    (is_away and not link.overlap.is_near_copy(), -link.overlap.likeness(), is_away, distance)
  })
}

// Returns the first and last position that each spot could have had before the save, since equal
// neighbors could be in any order.
fn Pairing.old_places(self, tracks: [Track], spots: [Spot]) -> List<(Int, Int)> {
  old_positions = @old_positions(tracks)
  var places = List<(Int, Int)>()
  for run in spots.chunks_by(spot => spot) {
    before = old_positions.get(places.size - 1) else -1
    places.grow_by(run.size, (before + 1, before + run.size))
  }

  places
}

// Leaves out the links from a line that has or had equals to a mere likeness that isn't in its
// place.
fn without_strays(links: [likeness.Link], tracks: [Track], spots: [Spot]) -> List<likeness.Link> {
  if links.is_empty() { return [] }
  forms = tracks.map(track => form_of(track.spot.paragraph))
  var holders = Map<u64, Int>()
  for at, track in tracks {
    holders.increment(forms[at])
    if track.history.forms.first() is some(first) and first != forms[at] {
      holders.increment(first)
    }
  }

  if links.all(link => holders[forms[link.before]] == 1) { return copy links }
  whereabouts = Whereabouts.of(changed_places(tracks, spots))
  links.filter(link => {
    (line, wording) = (tracks[link.before].spot.paragraph, spots[link.after].paragraph)
    if holders[forms[link.before]] == 1 or link.overlap.is_near_copy() { return true }
    if line.words >= min_repeated_words and wording.text.contains(line.text) { return true }
    not tracks[link.before].is_cut() and whereabouts.is_in_place_of(wording, line)
  })
}

// A repeat of an outsider, or of a paragraph that's still there, may be half of a move, so it's an
// edit only of the one whose place it has.
fn Pairing.pair_similar(edit self, tracks: [Track], spots: [Spot], outsiders: [Passage]) {
  known = Set.of(@owners.filter_map(owner => tracks[try owner].spot.paragraph) + outsiders)
  (is_repeat, places) = (spots.map(spot => known.has(spot.paragraph)), @old_places(tracks, spots))
  wordings = Set.of(tracks.flat_map(track => copy track.history.forms))
  is_put_back = List.filled_by(spots.size, at => {
    @owners[at] is none and wordings.has(form_of(spots[at].paragraph))
  })

  // A backup that was made and deleted today is like whatever its originals become.
  chapters = Set.of(spots.map(spot => spot.chapter))
  sources = @free_tracks(tracks).filter(at => {
    not (tracks[at].is_new and tracks[at].is_cut()) or chapters.has(tracks[at].spot.chapter)
  })

  links = @links_between(tracks, spots, sources, @free_spots())
  for link in without_strays(links, tracks, spots) {
    (track, (first, last)) = (tracks[link.before], places[link.after])
    is_in_place =
      first <= track.position <= last and track.spot.chapter == spots[link.after].chapter
    is_paste = is_repeat[link.after] and not is_in_place
    is_return = link.overlap.is_return() and not is_put_back[link.after]
    if not is_paste and (not track.is_cut() or is_return) { @pair(link.before, link.after) }
  }
}

// Equal lines that stood together can't be told apart, so they keep their order.
fn Pairing.untangle_neighbors(edit self, tracks: [Track]) {
  var placed = List<(Size, Size)>()
  for at, owner in @owners {
    if owner is some(track) and not tracks[track].is_cut() { placed.push((track, at)) }
  }

  placed.sort_by_int(((track, _)) => tracks[track].position)
  for run in placed.chunks_by(((track, _)) => tracks[track].spot) {
    for turn, at in run.map(((_, spot)) => spot).sorted() { @owners[at] = run[turn].0 }
  }
}

// A paragraph that has just left takes the place of a later copy of itself, which finishes a move
// that began with the paste. One of today's that's among the cuts had no reworked copy, and a
// backup isn't half of a move. Returns the indexes of the copies' tracks.
fn Pairing.take_over_copies(edit self, tracks: [Track], spots: [Spot], hints: Hints) -> Set<Size> {
  (cuts, backups) = (Set.of(hints.cuts), Set.of(hints.backups))
  left = @free_tracks(tracks)
    .filter(at => not tracks[at].is_cut() and not backups.has(tracks[at].spot.paragraph))
  todays = indexes(spots.size).filter(at => {
    @owners[at] is some(owner) and tracks[owner].is_new and not backups.has(spots[at].paragraph)
  })

  var copies = Set<Size>(), taken = Set<Size>()
  for link in @links_between(tracks, spots, left, todays) {
    if taken.has(link.after) { continue }
    original = tracks[link.before]
    owner = @owners[link.after] else panic("these spots were chosen by their owners")
    is_cut = original.is_new and cuts.has(original.spot.paragraph)
    is_copy = (link.overlap.is_near_copy() and not is_cut)
      or original.spot.paragraph == spots[link.after].paragraph
    if is_copy and tracks[owner].id > original.id and not @is_paired[link.before] {
      copies.add(owner)
      taken.add(link.after)
      (@owners[link.after], @is_paired[link.before]) = (link.before, true)
    }
  }

  copies
}

// `owners` has the index of each spot's track, or none for a new paragraph. The tracks in `merged`
// turned out to be copies of others, and are no longer needed.
pub data Pairs { owners: List<Size?>, merged: Set<Size> }

// What the ledger has made of a save.
pub data Hints {
  outsiders: List<Passage> = [],
  cuts: List<Passage> = [],
  backups: List<Passage> = [],
}

pub fn pair_up(tracks: [Track], spots: [Spot], hints: Hints = Hints {}) -> Pairs {
  var pairing = Pairing {
    owners: List.filled(spots.size, none),
    is_paired: List.filled(tracks.size, false),
  }

  pairing.pair_undisturbed(tracks, spots)
  pairing.pair_equal(tracks, spots, spot => "{spot.chapter}\n{spot.paragraph.text}", _ => true)

  // An edit that's undone isn't the return of a copy that was deleted from another chapter.
  pairing.pair_equal(
    tracks,
    spots,
    spot => spot.paragraph.text,
    found => not (found.is_new and found.is_cut()),
  )
  pairing.pair_earlier_forms(tracks, spots)
  pairing.pair_equal(tracks, spots, spot => spot.paragraph.text, _ => true)
  pairing.pair_similar(tracks, spots, hints.outsiders)
  pairing.untangle_neighbors(tracks)
  merged = pairing.take_over_copies(tracks, spots, hints)
  Pairs { owners: pairing.owners, merged }
}

// Returns the same pairs, with equal paragraphs exchanged so that as many as can be are where the
// order of the tracks has them.
pub fn Pairs.with_equals_in_order(self, tracks: [Track], spots: [Spot]) -> Pairs {
  var owners = copy @owners, places: List<Size?> = List.filled(tracks.size, none)
  for at, owner in owners {
    if owner is some(track) { places[track] = at }
  }

  standing = indexes(tracks.size).filter(at => not @merged.has(at))
  at_home = standing.map(at => Spot {
    chapter: tracks[at].home,
    paragraph: if places[at] is some(spot) {
      spots[spot].paragraph
    } else {
      tracks[at].spot.paragraph
    },
  })

  for change in diff.items(at_home, spots) {
    :same(index, spot) = change else continue
    track = standing[index]
    (other_track, other_spot) = (owners[spot], places[track])
    if other_spot is some(at) { owners[at] = other_track }
    if other_track is some(at) { places[at] = other_spot }
    (owners[spot], places[track]) = (track, spot)
  }

  Pairs { owners, merged: @merged }
}

// A spot that has no track, and one whose track once had its wording.
pub data Comeback { spot: Size, holder: Size }

// Returns the spots that have an earlier wording of a track for which `may_go_back` is true.
pub fn Pairs.comebacks(
  self,
  tracks: [Track],
  spots: [Spot],
  may_go_back: fn(Track, Spot) -> Bool,
) -> List<Comeback> {
  var had_by = Map<u64, List<(Size, Size)>>(), taken = Set<Size>(), found = List<Comeback>()
  for at, owner in @owners {
    index = owner else continue
    for form in tracks[index].history.forms { had_by.get_or_insert(form, []).push((at, index)) }
  }

  for at, spot in spots {
    if @owners[at] is not none { continue }
    holders = had_by.get(form_of(spot.paragraph)) else continue
    (holder, _) = holders.first_where(((other, index)) => {
      not taken.has(other)
        and spots[other].paragraph != spot.paragraph
        and may_go_back(tracks[index], spot)
    }) else continue

    taken.add(holder)
    found.push(Comeback { spot: at, holder })
  }

  found
}
