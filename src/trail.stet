// Follows each paragraph through the day's saves, to tell which have moved or been changed back.
import bytes { Bytes }
import ./order
import ./pairing { Comeback, Hints, Pairs }
import ./prose { Chapter }
import ./renames { Contents }
import ./track { Spot, Track }

// The tracks are in the order that the book would have if nothing had been moved or cut. So a
// paragraph is moved when it's out of that order or in another chapter, and moving it back undoes
// that.
pub type Trail {
  pub readonly tracks: List<Track>,
  next_id: Size,
  saves: Size = 0,
  pub readonly empty_chapters: List<Text> = [],
}

pub Trail is Bytes

spec fn in_book(tracks: [Track]) -> [Track] { tracks.filter(track => not track.is_cut()) }

// Says that `placed` has a track at each of the spots, in order.
spec fn is_placed(placed: [Track], spots: [Spot]) -> Bool {
  placed.size == spots.size and every at in 0..spots.size {
    placed[at].spot == spots[at] and placed[at].position == at and not placed[at].is_cut()
  }
}

pub fn Trail.new(spots: [Spot], empty_chapters: [Text] = []) -> Trail {
  claim result.spots() == spots and moved_in(result.tracks) == 0

  tracks = List.filled_by(spots.size, at => Track.new(at, spots[at], at))
  trail = Trail { tracks, next_id: spots.size, empty_chapters }
  proof gives_back_its_spots(trail, trail.tracks, spots)
  trail
}

// Returns the book as it stood at the last save.
pub fn Trail.spots(self) -> List<Spot> { track.spots_in_book(@tracks) }

proof fn gives_back_its_spots(trail: Trail, placed: [Track], spots: [Spot]) {
  require is_placed(placed, spots), is_permutation(in_book(trail.tracks), placed)
  claim trail.spots() == spots

  ordered = in_book(trail.tracks).sorted_by(track => track.position)
  permutation_sorted(ordered, placed, (a, b) => a.position < b.position)
}

pub spec fn moved_in(tracks: [Track]) -> Int { tracks.sum(track => track.moved_words()) }

pub fn Trail.moved_words(self) -> Size {
  claim result == moved_in(@tracks)
  claim result <= @spots().sum(spot => spot.paragraph.words)

  spec present = in_book(@tracks)
  prove moved_in(@tracks) <= present.sum(track => track.spot.paragraph.words)
  proof permutation_sum(
    present.sorted_by(track => track.position),
    present,
    track => track.spot.paragraph.words,
  )
  @tracks.sum(track => track.moved_words())
}

// Returns the paragraphs that were changed back more than once, with the most changed first.
pub fn Trail.kept_changing_back(self) -> List<Track> {
  @tracks
    .filter(track => track.history.times_changed_back >= 2)
    .sorted_by(track => -track.history.times_changed_back)
}

// A chapter that has left the book gives up its name to the one that now has it, and gets one that
// no file or other chapter can have.
fn Trail.rename(edit self, take new_names: Map<Text, Text>) {
  for name in new_names.values() { _ = new_names.get_or_insert(name, "{name} in save {@saves}") }
  for edit track in @tracks {
    if new_names.get(track.home) is some(name) { track.home = name }
    if new_names.get(track.spot.chapter) is some(name) { track.spot.chapter = name }
  }
}

// Follows any renaming, and then pairs the spots with the tracks.
fn Trail.pair_up(edit self, after: Contents, hints: Hints) -> Pairs {
  before = Contents { spots: @spots(), empty: @empty_chapters }
  has_same_names = after.names() == before.names()
  guess = if has_same_names {
    pairing.pair_up(@tracks, after.spots, hints)
  } else {
    // Otherwise a line that two chapters share would stay with its name, and not with its chapter.
    nameless = @tracks.map(track => Track { ..track, spot: track.spot.without_chapter() })
    pairing.pair_up(nameless, after.spots.map(spot => spot.without_chapter()), hints)
  }

  new_names = renames.find(@tracks, guess.owners, before, after)
  if has_same_names and new_names.all((from, to) => from == to) { return guess }
  @rename(new_names)
  pairing.pair_up(@tracks, after.spots, hints)
}

// How a paragraph of a save stands to the order of the tracks. An unsettled one needs a new place
// in it. It was written while one that's now restored was away, so nobody knew which side it was
// on.
type Standing = new | unsettled | in_place | moved

// Says that the paragraph at this position has a track, and is in that track's own chapter.
spec fn Trail.is_at_home(self, spots: [Spot], owners: [Size?], at: Int) -> Bool {
  0 <= at < min(owners.size, spots.size)
    and owners[at] is some(owner)
    and owner < @tracks.size
    and @tracks[owner].home == spots[at].chapter
}

// Says that the paragraphs at two positions aren't in the opposite order to their tracks.
spec fn keep_order(owners: [Size?], first: Int, second: Int) -> Bool {
  if 0 <= first < second < owners.size and owners[first] is some(a) and owners[second] is some(b) {
    a < b
  }
}

// Judges each paragraph by its chapter alone.
fn Trail.standings_by_chapter(self, spots: [Spot], owners: [Size?]) -> List<Standing> {
  claim result.size == owners.size
  claim every at in 0..owners.size {
    (result[at] is :new) == (owners[at] is none)
      and (result[at] is :unsettled | :in_place) == @is_at_home(spots, owners, at)
      and if result[at] is :unsettled { @is_newer_than_a_return(owners, at) }
  }

  returns_from = owners.filter_map(owner => @tracks[try owner].cut_before)
  first = returns_from.min()
  var standings = List<Standing>()
  for position, owner in owners {
    standings.push(
      if owner is some(index) {
        track = @tracks[index]
        is_newer = first is some(id) and track.id >= id
        if track.home != spots[position].chapter {
          :moved
        } else if is_newer and track.is_steady() {
          :unsettled
        } else {
          :in_place
        }
      } else {
        :new
      }
    )
  }

  standings
}

spec fn Trail.is_newer_than_a_return(self, owners: [Size?], at: Int) -> Bool {
  0 <= at < owners.size and owners[at] is some(own) and own < @tracks.size and any owner in owners {
    owner is some(other)
      and other < @tracks.size
      and @tracks[other].cut_before is some(id)
      and @tracks[own].id >= id
  }
}

// When two paragraphs have changed places, the one that moved is the one that was cut or moved
// before, or else the shorter.
fn Trail.standings(self, spots: [Spot], owners: [Size?]) -> List<Standing> {
  claim result.size == owners.size

  // No move is missed. A paragraph in another chapter has moved, and so has one of any two that
  // have changed places.
  claim every at in 0..owners.size {
    (result[at] is :new) == (owners[at] is none)
      and (result[at] is :new | :moved or @is_at_home(spots, owners, at))
      and if result[at] is :unsettled { @is_newer_than_a_return(owners, at) }
  }

  claim every j in 0..owners.size {
    every i in 0..j {
      if result[i] is :in_place and result[j] is :in_place { keep_order(owners, i, j) }
    }
  }

  // And none is made up. If they're all in order, only one in another chapter has moved.
  claim if every j in 0..owners.size {
    every i in 0..j { keep_order(owners, i, j) }
  } {
    every at in 0..owners.size {
      if result[at] is :moved { not @is_at_home(spots, owners, at) }
    }
  }

  by_chapter = @standings_by_chapter(spots, owners)
  var items = List<order.Item>(), item_at = List<Size>()
  spec var positions = List<Int>()
  for at, owner in owners {
    invariant item_at.size == at and positions.size == items.size
    invariant every i in 0..items.size {
      0 <= positions[i] < at and owners[positions[i]] == items[i].rank
    }

    invariant every j in 0..items.size {
      every i in 0..j { positions[i] < positions[j] }
    }

    invariant every done in 0..at {
      if by_chapter[done] is :in_place {
        item_at[done] < items.size and positions[item_at[done]] == done
      }
    }

    item_at.push(items.size)
    if by_chapter[at] is :in_place and owner is some(rank) {
      weight: (Size, Size) = (Int(@tracks[rank].is_steady()), spots[at].paragraph.words)
      items.push(order.Item { rank, weight })
      spec positions = positions + [at]
    }
  }

  stayed = order.unmoved(items)
  List.filled_by(owners.size, at => {
    if by_chapter[at] is :in_place and not stayed[item_at[at]] {
      Standing.moved
    } else {
      by_chapter[at]
    }
  })
}

// Returns the track of each spot, as it now is.
fn Trail.placed(self, spots: [Spot], owners: [Size?], standings: [Standing]) -> List<Track> {
  claim is_placed(result, spots)
  claim every at in 0..result.size { result[at].is_moved == (standings.get(at) == :moved) }

  var placed = List<Track>(), id = @next_id
  for position, spot in spots {
    is_moved = standings[position] is :moved
    if owners[position] is some(owner) {
      var track = copy @tracks[owner]
      track.continue_at(spot, position, is_moved, @saves)
      placed.push(track)
    } else {
      placed.push(Track { ..Track.new(id, spot, position, @saves), is_moved })
      id += 1
    }
  }

  placed
}

// Returns the tracks that are out of the book, with their indexes.
fn Trail.cut_tracks(self, pairs: Pairs) -> List<(Size, Track)> {
  claim every entry in result { entry.1.is_cut() }

  present = Set.of(pairs.owners.filter_map(owner => owner))
  var cut = List<(Size, Track)>()
  for at, track in @tracks {
    if present.has(at) or pairs.merged.has(at) { continue }
    cut.push(
      (
        at,
        if track.is_cut() {
          track
        } else {
          Track { ..track, cut_before: @next_id, touched_in: @saves }
        },
      )
    )
  }

  cut
}

// Puts a save's tracks in the old tracks' order. One that has no place there goes after the last
// one before it that's in place.
fn in_order(
  cut: [(Size, Track)],
  placed: [Track],
  owners: [Size?],
  standings: [Standing],
) -> List<Track> {
  claim is_permutation(result, cut.map(entry => entry.1) + placed)

  var ranked = cut.map(entry => (Int(entry.0), entry.1)), last_in_place = -1
  for at, track in placed {
    invariant ranked.map(entry => entry.1) == cut.map(entry => entry.1) + placed[..at]

    rank: Int = if standings[at] is :unsettled {
      last_in_place
    } else {
      owners[at] else last_in_place
    }

    if standings[at] is :in_place { last_in_place = rank }
    ranked.push((rank, track))
  }

  ranked.sort_by_int(entry => entry.0)
  ranked.map(entry => entry.1)
}

spec fn words_moved(spots: [Spot], standings: [Standing]) -> Int {
  range_list(0, spots.size).sum(at => {
    if standings.get(at) == :moved and spots.get(at) is some(spot) {
      spot.paragraph.words
    } else {
      0
    }
  })
}

fn Trail.rearrange(edit self, spots: [Spot], pairs: Pairs) {
  claim @spots() == spots
  claim moved_in(@tracks) == words_moved(spots, (old self).standings(spots, pairs.owners))

  standings = @standings(spots, pairs.owners)
  (cut, placed) = (@cut_tracks(pairs), @placed(spots, pairs.owners, standings))
  @tracks = in_order(cut, placed, pairs.owners, standings)
  @next_id += pairs.owners.count(owner => owner is none)

  spec gone = cut.map(entry => entry.1)
  proof permutation_filter(@tracks, gone + placed, track => not track.is_cut())
  prove in_book(gone).size == 0 and in_book(placed) == placed
  proof gives_back_its_spots(self, placed, spots)
  proof permutation_sum(@tracks, gone + placed, track => track.moved_words())
  prove gone.sum(track => track.moved_words()) == 0
  prove placed.sum(track => track.moved_words()) == words_moved(spots, standings)
}

fn Trail.words_that_move(self, spots: [Spot], pairs: Pairs) -> Size {
  var words = 0
  for at, standing in @standings(spots, pairs.owners) {
    if standing is :moved { words += spots[at].paragraph.words }
  }

  words
}

// Nobody can tell which of several equal lines was cut or put back, so they aren't said to have
// moved if they could have stayed.
fn Trail.with_fewest_moves(self, spots: [Spot], take pairs: Pairs) -> Pairs {
  moved = @words_that_move(spots, pairs)
  if moved == 0 { return pairs }
  exchanged = pairs.with_equals_in_order(@tracks, spots)
  if @words_that_move(spots, exchanged) < moved { exchanged } else { pairs }
}

// Gives each track to its earlier wording, as a cut that's restored, and leaves its holder as new.
fn Trail.give_back(edit self, spots: [Spot], edit pairs: Pairs, comebacks: [Comeback]) {
  first_new = @tracks.filter(track => track.is_new).map(track => track.id).min() else @next_id
  for comeback in comebacks {
    owner = pairs.owners[comeback.holder] else panic("a holder has a track")
    @tracks[owner].rewind(spots[comeback.spot].paragraph, max(first_new, @tracks[owner].id + 1))
    pairs.owners.swap(comeback.spot, comeback.holder)
  }
}

// A cut paragraph is taken to have become a like one that's typed somewhere else, until its own
// wording is back. One that the book still has may be half of another move, so that's believed only
// if less has then moved.
fn Trail.undo_guesses(edit self, spots: [Spot], edit pairs: Pairs) {
  if not pairs.owners.has(none) or not @tracks.any(track => track.is_moved) { return }
  present = Set.of(pairs.owners.filter_map(owner => @tracks[try owner].spot.paragraph))
  sure = pairs.comebacks(@tracks, spots, (track, spot) => {
    track.is_moved and not present.has(spot.paragraph)
  })

  @give_back(spots, edit pairs, sure)
  likely = pairs.comebacks(@tracks, spots, (track, spot) => track.home == spot.chapter)
  if likely.is_empty() { return }
  var trial = copy self, trial_pairs = copy pairs
  trial.give_back(spots, edit trial_pairs, likely)
  if trial.words_that_move(spots, trial_pairs) < @words_that_move(spots, pairs) {
    @give_back(spots, edit pairs, likely)
  }
}

// Takes in the book as it stands after a save. `spots` are the paragraphs of `chapters`.
pub fn Trail.follow(edit self, chapters: [Chapter], spots: [Spot], hints: Hints = Hints {}) {
  claim @spots() == spots
  claim if spots == (old self).spots() and @empty_chapters == old @empty_chapters {
    self == old self
  }

  empty = renames.empty_among(chapters, spots)
  if spots == @spots() and empty == @empty_chapters { return }
  @saves += 1
  var pairs = @pair_up(Contents { spots, empty }, hints)
  @empty_chapters = empty
  if spots == @spots() { return }
  @undo_guesses(spots, edit pairs)
  @rearrange(spots, @with_fewest_moves(spots, pairs))
}
