import ./prose { Passage }
import ./samples { lamp, rain }

fn spots_in(chapter: Str, texts: [Str]) -> List<Spot> {
  texts.map(text => Spot { chapter, paragraph: Passage.of(text) })
}

fn tracks_of(spots: [Spot]) -> List<Track> {
  List.filled_by(spots.size, at => Track.new(at, spots[at], at))
}

test "a paragraph is known in another file, and in other words" {
  tracks = tracks_of(spots_in("1", [rain, lamp]))
  spots = spots_in("2", ["Dawn.", lamp, rain.replace("tin", "slate")])
  expect pair_up(tracks, spots).owners == [none, 1, 0]
}

test "paragraphs that are alike keep their places" {
  tracks = tracks_of(spots_in("1", ["No.", rain, "No.", lamp]))
  expect pair_up(tracks, spots_in("1", [rain, "No.", lamp])).owners == [1, 2, 3]
}

test "a cut paragraph isn't taken for one that only begins like it" {
  var tracks = tracks_of(spots_in("1", [rain]))
  tracks[0].cut_before = 1
  expect pair_up(tracks, spots_in("1", ["The rain"])).owners == [none]
  expect pair_up(tracks, spots_in("1", [rain.replace("tin", "slate")])).owners == [0]
}

test "a deleted paragraph takes over its copy" {
  var tracks = tracks_of(spots_in("1", [rain]) + spots_in("2", [rain]))
  tracks[1].is_new = true
  expect pair_up(tracks, spots_in("2", [rain])) == Pairs { owners: [0], merged: Set.of([1]) }
}
