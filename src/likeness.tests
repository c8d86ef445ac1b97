fn passages(texts: [Str]) -> List<Passage> { texts.map(text => Passage.of(text)) }

// Returns how many earlier and later passages each family has.
fn shapes(before: [Str], after: [Str]) -> List<(Int, Int)> {
  families(passages(before), passages(after)).map(family => (family.before.size, family.after.size))
}

const rain = "The rain came down all night on the tin roof."
const lamp = "Mara trimmed the lamp and waited for the boat."

test "an edited passage is in the family of its earlier form" {
  expect shapes([rain, lamp], ["All night the rain came down on the slate roof."])
    == [(1, 1), (1, 0)]
  expect shapes(["He ran."], ["He walked."]) == [(1, 1)]
  expect shapes(["Yes"], ["“Yes, if you like,” she said."]) == [(1, 1)]
}

test "passages that share only common words are strangers" {
  expect shapes([rain], [lamp]) == [(1, 0), (0, 1)]
  expect shapes([rain], ["Rain."]) == [(1, 0), (0, 1)]
}

test "a split or a join makes one family" {
  expect shapes(["{rain} {lamp}"], [rain, lamp]) == [(1, 2)]
  expect shapes([rain, lamp], ["{rain} {lamp}"]) == [(2, 1)]
}

test "each passage finds its partner among many that are much alike" {
  before = List.filled_by(600, at => Passage.of("Tom went down to the harbor on day {at}."))
  after = List.filled_by(600, at => Passage.of("Jim went down to the harbor on day {599 - at}."))
  found = links(before, after)
  expect found.size == 1200 and found.all(link => link.before + link.after == 599)
}
