import ./samples { boat, lamp, paragraphs_in, rain }

data Counts { fresh: Int = 0, put: Int = 0, taken: Int = 0, trimmed: Int = 0, copied: Int = 0 }

fn counts(morning: Str, drafts: Str) -> Counts {
  (before, after) = (paragraphs_in(morning), paragraphs_in(drafts))
  writing = compare(before, after, [], Lineage.new(), Roots.new(), Loans.new(), :all)
  Counts {
    fresh: word_count(writing.new_sentences),
    put: writing.reworked_in,
    taken: writing.reworked_out,
    trimmed: writing.trimmed,
    copied: writing.repeated + word_count(writing.borrowed()),
  }
}

test "a new sentence is fresh, in a new paragraph or an old one" {
  expect counts("", rain) == Counts { fresh: 10 }
  expect counts(rain, "{rain}|{lamp}") == Counts { fresh: 6 }
  expect counts(lamp, "{rain} {lamp} {boat}") == Counts { fresh: 16 }
}

test "only the words that changed in a sentence are reworked" {
  expect counts(rain, rain.replace("tin", "old slate")) == Counts { put: 2, taken: 1 }
  expect counts(lamp, "Mara trimmed the lamp and slept. {boat}")
    == Counts { fresh: 6, put: 1, taken: 1 }
  expect counts(rain, "The rain came down all night. It drummed on the tin roof.")
    == Counts { put: 3, taken: 1 }
}

test "one word in common doesn't make a new sentence a reworking" {
  expect counts(lamp, "Mara trimmed the lamp. She waited.") == Counts { fresh: 2, put: 1, taken: 3 }
}

test "a sentence that's gone is trimmed, even if a new one stands in its place" {
  expect counts("{rain} {lamp}", rain) == Counts { trimmed: 6 }
  expect counts("{rain} {lamp}", "{rain} {boat}") == Counts { fresh: 6, trimmed: 6 }
}

test "splitting and joining paragraphs, and carrying a sentence to another, aren't writing" {
  expect counts("{rain} {lamp} {boat}", "{rain}|{lamp}|{boat}") == Counts {}
  expect counts("{rain}|No.|{boat}", "{rain} No. {boat}") == Counts {}
  expect counts("{rain} No.|{lamp} {boat}", "{rain}|{lamp} No. {boat}") == Counts {}
}

test "half of a split paragraph can still be reworked" {
  expect counts("{rain} {lamp}", "{rain}|Mara lit the lamp and waited.")
    == Counts { put: 1, taken: 1 }
}

test "a copy that's been touched up isn't fresh" {
  expect counts(rain, "{rain}|{rain.replace("tin", "slate")}")
    == Counts { copied: 10, put: 1, taken: 1 }
}

test "a long sentence that's used again is copied, and a short one is fresh" {
  expect counts("{rain} {lamp}|{boat}", "{rain} {lamp}|{boat} {lamp}") == Counts { copied: 6 }
  expect counts("{rain} No.|{boat}", "{rain} No.|{boat} No.") == Counts { fresh: 1 }
}

fn jumble(choices: [u8]) -> Text {
  pieces: [Str] = [rain, lamp, boat, "No.", "the", "Mara", "waited.", "|", "|"]
  choices.map(choice => pieces[choice % pieces.size]).join(" ")
}

test "the counts add up to the change in length" (morning: List<u8>, drafts: List<u8>) {
  (before, after) = (jumble(morning), jumble(drafts))
  found = counts(before, after)
  expect found.fresh + found.put + found.copied - found.taken - found.trimmed
    == prose.words_of(after).size - prose.words_of(before).size
  expect counts(before, before) == Counts {}
}
