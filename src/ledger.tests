import ./samples {
  apron, boat, gulls, lamp, no, not_back, out_late, paragraphs_in, rain, slate, sleepless,
  tally_after, yes, yes_then,
}

// Like `tally_after`, for a book of one chapter.
fn chapter_tally(texts: [Str]) -> Tally {
  saves = texts.map(text => "1:{text}")
  tally_after(saves)
}

test "a paragraph is fresh however often it's saved while it's typed" {
  expect chapter_tally([
    rain,
    "{rain}|Ma",
    "{rain}|Mara trim",
    "{rain}|Mara trimmed a",
    "{rain}|{lamp}",
  ]) == Tally { fresh: 6 }
}

test "a paragraph from today stays fresh when it's polished" {
  expect chapter_tally(["", rain, slate]) == Tally { fresh: 10 }
}

test "changing a paragraph back takes back the reworking" {
  expect chapter_tally([rain, slate]) == Tally { reworked_in: 1, reworked_out: 1 }
  expect chapter_tally([rain, slate, rain]) == Tally {}
  expect chapter_tally(["No.|No.", "No.|No, never.", "No.|No."]) == Tally {}
}

test "the morning's work still shows once it's cut" {
  expect chapter_tally([rain, "{rain}|{lamp}", ""]) == Tally { fresh: 6, cut: 16 }
}

test "restoring a paragraph cancels its cut, whatever was written in between" {
  expect chapter_tally(["{rain}|{lamp}", lamp, "{lamp}|{boat}", "{lamp}|{boat}|{rain}"])
    == Tally { fresh: 6 }
  expect chapter_tally(["", rain, "", boat, "{rain}|{boat}"]) == Tally { fresh: 16 }
}

test "a paragraph that comes back changed is reworked, and no longer cut" {
  expect chapter_tally([rain, "", slate]) == Tally { reworked_in: 1, reworked_out: 1 }
}

test "restoring a paragraph beside its replacement cancels the cut" {
  other = "The rain had stopped by the time that she woke."
  expect chapter_tally([rain, "", "The rain", other, "{other}|{rain}"]) == Tally { fresh: 10 }
}

test "a paragraph that's pasted before it's deleted is a copy until then" {
  expect chapter_tally([rain, "{rain}|{rain}"]) == Tally { copied: 10 }
  expect chapter_tally([rain, "{rain}|{rain}", rain]) == Tally {}
  expect chapter_tally([rain, "{rain}|{slate}", slate]) == Tally { reworked_in: 1, reworked_out: 1 }
}

test "joining paragraphs isn't a cut, in one save or two" {
  expect chapter_tally(["{rain}|{lamp}", "{rain} {lamp}"]) == Tally {}
  expect chapter_tally(["{rain}|{lamp}", rain, "{rain} {lamp}"]) == Tally {}
}

test "any wording that a cut paragraph has had restores it" {
  reworking = Tally { reworked_in: 14, reworked_out: 15 }
  expect chapter_tally([out_late, not_back, "Her fa", "", not_back]) == reworking
  expect chapter_tally([out_late, not_back, "", out_late, "", not_back]) == reworking
}

test "a restored paragraph can be cut or copied like any other" {
  saves: [Str] = [out_late, not_back, "", out_late]
  expect chapter_tally(saves + [""]) == Tally { cut: 28 }
  expect chapter_tally(saves + ["{out_late}|{out_late}"]) == Tally { copied: 28 }
  expect chapter_tally(saves + saves) == Tally {}
}

test "paragraphs that were joined and cut come back one at a time, or together" {
  both = "{rain}|{lamp}"
  expect chapter_tally([both, "{rain} {lamp}", "The rain", "", lamp]) == Tally { cut: 10 }
  expect chapter_tally([both, "{rain} {lamp}", "The rain", "", each("", rain, lamp), both])
    == Tally {}
}

test "a word that was split off and cut comes back with its paragraph" {
  split = each("No.|{rain}", "{rain}|No.|{lamp}", "No.|Never.")
  whole = split.replace("|", " ")
  expect chapter_tally([whole, split, "", whole]) == Tally {}
  expect chapter_tally([out_late, "Her .", "Her . {lamp}", "Her .|{lamp}", "", out_late])
    == Tally {}
}

test "paragraphs that were backspaced to the same word each come back" {
  other = "The tide had turned by the time that she woke."
  both = "{rain}|{other}"
  back = each("", rain, other)
  expect chapter_tally([both, "The|{other}", other, "The", "", back, both]) == Tally {}
  expect chapter_tally([both, "The|The", "", back, both]) == Tally {}
}

test "beginning a paragraph as a cut one began doesn't restore that" {
  other = "The tide had turned by the time that she woke."
  expect chapter_tally(["", "The", rain, "", "The", other]) == Tally { fresh: 20, cut: 10 }
}

test "restoring one paragraph leaves another's reworking and cut" {
  scrap = each("T", "came.")
  expect chapter_tally(["Tom came.|{rain}", "{scrap}|{rain}", slate, "", "Tom came."])
    == Tally { reworked_in: 1, reworked_out: 1, cut: 10 }
}

test "a pasted paragraph is a copy, even if it could be what's left of another" {
  expect chapter_tally(["Nobody came.|No.", "No.|No."]) == Tally { cut: 2, copied: 1 }
}

test "each of two equal paragraphs is restored by itself" {
  twins = "{out_late}|{out_late}"
  expect chapter_tally([twins, "tea.|{out_late}", twins]) == Tally {}
  saves: [Str] = [twins, "{not_back}|{not_back}", "", out_late]
  expect chapter_tally(saves) == Tally { reworked_in: 14, reworked_out: 15, cut: 27 }
  expect chapter_tally(saves + [twins]) == Tally {}

  // Nothing is left of this one's cut draft, which is taken for part of the reworked paragraph.
  expect chapter_tally([
    "{twins}|{rain}",
    "{out_late}|the reef.|{rain}",
    "{out_late}|the|{rain}",
    "{out_late}|{slate}",
    "{twins}|{slate}",
  ]) == Tally { reworked_in: 1, reworked_out: 1 }
}

test "moving the twin of a changed paragraph leaves the counts alone" {
  changed = each(not_back, out_late.replace("tea", "supper"), out_late.first_bytes(48), "Her")
  saves: List<Text> = ["{out_late}|{out_late}", "{changed}|{out_late}"]
  expect chapter_tally([saves[0], saves[1], "{out_late}|{saves[1]}", "{out_late}|{changed}"])
    == chapter_tally([saves[0], saves[1]])
}

test "moving the twin of a half-cut paragraph isn't writing" {
  whole = "He ran. She stayed."
  expect chapter_tally([
    "{whole}|{whole}",
    "He ran.|She stayed.|{whole}",
    "He ran.|{whole}",
    "{whole}|He ran.|{whole}",
    "{whole}|He ran.",
  ]) == Tally { cut: 2 }
}

test "half of a split sentence can move, with writing in between" {
  (first, second) = ("The rain came down all", "night on the tin roof.")
  written = "{second}|{lamp}"
  expect chapter_tally([rain, "{first}|{second}", second, written, "{written}|{first}"])
    == Tally { fresh: 6 }
}

test "a line that's pasted while a similar one is edited isn't part of that edit" {
  (start, edited) = ("{no}|{yes}", each(yes_then, "“Ye", "{yes} {lamp}"))
  expect chapter_tally([start, "{no}|{edited}|{no}", "{edited}|{no}"])
    == chapter_tally([start, "{no}|{edited}"])
}

test "a paragraph that's pasted as a short line is deleted isn't an edit of that line" {
  pasted = each("{lamp}|{boat}|{sleepless}", "{lamp}|{sleepless}|{boat}")
  expect chapter_tally(["{sleepless}|{lamp}|No.|{boat}", "{sleepless}|{pasted}", pasted])
    == Tally { cut: 1 }
}

test "a line that's pasted as a similar one is deleted somewhere else isn't an edit of it" {
  pasted = "{lamp}|{boat}|{no}"
  expect chapter_tally(["{no}|{lamp}|{yes}|{boat}", "{no}|{pasted}", pasted]) == Tally { cut: 3 }
}

test "a pasted paragraph that's saved before it has a line of its own isn't writing" {
  pasted = "{boat}|{gulls}"
  expect chapter_tally(["{gulls}|{boat}", "{gulls}|{boat} {gulls}", "{gulls}|{pasted}", pasted])
    == Tally {}
}

test "a slip of the finger in a pasted paragraph, once it's undone, isn't writing" {
  start = "{gulls}|{boat}"
  saves: List<Text> = ["{start}|{gulls}", "{start}|{gulls} j", "{start}|{gulls}", "{boat}|{gulls}"]
  expect chapter_tally([start, saves[0], saves[1], saves[2], saves[3]]) == Tally {}
}

test "a paragraph that's written or reworked, and pasted before it's saved, is counted once" {
  expect chapter_tally([boat, "{sleepless}|{boat}|{sleepless}", "{boat}|{sleepless}"])
    == Tally { fresh: 27 }
  expect chapter_tally(["{rain}|{boat}", "{slate}|{boat}|{slate}", "{boat}|{slate}"])
    == Tally { reworked_in: 1, reworked_out: 1 }
}

test "a new paragraph that's pasted before its first save is written once, whatever else is saved" {
  (before, after) = each((boat, boat), ("No. No.", "No.|No."))
  expect chapter_tally([
    "{before}|{gulls}",
    "{after}|{apron}|{gulls}|{apron}",
    "{after}|{apron}|{gulls}",
  ]) == Tally { fresh: 22 }
}

test "equal lines that are all changed alike are each reworked" {
  (before, after) = each(("No.", "No!"), (no, yes), (rain, slate))
  times = each(2..=4)
  expect chapter_tally(["{before}|".repeat(times), "{after}|".repeat(times)])
    == Tally { reworked_in: times, reworked_out: times }
}

test "a line is edited into a repeat, even beside that line and another edit" {
  (said, then_said) = ("“Go,” he said.", "“Go,” he then said.")
  expect chapter_tally(["{yes}|{said}|{no}", "{no}|{then_said}|{no}"])
    == Tally { reworked_in: 2, reworked_out: 1 }
  expect chapter_tally(["“No.”|{boat}|'No.'", "“No.”|{boat}|“No.”"])
    == Tally { reworked_in: 1, reworked_out: 1 }
}

test "one of two equal lines that are changed differently can be pasted in that save" {
  expect chapter_tally(["No.|No.", "And No.|No. Then came more.|And No."])
    == Tally { fresh: 3, reworked_in: 1, copied: 2 }
}

test "a line that's edited and pasted in one save isn't the heir of one that's cut" {
  cut = each("No.", yes)
  expect chapter_tally(["{cut}|{no}", "And {no}|And {no}"])
    == Tally { reworked_in: 1, cut: cut.words().count(), copied: 4 }
}

test "a line that's pasted during other writing doesn't replace a similar one that was cut" {
  expect chapter_tally([no, "{no}|{yes}", no, "{no}|{lamp}|{no}", "{lamp}|{no}"])
    == Tally { fresh: 9, cut: 3 }
}

test "an edit or a split can make a paragraph equal another" {
  expect chapter_tally(["{no}|{yes}", "{no}|{no}"]) == Tally { reworked_in: 1, reworked_out: 1 }
  expect chapter_tally([no, "{no}|“N", "{no}|{no}"]) == Tally { fresh: 3 }
  expect chapter_tally(["{no}|{no} {lamp}", "{no}|{no}|{lamp}"]) == Tally {}
}

test "a line that's in the book twice can be cut during an edit of a similar one, and put back" {
  expect chapter_tally(["{no}|{no}|{yes}", "{no}|{yes_then}", "{no}|{yes_then}|{no}"])
    == Tally { reworked_in: 1 }
  (before, after) = ("There was no boat.", "There was still no boat.")
  expect chapter_tally(["No.|No.|{before}", "No.|{after}", "No.|No.|{after}"])
    == Tally { reworked_in: 1 }
}

test "two equal paragraphs that were cut together come back together, though one was changed" {
  twins = "{out_late}|{out_late}"
  expect chapter_tally([twins, "{not_back}|{out_late}", "", each("", out_late), twins]) == Tally {}
}

test "two equal paragraphs that were both changed come back together" {
  twins = "{out_late}|{out_late}"
  expect chapter_tally([twins, "{not_back}|{not_back}", "", twins]) == Tally {}
  expect chapter_tally(["No.|No.", "No. No.", "No.|No."]) == Tally {}
}

test "a paragraph can be pasted while its changed twin is edited again" {
  saves: [Str] = ["{no}|{no}", "{no}|{yes}"]
  go = "“Go,” she said."
  expect chapter_tally(saves + ["{no}|{go}|{no}", "{go}|{no}"])
    == Tally { reworked_in: 1, reworked_out: 1 }
}

test "a repeated line that was cut during one edit can be pasted during another" {
  (before, after) = ("There was no boat.", "There was still no boat.")
  expect chapter_tally(["No.|No.|{before}|{rain}", "No.|{after}|{rain}", "No.|{after}|{slate}|No."])
    == Tally { reworked_in: 2, reworked_out: 1 }
}

test "a cut stays a cut when a similar line is edited, in that save or a later one" {
  go = "“Go,” she said."
  halfway = each("{no}|{yes}", yes)
  expect chapter_tally(["{no}|{yes}", halfway, go])
    == Tally { reworked_in: 1, reworked_out: 1, cut: 3 }
  expect chapter_tally(["", "{no}|{yes}", halfway, go]) == Tally { fresh: 6, cut: 3 }
  expect chapter_tally(["No.|{no}|{no}", "And {no}|{no} {lamp}"])
    == Tally { fresh: 6, reworked_in: 1, cut: 1 }
  expect chapter_tally(["{yes}|{yes}", go]) == Tally { reworked_in: 1, reworked_out: 1, cut: 3 }
}

test "deleting a short line doesn't turn a new paragraph that has its word into reworking" {
  expect chapter_tally(["No.|{boat}", "{boat}|{sleepless}"]) == Tally { fresh: 27, cut: 1 }
  expect chapter_tally(["No.|{boat}|No.", "{boat}|No.|{sleepless}", "No.|{boat}|No.|{sleepless}"])
    == Tally { fresh: 27 }
}

test "a short line can still be carried on, or joined to a long paragraph" {
  expect chapter_tally(["No.", "No, I never said that to him."])
    == Tally { reworked_in: 7, reworked_out: 1 }
  expect chapter_tally(["{out_late}|No.", "{out_late} No."]) == Tally {}
}

test "a line stays cut when two others that equal it are edited, and can be put back" {
  edited = "No sir.|No sir.|No."
  saves: [Str] = ["No.|No.|No.|No.", "No.|No.|No.", edited]
  expect chapter_tally(saves) == Tally { reworked_in: 4, reworked_out: 2, cut: 1 }
  expect chapter_tally(saves + ["{edited}|No."]) == Tally { reworked_in: 4, reworked_out: 2 }
}

test "equal lines that are each carried on aren't cut" {
  expect chapter_tally(["No.|No.", "No. Then came more.|No. Nobody else did."])
    == Tally { fresh: 6 }
}

test "a paragraph can be split into equal halves" {
  half = each("No.", rain)
  expect chapter_tally(["{half} {half}", "{half}|{half}"]) == Tally {}
}

test "similar lines can still be joined" {
  expect chapter_tally(["{no}|{yes}", "{no} {yes}"]) == Tally {}
  expect chapter_tally(["No.|{no}", each("No. {no}", "{no} No.")]) == Tally {}
}

test "moving a line leaves the reworking that its changed twin was counted in" {
  changed = "And {no}|Oh no. She ran off."
  saves: [Str] = ["No.|{no}|No.", "No.|{no}|Oh no.", "No.|{changed}"]
  expect chapter_tally(saves).reworked_out == 1
  expect chapter_tally(saves + ["No.|{changed}|No.", "{changed}|No."]) == chapter_tally(saves)
}

test "new prose is fresh, whichever few of its words were in a line that's deleted" (
  start: u8,
  length: u8,
  is_cut_earlier: Bool,
) {
  words = prose.words_of(not_back)[1..]
  line = words[start % words.size..].first_items(1 + length % 3)
  morning = "“{line.join(" ")}?”|{lamp}"
  expect chapter_tally([morning, if is_cut_earlier { lamp } else { morning }, "{lamp}|{not_back}"])
    == Tally { fresh: 27, cut: line.size }
}

fn jumble(choices: [u8]) -> List<Passage> {
  pieces: [Str] = [rain, slate, lamp, boat, "No.", "the", "Mara", "|", "|", "|"]
  paragraphs_in(choices.map(choice => pieces[choice % pieces.size]).join(" "))
}

test "after any day, the counts balance and a cut can be undone" (saves: List<List<u8>>, at: u8) {
  morning = paragraphs_in("{rain}|{lamp}|No.|No.")
  var ledger = Ledger.new(morning)
  for save in saves.first_items(8) {
    book = jumble(save.first_items(30))
    ledger.record(book, [Place { before: ledger.book, after: book }])
    tally = ledger.tally()
    expect tally.gained() - tally.lost() == word_count(book) - word_count(morning)

    ledger.record(book.first_items(at % 4), [Place { before: book }])
    ledger.record(book.reversed(), [Place { after: book }])
    expect ledger.tally() == tally
  }
}
