import ./samples { boat, day_after, gulls, lamp, rain, slate }

fn summary_after(saves: [Str]) -> Text { text_of(lines_of(day_after(saves))) }

test "a morning that shortened the book still shows its writing" {
  saves: [Str] = [
    "one.md:{lamp}|{rain}|{boat}",
    "one.md:{lamp}|{slate}|{boat}",
    "one.md:{lamp}|{rain}",
    "one.md:{lamp}|{slate}|{gulls}",
  ]

  expect summary_after(saves) == """
    The Day's Real Writing, Friday 8 January
    The book is 2 words shorter, and you still wrote 4 words of new prose.

      Fresh writing             +4
      Reworking              +1 −1
      Cuts                      −6
      Moves                      0

      5 gained − 7 lost = −2
      22 → 20 words

    Paragraphs you kept changing back
      one, paragraph 2: 2 times
        “The rain came down all night on the slate roof.”
        It has “slate” for now, and not “tin”
    """
}

test "it says what the doubt was about" {
  (plain, wet) = ("1:{rain}", "1:{rain.replace("tin", "wet tin")}")
  expect summary_after([plain, wet, plain, wet]).ends_with("It has “wet” for now.")
  expect summary_after([wet, plain, wet, plain]).ends_with("It's without “wet” for now.")
  expect summary_after([plain, "1:", plain, "1:", plain]).ends_with("You cut it and restored it.")
  expect summary_after([plain, wet, plain, wet, "1:"]).ends_with("It's cut for now.")
}

test "a quiet day says so" {
  expect summary_after(["1:{rain}"]).contains("No new prose today.")
  expect summary_after(["1:{rain}", "1:{slate}"]).contains("what was already there")
}

test "an escape sequence in the manuscript doesn't reach the terminal" {
  (one, other) = ("1\x1b[2J:\x1b[31m{rain}", "1\x1b[2J:\x1b[31m{slate}")
  expect not summary_after([one, other, one, other]).contains("\x1b")
}
