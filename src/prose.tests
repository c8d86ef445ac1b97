fn paragraph_texts(text: Str) -> List<Text> { paragraphs_of(text).map(paragraph => paragraph.text) }

expect words_of("# One\n\n* * *\n“It's 9,” she said — twice.").size == 6
expect words_of(" \n").is_empty()

test "text is split at every kind of space" (first: Text, second: Text) {
  text = first + each(" ", "\t\n", "\u{a0}", "\u{3000}", "\u{200b}") + second
  expect split_at_spaces(text) == unicode.words(text)
}

test "blank lines and headings separate paragraphs" {
  expect paragraph_texts("# One\r\nit rained.\r\n\r\n* * *\r\n\r\n  She   left.  ")
    == ["# One", "it rained.", "She left."]
}

test "a paragraph can be one line, with no blank line after it" {
  expect paragraph_texts("Chapter One\nIt rained.\n“Go,” she said.\n“But I—”\n“Go!”\n")
    == ["Chapter One", "It rained.", "“Go,” she said.", "“But I—”", "“Go!”"]
}

test "a long line that breaks off is still a paragraph by itself" {
  line = "“I told you that I would never go back to that house, not after" + each("—”", ":", "—")
  expect paragraph_texts("{line}\nShe left.") == [line, "She left."]
}

test "wrapping a paragraph doesn't change it" {
  whole = "The rain came down all night. Mara trimmed the lamp and waited for the boat."
  wrapped = "The rain came down\nall night.\nMara trimmed the lamp\nand waited for the boat."
  expect paragraph_texts(wrapped) == [whole]
}

test "an indent begins a paragraph among wrapped lines" {
  expect paragraph_texts("  The rain came\ndown all night.\n  Mara trimmed\nthe lamp.")
    == ["The rain came down all night.", "Mara trimmed the lamp."]
}

test "a tab begins a paragraph, whatever is above it" {
  above = each("", "\t", "\t\t", "    ")
  expect paragraph_texts("{above}The rain came\n\tand went") == ["The rain came", "and went"]
}

test "spaces before every line of a passage are its margin" {
  letter = "    Dear Mara, the rain\n  came down\n  all night."
  whole = "Dear Mara, the rain came down all night."
  expect paragraph_texts(letter) == [whole]
  expect paragraph_texts("# One\n{letter}\n# Two") == ["# One", whole, "# Two"]
  expect paragraph_texts("She read.\n \n{letter}\n\nShe wept.") == ["She read.", whole, "She wept."]
  expect paragraph_texts("{letter}\n    and more") == [whole, "and more"]
  expect paragraph_texts("{letter}\n{each("", "\t")}She wept.")
    == ["Dear Mara, the rain", "came down", "all night.", "She wept."]
}

test "a byte-order mark isn't part of a paragraph, wherever that is" {
  expect paragraph_texts("\u{feff}a") == ["a"]
  expect paragraph_texts("It rained.\n\n\u{feff}a") == ["It rained.", "a"]
}

test "a sentence ends at a stop, unless it plainly goes on" {
  sentences = sentences_of(Passage.of("“Who?” asked Mr. Hale. “Me!” She left"))
  expect sentences.map(sentence => sentence.text) == ["“Who?” asked Mr. Hale.", "“Me!”", "She left"]
}

test "every word is in one paragraph and one sentence" (choices: List<u8>, ending: Text) {
  pieces: [Str] = ["rain", "Mara", ".", " ", " ", "\n", "\n\n", "\r", "#", "*", "é", "\u{a0}", "”"]
  text = choices.map(choice => pieces[choice % pieces.size]).join("") + ending
  paragraphs = paragraphs_of(text)
  visible = text.replace("\u{feff}", "")
  expect paragraphs.flat_map(paragraph => words_of(paragraph.text)) == words_of(visible)
  expect word_count(paragraphs) == words_of(text).size
  for paragraph in paragraphs {
    expect word_count(sentences_of(paragraph)) == paragraph.words
  }
}

const stops: List<Text> = [".", "!", "?", "…", "।", "...", ". . .", "?!"]
const gaps: List<Text> = ["", " ", "\u{a0}", "\u{202f}"]
const quotes: List<Text> = ["\"", "'", "”", "’", "»", "›", "“", "‘", "«", "‹", "」", "』"]

type Ending =
  | stop(gap: u8, stop: u8)
  | quoted_stop(gap: u8, stop: u8, inner_gap: u8, quote: u8)
  | broken_off(gap: u8, is_typewritten: Bool, quote: u8)
  | other(which: u8)

const other_endings: List<Text> = [
  "", ",", "—", " --", "–”", "-\"", "—)", "— ”", " ;", " ? »,", "”",
]

fn one_of(texts: [Text], which: u8) -> Text { texts[which % texts.size] }

fn Ending.text(self) -> Text {
  match self {
    :stop(gap, stop) => one_of(gaps, gap) + one_of(stops, stop)
    :quoted_stop(gap, stop, inner_gap, quote) => {
      one_of(gaps, gap) + one_of(stops, stop) + one_of(gaps, inner_gap) + one_of(quotes, quote)
    }
    :broken_off(gap, is_typewritten, quote) => {
      one_of(gaps, gap) + (if is_typewritten { "--" } else { "—" }) + one_of(quotes, quote)
    }
    :other(which) => one_of(other_endings, which)
  }
}

test "sentences end at every kind of stop before a capital, and nowhere else" (
  clauses: List<(Ending, Bool)>,
) {
  var text = ". . .", lengths = List<Int>(), has_stopped = false
  for (ending, is_capital) in clauses {
    if lengths.is_empty() or (has_stopped and is_capital) { lengths.push(0) }
    lengths[lengths.size - 1] += 2
    text.add(" {if is_capital { "Mara" } else { "she" }} waited{ending.text()}")
    has_stopped = ending is not :other(_)
  }

  expect sentences_of(Passage.of(text)).map(sentence => sentence.words) == lengths
}

test "a long line that ends with any kind of stop isn't wrapped" (ending: Ending) {
  if ending is :other(_) { return }
  line = "I told you that I would never go back to that house again{ending.text()}"
  expect paragraphs_of("{line}\nShe left.").map(paragraph => paragraph.words) == [13, 2]
}
