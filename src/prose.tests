fn paragraph_texts(text: Str) -> List<Text> { paragraphs_of(text).map(paragraph => paragraph.text) }

expect words_of("# One\n\n* * *\n“It's 9,” she said — twice.").size == 6
expect words_of(" \n").is_empty()

test "text is split at every kind of space" (first: Text, second: Text) {
  text = first + each(" ", "\t\n", "\u{a0}", "\u{3000}", "\u{200b}") + second
  expect split_at_spaces(text) == unicode.words(text)
}

test "blank lines and headings separate paragraphs" {
  expect paragraph_texts("# One\r\nit rained.\r\n\r\n* * *\r\n\r\n  She   left.  ")
    == ["# One", "it rained.", "She left."]
}

test "a paragraph can be one line, with no blank line after it" {
  expect paragraph_texts("Chapter One\nIt rained.\n“Go,” she said.\n“But I—”\n“Go!”\n")
    == ["Chapter One", "It rained.", "“Go,” she said.", "“But I—”", "“Go!”"]
}

test "a long line that breaks off is still a paragraph by itself" {
  line = "“I told you that I would never go back to that house, not after" + each("—”", ":", "—")
  expect paragraph_texts("{line}\nShe left.") == [line, "She left."]
}

test "wrapping a paragraph doesn't change it" {
  whole = "The rain came down all night. Mara trimmed the lamp and waited for the boat."
  wrapped = "The rain came down\nall night.\nMara trimmed the lamp\nand waited for the boat."
  expect paragraph_texts(wrapped) == [whole]
}

test "an indent begins a paragraph among wrapped lines" {
  expect paragraph_texts("  The rain came\ndown all night.\n  Mara trimmed\nthe lamp.")
    == ["The rain came down all night.", "Mara trimmed the lamp."]
}

test "a tab begins a paragraph, whatever is above it" {
  above = each("", "\t", "\t\t", "    ")
  expect paragraph_texts("{above}The rain came\n\tand went") == ["The rain came", "and went"]
}

test "spaces before every line of a passage are its margin" {
  letter = "    Dear Mara, the rain\n  came down\n  all night."
  whole = "Dear Mara, the rain came down all night."
  expect paragraph_texts(letter) == [whole]
  expect paragraph_texts("# One\n{letter}\n# Two") == ["# One", whole, "# Two"]
  expect paragraph_texts("She read.\n \n{letter}\n\nShe wept.") == ["She read.", whole, "She wept."]
  expect paragraph_texts("{letter}\n    and more") == [whole, "and more"]
  expect paragraph_texts("{letter}\n{each("", "\t")}She wept.")
    == ["Dear Mara, the rain", "came down", "all night.", "She wept."]
}

test "a byte-order mark isn't part of a paragraph, wherever that is" {
  expect paragraph_texts("\u{feff}a") == ["a"]
  expect paragraph_texts("It rained.\n\n\u{feff}a") == ["It rained.", "a"]
}

test "a sentence ends at a stop, unless it plainly goes on" {
  sentences = sentences_of(Passage.of("“Who?” asked Mr. Hale. “Me!” She left"))
  expect sentences.map(sentence => sentence.text) == ["“Who?” asked Mr. Hale.", "“Me!”", "She left"]
}

test "every word is in one paragraph and one sentence" (choices: List<u8>, ending: Text) {
  pieces: [Str] = ["rain", "Mara", ".", " ", " ", "\n", "\n\n", "\r", "#", "*", "é", "\u{a0}", "”"]
  text = choices.map(choice => pieces[choice % pieces.size]).join("") + ending
  paragraphs = paragraphs_of(text)
  visible = text.replace("\u{feff}", "")
  expect paragraphs.flat_map(paragraph => words_of(paragraph.text)) == words_of(visible)
  expect word_count(paragraphs) == words_of(text).size
  for paragraph in paragraphs {
    expect word_count(sentences_of(paragraph)) == paragraph.words
  }
}
