// Reads plain text or Markdown as paragraphs, sentences and words.
import unicode

part word_rules

pub data Chapter { name: Text, text: Text }

// A paragraph or a sentence. Its text has single spaces, so wrapping it differently doesn't change
// it.
pub data Passage { text: Text, words: Size }

pub fn Passage.of(text: Str) -> Passage {
  Passage { text: split_at_spaces(text).join(" "), words: words_of(text).size }
}

pub fn word_count(passages: [Passage]) -> Size { passages.sum(passage => passage.words) }

fn begins_in_lower_case(text: Str) -> Bool {
  text.chars.first_where(c => is_word_character(c)) is some(c) and unicode.is_lower(c)
}

fn ends_with_stop(text: Str) -> Bool {
  (bare, _) = unicode.split_suffix_where(text, c => {
    c is '"' | '\'' | '”' | '’' | '»' | ')' | ']' | '*' | '_' or c.is_space()
  })

  [".", "!", "?", "…"].any(stop => bare.ends_with(stop))
}

const titles: List<Text> = ["Mr.", "Mrs.", "Ms.", "Dr.", "St."]

fn ends_sentence(word: Str, next: Str) -> Bool {
  ends_with_stop(word) and not begins_in_lower_case(next) and not titles.has(word)
}

// Each of the paragraph's words is in exactly one of its sentences.
pub fn sentences_of(paragraph: Passage) -> List<Passage> {
  words = words_of(paragraph.text)
  var sentences = List<Passage>(), start = 0
  for end in 1..=words.size {
    if end == words.size or ends_sentence(words[end - 1], words[end]) {
      sentences.push(Passage { text: words[start..end].join(" "), words: end - start })
      start = end
    }
  }

  sentences
}

// Splits text at blank lines and around headings.
fn stretches_of(text: Str) -> List<List<Str>> {
  var stretches = List<List<Str>>(), previous: Str = ""
  for line in text.lines() {
    if not line.is_blank() {
      is_start = previous.is_blank() or previous.starts_with("#") or line.starts_with("#")
      if is_start { stretches.push([]) }
      stretches[stretches.size - 1].push(line)
    }

    previous = line
  }

  stretches
}

fn indent(line: Str) -> Int { line.size - line.trim_start().size }

// Splits each stretch before its indented lines. If they all start with spaces, as in a quoted
// letter, that's a margin, and only a line that's deeper than the one above begins a block.
fn blocks_of(text: Str) -> List<List<Str>> {
  var blocks = List<List<Str>>()
  for lines in stretches_of(text) {
    is_inset = lines.all(line => line.starts_with(" "))
    for at, line in lines {
      margin = if is_inset and at > 0 { indent(lines[at - 1]) } else { 0 }
      if at == 0 or indent(line) > margin { blocks.push([]) }
      blocks[blocks.size - 1].push(line)
    }
  }

  blocks
}

// Returns whether a line looks as if an editor broke it at the margin. A paragraph can end without
// a stop, as when a speaker is interrupted.
fn is_wrapped(line: Str, next: Str) -> Bool {
  width = line.char_count()
  if width > 120 or ends_with_stop(line) { return false }
  breaks_off =
    ["—", "–", "--", ":", "\"", "”", "’", "»"].any(mark => line.trim_end().ends_with(mark))
  begins_in_lower_case(next) or (width >= 55 and not breaks_off)
}

// Some people put each paragraph on one line, with no blank line after it, and others wrap theirs.
// Each block is judged by itself, so that a paragraph reads the same in any file.
fn paragraphs_in_block(lines: [Str]) -> List<Passage> {
  wraps = List.filled_by(lines.size - 1, at => is_wrapped(lines[at], lines[at + 1]))
  is_one_paragraph = 2 * wraps.count(wrap => wrap) >= wraps.size
  var paragraphs = List<Passage>(), start = 0
  for end in 1..=lines.size {
    if end == lines.size or not (is_one_paragraph or wraps[end - 1]) {
      paragraphs.push(Passage.of(lines[start..end].join(" ")))
      start = end
    }
  }

  paragraphs
}

// Leaves out those with no words, such as a scene break.
pub fn paragraphs_of(text: Str) -> List<Passage> {
  // A byte-order mark that's left where two files were joined would vanish if its paragraph were
  // moved to the top, so none of them is part of the text.
  visible = text.replace("\u{feff}", "")
  var paragraphs = blocks_of(visible).flat_map(lines => paragraphs_in_block(lines))
  paragraphs.retain(paragraph => paragraph.words > 0)
  paragraphs
}
