// Reads plain text or Markdown as paragraphs, sentences and words.
import unicode

part word_rules

pub data Chapter { name: Text, text: Text }

// A paragraph or a sentence. Its text has single spaces, so wrapping it differently doesn't change
// it.
pub data Passage { text: Text, words: Size }

pub spec fn Passage.is_counted(self) -> Bool { @words == word_list(@text).size }

pub fn Passage.of(text: Str) -> Passage {
  claim word_list(result.text) == word_list(text) and result.is_counted()

  pieces = split_at_spaces(text)
  proof joining_keeps_words(pieces)
  Passage { text: pieces.join(" "), words: words_of(text).size }
}

// Says that the paragraphs have exactly these words, in order, and that each knows how many it has.
pub spec fn have_words(paragraphs: [Passage], words: [List<Int>]) -> Bool {
  paragraphs.flat_map(paragraph => word_list(paragraph.text)) == words
    and every paragraph in paragraphs { paragraph.is_counted() }
}

spec fn words_of_groups(groups: [[[u8]]]) -> List<List<Int>> {
  groups.flat_map(lines => all_words(lines))
}

pub fn word_count(passages: [Passage]) -> Size { passages.sum(passage => passage.words) }

fn begins_in_lower_case(text: Str) -> Bool {
  text.chars.first_where(c => is_word_character(c)) is some(c) and unicode.is_lower(c)
}

// Which stops end a sentence. `english` is only for older days, as older_days.stet explains.
pub type Stops = english | all

// An opening quotation mark in one language is a closing one in another.
fn Stops.is_quotation_mark(self, c: Char) -> Bool {
  c is '"' | '\'' | '”' | '’' | '»'
    or (self is :all and c is '›' | '“' | '‘' | '«' | '‹' | '」' | '』')
}

fn ends_with_stop(text: Str, stops: Stops = :all) -> Bool {
  (bare, closers) = unicode.split_suffix_where(text, c => {
    stops.is_quotation_mark(c) or c is ')' | ']' | '*' | '_' or c.is_space()
  })

  if [".", "!", "?", "…"].any(stop => bare.ends_with(stop)) { return true }
  if stops is :english { return false }
  is_quoted = closers.chars.first() is some(c) and stops.is_quotation_mark(c)
  bare.ends_with("।") or (is_quoted and (bare.ends_with("—") or bare.ends_with("--")))
}

const titles: List<Text> = ["Mr.", "Mrs.", "Ms.", "Dr.", "St."]

// Says that a sentence has come to a stop after a word, or after a mark that's set off by spaces.
fn Stops.has_stopped(self, piece: Str, is_word: Bool, had_stopped: Bool) -> Bool {
  if self is :english and not is_word { return had_stopped }
  if ends_with_stop(piece, self) { return not titles.has(piece) }
  had_stopped and not is_word and not [",", ";", ":"].any(mark => piece.ends_with(mark))
}

// Each of the paragraph's words is in exactly one of its sentences, which have nothing else.
pub fn sentences_of(paragraph: Passage, stops: Stops = :all) -> List<Passage> {
  var sentences = List<Passage>(), has_stopped = false
  for piece in split_at_spaces(paragraph.text) {
    is_word = has_word_character(piece)
    if is_word and (sentences.is_empty() or (has_stopped and not begins_in_lower_case(piece))) {
      sentences.push(Passage { text: piece, words: 1 })
    } else if is_word {
      edit sentence = sentences[sentences.size - 1]
      sentence.text.push(' ')
      sentence.text.add(piece)
      sentence.words += 1
    }

    has_stopped = stops.has_stopped(piece, is_word, has_stopped)
  }

  sentences
}

// Adds a line to the last group, or to a new one.
fn add_line(edit groups: List<List<Str>>, line: Str, is_start: Bool) {
  from line

  claim words_of_groups(groups) == words_of_groups(old groups) + word_list(line)

  if is_start { groups.push([]) }
  groups[groups.size - 1].push(line)
}

// Splits text at blank lines and around headings.
fn stretches_of(text: Str) -> List<List<Str>> {
  proved require not text.starts_with("\u{feff}")
  claim words_of_groups(result) == word_list(text)

  lines = text.lines()
  proof lines_keep_words(text)
  var stretches = List<List<Str>>(), previous: Str = ""
  for at, line in lines {
    invariant words_of_groups(stretches) == all_words(lines[..at])

    if line.is_blank() {
      proof blank_has_no_words(line)
    } else {
      is_start = previous.is_blank() or previous.starts_with("#") or line.starts_with("#")
      add_line(edit stretches, line, is_start)
    }

    previous = line
  }

  stretches
}

fn indent(line: Str) -> Int {
  unicode.split_prefix_where(line, c => c.is_space()).0.char_count()
}

// Splits each stretch before its indented lines. If they all start with spaces, as in a quoted
// letter, that's a margin, and only a line that's deeper than the one above begins a block.
fn blocks_of(text: Str) -> List<List<Str>> {
  proved require not text.starts_with("\u{feff}")
  claim words_of_groups(result) == word_list(text)

  stretches = stretches_of(text)
  var blocks = List<List<Str>>()
  for done, lines in stretches {
    invariant words_of_groups(blocks) == words_of_groups(stretches[..done])

    is_inset = lines.all(line => line.starts_with(" "))
    for at, line in lines {
      invariant words_of_groups(blocks)
        == words_of_groups(stretches[..done]) + all_words(lines[..at])

      margin = if is_inset and at > 0 { indent(lines[at - 1]) } else { 0 }
      add_line(edit blocks, line, at == 0 or indent(line) > margin)
    }
  }

  blocks
}

// Returns whether a line looks as if an editor broke it at the margin. A paragraph can end without
// a stop, as when a speaker is interrupted.
fn is_wrapped(line: Str, next: Str) -> Bool {
  width = line.char_count()
  if width > 120 { return false }
  if ends_with_stop(line) {
    // The sentence goes on after a title, or after a question that's followed by "she asked".
    is_full_stop = [".", "।"].any(stop => line.trim_end().ends_with(stop))
    is_tagged = width >= 55 and not is_full_stop and begins_in_lower_case(next)
    return is_tagged or (line.words().last() is some(word) and titles.has(word))
  }

  breaks_off =
    ["—", "–", "--", ":", "\"", "”", "’", "»"].any(mark => line.trim_end().ends_with(mark))
  begins_in_lower_case(next) or (width >= 55 and not breaks_off)
}

// Some people put each paragraph on one line, with no blank line after it, and others wrap theirs.
// Each block is judged by itself, so that a paragraph reads the same in any file.
fn paragraphs_in_block(lines: [Str]) -> List<Passage> {
  claim have_words(result, all_words(lines))

  wraps = List.filled_by(lines.size - 1, at => is_wrapped(lines[at], lines[at + 1]))
  is_one_paragraph = 2 * wraps.count(wrap => wrap) >= wraps.size
  var paragraphs = List<Passage>(), start = 0
  for at in 0..lines.size {
    invariant 0 <= start <= at and (at < lines.size or start == at)
    invariant have_words(paragraphs, all_words(lines[..start]))

    end = at + 1
    if end == lines.size or not (is_one_paragraph or wraps[at]) {
      proof joining_keeps_words(lines[start..end])
      prove lines[..end] == lines[..start] + lines[start..end]
      paragraphs.push(Passage.of(lines[start..end].join(" ")))
      start = end
    }
  }

  paragraphs
}

// A byte-order mark that's left where two files were joined would vanish if its paragraph were
// moved to the top, so none of them is part of the text.
pub spec fn words_of_file(text: Str) -> List<List<Int>> { word_list(text.replace("\u{feff}", "")) }

// Each of the file's words is in exactly one paragraph. Those with no words, such as a scene break,
// are left out.
pub fn paragraphs_of(text: Str) -> List<Passage> {
  claim have_words(result, words_of_file(text))

  visible = text.replace("\u{feff}", "")
  proof leaves_no_mark(text)
  blocks = blocks_of(visible)
  var paragraphs = List<Passage>()
  for at, lines in blocks {
    invariant have_words(paragraphs, words_of_groups(blocks[..at]))

    paragraphs.append(paragraphs_in_block(lines))
  }

  proof filter_flat_map(
    paragraphs,
    paragraph => paragraph.words > 0,
    paragraph => word_list(paragraph.text),
  )
  paragraphs.retain(paragraph => paragraph.words > 0)
  paragraphs
}

proof fn leaves_no_mark(text: [u8]) {
  require is_utf8(text)
  claim not text.replace("\u{feff}", "").starts_with("\u{feff}")
  decreases text.size

  if text.find_bytes("\u{feff}") == 0 { leaves_no_mark(text[3..]) }
}
