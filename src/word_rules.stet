// Defines what a word is, and finds the words of a text.
part of prose

// No blank is a letter or a digit, but a proof can't read that from Unicode's tables.
pub fn is_word_character(c: Char) -> Bool {
  claim not (result and is_blank_char(Int(c)))

  is_blank = c.is_space() or c is '\u{200b}'..='\u{200d}' | '\u{2060}' | '\u{feff}'
  not is_blank and (unicode.is_letter(c) or unicode.is_digit(c))
}

spec fn char_of(code: Int) -> Char? { Char.of(try u32.of(code)) }
spec fn is_space(code: Int) -> Bool { char_of(code) is some(c) and c.is_space() }

spec fn is_word_code(code: Int) -> Bool { char_of(code) is some(c) and is_word_character(c) }

spec fn is_word(codes: [Int]) -> Bool {
  any code in codes { is_word_code(code) }
}

spec fn words_among(codes: [Int]) -> List<List<Int>> {
  codes.split_where(code => is_space(code)).filter(piece => is_word(piece))
}

// A word is whatever stands between spaces and has a letter or a digit in it, so the marks in
// "# One" and "* * *" aren't words. Each is given as its characters' codes.
pub spec fn word_list(text: [u8]) -> List<List<Int>> { words_among(utf8_chars(text)) }

spec fn all_words(texts: [[u8]]) -> List<List<Int>> { texts.flat_map(text => word_list(text)) }

spec fn has_no_space(text: [u8]) -> Bool {
  every code in utf8_chars(text) { not is_space(code) }
}

proof fn splits_at_space(before: [Int], space: Int, after: [Int]) {
  require is_space(space)
  claim (before + [space] + after).split_where(code => is_space(code))
    == before.split_where(code => is_space(code)) + after.split_where(code => is_space(code))
  decreases before.size

  if before.find_where(code => is_space(code)) is some(end) {
    splits_at_space(before[end + 1..], space, after)
  }
}

// No word reaches across a space.
proof fn words_around(before: [u8], space: [u8], after: [u8]) {
  require is_utf8(before),
    is_utf8(space),
    utf8_chars(space).size == 1,
    is_space(utf8_chars(space)[0])
  claim word_list(before + space + after) == word_list(before) + word_list(after)

  splits_at_space(utf8_chars(before), utf8_chars(space)[0], utf8_chars(after))
}

proof fn joining_keeps_words(texts: [[u8]]) {
  require every text in texts { is_utf8(text) }
  claim is_utf8(texts.join(" ")) and word_list(texts.join(" ")) == all_words(texts)

  if texts.size > 1 {
    joining_keeps_words(texts[..texts.size - 1])
    words_around(texts[..texts.size - 1].join(" "), " ", texts[texts.size - 1])
  }
}

proof fn words_around_line_end(text: [u8], at: Int) {
  require is_utf8(text), 0 <= at < text.size, text[at] is '\n' | '\r'
  claim is_utf8(text[..at]) and is_utf8(text[at + 1..])
  claim word_list(text) == word_list(text[..at]) + word_list(text[at + 1..])

  words_around(text[..at], [text[at]], text[at + 1..])
}

proof fn lines_keep_words(text: [u8]) {
  require is_utf8(text)
  claim all_words(text.line_list()) == word_list(text)
  decreases text.size

  end = text.find_or_end('\n')
  if end < text.size {
    words_around_line_end(text, end)
    lines_keep_words(text[end + 1..])
    if end > 0 and text[end - 1] == '\r' { words_around_line_end(text[..end], end - 1) }
  }
}

proof fn needs_a_word_character(codes: [Int]) {
  require not is_word(codes)
  claim words_among(codes).size == 0
  decreases codes.size

  if codes.find_where(code => is_space(code)) is some(end) {
    needs_a_word_character(codes[end + 1..])
  }
}

proof fn blank_has_no_words(line: Str) {
  require line.is_blank()
  claim word_list(line).size == 0

  needs_a_word_character(utf8_chars(line))
}

// Like `unicode.words`, which makes no claim that a proof could use.
fn split_at_spaces(text: Str) -> List<Str> {
  claim all_words(result) == word_list(text)
  claim every piece in result { has_no_space(piece) }

  var pieces = List<Str>(), start = 0, end = 0
  for c in text.chars {
    invariant 0 <= start <= end <= text.size and _rest == text.bytes[end..]
    invariant is_utf8(text.bytes[start..end]) and has_no_space(text.bytes[start..end])
    invariant all_words(pieces) + word_list(text.bytes[start..]) == word_list(text)

    next = end + c.utf8_size()
    spec encoded = text.bytes[end..next]
    proof utf8_chars_join(text.bytes[start..end], encoded)
    prove text.bytes[start..next] == text.bytes[start..end] + encoded
    if c.is_space() {
      prove text.bytes[start..] == text.bytes[start..end] + encoded + text.bytes[next..]
      proof words_around(text.bytes[start..end], encoded, text.bytes[next..])
      if start < end { pieces.push(text[start..end]) }
      start = next
    }

    end = next
  }

  if start < end { pieces.push(text[start..]) }
  pieces
}

fn has_word_character(piece: Str) -> Bool {
  claim result == is_word(utf8_chars(piece))

  for c in piece.chars {
    if is_word_character(c) { return true }
  }

  false
}

pub fn words_of(text: Str) -> List<Str> {
  claim result.map(word => utf8_chars(word)) == word_list(text)

  pieces = split_at_spaces(text)
  var words = List<Str>()
  for at, piece in pieces {
    invariant words.map(word => utf8_chars(word)) == all_words(pieces[..at])

    prove utf8_chars(piece).split_where(code => is_space(code)) == [utf8_chars(piece)]
    if has_word_character(piece) { words.push(piece) }
  }

  words
}
