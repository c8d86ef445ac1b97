// Reads plain text or Markdown as words.
import unicode

pub data Chapter { name: Text, text: Text }

pub fn is_word_character(c: Char) -> Bool { unicode.is_letter(c) or unicode.is_digit(c) }

// A word is whatever stands between spaces and has a letter or a digit in it, so the marks in
// "# One" and "* * *" aren't words.
pub fn words_of(text: Str) -> List<Str> {
  unicode.words(text).filter(word => word.chars.any(c => is_word_character(c)))
}

expect words_of("# One\n\n* * *\n“It's 9,” she said — twice.").size == 6
expect words_of(" \n").is_empty()
