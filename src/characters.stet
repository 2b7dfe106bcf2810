// Which characters make up words, and which are only the space between them.
import unicode

pub const blanks = ascii_set(" \t")

pub fn is_word_char(char: Char) -> Bool {
  not char.is_space() and not unicode.is_punctuation_or_symbol(char)
}

pub fn has_word(text: Str) -> Bool { text.chars.any(is_word_char) }

pub fn starts_with_word(text: Str) -> Bool {
  var rest = text
  rest.next_char() is some(char) and is_word_char(char)
}

pub fn ends_with_word(text: Str) -> Bool {
  var rest = text
  rest.next_back() is some(char) and is_word_char(char)
}

pub fn is_line_start(before: Str) -> Bool {
  rest = before.trim_end_chars(blanks)
  rest.is_empty() or rest.ends_with("\n")
}
