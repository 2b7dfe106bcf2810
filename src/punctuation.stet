// The kinds of mark, and the side on which each has no space.
import unicode
import ./characters { starts_with_word }
import ./quotes

// A stop can end a sentence, and a pause comes inside one.
const stops = ascii_set(".?!")
const pauses = ascii_set(",;:")
pub const stops_and_pauses = ascii_set_where(byte => stops.has(byte) or pauses.has(byte))

pub fn ends_with_stop(text: Str) -> Bool { text.bytes.last() is some(byte) and stops.has(byte) }

pub fn ends_with_stop_or_pause(text: Str) -> Bool {
  text.bytes.last() is some(byte) and stops_and_pauses.has(byte)
}

pub fn starts_with_pause(text: Str) -> Bool { text.get(0) is some(byte) and pauses.has(byte) }

// Says whether `text` ends with a pause that a quoted sentence can follow. A semicolon isn't one.
pub fn may_lead_to_speech(text: Str) -> Bool { text.ends_with(",") or text.ends_with(":") }

// The dots in "..." and ".5" aren't periods.
pub fn starts_with_period(text: Str) -> Bool {
  text.strip_prefix(".") is some(rest) and not rest.starts_with(".") and not starts_with_word(rest)
}

// The rules for sentences and capitals look past spaces, quotes and brackets.
pub fn is_blank_or_enclosing(char: Char) -> Bool {
  char is ' ' | '\t' | '"' | '“' | '”' | '\'' | '‘' | '’' | '(' | ')' | '[' | ']'
}

pub fn trim_enclosing_start(text: Str) -> Str {
  unicode.split_prefix_where(text, is_blank_or_enclosing).1
}

pub fn trim_enclosing_end(text: Str) -> Str {
  unicode.split_suffix_where(text, is_blank_or_enclosing).0
}

// Skips line breaks too.
pub fn from_next_word(text: Str) -> Str {
  unicode.split_prefix_where(text, char => char.is_space() or is_blank_or_enclosing(char)).1
}

// Says whether only spaces, quotes and brackets are left of the line that `after` continues.
pub fn is_line_over(after: Str) -> Bool {
  rest = trim_enclosing_start(after)
  rest.is_empty() or rest.starts_with("\n")
}

// One of these that's directly before a number belongs to it, so an edit treats the two as a word.
pub const currency_signs: List<Text> = ["$", "£", "€"]

// One of these that's said by itself is joined to the next word. That's only about spacing, so it's
// not the list above: the # of #5 doesn't belong to its number, and "€ 10" keeps its space.
fn is_joined_sign(char: Char) -> Bool { char is '$' | '£' | '#' }

// Says whether `text` ends with a mark that has no space after it.
pub fn clings_to_next(text: Str) -> Bool {
  var rest = text
  last = rest.next_back() else return false
  follows_space = (rest.next_back() else ' ').is_space()
  if is_joined_sign(last) { return follows_space }
  if last is '-' | '—' | '/' | '@' { not follows_space } else { quotes.ends_with_opening(text) }
}

// Says whether `text` starts with a mark that has no space before it.
pub fn clings_to_previous(text: Str) -> Bool {
  var rest = text
  first = rest.next_char() else return false
  precedes_digit = rest.get(0) is some('0'..='9')
  match first {
    ')' | ']' | '”' | '’' | '…' | '%' => true
    '.' => not precedes_digit
    '"' | '\'' => text == "'s" or not starts_with_word(rest)
    '-' | '—' | '/' => not precedes_digit and not rest.starts_with(" ")
    else => stops_and_pauses.has(text[0])
  }
}
