// Which quotes and brackets open, and which close.
import ./characters { is_word_char }
import ./reach
import ./splice { Span }

// Says whether `text` ends with an opening quote or bracket.
pub fn ends_with_opening(text: Str) -> Bool {
  var before = text
  before.next_back() is some(char) and opens(before, char)
}

const lead_ins: List<Text> = ["(", "[", "“", "‘", "\"", "'", " ", "\t"]

// Returns the opening quotes and brackets that `text` starts with, and any spaces after them, if it
// follows `before`.
pub fn opening_of(before: Str, text: Str) -> Str {
  from text

  claim text.starts_with(result) and reach.is_opening(result)

  var end = 0
  while lead_ins.first_where(one => text[end..].starts_with(one)) is some(mark) {
    // A straight quote looks back no further than two characters.
    closes = mark[..] is "\"" | "'"
      and not ends_with_opening(before.last_bytes(8) + text[..end].last_bytes(8) + mark)
    if closes { break }
    end += mark.size
  }

  text[..end]
}

// A straight quote goes by what's in front of it.
fn opens(before: Str, char: Char) -> Bool {
  previous = last_char(before)
  match char {
    '(' | '[' | '“' | '‘' => true
    '"' => opens_double(before)
    '\'' => previous.is_space()
      or previous is '(' | '[' | '“'
      or (before.strip_suffix("\"") is some(rest) and opens_double(rest))
    else => false
  }
}

fn opens_double(before: Str) -> Bool { last_char(before).is_space() or before.ends_with("(") }

// Returns the token at `span`. If that's a straight double quote, it's the curly one that it means.
pub fn curled(text: Str, span: Span) -> Str {
  token = span.text_in(text)
  if token != "\"" { token } else if opens_double(text[..span.start]) { "“" } else { "”" }
}

// Says whether a single quote is open on the last line of `before`. The last one there decides,
// leaving out the apostrophes of don't, U.S.'s and ’90s.
pub fn is_single_open(before: Str) -> Bool {
  var rest = before, next = ' '
  while rest.next_back() is some(char) and char != '\n' {
    if char is '\'' | '‘' | '’' {
      previous = last_char(rest)
      if not is_word_char(next) {
        return char == '‘' or (char == '\'' and previous.is_space() and not next.is_space())
      }

      if char != '’' and not is_word_char(previous) and previous is not '.' | ')' { return true }
    }

    next = char
  }

  false
}

expect ["'a", "so ‘a", "('a", "'$5", "'it's", "'a' 'b", "‘the ’90"].all(
  text => is_single_open(text)
)

expect not ["", "it's", "'a' b", "‘a.’ b", "'a\nb", "’90", "U.S.'s", "girls' b"].any(
  text => is_single_open(text)
)

// The start of the text counts as a space.
fn last_char(text: Str) -> Char {
  var rest = text
  rest.next_back() else ' '
}
