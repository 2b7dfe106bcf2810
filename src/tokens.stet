// Splits a text into the things that can be named aloud.
import ./characters { is_word_char }
import ./splice { Span }

// A `line_break` covers a whole run of them.
pub type Kind = word | mark | line_break

pub data Token { kind: Kind, span: Span }

pub fn split(text: Str) -> List<Token> {
  var found = List<Token>(), rest = text
  while rest.next_char() is some(char) {
    start = text.size - rest.size - char.utf8_size()
    kind = kind_starting_with(char) else continue
    match kind {
      :line_break => rest = rest.trim_start_chars("\n")
      :word => rest = after_word(rest)
      :mark => {}
    }

    found.push(Token { kind, span: Span { start, end: text.size - rest.size } })
  }

  found
}

pub fn words(text: Str) -> List<Span> {
  split(text).filter(token => token.kind is :word).map(token => token.span)
}

// Returns none for a space, which is part of no token.
pub fn kind_starting_with(char: Char) -> Kind? {
  if char == '\n' { return :line_break }
  if char.is_space() { none } else if is_word_char(char) { :word } else { :mark }
}

// Skips the rest of a word, which may hold marks, as don't, example.org and 10:30 do.
fn after_word(text: Str) -> Str {
  var rest = text
  loop {
    var ahead = rest
    char = ahead.next_char() else return rest
    next = ahead.next_char() else ' '
    is_inside = match char {
      '\'' | '’' | '.' => is_word_char(next)
      ',' | ':' => next.is_digit()
      else => is_word_char(char)
    }

    if not is_inside { return rest }
    rest = rest[char.utf8_size()..]
  }
}

test "words keep their inner marks" {
  text = "Don't pay 1,000.\n\n“A-b” at 10:30"
  expect split(text).map(token => token.span.text_in(text)).join("|")
    == "Don't|pay|1,000|.|\n\n|“|A|-|b|”|at|10:30"
}

test "every character but a space is in just one token" (text: Text) {
  var done = 0
  for token in split(text) {
    expect text[done..token.span.start].char_list().all(char => char.is_space() and char != '\n')
    expect token.span.text_in(text)
      .char_list()
      .all(char => char.is_space() == (token.kind is :line_break))
    expect not token.span.is_empty()
    done = token.span.end
  }

  expect text[done..].char_list().all(char => char.is_space() and char != '\n')
}
