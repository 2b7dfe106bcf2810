// Fits words and marks into a text, with the spaces and capitals that their neighbors call for.
import unicode
import ./capitals
import ./splice { Span, Splice }

const blanks = ascii_set(" \t")

// `written` is where the pieces are once the splice has been made.
pub data Writing { splice: Splice, written: Span }

// Returns where a position is after the splice. One inside it goes to the end of what's written.
pub fn Writing.moved(self, position: Size) -> Size {
  span = @splice.span
  if position >= span.end {
    return position - span.end + span.start + @splice.inserted.size
  }

  if position <= span.start { position } else { @written.end }
}

// Works out how to put `pieces` in place of `span`. With no pieces, it deletes the span.
pub fn write(text: Str, span: Span, pieces: [Text]) -> Writing {
  left = text[..span.start].trim_end_chars(blanks)
  right = text[span.end..].trim_start_chars(blanks)
  right_start = text.size - right.size
  left_gap = text[left.size..span.start]
  right_gap = text[span.end..right_start]
  replaced = span.text_in(text)

  // Where one word replaces another, the spacing that was there stays, however unusual it is.
  var out: Text = left, written_start = left.size
  for index, piece in pieces {
    if index == 0 {
      keeps_gap = starts_with_word(replaced) and starts_with_word(piece)
      out.add(if keeps_gap { left_gap } else { gap(left, piece, left_gap) })
      written_start = out.size
      out.add(cased_like(replaced, out, piece))
    } else {
      out.add(gap(out, piece, ""))
      out.add(cased(out, piece))
    }
  }

  written = Span { start: written_start, end: out.size }
  out.add(match pieces.last() {
    none => gap(out, right, left_gap)
    some(last) if ends_with_word(replaced) and ends_with_word(last) => right_gap
    some(last) if last.ends_with("\n") => ""
    some(_) => gap(out, right, right_gap)
  })

  var end = right_start
  (next_word, _) = unicode.split_prefix_where(right, char => is_word_char(char) or char == '\'')
  recased = recased_after_edit(text[..right_start], out, next_word)
  if recased != next_word {
    out.add(recased)
    end += next_word.size
  }

  Writing {
    splice: Splice { span: Span { start: left.size, end }, inserted: out[left.size..] },
    written,
  }
}

// Spaces the pieces as prose, and leaves their case alone.
pub fn joined(pieces: [Text]) -> Text {
  var out = ""
  for piece in pieces { out.add(gap(out, piece, "") + piece) }
  out
}

pub fn on_one_line(text: Str) -> Text { text.replace("\n", "¶") }

const max_excerpt_bytes = 30

// Shortens a passage to its two ends, for a message.
pub fn excerpt(text: Str) -> Text {
  if text.size <= max_excerpt_bytes { return on_one_line(text) }
  half = max_excerpt_bytes / 2
  on_one_line("{text.first_bytes(half)}…{text.last_bytes(half)}")
}

// Returns what goes between two texts, where `existing` is the space that's there now.
fn gap(left: Str, right: Str, existing: Str) -> Text {
  if right.is_empty() or right.starts_with("\n") or right.starts_with("\r") { return "" }
  if left.is_empty() or left.ends_with("\n") { return existing }
  if clings_to_next(left) or clings_to_previous(right) { return "" }
  if existing.is_empty() { " " } else { existing }
}

// Says whether `text` ends with a mark that has no space after it.
fn clings_to_next(text: Str) -> Bool {
  var rest = text
  last = rest.next_back() else return false
  follows_space = (rest.next_back() else ' ').is_space()
  match last {
    '(' | '[' | '“' | '‘' => true
    '"' | '\'' | '$' | '£' | '#' => follows_space
    '-' | '—' | '/' | '@' => not follows_space
    else => false
  }
}

// Says whether `text` starts with a mark that has no space before it.
fn clings_to_previous(text: Str) -> Bool {
  var rest = text
  first = rest.next_char() else return false
  precedes_digit = rest.get(0) is some('0'..='9')
  match first {
    ',' | ';' | ':' | '!' | '?' | ')' | ']' | '”' | '’' | '…' | '%' => true
    '.' => not precedes_digit
    '"' | '\'' => text == "'s" or not starts_with_word(rest)
    '-' | '—' | '/' => not precedes_digit and not rest.starts_with(" ")
    else => false
  }
}

fn cased(before: Str, word: Str) -> Text {
  needs_capital = capitals.is_capital_due(before) or capitals.is_always_capitalized(word)
  if needs_capital { capitals.capitalized(word) } else { word }
}

// A word that replaces another takes its case, so that a corrected name is still a name.
fn cased_like(replaced: Str, before: Str, word: Str) -> Text {
  (old_word, _) = unicode.split_prefix_where(replaced, unicode.is_letter)
  if old_word.is_empty()
      or capitals.is_always_capitalized(old_word)
      or capitals.is_always_capitalized(word) {
    return cased(before, word)
  }

  if capitals.is_capitalized(old_word) { capitals.capitalized(word) } else { word }
}

// An edit can make the word after it the first of a sentence, or stop it from being that.
fn recased_after_edit(old_before: Str, new_before: Str, word: Str) -> Text {
  match (capitals.is_capital_due(old_before), capitals.is_capital_due(new_before)) {
    (false, true) => capitals.capitalized(word)
    (true, false) if capitals.is_common(word) => word.lower_ascii()
    else => word
  }
}

pub fn is_word_char(char: Char) -> Bool {
  not char.is_space() and not unicode.is_punctuation_or_symbol(char)
}

fn starts_with_word(text: Str) -> Bool {
  var rest = text
  rest.next_char() is some(char) and is_word_char(char)
}

fn ends_with_word(text: Str) -> Bool {
  var rest = text
  rest.next_back() is some(char) and is_word_char(char)
}
