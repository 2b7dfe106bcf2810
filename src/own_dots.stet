// A word's own dot is that of a title, or the last one of an abbreviation. It belongs to the word,
// whether or not it ends a sentence too.
import ./abbreviations
import ./punctuation { starts_with_period, trim_enclosing_end }
import ./sentences
import ./splice { Span }
import ./titles

pub fn ends_with_own_dot(text: Str) -> Bool {
  abbreviations.is_at_end(text) or titles.ends_with_title(text)
}

// If an own dot is just before `position`, but for spaces, quotes and brackets, returns its end.
pub fn own_dot_before(text: Str, position: Size) -> Size? {
  rest = trim_enclosing_end(text[..position])
  if ends_with_own_dot(rest) { rest.size } else { none }
}

// A word can be named without its own dot. At the end of a line, a dot that isn't known
// to be shared may still be a period, so it's left out. But a title that ends the letter is waiting
// for its name.
pub fn with_own_dot(text: Str, span: Span, shared_periods: [Size]) -> Span {
  claim result.start == span.start
  claim result.end == span.end or (result.end == span.end + 1 and text.get(span.end) == '.')

  lacks_dot = not span.is_empty()
    and starts_with_period(text[span.end..])
    and ends_with_own_dot(text[..span.end + 1])
    and (not punctuation.is_line_over(text[span.end + 1..])
      or sentences.is_shared_period(text, span.end + 1, shared_periods)
      or (span.end + 1 == text.size and titles.ends_with_title(text)))
  if lacks_dot { Span { start: span.start, end: span.end + 1 } } else { span }
}
