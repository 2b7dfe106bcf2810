// What a deletion would leave stranded, and so takes along.
import unicode
import ./affixes
import ./characters { blanks, ends_with_word, is_line_start, starts_with_word }
import ./own_dots { ends_with_own_dot }
import ./punctuation { starts_with_period, stops_and_pauses }
import ./quotes
import ./reach
import ./sentences
import ./splice { Span }
import ./units

const marks_and_blanks = ascii_set_where(byte => stops_and_pauses.has(byte) or blanks.has(byte))

spec fn adds_no_word(text: [u8], span: Span, wider: Span) -> Bool {
  wider.start <= span.start
    and wider.end >= span.end
    and reach.are_marks_or_white(text, wider.start, span.start)
    and reach.are_marks_or_white(text, span.end, wider.end)
}

// Returns all that goes when `span` is deleted.
pub fn with_leftovers(text: Str, span: Span, shared_periods: [Size]) -> Span {
  claim adds_no_word(text, span, result)

  with_line_breaks(text, with_stranded_marks(text, with_hyphen(text, span), shared_periods))
}

// A hyphen that joined the deleted words to another goes. Of two, one stays, even if he named the
// other. It's the first that stays, since "-5" would be spaced as a number.
fn with_hyphen(text: Str, span: Span) -> Span {
  claim adds_no_word(text, span, result)

  if joins_words(text, span.end) and not joins_words(text, span.start) {
    Span { start: span.start, end: span.end + 1 }
  } else if joins_words(text, span.start - 1) and not joins_words(text, span.end - 1) {
    Span { start: span.start - 1, end: span.end }
  } else {
    span
  }
}

fn joins_words(text: Str, at: Int) -> Bool {
  claim if result { reach.is_inner_hyphen(text, at) }

  text.get(at) == '-'
    and (ends_with_word(text[..at])
      or ends_with_own_dot(text[..at])
      or affixes.is_suffix_at(text, at))
    and (starts_with_word(text[at + 1..]) or affixes.is_prefix_at(text, at + 1))
}

// A paragraph that's emptied takes the line breaks after it.
fn with_line_breaks(text: Str, span: Span) -> Span {
  claim adds_no_word(text, span, result)

  (earlier, gap_before) = unicode.split_suffix_where(text[..span.start], char => char.is_space())
  gap_end = skip_white_space(text, span.end)
  (gap_after, later) = (text[span.end..gap_end], text[gap_end..])
  empties_paragraph = not span.text_in(text).is_blank()
    and (earlier.is_empty() or units.divides_paragraphs(gap_before))
    and (later.is_empty() or units.divides_paragraphs(gap_after))
  last_break = gap_after.bytes.find_last('\n') else return span
  if empties_paragraph { Span { start: span.start, end: span.end + last_break + 1 } } else { span }
}

fn skip_white_space(text: Str, start: Size) -> Size {
  claim start <= result and every at in start..result { reach.is_white(text, at) }

  var end = start
  while text.bytes.decode_char(end) is some((char, size)) and char.is_space() { end += size }

  end
}

// Of two marks that come together, the first stays, unless only the second ends a sentence. None
// stays at the start of a line, or after an opening quote or bracket.
fn with_stranded_marks(text: Str, span: Span, shared_periods: [Size]) -> Span {
  claim adds_no_word(text, span, result)

  left = text[..span.start].trim_end_chars(blanks)
  right_start = text.size - text[span.end..].trim_start_chars(blanks).size
  second = leading_marks(text[right_start..])
  were_side_by_side = text[left.size..right_start].trim_chars(stops_and_pauses).is_empty()
  if second.is_empty() or were_side_by_side { return span }

  with_second = Span { start: span.start, end: right_start + second.size }
  if is_line_start(left) {
    return if is_line_start(text[..right_start]) { span } else { with_second }
  }

  if quotes.ends_with_opening(left) {
    was_first = is_line_start(text[..right_start]) or quotes.ends_with_opening(text[..span.end])
    return if was_first { span } else { with_second }
  }

  first = trailing_marks(left)
  first_ends =
    punctuation.ends_with_stop(left) and sentences.ends_at(text, left.size, shared_periods)
  if first_ends { return with_second }
  if first.is_empty() { return span }
  if not punctuation.ends_with_stop(second) { return with_second }
  with_stranded_marks(text, Span { start: left.size - first.size, end: span.end }, shared_periods)
}

// Marks that are side by side count as one, even with spaces between them, as in ". . .".
fn leading_marks(text: Str) -> Str {
  claim result.size <= text.size and every at in 0..result.size { marks_and_blanks.has(text[at]) }

  rest = text.trim_start_chars(marks_and_blanks)
  run = text[..text.size - rest.size]

  // Those that begin something else are left to it, as in ".5" or ", :)".
  if run == "." and not starts_with_period(text) { return "" }
  spaced = run.trim_end_chars(stops_and_pauses)
  is_whole = spaced.is_empty() or rest.is_empty() or rest.starts_with("\n")
  (if is_whole { run } else { spaced }).trim_end_chars(blanks)
}

// Leaves out the dot of an abbreviation or a title.
fn trailing_marks(text: Str) -> Str {
  claim result.size <= text.size
    and every at in text.size - result.size..text.size { marks_and_blanks.has(text[at]) }

  run = text[text.trim_end_chars(marks_and_blanks).size..]
  if run.is_empty() { return run }
  word = text[..text.size - run.size + 1]
  if ends_with_own_dot(word) { run[1..] } else { run }
}
