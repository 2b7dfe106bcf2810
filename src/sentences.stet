// Where a sentence ends.
//
// A stop ends one, unless it's a word's own dot. An own dot that does end its sentence is a shared
// period, and there are two ways to tell. It's *known* if it's among the letter's `shared_periods`,
// and it's *shown* if the next word has a capital that nothing else explains.
//
// Of a letter, ask `ends_at` or `starts_at`, or `is_shared_period` about one dot. They use both
// ways. Of a text that has no next word yet, ask `is_ended`.
import unicode
import ./abbreviations
import ./capitals
import ./characters { is_word_char }
import ./own_dots { ends_with_own_dot, own_dot_before }
import ./punctuation { is_blank_or_enclosing, trim_enclosing_end, trim_enclosing_start }
import ./splice { Span }
import ./titles

pub fn ends_at(text: Str, position: Size, shared_periods: [Size]) -> Bool {
  is_complete(text, Span { start: 0, end: position }, shared_periods)
}

// This is `ends_at` for a sentence whose start is settled, so no earlier stop can end it.
pub fn is_complete(text: Str, sentence: Span, shared_periods: [Size]) -> Bool {
  is_known(text, sentence.end, shared_periods)
    or is_shown(sentence.text_in(text), text[sentence.end..])
}

pub fn starts_at(text: Str, position: Size, shared_periods: [Size]) -> Bool {
  rest = trim_enclosing_end(text[..position])
  rest.is_empty() or rest.ends_with("\n") or ends_at(text, position, shared_periods)
}

// Says whether an own dot ends at `end`, and its sentence with it.
pub fn is_shared_period(text: Str, end: Size, shared_periods: [Size]) -> Bool {
  ends_with_own_dot(text[..end]) and ends_at(text, end, shared_periods)
}

// Says whether a cursor at `end` has to be on one side of a shared period. A known one keeps its
// sides while a mark carries the sentence on, since the mark may go again.
pub fn has_period_sides(text: Str, end: Size, shared_periods: [Size]) -> Bool {
  shared_periods.has(end) or is_shown_period(text, end)
}

// Says whether whatever is written after `text` will start a sentence.
pub fn is_ended(text: Str, shared_periods: [Size]) -> Bool {
  rest = trim_enclosing_end(text)
  punctuation.ends_with_stop(rest)
    and (not ends_with_own_dot(rest) or shared_periods.has(rest.size))
}

// Returns the end of a shown period that's just before `position`. An edit there may change the
// word that shows it, so it has to look first.
pub fn shown_period_before(text: Str, position: Size) -> Size? {
  end = try own_dot_before(text, position)
  if is_shown(text[..end], text[position..]) { end } else { none }
}

// Says whether the word that an edit has left after `period` still settles whether that's one. A
// name that replaces a common word after a title shows that no sentence ended, as in "Dr. Who".
pub fn next_word_decides(edited: Str, period: Size, is_replacement: Bool) -> Bool {
  after = edited[period..]
  not punctuation.is_line_over(after)
    and (is_shown_period(edited, period) or (is_replacement and shows_new_sentence(after)))
}

// Says whether `text` starts with a pause, or with a word that lacks a sentence's capital.
pub fn shows_same_sentence(text: Str) -> Bool {
  rest = trim_enclosing_start(text)
  (word, _) = unicode.split_prefix_where(rest, is_word_char)
  punctuation.starts_with_pause(rest) or capitals.capitalized(word) != word
}

// A known period ends its sentence whatever word follows, but not if a mark has been joined to it,
// as in "p.m., we". There may be one for each paragraph, so they're searched by halves.
fn is_known(text: Str, position: Size, shared_periods: [Size]) -> Bool {
  rest = trim_enclosing_end(text[..position])
  if shared_periods.get(shared_periods.partition_point(end => end < rest.size)) != rest.size {
    return false
  }

  (joined, _) = unicode.split_prefix_where(text[rest.size..], char => not char.is_space())
  joined.char_list().all(is_blank_or_enclosing)
}

// Says whether the two texts show by themselves that a sentence ends between them.
fn is_shown(before: Str, after: Str) -> Bool {
  rest = trim_enclosing_end(before)
  if rest.ends_with("…") or abbreviations.is_at_end(rest) { return shows_new_sentence(after) }

  // A name after a title has a capital anyway, so only a common one shows anything.
  if titles.ends_with_title(rest) {
    return shows_new_sentence(after)
      and capitals.starts_with_common_word(punctuation.from_next_word(after))
  }

  punctuation.ends_with_stop(rest)
}

fn is_shown_period(text: Str, end: Size) -> Bool {
  ends_with_own_dot(text[..end]) and is_shown(text[..end], text[end..])
}

// Says whether `text` starts with a word that has a capital that it doesn't get by itself.
fn shows_new_sentence(text: Str) -> Bool {
  rest = punctuation.from_next_word(text)
  capitals.is_capitalized(rest) and not capitals.starts_always_capitalized(rest)
}
