// Fits words and marks into a text, with the spaces and capitals that their neighbors call for.
// What the comments say of an abbreviation holds for a title with its dot too.
import unicode
import ./affixes
import ./capitals
import ./casing { NextWord }
import ./characters {
  blanks, ends_with_word, has_word, is_line_start, is_word_char, starts_with_word,
}
import ./cursors { Cursor }
import ./leftovers
import ./own_dots { ends_with_own_dot }
import ./passage { Ending, Passage }
import ./piece { Piece, added_dot }
import ./punctuation { starts_with_period, trim_enclosing_end }
import ./quotes
import ./reach
import ./sentences
import ./splice { Side, Span, Splice }
import ./titles
import ./writing { Writing }

// Works out how to put `pieces` in place of `named`. With no pieces, it deletes the span.
// `shared_periods` and `period_side` are as in a Letter. `follows_taught` is for the phrase book to
// say.
pub fn write(
  text: Str,
  named: Span,
  pieces: [Piece],
  shared_periods: [Size] = [],
  period_side: Side? = none,
  is_dictated: Bool = false,
  follows_taught: Bool = false,
) -> Writing {
  claim reach.spares_other_words(text, named, result.splice, pieces.is_empty())

  span = own_dots.with_own_dot(text, named, shared_periods)
  loses_period = takes_period(text, span, shared_periods)
  ending: Ending = if follows_taught {
    taught_ending(text, span.start, is_dictated)
  } else {
    :plain
  }

  if pieces.is_empty() {
    // A sentence that goes altogether takes its period along.
    keeps_dot = loses_period and not sentences.starts_at(text, span.start, shared_periods)
    deleted = Span { start: span.start, end: if keeps_dot { span.end - 1 } else { span.end } }
    whole = leftovers.with_leftovers(text, deleted, shared_periods)
    writing = fit(text, whole, [], shared_periods, ending)
    return Writing { ..writing, period_origin: if keeps_dot { span.end } else { none } }
  }

  // Marks that are inserted by themselves leave the period where it is.
  is_in_front = span.is_empty()
    and period_side is some(:before)
    and (is_dictated or pieces.any(piece => has_word(piece.text)))
  moves_period = is_in_front and sentences.is_shared_period(text, span.end, shared_periods)
  unmoved = shared_periods.filter(end => not (is_in_front and end == span.end))

  // A sentence gets its period back before any line breaks, unless he has put a mark in its place.
  // Dictation in front of a period may pause at a comma, and go on.
  dotted = titles.with_dots(pieces, span.text_in(text))
  words = dotted[..(dotted.find_last_where(piece => not piece.text.ends_with("\n")) else -1) + 1]
  adds_period = if moves_period and is_dictated {
    not brings_mark(words, punctuation.ends_with_stop)
  } else {
    (loses_period or moves_period) and not brings_mark(words, punctuation.ends_with_stop_or_pause)
  }

  follows_period = period_side is not none and not is_in_front
  writing = if adds_period and words.size < dotted.size {
    fit(text, span, words + [added_dot] + dotted[words.size..], unmoved, ending, follows_period)
  } else {
    fit(text, span, dotted, unmoved, ending, follows_period, adds_period)
  }

  Writing { ..writing, period_origin: if loses_period or moves_period { span.end } else { none } }
}

// Says whether `pieces` end with a mark that `is_kind` accepts. Quotes and brackets after it don't
// count, and a word's own dot is no mark.
fn brings_mark(pieces: [Piece], is_kind: fn(Str) -> Bool) -> Bool {
  text = passage.joined(pieces)
  rest = trim_enclosing_end(text)
  is_kind(rest) and not ends_with_own_dot(rest)
}

// Returns how the taught text ends that an earlier utterance left just before `position`. Its dot
// gives a correction no capital if the letter shows that the sentence goes on there.
fn taught_ending(text: Str, position: Size, is_dictated: Bool) -> Ending {
  before = text[..position].trim_end_chars(blanks)
  if before.ends_with("/") { return :link }
  if is_dictated or ends_with_own_dot(before) { return :plain }
  if sentences.shows_same_sentence(text[position..]) { :taught_dot } else { :plain }
}

// Says whether `span` ends with an abbreviation that ends its sentence, and not just with its dot.
fn takes_period(text: Str, span: Span, shared_periods: [Size]) -> Bool {
  claim if result { span.start < span.end and text.get(span.end - 1) == '.' }

  span.end - span.start > 1 and sentences.is_shared_period(text, span.end, shared_periods)
}

// Puts `pieces` in place of exactly `span`, and a period after them if `adds_period` is set. An
// abbreviation that ends right at an empty span ends its sentence only if that's known, or
// `follows_period` is set.
fn fit(
  text: Str,
  span: Span,
  pieces: [Piece],
  shared_periods: [Size],
  ending: Ending,
  follows_period: Bool = false,
  adds_period: Bool = false,
) -> Writing {
  claim reach.spares_other_words(text, span, result.splice, is_deletion: false)

  left = text[..span.start].trim_end_chars(blanks)
  left_gap = text[left.size..span.start]
  replaced = span.text_in(text)

  var out = Passage {
    text: left,
    shared_periods: shared_periods.filter(end => end <= left.size),
    ending,
  }

  // What takes the place of a sentence's first word, or goes in front of it, starts that sentence.
  shown = sentences.shown_period_before(text, span.start)
  if shown is some(end) and (end < span.end or follows_period) {
    out.shared_periods.push_unique(end)
  }

  // Where one word replaces another, the spacing that was there stays, however unusual it is.
  var written_start = left.size
  for index, piece in pieces {
    // Of a phrase's text, only the first word can gain a capital.
    (word, rest) = unicode.split_prefix_where(piece.text, char => char is not ' ' | '\t' | '\n')
    next: Str = if rest.is_empty() {
      pieces.get(index + 1)?.text else text[span.end..].first_chars(1)
    } else {
      rest.first_chars(1)
    }

    if index == 0 {
      keeps_gap = start_alike(replaced, piece.text)
      out.add(if keeps_gap { left_gap } else { out.gap(piece.text, left_gap) })
      written_start = out.text.size
      out.add_piece(piece, casing.cased_like(replaced, out, word, next) + rest)
    } else {
      out.add(out.gap(piece.text, ""))
      out.add_piece(piece, casing.cased(out, word, next) + rest)
    }
  }

  written = Span { start: written_start, end: out.text.size }
  is_past_period = out.shared_periods.has(written.end)
  if adds_period { out.add_period() }

  // An abbreviation doesn't replace a period, but shares it.
  brings_stop = ends_with_stop(pieces) and not ends_with_own_dot(out.text)
  replaced_period = if brings_stop { lone_period_end(text, span.end) } else { none }
  gap_start = replaced_period else span.end
  right = text[gap_start..].trim_start_chars(blanks)
  right_start = text.size - right.size
  right_gap = text[gap_start..right_start]
  out.add(match pieces.last()?.text {
    // If whole lines go, the next one keeps its own indent.
    none if replaced.ends_with("\n") and is_line_start(left) => right_gap
    none => out.gap(right, left_gap)
    some(last) if end_alike(replaced, last) => right_gap
    some(last) if last.ends_with("\n") => ""
    some(_) if replaced_period is not none => right_gap
    some(_) => out.gap(right, right_gap)
  })

  // The period or the letter that follows is written again, since it may have to change.
  following = NextWord.new(out.text, right)
  initial = following.word.first_chars(1)
  deleted = if pieces.is_empty() { replaced } else { "" }
  recased = if casing.starts_afresh(out, following, deleted) {
    capitals.capital_of(following.word)
  } else {
    casing.initial_after_edit(text, shared_periods, right_start, out, following)
  }

  var end = right_start
  if starts_with_period(right) {
    out.add_period()
    end += 1
  } else if recased != initial {
    out.text.add(following.opening + recased)
    end += following.opening.size + initial.size
  }

  for period in shared_periods {
    if period > end { out.shared_periods.push(period - end + out.text.size) }
  }

  side: Side = if is_past_period { :after } else { :before }
  period_side = if out.shared_periods.has(written.end) { side } else { none }
  splice = Splice { span: Span { start: left.size, end }, inserted: out.text[left.size..] }

  // A period that only the next word showed may be none, as in "the U.S. Army". So it's remembered
  // only if the word that's there now can't decide.
  is_replacement = not span.is_empty() and not pieces.is_empty()
  if shown is some(period)
      and not shared_periods.has(period)
      and pieces.first()?.text is not some(".")
      and sentences.next_word_decides(splice.applied_to(text), period, is_replacement) {
    out.shared_periods.retain(other => other != period)
  }

  Writing { splice, written, shared_periods: out.shared_periods, period_side, replaced_period }
}

// Line breaks after the mark don't count.
fn ends_with_stop(pieces: [Piece]) -> Bool {
  pieces.last_where(piece => not piece.text.ends_with("\n")) is some(last)
    and punctuation.ends_with_stop(last.text)
}

// If a period comes next after `at`, and isn't one of a run such as ". . .", returns its end.
fn lone_period_end(text: Str, at: Size) -> Size? {
  claim if result is some(end) {
    at < end and reach.may_change_after(text, at, end, is_deletion: false)
  }

  rest = text[at..].trim_start_chars(blanks)
  is_lone = starts_with_period(rest)
    and not starts_with_period(rest[1..].trim_start_chars(blanks))
    and not text[..at].trim_end_chars(blanks).ends_with(".")
  if is_lone { text.size - rest.size + 1 } else { none }
}

// Both start with a word, or both with a number's sign.
fn start_alike(a: Str, b: Str) -> Bool {
  (starts_with_word(a) and starts_with_word(b))
    or (affixes.is_prefix_at(a, 0) and affixes.is_prefix_at(b, 0))
}

fn end_alike(a: Str, b: Str) -> Bool {
  (ends_with_word(a) and ends_with_word(b))
    or (affixes.is_suffix_at(a, a.size) and affixes.is_suffix_at(b, b.size))
}
