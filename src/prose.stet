// Fits words and marks into a text, with the spaces and capitals that their neighbors call for.
// What the comments say of an abbreviation holds for a title with its dot too.
import unicode
import ./affixes
import ./characters {
  blanks, ends_with_word, has_word, is_line_start, is_word_char, starts_with_word,
}
import ./cursors { Cursor }
import ./fitting { Site, fit, fit_with_period }
import ./leftovers
import ./own_dots { ends_with_own_dot }
import ./passage { Ending, Passage }
import ./piece { Piece, without_last_breaks }
import ./punctuation { starts_with_period, trim_enclosing_end }
import ./quotes
import ./reach
import ./sentences
import ./splice { Side, Span, Splice }
import ./titles
import ./writing { Writing }

// Works out how to put `pieces` in place of `named`. With no pieces, it deletes the span.
// `shared_periods` and `period_side` are as in a Letter. `follows_taught` is for the phrase book to
// say.
pub fn write(
  text: Str,
  named: Span,
  pieces: [Piece],
  shared_periods: [Size] = [],
  period_side: Side? = none,
  is_dictated: Bool = false,
  follows_taught: Bool = false,
) -> Writing {
  claim reach.spares_other_words(text, named, result.splice, pieces.is_empty())

  span = own_dots.with_own_dot(text, named, shared_periods)
  ending: Ending = if follows_taught {
    taught_ending(text, span.start, is_dictated)
  } else {
    :plain
  }

  site = Site { text, shared_periods, span, ending }
  if pieces.is_empty() { return delete(site) }
  put(
    Site { ..site, period_side: side_taken(span, pieces, period_side, is_dictated) },
    pieces,
    is_dictated,
  )
}

// A sentence keeps the period that its last word shared, unless it goes altogether.
fn delete(site: Site) -> Writing {
  Site { text, shared_periods, span, .. } = site
  keeps_dot = takes_period(site) and not sentences.starts_at(text, span.start, shared_periods)
  deleted = Span { start: span.start, end: if keeps_dot { span.end - 1 } else { span.end } }
  whole = leftovers.with_leftovers(text, deleted, shared_periods)
  writing = fit(Site { ..site, span: whole }, [])
  Writing { ..writing, period_origin: if keeps_dot { span.end } else { none } }
}

// Returns the side of a shared period that `pieces` go on, if `span` is just a position at one.
// Marks that are inserted by themselves leave the period where it is.
fn side_taken(span: Span, pieces: [Piece], period_side: Side?, is_dictated: Bool) -> Side? {
  if not span.is_empty() { return none }
  side = try period_side
  if is_dictated or pieces.any(piece => has_word(piece.text)) { side } else { :after }
}

// A shared period that the pieces replace, or go in front of, is written again after them, unless
// he has put a mark in its place. Dictation in front of a period may pause at a comma, and go on.
fn put(site: Site, said: [Piece], is_dictated: Bool) -> Writing {
  Site { text, shared_periods, span, .. } = site
  is_in_front = site.period_side is some(:before)
  moves_period = takes_period(site)
    or (is_in_front and sentences.is_shared_period(text, span.end, shared_periods))
  unmoved = shared_periods.filter(end => not (is_in_front and end == span.end))
  cleared = Site { ..site, shared_periods: unmoved }

  pieces = titles.with_dots(said, site.replaced())
  words = without_last_breaks(pieces)
  needs_period = moves_period
    and if is_in_front and is_dictated {
      not brings_mark(words, punctuation.ends_with_stop)
    } else {
      not brings_mark(words, punctuation.ends_with_stop_or_pause)
    }

  writing = if needs_period { fit_with_period(cleared, pieces) } else { fit(cleared, pieces) }
  Writing { ..writing, period_origin: if moves_period { span.end } else { none } }
}

// Says whether `pieces` end with a mark that `is_kind` accepts. Quotes and brackets after it don't
// count, and a word's own dot is no mark.
fn brings_mark(pieces: [Piece], is_kind: fn(Str) -> Bool) -> Bool {
  text = passage.joined(pieces)
  rest = trim_enclosing_end(text)
  is_kind(rest) and not ends_with_own_dot(rest)
}

// Returns how the taught text ends that an earlier utterance left just before `position`. Its dot
// gives a correction no capital if the letter shows that the sentence goes on there.
fn taught_ending(text: Str, position: Size, is_dictated: Bool) -> Ending {
  before = text[..position].trim_end_chars(blanks)
  if before.ends_with("/") { return :link }
  if is_dictated or ends_with_own_dot(before) { return :plain }
  if sentences.shows_same_sentence(text[position..]) { :taught_dot } else { :plain }
}

// Says whether the span ends with a word that shares its sentence's period, and isn't just that
// dot.
fn takes_period(site: Site) -> Bool {
  claim if result {
    site.span.start < site.span.end and site.text.get(site.span.end - 1) == '.'
  }

  Site { text, shared_periods, span, .. } = site
  span.end - span.start > 1 and sentences.is_shared_period(text, span.end, shared_periods)
}
