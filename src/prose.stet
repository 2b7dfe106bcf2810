// Writes words and marks into a letter, or deletes them. This settles which span is written over
// and what becomes of a period there, and `fitting` does the rest.
import ./characters { blanks, has_word }
import ./cursors { Cursor }
import ./fitting { Site, fit, fit_with_period }
import ./leftovers
import ./own_dots { ends_with_own_dot }
import ./passage { Ending }
import ./phrase_book { Book }
import ./piece { Piece, without_last_breaks }
import ./punctuation { trim_enclosing_end }
import ./reach
import ./sentences
import ./splice { Side, Span }
import ./titles
import ./writing { Writing }

// The letter that's written in. Writing takes time for all of `text()`, so a caller may leave out
// what's before `start`. Positions then count from there, and so do `shared_periods`.
pub data Context {
  letter: Str,
  start: Size = 0,
  shared_periods: [Size] = [],
  book: read Book? = none,
}

pub fn Context.text(self) -> Str { @letter[@start..] }

// Why pieces are written. A cursor is at the end of the span that they go over.
pub type Purpose = replacement | insertion(Cursor) | dictation(Cursor)

// Works out how to put `pieces` in place of `named`. With no pieces, it deletes the span.
pub fn write(context: Context, named: Span, pieces: [Piece], purpose: Purpose) -> Writing {
  claim reach.spares_other_words(context.text(), named, result.splice, pieces.is_empty())

  site = Site {
    text: context.text(),
    shared_periods: context.shared_periods,
    span: own_dots.with_own_dot(context.text(), named, context.shared_periods),
    ending: ending_before(context, named.start, purpose),
  }

  if pieces.is_empty() { delete(site) } else { put(site, pieces, purpose) }
}

// An earlier utterance may have left a taught text just before `position`. Its dot gives a
// correction no capital if the letter shows that the sentence goes on there.
fn ending_before(context: Context, position: Size, purpose: Purpose) -> Ending {
  // A taught text can reach back past `start`, so it's looked for in the whole letter.
  in_letter = context.start + position
  if not phrase_book.follows_taught(context.book, context.letter, in_letter) { return :plain }

  text = context.text()
  before = text[..position].trim_end_chars(blanks)
  if before.ends_with("/") { return :link }
  if purpose is :dictation(_) or ends_with_own_dot(before) { return :plain }
  if sentences.shows_same_sentence(text[position..]) { :taught_dot } else { :plain }
}

// A sentence keeps the period that its last word shared, unless it goes altogether.
fn delete(site: Site) -> Writing {
  Site { text, shared_periods, span, .. } = site
  keeps_dot = takes_period(site) and not sentences.starts_at(text, span.start, shared_periods)
  deleted = Span { start: span.start, end: if keeps_dot { span.end - 1 } else { span.end } }
  whole = leftovers.with_leftovers(text, deleted, shared_periods)
  writing = fit(Site { ..site, span: whole }, [])
  Writing { ..writing, period_origin: if keeps_dot { span.end } else { none } }
}

// A shared period that the pieces replace, or go in front of, is written again after them, unless
// he has put a mark in its place. Dictation in front of a period may pause at a comma, and go on.
fn put(site: Site, said: [Piece], purpose: Purpose) -> Writing {
  Site { text, shared_periods, span, .. } = site
  period_side = if span.is_empty() { side_taken(said, purpose) } else { none }
  is_in_front = period_side is some(:before)
  moves_period = takes_period(site)
    or (is_in_front and sentences.is_shared_period(text, span.end, shared_periods))
  unmoved = shared_periods.filter(end => not (is_in_front and end == span.end))
  cleared = Site { ..site, shared_periods: unmoved, period_side }

  pieces = titles.with_dots(said, site.replaced())
  words = without_last_breaks(pieces)
  needs_period = moves_period
    and if is_in_front and purpose is :dictation(_) {
      not brings_mark(words, punctuation.ends_with_stop)
    } else {
      not brings_mark(words, punctuation.ends_with_stop_or_pause)
    }

  writing = if needs_period { fit_with_period(cleared, pieces) } else { fit(cleared, pieces) }
  Writing { ..writing, period_origin: if moves_period { span.end } else { none } }
}

// Returns the side of a shared period that `pieces` go on, if the cursor is at one. Marks that are
// inserted by themselves leave the period where it is.
fn side_taken(pieces: [Piece], purpose: Purpose) -> Side? {
  match purpose {
    :replacement => none
    :dictation(cursor) => cursor.period_side
    :insertion(cursor) if pieces.any(piece => has_word(piece.text)) => cursor.period_side
    :insertion(cursor) => cursor.period_side.map(_ => Side.after)
  }
}

// Says whether `pieces` end with a mark that `is_kind` accepts. Quotes and brackets after it don't
// count, and a word's own dot is no mark.
fn brings_mark(pieces: [Piece], is_kind: fn(Str) -> Bool) -> Bool {
  text = passage.joined(pieces)
  rest = trim_enclosing_end(text)
  is_kind(rest) and not ends_with_own_dot(rest)
}

// Says whether the span ends with a shared period, and has more of its word than that dot.
fn takes_period(site: Site) -> Bool {
  claim if result {
    site.span.start < site.span.end and site.text.get(site.span.end - 1) == '.'
  }

  Site { text, shared_periods, span, .. } = site
  span.end - span.start > 1 and sentences.is_shared_period(text, span.end, shared_periods)
}
