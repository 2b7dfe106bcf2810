// Writes the same pieces over many places, in one pass through the letter.
//
// `prose.write` takes time for all of the text that it's given, so it's given only what's around
// each place.
import unicode
import ./affixes
import ./characters { blanks, is_word_char }
import ./cursors { Cursor }
import ./own_dots
import ./phrase_book { Book }
import ./piece { Piece }
import ./prose { Context }
import ./punctuation { is_blank_or_enclosing }
import ./reach
import ./splice { Span, Splice }

// The letter as it stands is `text`, and then the original from `taken` on.
pub type Sweep {
  pub readonly text: Text = "",
  pub readonly shared_periods: List<Size> = [],
  pub readonly cursor: Cursor,
  // How many places have been changed, and what was written at the last.
  pub readonly count: Size = 0,
  pub readonly written: Span = Span.at(0),
  taken: Size = 0,
  // Where the last changed place ended in the original, with any dot that went with it.
  named_end: Size = 0,
}

data Original { text: Str, shared_periods: [Size] }

spec fn Sweep.letter(self, text: [u8]) -> [u8] { @text.bytes + text[min(@taken, text.size)..] }

// Gives each of `places` in turn what a single change would, unless it overlaps one that has been
// changed. They're runs of whole tokens, in the order of their starts.
pub fn write_each(
  text: Str,
  places: [Span],
  pieces: [Piece],
  shared_periods: [Size],
  cursor: Cursor,
  book: Book? = none,
) -> Sweep {
  require not pieces.is_empty()
  claim reach.is_edited_at_each(text, places, result.text)

  original = Original { text, shared_periods }
  var sweep = Sweep { cursor }
  spec var stages = reach.Stages { letters: [text.bytes] }
  for at, place in places {
    invariant reach.leads_to(text, places[..at], stages, sweep.letter(text))

    // A place has the marks that it had in the original, and they decide what it overlaps.
    new = affixes.replacement(text, place, pieces)
    if not sweep.overlaps(new.span) { sweep.write(original, new.span, new.pieces, book) }
    spec stages = reach.Stages { letters: stages.letters + [sweep.letter(text)] }
  }

  sweep.take_until(original, text.size)
  sweep
}

// A change that capitalizes a word reaches over the opening quotes and brackets in front of it.
fn Sweep.overlaps(self, place: Span) -> Bool { place.start < @named_end or place.end < @taken }

fn Sweep.write(edit self, original: Original, place: Span, pieces: [Piece], book: Book?) {
  require not pieces.is_empty()
  claim reach.is_edited_later_at(
    original.text,
    place,
    (old self).letter(original.text),
    @letter(original.text),
  )

  moved = @take_place(original, place)
  spec between = @letter(original.text)
  @take_until(original, context_end(original.text, place.end))
  prove @letter(original.text) == between

  // Positions in `context` are short by `offset`.
  offset = context_start(@text, moved.start)
  named = Span { start: moved.start - offset, end: moved.end - offset }
  nearby = @shared_periods.split_off(count_until(@shared_periods, offset))
  periods: List<Size> = nearby.map(end => end - offset)
  context = Context { letter: @text, start: offset, shared_periods: periods, book }
  writing = prose.write(context, named, pieces, :replacement)

  @count += 1
  @written = Span { start: writing.written.start + offset, end: writing.written.end + offset }
  dotted_end =
    writing.replaced_period else own_dots.with_own_dot(context.text(), named, periods).end
  @named_end = place.end + dotted_end - named.end
  if @cursor.position >= offset {
    cursor = writing.moved(Cursor { ..@cursor, position: @cursor.position - offset }, named)
    @cursor = Cursor { ..cursor, position: cursor.position + offset }
  }

  // The splice spares the other words of the whole letter, as it does those of `context`.
  splice = writing.splice
  spec whole = Splice {
    span: Span { start: splice.span.start + offset, end: splice.span.end + offset },
    inserted: splice.inserted,
  }

  prove reach.spares_other_words(between, moved, whole, is_deletion: false)

  // What follows the splice is left to be taken again.
  @taken -= context.text().size - splice.span.end
  @text.truncate(offset + splice.span.start)
  @text.add(splice.inserted)
  @shared_periods.extend(writing.shared_periods.map(end => end + offset))
  @shared_periods.truncate(count_until(@shared_periods, @text.size))
  prove @text.bytes == between[..whole.span.start] + whole.inserted
  prove original.text.bytes[@taken..] == between[whole.span.end..]
}

// Returns where `place` has come to. If it's right after the last one, its first letter may have
// been written again already, and have another size in its new case.
fn Sweep.take_place(edit self, original: Original, place: Span) -> Span {
  claim @letter(original.text) == (old self).letter(original.text)
  claim reach.is_same_place(original.text, place, @letter(original.text), result)

  if @taken < place.start { @take_until(original, place.start) }
  letter = original.text[place.start..@taken]
  before = @text.strip_suffix(unicode.upper(letter)) else @text.strip_suffix(letter.lower_ascii())
  start = before?.size else panic("a place has been written over")
  @take_until(original, place.end)
  Span { start, end: @text.size }
}

fn Sweep.take_until(edit self, original: Original, end: Size) {
  claim @taken == end and old @taken <= end <= original.text.size
  claim @text.bytes == (old @text).bytes + original.text.bytes[old @taken..end]

  periods = original.shared_periods
  for period in periods[count_until(periods, @taken)..count_until(periods, end)] {
    @shared_periods.push(period - @taken + @text.size)
  }

  @text.add(original.text[@taken..end])
  @taken = end
}

fn count_until(periods: [Size], end: Size) -> Size {
  periods.partition_point(period => period <= end)
}

// On each side, `prose.write` looks past the spaces and quotes to the nearest word, and at no more
// than this many characters beyond it, as it does to tell "I" from "I.R.S."
const margin = 3

fn context_start(text: Str, place_start: Size) -> Size {
  var (rest, _) = unicode.split_suffix_where(text[..place_start], is_gap)
  while rest.next_back() is some(char) and is_in_word(char, rest.ends_with(".")) {}

  for _ in 1..margin { _ = rest.next_back() }
  rest.size
}

// The place may yet take in an abbreviation's dot, or a period.
fn context_end(text: Str, place_end: Size) -> Size {
  after = text[place_end..].trim_start_chars(blanks).trim_prefix(".")
  var (_, rest) = unicode.split_prefix_where(after, is_gap)
  while rest.next_char() is some(char) and is_in_word(char, rest.starts_with(".")) {}

  for _ in 1..margin { _ = rest.next_char() }
  text.size - rest.size
}

fn is_gap(char: Char) -> Bool { char.is_space() or is_blank_or_enclosing(char) }

// Single dots are part of a word, since it may be an abbreviation.
fn is_in_word(char: Char, is_dot_next: Bool) -> Bool {
  is_word_char(char) or char == '\'' or (char == '.' and not is_dot_next)
}
