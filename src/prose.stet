// Fits words and marks into a text, with the spaces and capitals that their neighbors call for.
// What the comments say of an abbreviation holds for a title with its dot too.
import unicode
import ./abbreviations
import ./affixes
import ./capitals
import ./characters {
  blanks, ends_with_word, has_word, is_line_start, is_word_char, starts_with_word,
}
import ./cursors { Cursor }
import ./leftovers
import ./own_dots { ends_with_own_dot }
import ./phrase_book
import ./piece { Piece, added_dot }
import ./punctuation { starts_with_period, trim_enclosing_end }
import ./quotes
import ./reach
import ./sentences
import ./splice { Side, Span, Splice }
import ./titles

// `written` is where the pieces are once the splice has been made, and so are `shared_periods`.
pub data Writing {
  splice: Splice,
  written: Span,
  shared_periods: List<Size>,
  // If the pieces end at a shared period, this is the side of it that they leave him on.
  period_side: Side? = none,
  // Where a shared period was, before it was moved to follow the pieces.
  period_origin: Size? = none,
  // Where a period ended that the pieces' own last mark has replaced.
  replaced_period: Size? = none,
}

// Returns where the cursor is once `named` has been written over. One that was in front of those
// words stays in front, and one among them goes to the end of what's written.
pub fn Writing.moved(self, cursor: Cursor, named: Span) -> Cursor {
  (position, span) = (cursor.position, @splice.span)
  at_end = Cursor { position: @written.end, period_side: @period_side }
  if @period_origin == position {
    if cursor.period_side is some(:before) {
      return if named.is_empty() { cursor } else { at_end }
    }

    has_own_dot = @splice.inserted[@written.end - span.start..].starts_with(".")
    return Cursor { position: @written.end + if has_own_dot { 1 } else { 0 }, period_side: :after }
  }

  if position == span.start and cursor.period_side is some(:before) { return cursor }
  if position >= span.end {
    return Cursor {
      position: position - span.end + span.start + @splice.inserted.size,
      period_side: if position > span.end { cursor.period_side } else { none },
    }
  }

  if position <= span.start {
    has_reached_period = position == @written.end and @period_side is some(:before)
    return if has_reached_period { at_end } else { cursor }
  }

  is_in_front = position <= named.start and not named.is_empty() and not @written.is_empty()
  if is_in_front { Cursor { position: @written.start } } else { at_end }
}

// Works out how to put `pieces` in place of `named`. With no pieces, it deletes the span.
// `shared_periods` and `period_side` are as in a Letter. `follows_taught` is for the phrase book to
// say.
pub fn write(
  text: Str,
  named: Span,
  pieces: [Piece],
  shared_periods: [Size] = [],
  period_side: Side? = none,
  is_dictated: Bool = false,
  follows_taught: Bool = false,
) -> Writing {
  claim reach.spares_other_words(text, named, result.splice, pieces.is_empty())

  span = own_dots.with_own_dot(text, named, shared_periods)
  loses_period = takes_period(text, span, shared_periods)
  ending: Ending = if follows_taught {
    taught_ending(text, span.start, is_dictated)
  } else {
    :plain
  }

  if pieces.is_empty() {
    // A sentence that goes altogether takes its period along.
    keeps_dot = loses_period and not sentences.starts_at(text, span.start, shared_periods)
    deleted = Span { start: span.start, end: if keeps_dot { span.end - 1 } else { span.end } }
    whole = leftovers.with_leftovers(text, deleted, shared_periods)
    writing = fit(text, whole, [], shared_periods, ending)
    return Writing { ..writing, period_origin: if keeps_dot { span.end } else { none } }
  }

  // Marks that are inserted by themselves leave the period where it is.
  is_in_front = span.is_empty()
    and period_side is some(:before)
    and (is_dictated or pieces.any(piece => has_word(piece.text)))
  moves_period = is_in_front and sentences.is_shared_period(text, span.end, shared_periods)
  unmoved = shared_periods.filter(end => not (is_in_front and end == span.end))

  // A sentence gets its period back before any line breaks, unless he has put a mark in its place.
  // Dictation in front of a period may pause at a comma, and go on.
  dotted = titles.with_dots(pieces, span.text_in(text))
  words = dotted[..(dotted.find_last_where(piece => not piece.text.ends_with("\n")) else -1) + 1]
  adds_period = if moves_period and is_dictated {
    not brings_mark(words, punctuation.ends_with_stop)
  } else {
    (loses_period or moves_period) and not brings_mark(words, punctuation.ends_with_stop_or_pause)
  }

  follows_period = period_side is not none and not is_in_front
  writing = if adds_period and words.size < dotted.size {
    fit(text, span, words + [added_dot] + dotted[words.size..], unmoved, ending, follows_period)
  } else {
    fit(text, span, dotted, unmoved, ending, follows_period, adds_period)
  }

  Writing { ..writing, period_origin: if loses_period or moves_period { span.end } else { none } }
}

// Says whether `pieces` end with a mark that `is_kind` accepts. Quotes and brackets after it don't
// count, and a word's own dot is no mark.
fn brings_mark(pieces: [Piece], is_kind: fn(Str) -> Bool) -> Bool {
  text = joined(pieces)
  rest = trim_enclosing_end(text)
  is_kind(rest) and not ends_with_own_dot(rest)
}

// Returns how the taught text ends that an earlier utterance left just before `position`. Its dot
// gives a correction no capital if the letter shows that the sentence goes on there.
fn taught_ending(text: Str, position: Size, is_dictated: Bool) -> Ending {
  before = text[..position].trim_end_chars(blanks)
  if before.ends_with("/") { return :link }
  if is_dictated or ends_with_own_dot(before) { return :plain }
  if sentences.shows_same_sentence(text[position..]) { :taught_dot } else { :plain }
}

// Says whether `span` ends with an abbreviation that ends its sentence, and not just with its dot.
fn takes_period(text: Str, span: Span, shared_periods: [Size]) -> Bool {
  claim if result { span.start < span.end and text.get(span.end - 1) == '.' }

  span.end - span.start > 1 and sentences.is_shared_period(text, span.end, shared_periods)
}

// Puts `pieces` in place of exactly `span`, and a period after them if `adds_period` is set. An
// abbreviation that ends right at an empty span ends its sentence only if that's known, or
// `follows_period` is set.
fn fit(
  text: Str,
  span: Span,
  pieces: [Piece],
  shared_periods: [Size],
  ending: Ending,
  follows_period: Bool = false,
  adds_period: Bool = false,
) -> Writing {
  claim reach.spares_other_words(text, span, result.splice, is_deletion: false)

  left = text[..span.start].trim_end_chars(blanks)
  left_gap = text[left.size..span.start]
  replaced = span.text_in(text)

  var out = Passage {
    text: left,
    shared_periods: shared_periods.filter(end => end <= left.size),
    ending,
  }

  // What takes the place of a sentence's first word, or goes in front of it, starts that sentence.
  shown = sentences.shown_period_before(text, span.start)
  if shown is some(end) and (end < span.end or follows_period) {
    out.shared_periods.push_unique(end)
  }

  // Where one word replaces another, the spacing that was there stays, however unusual it is.
  var written_start = left.size
  for index, piece in pieces {
    // Of a phrase's text, only the first word can gain a capital.
    (word, rest) = unicode.split_prefix_where(piece.text, char => char is not ' ' | '\t' | '\n')
    next: Str = if rest.is_empty() {
      pieces.get(index + 1)?.text else text[span.end..].first_chars(1)
    } else {
      rest.first_chars(1)
    }

    if index == 0 {
      keeps_gap = start_alike(replaced, piece.text)
      out.add(if keeps_gap { left_gap } else { out.gap(piece.text, left_gap) })
      written_start = out.text.size
      out.add_piece(piece, cased_like(replaced, out, word, next) + rest)
    } else {
      out.add(out.gap(piece.text, ""))
      out.add_piece(piece, cased(out, word, next) + rest)
    }
  }

  written = Span { start: written_start, end: out.text.size }
  is_past_period = out.shared_periods.has(written.end)
  if adds_period { out.add_period() }

  // An abbreviation doesn't replace a period, but shares it.
  brings_stop = ends_with_stop(pieces) and not ends_with_own_dot(out.text)
  replaced_period = if brings_stop { lone_period_end(text, span.end) } else { none }
  gap_start = replaced_period else span.end
  right = text[gap_start..].trim_start_chars(blanks)
  right_start = text.size - right.size
  right_gap = text[gap_start..right_start]
  out.add(match pieces.last()?.text {
    // If whole lines go, the next one keeps its own indent.
    none if replaced.ends_with("\n") and is_line_start(left) => right_gap
    none => out.gap(right, left_gap)
    some(last) if end_alike(replaced, last) => right_gap
    some(last) if last.ends_with("\n") => ""
    some(_) if replaced_period is not none => right_gap
    some(_) => out.gap(right, right_gap)
  })

  // The period or the letter that follows is written again, since it may have to change.
  following = NextWord.new(out.text, right)
  initial = following.word.first_chars(1)
  deleted = if pieces.is_empty() { replaced } else { "" }
  recased = if starts_afresh(out, following, deleted) {
    capitals.capital_of(following.word)
  } else {
    initial_after_edit(text, shared_periods, right_start, out, following)
  }

  var end = right_start
  if starts_with_period(right) {
    out.add_period()
    end += 1
  } else if recased != initial {
    out.text.add(following.opening + recased)
    end += following.opening.size + initial.size
  }

  for period in shared_periods {
    if period > end { out.shared_periods.push(period - end + out.text.size) }
  }

  side: Side = if is_past_period { :after } else { :before }
  period_side = if out.shared_periods.has(written.end) { side } else { none }
  splice = Splice { span: Span { start: left.size, end }, inserted: out.text[left.size..] }

  // A period that only the next word showed may be none, as in "the U.S. Army". So it's remembered
  // only if the word that's there now can't decide.
  is_replacement = not span.is_empty() and not pieces.is_empty()
  if shown is some(period)
      and not shared_periods.has(period)
      and pieces.first()?.text is not some(".")
      and sentences.next_word_decides(splice.applied_to(text), period, is_replacement) {
    out.shared_periods.retain(other => other != period)
  }

  Writing { splice, written, shared_periods: out.shared_periods, period_side, replaced_period }
}

// Line breaks after the mark don't count.
fn ends_with_stop(pieces: [Piece]) -> Bool {
  pieces.last_where(piece => not piece.text.ends_with("\n")) is some(last)
    and punctuation.ends_with_stop(last.text)
}

// If a period comes next after `at`, and isn't one of a run such as ". . .", returns its end.
fn lone_period_end(text: Str, at: Size) -> Size? {
  claim if result is some(end) {
    at < end and reach.may_change_after(text, at, end, is_deletion: false)
  }

  rest = text[at..].trim_start_chars(blanks)
  is_lone = starts_with_period(rest)
    and not starts_with_period(rest[1..].trim_start_chars(blanks))
    and not text[..at].trim_end_chars(blanks).ends_with(".")
  if is_lone { text.size - rest.size + 1 } else { none }
}

// Both start with a word, or both with a number's sign.
fn start_alike(a: Str, b: Str) -> Bool {
  (starts_with_word(a) and starts_with_word(b))
    or (affixes.is_prefix_at(a, 0) and affixes.is_prefix_at(b, 0))
}

fn end_alike(a: Str, b: Str) -> Bool {
  (ends_with_word(a) and ends_with_word(b))
    or (affixes.is_suffix_at(a, a.size) and affixes.is_suffix_at(b, b.size))
}

// A text that's being written, from the start of the letter.
type Passage { text: Text = "", shared_periods: List<Size> = [], ending: Ending = :plain }

// What a passage ends with, where its text can't show that.
type Ending = plain | said_period | taught_dot | link

// `written` is the piece's text in the case that it has here. A period adds no dot after another,
// unless he has just said that one too.
fn Passage.add_piece(edit self, piece: Piece, written: Str) {
  has_dot = @text.ends_with(".") and @ending is not :said_period
  if not (piece.is_period() and has_dot) or ends_with_own_dot(@text) { @add(written) }
  @ending = @ending_after(piece)
}

fn Passage.ending_after(self, piece: Piece) -> Ending {
  if piece.is_period() { return :said_period }
  bare = trim_enclosing_end(piece.text)
  if bare.is_empty() and @ending is :taught_dot { return :taught_dot }
  if piece.source is not :taught { return :plain }
  if phrase_book.is_link(piece.text) { return :link }
  if bare.ends_with(".") and not ends_with_own_dot(bare) { :taught_dot } else { :plain }
}

// A period that he said calls for a capital, even where the dot that was there didn't.
fn Passage.has_said_stop(self) -> Bool { @ending is :said_period and not ends_with_own_dot(@text) }

// A period straight after an abbreviation adds no second dot. After a title that has none, it only
// gives it its dot.
fn Passage.add(edit self, piece: Str) {
  is_shared = piece == "." and ends_with_own_dot(@text)
  if not is_shared { @text.add(piece) }
  if is_shared or (piece == "." and abbreviations.is_at_end(@text)) {
    @shared_periods.push_unique(@text.size)
  }
}

// Adds a period that's known to end the sentence, whatever word is in front of it.
fn Passage.add_period(edit self) {
  @add(".")
  if titles.ends_with_title(@text) { @shared_periods.push_unique(@text.size) }
}

fn Passage.is_capital_due(self, word: Str, next: Str) -> Bool {
  @ending is not :taught_dot and capitals.is_capital_due(@text, word, next, @shared_periods)
}

// Spaces the pieces as prose, and leaves their case alone.
pub fn joined(pieces: [Piece]) -> Text {
  var out = Passage {}
  for piece in pieces {
    out.add(out.gap(piece.text, ""))
    out.add_piece(piece, piece.text)
  }

  out.text
}

// Returns what goes between the passage and `right`, where `existing` is the space that's there
// now.
fn Passage.gap(self, right: Str, existing: Str) -> Text {
  if right.is_empty() or right.starts_with("\n") or right.starts_with("\r") { return "" }
  if @text.is_empty() or @text.ends_with("\n") { return existing }
  if (punctuation.clings_to_next(@text) and @ending is not :link)
      or punctuation.clings_to_previous(right) {
    return ""
  }

  if existing.is_empty() { " " } else { existing }
}

// `next` is the piece or the character that follows the word.
fn cased(before: Passage, word: Str, next: Str) -> Text {
  needs_capital = before.is_capital_due(word, next) or capitals.is_always_capitalized(word)
  if needs_capital { capitals.capitalized(word) } else { word }
}

// A word that replaces another takes its case, so that a corrected name is still a name.
fn cased_like(replaced: Str, before: Passage, word: Str, next: Str) -> Text {
  (old_word, _) = unicode.split_prefix_where(replaced, unicode.is_letter)

  // After a title, a common word neither takes a case nor gives one. But what replaces the "and" of
  // "Mr. and Mrs." is no name.
  if titles.is_after_title(before.text)
      and (capitals.starts_with_common_word(word)
        or (capitals.starts_with_common_word(replaced) and not capitals.joins_names(old_word))) {
    return cased(before, word, next)
  }

  // A word such as iPad looks the same wherever it stands, so it has no case to give.
  if old_word.is_empty()
      or (old_word != unicode.lower(old_word) and not capitals.is_capitalized(old_word))
      or capitals.starts_always_capitalized(replaced)
      or capitals.is_always_capitalized(word) {
    return cased(before, word, next)
  }

  if not capitals.is_capitalized(old_word) { return word }

  // A common word is no name, so it doesn't take a name's capital.
  is_no_name =
    capitals.starts_with_common_word(word) and not capitals.starts_with_common_word(replaced)
  if is_no_name { cased(before, word, next) } else { capitals.capitalized(word) }
}

// The word that follows an edit, the opening quotes and brackets in front of it, and the rest.
data NextWord { opening: Str, word: Str, after: Str }

fn NextWord.new(before: Str, text: Str) -> NextWord {
  from text
  claim reach.is_opening(result.opening) and appears_at(text, result.opening, 0)
  claim appears_at(text, result.word, result.opening.size)

  opening = quotes.opening_of(before, text)
  (word, after) =
    unicode.split_prefix_where(text[opening.size..], char => is_word_char(char) or char == '\'')
  NextWord { opening, word, after }
}

// Returns the first letter of the word after an edit, which can make it the first of a sentence, or
// stop it from being that. What's in quotes or brackets may be a sentence anyway, so it loses no
// capital. The edit ended at `position`.
fn initial_after_edit(
  text: Str,
  shared_periods: [Size],
  position: Size,
  new_before: Passage,
  next: NextWord,
) -> Text {
  claim result == next.word.first_chars(1)
    or result == next.word.first_chars(1).lower_ascii()
    or result == unicode.upper(next.word.first_chars(1))

  NextWord { opening, word, after } = next

  // A taught text's dot may end a sentence or not, so it neither gives a capital nor takes one.
  if new_before.ending is :taught_dot { return word.first_chars(1) }

  becomes_speech = not opening.is_empty()
    and capitals.opens_speech(new_before.text + opening)
    and not capitals.opens_speech(text[..position + opening.size])
  if becomes_speech { return capitals.capital_of(word) }

  was_due = capitals.is_capital_due(text[..position], word, after.first_chars(1), shared_periods)
    or sentences.shown_period_before(text, position) is not none
  match (was_due, new_before.is_capital_due(word, after.first_chars(1))) {
    (false, true) => capitals.capital_of(word)
    (true, false) if opening.is_empty() and capitals.is_common(word, after) =>
      word.first_chars(1).lower_ascii()
    else => word.first_chars(1)
  }
}

// Says whether the next word gets a capital, even if its place already called for one.
fn starts_afresh(before: Passage, next: NextWord, deleted: Str) -> Bool {
  // Dictation gives none after a straight quote, but one that was there is handed on.
  if capitals.is_capitalized(deleted) and capitals.opens_speech(before.text, `"'`) { return true }
  (is_false_start(deleted) or before.has_said_stop())
    and before.is_capital_due(next.word, next.after.first_chars(1))
}

// Says whether `text` is like "Well...", after which a sentence may go on without a capital.
fn is_false_start(text: Str) -> Bool {
  capitals.is_capitalized(text) and punctuation.ends_with_stop(text)
}
