// Puts pieces in place of an exact span, and mends the text on both sides of them.
import unicode
import ./affixes
import ./capitals
import ./casing { NextWord }
import ./characters { blanks, ends_with_word, is_line_start, starts_with_word }
import ./own_dots { ends_with_own_dot }
import ./passage { Ending, Passage }
import ./piece { Piece, added_dot, without_last_breaks }
import ./punctuation { starts_with_period }
import ./reach
import ./sentences
import ./splice { Side, Span, Splice }
import ./writing { Writing }

pub data Site {
  text: Str,
  shared_periods: [Size],
  span: Span,
  // What the text in front of `span` ends with.
  ending: Ending,
  // If `span` is empty and at a shared period, this is the side of it that the pieces go on.
  period_side: Side? = none,
}

// Returns the text in front of the span, without the spaces at its end. That stays as it is.
fn Site.left(self) -> Str { @text[..@span.start].trim_end_chars(blanks) }

fn Site.left_gap(self) -> Str { @text[@left().size..@span.start] }

pub fn Site.replaced(self) -> Str { @span.text_in(@text) }

// With no pieces, this closes the gap that the span leaves.
pub fn fit(site: Site, pieces: [Piece]) -> Writing {
  claim reach.spares_other_words(site.text, site.span, result.splice, is_deletion: false)

  Fitting.new(site, pieces).finish()
}

// Ends the sentence after the pieces, but before any line breaks that they end with.
pub fn fit_with_period(site: Site, pieces: [Piece]) -> Writing {
  claim reach.spares_other_words(site.text, site.span, result.splice, is_deletion: false)

  words = without_last_breaks(pieces)
  if words.size < pieces.size { return fit(site, words + [added_dot] + pieces[words.size..]) }
  var fitting = Fitting.new(site, pieces)
  fitting.out.add_period()
  fitting.finish()
}

// An edit that has been written up to the end of its pieces. `finish` joins it to what follows.
type Fitting {
  site: Site,
  pieces: [Piece],
  out: Passage,
  // Where the pieces are in `out`.
  written: Span,
  // If they end at a shared period, he's after it only if it was one as soon as they were added.
  end_side: Side,
  // The period that the word at the site showed before the edit.
  shown_period: Size?,
}
  claim @site.left().size <= @out.text.size

fn Fitting.new(site: Site, pieces: [Piece]) -> Fitting {
  shown_period = sentences.shown_period_before(site.text, site.span.start)
  var out = passage_before(site, shown_period)
  written = add_pieces(edit out, site, pieces)
  end_side: Side = if out.shared_periods.has(written.end) { :after } else { :before }
  Fitting { site, pieces, out, written, end_side, shown_period }
}

// What takes the place of a sentence's first word, or goes in front of it, starts that sentence.
// Right at a shown period, that's so only for pieces that go after it.
fn passage_before(site: Site, shown_period: Size?) -> Passage {
  left = site.left()
  var shared_periods = site.shared_periods.filter(end => end <= left.size)
  if shown_period is some(end) and (end < site.span.end or site.period_side is some(:after)) {
    shared_periods.push_unique(end)
  }

  Passage { text: left, shared_periods, ending: site.ending }
}

// Spaces and capitalizes the pieces, and returns where they are in `out`. Where one word replaces
// another, the spacing that was there stays, however unusual it is.
fn add_pieces(edit out: Passage, site: Site, pieces: [Piece]) -> Span {
  (replaced, left_gap) = (site.replaced(), site.left_gap())
  var start = out.text.size
  for index, piece in pieces {
    // Of a phrase's text, only the first word can gain a capital.
    (word, rest) = unicode.split_prefix_where(piece.text, char => char is not ' ' | '\t' | '\n')
    next: Str = if rest.is_empty() {
      pieces.get(index + 1)?.text else site.text[site.span.end..].first_chars(1)
    } else {
      rest.first_chars(1)
    }

    if index == 0 {
      keeps_gap = start_alike(replaced, piece.text)
      out.add(if keeps_gap { left_gap } else { out.gap(piece.text, left_gap) })
      start = out.text.size
      out.add_piece(piece, casing.cased_like(replaced, out, word, next) + rest)
    } else {
      out.add(out.gap(piece.text, ""))
      out.add_piece(piece, casing.cased(out, word, next) + rest)
    }
  }

  Span { start, end: out.text.size }
}

fn Fitting.finish(take self) -> Writing {
  claim reach.spares_other_words(@site.text, @site.span, result.splice, is_deletion: false)

  replaced_period = @replaced_period()
  right_start = @add_gap(replaced_period)
  splice = @rewrite_next(right_start)
  @keep_periods_after(splice.span.end)
  period_side = if @out.shared_periods.has(@written.end) { @end_side } else { none }
  @forget_shown_period(splice)
  Writing {
    splice,
    written: @written,
    shared_periods: @out.shared_periods,
    period_side,
    replaced_period,
  }
}

// If the pieces' last mark replaces a period, returns the end of that. An abbreviation doesn't
// replace one, but shares it.
fn Fitting.replaced_period(self) -> Size? {
  last = try without_last_breaks(@pieces).last()
  brings_stop = punctuation.ends_with_stop(last.text) and not ends_with_own_dot(@out.text)
  if brings_stop { lone_period_end(@site.text, @site.span.end) } else { none }
}

// Adds the space after the pieces, and returns where the text carries on after its own spaces.
fn Fitting.add_gap(edit self, replaced_period: Size?) -> Size {
  (text, replaced) = (@site.text, @site.replaced())
  gap_start = replaced_period else @site.span.end
  right = text[gap_start..].trim_start_chars(blanks)
  right_start = text.size - right.size
  right_gap = text[gap_start..right_start]
  @out.add(match @pieces.last()?.text {
    // If whole lines go, the next one keeps its own indent.
    none if replaced.ends_with("\n") and is_line_start(@site.left()) => right_gap
    none => @out.gap(right, @site.left_gap())
    some(last) if end_alike(replaced, last) => right_gap
    some(last) if last.ends_with("\n") => ""
    some(_) if replaced_period is not none => right_gap
    some(_) => @out.gap(right, right_gap)
  })

  right_start
}

// A period at `position` may have become a shared one, and a word there may need another case. This
// writes either again, and returns the splice for the whole edit.
fn Fitting.rewrite_next(edit self, position: Size) -> Splice {
  proved require @site.span.end <= position
    and reach.may_change_after(@site.text, @site.span.end, position, is_deletion: false)
  claim reach.spares_other_words(@site.text, @site.span, result, is_deletion: false)

  right = @site.text[position..]
  if starts_with_period(right) {
    @out.add_period()
    return @splice_until(position + 1)
  }

  next = NextWord.new(@out.text, right)
  initial = next.word.first_chars(1)
  deleted = if @pieces.is_empty() { @site.replaced() } else { "" }
  recased = if casing.starts_afresh(@out, next, deleted) {
    capitals.capital_of(next.word)
  } else {
    casing.initial_after_edit(@site.text, @site.shared_periods, position, @out, next)
  }

  if recased == initial { return @splice_until(position) }
  @out.text.add(next.opening + recased)
  @splice_until(position + next.opening.size + initial.size)
}

fn Fitting.splice_until(self, end: Size) -> Splice {
  start = @site.left().size
  Splice { span: Span { start, end }, inserted: @out.text[start..] }
}

// `out` has been written up to `end` in the old text, and the later periods move with what's left.
fn Fitting.keep_periods_after(edit self, end: Size) {
  for period in @site.shared_periods {
    if period > end { @out.shared_periods.push(period - end + @out.text.size) }
  }
}

// A period that only the next word showed may be none, as in "the U.S. Army". So it's remembered
// only if the word that's there now can't decide.
fn Fitting.forget_shown_period(edit self, splice: Splice) {
  period = @shown_period else return
  if @site.shared_periods.has(period) or @pieces.first()?.text is some(".") { return }
  is_replacement = not @site.span.is_empty() and not @pieces.is_empty()
  edited = splice.applied_to(@site.text)
  if sentences.next_word_decides(edited, period, is_replacement) {
    @out.shared_periods.retain(other => other != period)
  }
}

// If a period comes next after `at`, and isn't one of a run such as ". . .", returns its end.
fn lone_period_end(text: Str, at: Size) -> Size? {
  claim if result is some(end) {
    at < end and reach.may_change_after(text, at, end, is_deletion: false)
  }

  rest = text[at..].trim_start_chars(blanks)
  is_lone = starts_with_period(rest)
    and not starts_with_period(rest[1..].trim_start_chars(blanks))
    and not text[..at].trim_end_chars(blanks).ends_with(".")
  if is_lone { text.size - rest.size + 1 } else { none }
}

// Both start with a word, or both with a number's sign.
fn start_alike(a: Str, b: Str) -> Bool {
  (starts_with_word(a) and starts_with_word(b))
    or (affixes.is_prefix_at(a, 0) and affixes.is_prefix_at(b, 0))
}

fn end_alike(a: Str, b: Str) -> Bool {
  (ends_with_word(a) and ends_with_word(b))
    or (affixes.is_suffix_at(a, a.size) and affixes.is_suffix_at(b, b.size))
}
