// Adds pieces to the end of a text, with the spaces between them and no dot twice.
// What the comments say of an abbreviation holds for a title with its dot too.
import ./abbreviations
import ./capitals
import ./own_dots { ends_with_own_dot }
import ./phrase_book
import ./piece { Piece }
import ./punctuation { trim_enclosing_end }
import ./titles

// A text that's being written, from the start of the letter.
pub data Passage { text: Text = "", shared_periods: List<Size> = [], ending: Ending = :plain }

// What a passage ends with, where its text can't show that.
pub type Ending = plain | said_period | taught_dot | link

// Returns what goes between the passage and `right`, where `existing` is the space that's there
// now.
pub fn Passage.gap(self, right: Str, existing: Str) -> Text {
  if right.is_empty() or right.starts_with("\n") or right.starts_with("\r") { return "" }
  if @text.is_empty() or @text.ends_with("\n") { return existing }
  if (punctuation.clings_to_next(@text) and @ending is not :link)
      or punctuation.clings_to_previous(right) {
    return ""
  }

  if existing.is_empty() { " " } else { existing }
}

// `written` is the piece's text in the case that it has here. A period adds no dot after another,
// unless he has just said that one too.
pub fn Passage.add_piece(edit self, piece: Piece, written: Str) {
  has_dot = @text.ends_with(".") and @ending is not :said_period
  if not (piece.is_period() and has_dot) or ends_with_own_dot(@text) { @add(written) }
  @ending = @ending_after(piece)
}

fn Passage.ending_after(self, piece: Piece) -> Ending {
  if piece.is_period() { return :said_period }
  bare = trim_enclosing_end(piece.text)
  if bare.is_empty() and @ending is :taught_dot { return :taught_dot }
  if piece.source is not :taught { return :plain }
  if phrase_book.is_link(piece.text) { return :link }
  if bare.ends_with(".") and not ends_with_own_dot(bare) { :taught_dot } else { :plain }
}

// A period straight after an abbreviation adds no second dot. After a title that has none, it only
// gives it its dot.
pub fn Passage.add(edit self, piece: Str) {
  is_shared = piece == "." and ends_with_own_dot(@text)
  if not is_shared { @text.add(piece) }
  if is_shared or (piece == "." and abbreviations.is_at_end(@text)) {
    @shared_periods.push_unique(@text.size)
  }
}

// Adds a period that's known to end the sentence, whatever word is in front of it.
pub fn Passage.add_period(edit self) {
  @add(".")
  if titles.ends_with_title(@text) { @shared_periods.push_unique(@text.size) }
}

// A period that he said calls for a capital, even where the dot that was there didn't.
pub fn Passage.has_said_stop(self) -> Bool {
  @ending is :said_period and not ends_with_own_dot(@text)
}

pub fn Passage.is_capital_due(self, word: Str, next: Str) -> Bool {
  @ending is not :taught_dot and capitals.is_capital_due(@text, word, next, @shared_periods)
}

// Spaces the pieces as prose, and leaves their case alone.
pub fn joined(pieces: [Piece]) -> Text {
  var out = Passage {}
  for piece in pieces {
    out.add(out.gap(piece.text, ""))
    out.add_piece(piece, piece.text)
  }

  out.text
}
