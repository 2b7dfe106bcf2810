// The marks that belong to a word: a number's sign, as in $5 and 50%, and the apostrophe of girls'.
// He names the word without them.
import unicode
import ./characters { has_word, is_word_char, starts_with_word }
import ./numbers
import ./passage
import ./piece { Piece }
import ./punctuation { currency_signs }
import ./quotes
import ./reach
import ./splice { Span }
import ./tokens

const apostrophes: List<Text> = ["'", "’"]
const suffixes = apostrophes + ["%"]
const signs = currency_signs + ["%"]

// If a word starts at `start`, returns where it does with its mark.
pub fn start_of(text: Str, start: Size) -> Size {
  claim result == start or reach.is_prefix(text, result, start)

  mark = currency_signs.first_where(one => text[..start].ends_with(one)) else return start
  (word, _) = unicode.split_prefix_where(text[start..], is_word_char)
  if numbers.is_number(word) { start - mark.size } else { start }
}

// If a word ends at `end`, returns where it does with its mark.
pub fn end_of(text: Str, end: Size) -> Size {
  claim result == end or reach.is_suffix(text, end, result)

  mark = suffixes.first_where(one => text[end..].starts_with(one)) else return end
  (_, word) = unicode.split_suffix_where(text[..end], is_word_char)
  belongs = if mark == "%" {
    numbers.is_number(word)
  } else {
    ends_in_s(word)
      and not starts_with_word(text[end + mark.size..])
      and not quotes.is_single_open(text[..end])
  }

  if belongs { end + mark.size } else { end }
}

// Says whether a word's mark starts at `at`.
pub fn is_prefix_at(text: Str, at: Size) -> Bool {
  currency_signs.any(mark => text[at..].starts_with(mark) and start_of(text, at + mark.size) == at)
}

// Says whether a word's mark ends at `at`.
pub fn is_suffix_at(text: Str, at: Size) -> Bool {
  suffixes.any(mark => text[..at].ends_with(mark) and end_of(text, at - mark.size) == at)
}

pub fn with_affixes(text: Str, span: Span) -> Span {
  claim reach.adds_own_marks(text, span, result)

  if span.is_empty() { return span }
  Span { start: start_of(text, span.start), end: end_of(text, span.end) }
}

// What to write, and over what.
pub data Replacement { span: Span, pieces: List<Piece> }

// Settles what becomes of the marks of `named` when `pieces` take its place. One that stays where
// it is, is left out of the span.
pub fn replacement(text: Str, named: Span, pieces: [Piece]) -> Replacement {
  claim reach.adds_own_marks(text, named, result.span)
  claim result.pieces.size == pieces.size

  whole = with_affixes(text, named)
  if not has_any(whole.text_in(text), signs) and not has_any(whole.text_in(text), apostrophes) {
    return Replacement { span: named, pieces }
  }

  var words = words_of(pieces)
  if words.is_empty() { return Replacement { span: whole, pieces } }
  pass_word_for_word(named.text_in(text), pieces, edit words)
  has_prefix = pass_prefix(text[whole.start..named.start], pieces, edit words)
  has_suffix = pass_suffix(text[named.end..whole.end], pieces, edit words)
  span = Span {
    start: if has_prefix { named.start } else { whole.start },
    end: if has_suffix { named.end } else { whole.end },
  }

  Replacement { span, pieces: with_marks(pieces, words) }
}

// One of the new words, which is at `span` in its piece, and the marks that it's to be given.
data Word { piece: Size, span: Span, is_number: Bool, prefix: Text = "", suffix: Text = "" }

fn words_of(pieces: [Piece]) -> List<Word> {
  var words = List<Word>()
  for at, piece in pieces {
    for span in tokens.words(piece.text) {
      words.push(Word { piece: at, span, is_number: numbers.is_number(span.text_in(piece.text)) })
    }
  }

  words
}

fn with_marks(pieces: [Piece], words: [Word]) -> List<Piece> {
  claim result.size == pieces.size

  var marked = copy pieces
  for word in reverse words {
    marked[word.piece].text.insert(word.span.end, word.suffix)
    marked[word.piece].text.insert(word.span.start, word.prefix)
  }

  marked
}

// It goes to the first number, or else the first word. Returns true if it's already there.
fn pass_prefix(mark: Str, pieces: [Piece], edit words: [Word]) -> Bool {
  if not is_kept(mark, pieces) { return false }
  edit word = words[words.find_where(one => one.is_number) else 0]
  if word.piece == 0 and word.span.start == 0 { return true }
  word.prefix = mark
  false
}

// A sign goes to the last number, and anything else to the last word. Returns true if it's already
// there.
fn pass_suffix(mark: Str, pieces: [Piece], edit words: [Word]) -> Bool {
  if not is_kept(mark, pieces) { return false }
  edit word =
    words[words.find_last_where(one => one.is_number and mark == "%") else (words.size - 1)]
  if word.piece == pieces.size - 1 and word.span.end == pieces[word.piece].text.size { return true }
  word.suffix = mark
  false
}

// A mark inside `replaced` is kept only by a word of its kind that takes its own word's place. To
// drop it, he says the same words without it.
fn pass_word_for_word(replaced: Str, pieces: [Piece], edit words: [Word]) {
  spans = tokens.words(replaced)
  bare = spans.map(span => span.text_in(replaced)).join(" ")
  if spans.size != words.size or unicode.equals_no_case(bare, passage.joined(pieces)) { return }

  // A whole sentence is written afresh.
  if end_of(replaced, spans[spans.size - 1].end) < replaced.size { return }
  for at, span in spans {
    whole = with_affixes(replaced, span)
    (prefix, suffix) = (replaced[whole.start..span.start], replaced[span.end..whole.end])
    suits_suffix = if suffix == "%" { words[at].is_number } else { at == words.size - 1 }
    if words[at].is_number and is_kept(prefix, pieces) { words[at].prefix = prefix }
    if suits_suffix and is_kept(suffix, pieces) { words[at].suffix = suffix }
  }
}

fn is_kept(mark: Str, pieces: [Piece]) -> Bool {
  if has_any(mark, signs) { return not pieces.any(piece => has_any(piece.text, signs)) }
  has_any(mark, apostrophes)
    and not pieces.any(piece => has_any(piece.text, apostrophes))
    and pieces.last_where(piece => has_word(piece.text)) is some(last)
    and ends_in_s(last.text)
}

fn has_any(text: Str, marks: [Text]) -> Bool { marks.any(mark => text.contains(mark)) }

fn ends_in_s(text: Str) -> Bool { text.bytes.last() is some('s' | 'S') }
