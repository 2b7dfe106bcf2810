// Mr, Mrs, Ms, Dr and Prof, which come before a name, with or without a dot.
import unicode
import ./abbreviations
import ./piece { Piece, added_dot }
import ./punctuation { is_blank_or_enclosing, trim_enclosing_end }
import ./tokens

pub const spellings: Set<Text> = Set.of(["mr", "mrs", "ms", "dr", "prof"])

// In capitals, MS is the illness.
pub fn is_title(word: Str) -> Bool {
  bare = word.trim_suffix(".")
  bare != "MS" and spellings.has(bare.lower_ascii())
}

// Says whether `text` ends with a title and its dot.
pub fn ends_with_title(text: Str) -> Bool {
  abbreviations.last_dotted_word(text) is some(word) and is_title(word)
}

// Says whether the last word of `before` is a title, with or without its dot.
pub fn is_after_title(before: Str) -> Bool {
  rest = trim_enclosing_end(before)
  is_title(last_word(rest)) or ends_with_title(rest)
}

fn last_word(text: Str) -> Str {
  unicode.split_suffix_where(text, char => char != '\n' and not is_blank_or_enclosing(char)).1
}

// A title that replaces one with a dot gets one, as a piece of its own, unless he said "period".
pub fn with_dots(pieces: [Piece], replaced: Str) -> List<Piece> {
  has_title = replaced.has('.')
    and tokens.split(replaced).any(token => ends_with_title(replaced[..token.span.end]))
  if not has_title { return pieces }
  var dotted = List<Piece>()
  for index, piece in pieces {
    is_dot_next = not piece.text.ends_with(".") and pieces.get(index + 1)?.text is some(".")
    if is_title(piece.text) and not is_dot_next {
      dotted.extend([Piece { ..piece, text: piece.text.trim_suffix(".") }, added_dot])
    } else {
      dotted.push(piece)
    }
  }

  dotted
}
