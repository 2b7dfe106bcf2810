// Turns the spoken names of punctuation and of letters, and the phrases that he has taught, into
// what they stand for.
import ./phrase_book { Book }
import ./piece { Piece, pieces_of }

// Each name has one or two words.
table mark_named(name: Str) -> Str? {
  "comma"                                   => ","
  "period" or "full stop"                   => "."
  "question mark"                           => "?"
  "exclamation mark" or "exclamation point" => "!"
  "colon"                                   => ":"
  "semicolon"                               => ";"
  "ellipsis"                                => "…"
  "hyphen"                                  => "-"
  "dash"                                    => "—"
  "apostrophe s"                            => "'s"
  "open quote"                              => "“"
  "close quote"                             => "”"
  "open paren" or "open parenthesis"        => "("
  "close paren" or "close parenthesis"      => ")"
  "new line" or "newline"                   => "\n"
  "new paragraph"                           => "\n\n"
  else                                      => none
}

pub fn is_mark_name(phrase: Str) -> Bool { mark_named(phrase) is not none }

// Returns the pieces to write.
pub fn pieces(words: [Text], book: Book) -> List<Piece> {
  if spelled(words) is some(word) { pieces_of([word]) } else { translate(words, book) }
}

pub fn punctuate(words: [Text]) -> List<Piece> { translate(words, Book.new()) }

// A piece, and the number of words that say it.
data Said { piece: Piece, size: Int }

fn translate(words: [Text], book: Book) -> List<Piece> {
  phrase_sizes = book.phrase_sizes()
  var out = List<Piece>(), at = 0
  while at < words.size {
    rest = words[at..]
    plain = first_word_or_mark(rest)
    taught = first_phrase(rest, book, phrase_sizes)
    said = if taught is some(phrase) and phrase.size >= plain.size { phrase } else { plain }
    out.push(said.piece)
    at += said.size
  }

  out
}

fn first_word_or_mark(words: [Text]) -> Said {
  name = words.first_items(2)
  if mark_named(name.join(" ").lower_ascii()) is some(mark) {
    return Said { piece: Piece { text: mark }, size: name.size }
  }

  Said { piece: Piece { text: mark_named(words[0].lower_ascii()) else words[0] }, size: 1 }
}

// `sizes` has the longest first.
fn first_phrase(words: [Text], book: Book, sizes: [Int]) -> Said? {
  for size in sizes {
    if size <= words.size and book.text_for(words[..size]) is some(text) {
      return Said { piece: Piece { text, source: :taught }, size }
    }
  }

  none
}

expect punctuate(["yes", "Comma", "why", "question", "mark"]) == pieces_of(["yes", ",", "why", "?"])
expect punctuate(["a", "new", "question"]) == pieces_of(["a", "new", "question"])
expect punctuate(["new", "new", "line", "period"]) == pieces_of(["new", "\n", "."])

const radio_alphabet = """
  alpha alfa bravo charlie delta echo foxtrot golf hotel india juliet juliett kilo lima mike
  november oscar papa quebec romeo sierra tango uniform victor whiskey whisky x-ray yankee zulu
  """

// Reads "spell capital a n n". It's how to get a word that the recognizer always gets wrong.
fn spelled(words: [Text]) -> Text? {
  if words.size < 2 or words[0].lower_ascii() != "spell" { return none }
  var word = "", is_capital = false
  for name in words[1..].map(name => name.lower_ascii()) {
    if name[..] is "capital" | "cap" {
      is_capital = true
    } else {
      letter = try letter_named(name.trim_suffix("."))
      word.add(if is_capital { letter.upper_ascii() } else { letter })
      is_capital = false
    }
  }

  if is_capital { none } else { word }
}

fn letter_named(name: Str) -> Text? {
  if name.char_count() == 1 { return name }
  if radio_alphabet.words().has(name) { return name[..1] }
  match name {
    "apostrophe" => "'"
    "hyphen" => "-"
    else => none
  }
}

expect pieces(["spell", "capital", "oscar", "apostrophe", "cap", "d", "E.", "a"], Book.new())
  == pieces_of(["O'Dea"])

expect pieces(["spell", "it", "out"], Book.new()) == pieces_of(["spell", "it", "out"])
expect pieces(["spell", "a", "capital"], Book.new()) == pieces_of(["spell", "a", "capital"])
