// Turns the spoken names of punctuation and of letters into what they stand for.

// Each name has one or two words.
table mark_named(name: Str) -> Str? {
  "comma"                                   => ","
  "period" or "full stop"                   => "."
  "question mark"                           => "?"
  "exclamation mark" or "exclamation point" => "!"
  "colon"                                   => ":"
  "semicolon"                               => ";"
  "ellipsis"                                => "…"
  "hyphen"                                  => "-"
  "dash"                                    => "—"
  "apostrophe s"                            => "'s"
  "open quote"                              => "“"
  "close quote"                             => "”"
  "open paren" or "open parenthesis"        => "("
  "close paren" or "close parenthesis"      => ")"
  "new line" or "newline"                   => "\n"
  "new paragraph"                           => "\n\n"
  else                                      => none
}

pub fn is_mark_name(phrase: Str) -> Bool { mark_named(phrase) is not none }

// Returns the pieces to write, each of which is a word or a mark.
pub fn pieces(words: [Text]) -> List<Text> {
  if spelled(words) is some(word) { [word] } else { punctuate(words) }
}

pub fn punctuate(words: [Text]) -> List<Text> {
  var out = List<Text>(), at = 0
  while at < words.size {
    name = words[at..].first_items(2)
    if mark_named(name.join(" ").lower_ascii()) is some(mark) {
      out.push(mark)
      at += name.size
    } else {
      out.push(mark_named(words[at].lower_ascii()) else words[at])
      at += 1
    }
  }

  out
}

expect punctuate(["yes", "Comma", "why", "question", "mark"]) == ["yes", ",", "why", "?"]
expect punctuate(["a", "new", "question"]) == ["a", "new", "question"]
expect punctuate(["new", "new", "line", "period"]) == ["new", "\n", "."]

const radio_alphabet = """
  alpha alfa bravo charlie delta echo foxtrot golf hotel india juliet juliett kilo lima mike
  november oscar papa quebec romeo sierra tango uniform victor whiskey whisky x-ray yankee zulu
  """

// Reads "spell capital a n n". It's how to get a word that the recognizer always gets wrong.
fn spelled(words: [Text]) -> Text? {
  if words.size < 2 or words[0].lower_ascii() != "spell" { return none }
  var word = "", is_capital = false
  for name in words[1..].map(name => name.lower_ascii()) {
    if name[..] is "capital" | "cap" {
      is_capital = true
    } else {
      letter = try letter_named(name.trim_suffix("."))
      word.add(if is_capital { letter.upper_ascii() } else { letter })
      is_capital = false
    }
  }

  if is_capital { none } else { word }
}

fn letter_named(name: Str) -> Text? {
  if name.char_count() == 1 { return name }
  if radio_alphabet.words().has(name) { return name[..1] }
  match name {
    "apostrophe" => "'"
    "hyphen" => "-"
    else => none
  }
}

expect pieces(["spell", "capital", "oscar", "apostrophe", "cap", "d", "E.", "a"]) == ["O'Dea"]
expect pieces(["spell", "it", "out"]) == ["spell", "it", "out"]
expect pieces(["spell", "a", "capital"]) == ["spell", "a", "capital"]
