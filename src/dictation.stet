// Turns the spoken names of punctuation into the marks themselves.

// Each name has one or two words.
table mark_named(name: Str) -> Str? {
  "comma"                                   => ","
  "period" or "full stop"                   => "."
  "question mark"                           => "?"
  "exclamation mark" or "exclamation point" => "!"
  "colon"                                   => ":"
  "semicolon"                               => ";"
  "ellipsis"                                => "…"
  "hyphen"                                  => "-"
  "dash"                                    => "—"
  "apostrophe s"                            => "'s"
  "open quote"                              => "“"
  "close quote"                             => "”"
  "open paren" or "open parenthesis"        => "("
  "close paren" or "close parenthesis"      => ")"
  "new line" or "newline"                   => "\n"
  "new paragraph"                           => "\n\n"
  else                                      => none
}

// Returns the pieces to write, each of which is a word or a mark.
pub fn punctuate(words: [Text]) -> List<Text> {
  var pieces = List<Text>(), at = 0
  while at < words.size {
    name = words[at..].first_items(2)
    if mark_named(name.join(" ").lower_ascii()) is some(mark) {
      pieces.push(mark)
      at += name.size
    } else {
      pieces.push(mark_named(words[at].lower_ascii()) else words[at])
      at += 1
    }
  }

  pieces
}

expect punctuate(["yes", "Comma", "why", "question", "mark"]) == ["yes", ",", "why", "?"]
expect punctuate(["a", "new", "question"]) == ["a", "new", "question"]
expect punctuate(["new", "new", "line", "period"]) == ["new", "\n", "."]
