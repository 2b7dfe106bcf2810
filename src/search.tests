// Returns the matches with bars between them, and a question mark first if they're guesses.
fn found(text: Str, phrase: Str) -> Text {
  matches = Index.new(text).find(phrase, may_guess: true)
  listed = matches.spans.map(span => span.text_in(text)).join("|")
  if matches.is_guess { "?{listed}" } else { listed }
}

test "a word is found whole, in any case" {
  expect found("The theme of the other", "the") == "The|the"
}

test "words that sound the same compete with the exact spelling" {
  expect found("There is their dog. They're here.", "their") == "There|their|They're"
  expect found("I will right soon", "write soon") == "right soon"
}

test "marks inside a phrase needn't be said, but are required if they are" {
  expect found("Dear Ann,\n\nHow are you", "ann how") == "Ann,\n\nHow"
  expect found("yes, yes. yes", "yes.") == "yes."
  expect found("a\nb\n\n\nc", "\n\n") == "\n\n\n"
}

test "a straight quote that's typed finds both kinds" { expect found(`“a” "b"`, `"`) == `“|”|"|"` }

test "a phrase may be divided differently" {
  expect found("any way, send an e-mail", "anyway") == "any way"
  expect found("any way, send an e-mail", "email") == "e-mail"
  expect found("I scream is cold", "ice cream") == "?I scream"
}

test "close words are offered only when nothing sounds the same" {
  expect found("better then that", "than") == "?then|that"
  expect found("then better than that", "than") == "than"
  expect found("my freind", "friend") == "?freind"
  expect found("a quiet week", "elephant") == "?"
  expect Index.new("then").find("than", may_guess: false).spans == []
}

test "any run of tokens is found by its own text" (words: List<Text>, from: u8, count: u8) {
  text = words.join(" ")
  all = tokens.split(text)
  if all.is_empty() { return }
  run = all[from % all.size..].first_items(count % 4 + 1)
  span = Span { start: run[0].span.start, end: run[run.size - 1].span.end }
  expect Index.new(text).find(span.text_in(text), may_guess: false).spans.has(span)
}

const gaps: List<Text> = [" ", "-", "  ", "/", ", ", ". ", "? ", " (", "” ", "—", "\n", ".\n\n"]

test "one word surely matches two only if they're the same word with a space or a hyphen" {
  (first, second) = each(("any", "way"), ("now", "here"), ("1", "2"), ("20", "27"), ("b", "12"))
  gap = each(gaps)
  text = first + gap + second
  is_same = gap[..] is " " | "  " | "-" | "\n" and not first[0].is_digit()
  guesses: Text = if first == "b" { "?{text}|12" } else { "?{text}" }
  expect found(text, first + second) == if is_same { text } else { guesses }

  // If he says both words, he needn't say what's between them.
  expect found(text, "{first} {second}") == text
  expect found("so, {text}", "so {first}{second}").starts_with("?") == not is_same
}
