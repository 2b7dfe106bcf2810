// Where a sentence ends, from the utterance to the letter.
import ./speaking { editor_after, marked, text_after }

test "the last sentence doesn't take the one before it" {
  first = each("He said ‘Go.’", "He said 'Go.'", "I wonder…", "I have MS.")
  expect text_after("{first} We left.", "delete last sentence") == first
}

table Enclosure | open: Str | close: Str {
  bare          | ""        | ""
  curly         | "“"       | "”"
  straight      | "\""      | "\""
  single        | "‘"       | "’"
  apostrophes   | "'"       | "'"
  round         | "("       | ")"
  square        | "["       | "]"
}

table Last    | word: Str {
  plain       | "tea"
  illness     | "MS"
  abbreviated | "p.m."
  title       | "Dr."
}

table Stop    | text: Str {
  period      | "."
  question    | "?"
  exclamation | "!"
  dots        | "..."
  ellipsis    | "…"
}

data Sentence { outer: Enclosure, inner: Enclosure, last: Last, stop: Stop }
type Sentences = List<Sentence> where 1 <= it.size <= 3

fn Sentence.text(self) -> Text {
  "{@outer.open}We say {@inner.open}{marked(@last.word, @stop.text)}{@inner.close}{@outer.close}"
}

test "a sentence is one sentence, however it ends and whatever encloses it" (sentences: Sentences) {
  texts = sentences.map(sentence => sentence.text())
  for at, text in texts {
    current = editor_after(texts.join(" "), "go to top" + "|select next sentence".repeat(at + 1))
    expect current.letter.overlay.selection().text_in(current.letter.text) == text
  }
}

test "a sentence starts with a capital, whatever encloses the one before it" {
  around = each(Enclosure.all)
  quoted = "Say {around.open}go.{around.close}"
  expect text_after(quoted, "we left") == "{quoted} We left"
  expect text_after("{quoted} Then we left", "delete then") == "{quoted} We left"
  expect text_after("At 3 p.m. We left", "change 3 p.m. to {around.open}go.{around.close}")
    == "At {around.open}go.{around.close} We left"
}
