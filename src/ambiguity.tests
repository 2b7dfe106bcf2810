// Drawn letters in which a target has many matches. A plain list of the words says where they are,
// and he has to be able to reach each of them, and nothing else.
import ./speaking { editor_after, text_after }
import ./splice { Span }

// Words sound the same just if they have the same `sound`.
table Word | text: Str | sound: Str {
  their    | "their"   | "there"
  there    | "THERE"   | "there"
  they_re  | "They’re" | "there"
  right    | "right"   | "rite"
  write    | "Write"   | "rite"
  cafe     | "café"    | "cafe"
}

table Gap   | text: Str {
  space     | " "
  comma     | ", "
  hyphen    | "-"
  quote     | ".” ("
  paragraph | "!\n\n"
}

type Words = List<(Word, Gap)> where it.size <= 8
type Phrase = List<Word> where 1 <= it.size <= 2

fn text_of(words: Words) -> Text { words.map(((word, gap)) => word.text + gap.text).join("") }

fn said(phrase: Phrase) -> Text { phrase.map(word => word.text).join(" ") }

fn places(words: Words, phrase: Phrase) -> List<Span> {
  var found = List<Span>()
  for first in 0..words.size - phrase.size + 1 {
    run = words[first..first + phrase.size]
    if run.map(((word, _)) => word.sound) != phrase.map(word => word.sound) { continue }
    end = text_of(words[..first + phrase.size]).size - run[run.size - 1].1.text.size
    found.push(Span { start: text_of(words[..first]).size, end })
  }

  found
}

// Tries every number that's offered after `script`, and returns what each way of answering selects.
fn outcomes(text: Str, script: Str) -> List<Span> {
  marks = editor_after(text, script).letter.marks
  if marks.choices.is_empty() { return [marks.selection] }
  expect marks.selection.is_empty() and marks.choices.size > 1
  answers = List.filled_by(marks.choices.size, index => "{script}|{index + 1}")
  answers.flat_map(answered => outcomes(text, answered))
}

test "the numbers lead to every match of a phrase, in order" (words: Words, phrase: Phrase) {
  expected = places(words, phrase)
  if expected.is_empty() { return }  // Guesses may be offered then.
  text = text_of(words)
  expect outcomes(text, "select {said(phrase)}") == expected
  expect (text_after(text, "delete {said(phrase)}") == text) == (expected.size > 1)
}

test "the numbers lead to every way to start and end a range, in order" (
  words: Words,
  first: Phrase,
  last: Word,
) {
  set_time_limit(120s)
  expected = places(words, first).flat_map(from => {
    ends = places(words, [last]).filter(to => to.start >= from.end)
    ends.map(to => Span { start: from.start, end: to.end })
  })

  if expected.is_empty() { return }
  text = text_of(words)
  range = "from {said(first)} through {last.text}"
  expect outcomes(text, "select {range}") == expected
  expect (text_after(text, "delete {range}") == text) == (expected.size > 1)
}
