// Targets that have several matches. Examples come first, and then drawn letters. A plain list of
// their words says where the matches are, and he has to be able to reach each, and nothing else.
import ./letter { Letter }
import ./speaking { editor_after, say, text_after }
import ./splice { Span }

const pets = "Their dog and their cat."

test "an ambiguous target changes nothing until a number is said" {
  var current = editor_after(pets, "change their to our")
  expect current.letter.text == pets and current.letter.overlay.choices.size == 2
  say(edit current, each("2", "two", "too", "Choose two", "number 2", "pick to"))
  expect current.letter.text == "Their dog and our cat." and current.letter.overlay.choices == []
}

test "a number that isn't offered leaves the question open" {
  wrong = each("three", "0")
  expect text_after(pets, "delete their|{wrong}") == pets
  expect text_after(pets, "delete their|{wrong}|one") == "Dog and their cat."
}

test "a number is text when nothing is being asked" {
  expect text_after("", "two|choose one|cancel") == "Two choose one cancel"
  expect text_after(pets, "delete their|cancel|one") == pets + " One"
}

test "never mind drops the question" {
  expect text_after(pets, "delete their|never mind|two") == "Their dog and their cat. Two"
}

test "dictation drops the question, and touches none of its places" {
  expect text_after(pets, "delete their|two birds|too") == pets + " Two birds too"
}

test "scratching a pick brings the numbers back" {
  expect text_after(pets, "change their to our|two|scratch that|one") == "Our dog and their cat."
  expect editor_after(pets, "change their to our|scratch that").letter == Letter.new(pets)
}

test "a command that divides in two ways is a question too" {
  text = "I go to bed."
  expect text_after(text, "change go to bed to sleep") == text
  expect text_after(text, "change go to bed to sleep|two") == "I sleep."
}

test "a lone guess waits for a pick before it alters the letter" {
  text = "A long peach."
  expect text_after(text, "change beach to speech") == text
  expect text_after(text, "change beach to speech|one") == "A long speech."
  expect text_after(text, "select beach|speech") == "A long speech."
}

test "cancel that closes one thing at a time, and the selection last" {
  var current = editor_after(pets, "select dog|delete their|help|cancel that")
  expect current.letter.overlay.cover is none and current.letter.overlay.choices.size == 2
  say(edit current, each("cancel", "cancel that"))
  expect current.letter.overlay.choices == []
    and current.letter.overlay.selection().text_in(pets) == "dog"
  say(edit current, "cancel that")
  expect current.letter.overlay.selection().is_empty()
}

// Words sound the same just if they have the same `sound`.
table Word | text: Str | sound: Str {
  their    | "their"   | "there"
  there    | "THERE"   | "there"
  they_re  | "They’re" | "there"
  right    | "right"   | "rite"
  write    | "Write"   | "rite"
  cafe     | "café"    | "cafe"
}

table Gap   | text: Str {
  space     | " "
  comma     | ", "
  hyphen    | "-"
  quote     | ".” ("
  paragraph | "!\n\n"
}

type Words = List<(Word, Gap)> where it.size <= 8
type Phrase = List<Word> where 1 <= it.size <= 2

fn text_of(words: Words) -> Text { words.map(((word, gap)) => word.text + gap.text).join("") }

fn said(phrase: Phrase) -> Text { phrase.map(word => word.text).join(" ") }

fn places(words: Words, phrase: Phrase) -> List<Span> {
  var found = List<Span>()
  for first in 0..words.size - phrase.size + 1 {
    run = words[first..first + phrase.size]
    if run.map(((word, _)) => word.sound) != phrase.map(word => word.sound) { continue }
    end = text_of(words[..first + phrase.size]).size - run[run.size - 1].1.text.size
    found.push(Span { start: text_of(words[..first]).size, end })
  }

  found
}

// Tries every number that's offered after `script`, and returns what each way of answering selects.
fn outcomes(text: Str, script: Str) -> List<Span> {
  overlay = editor_after(text, script).letter.overlay
  if overlay.choices.is_empty() { return [overlay.selection()] }
  expect overlay.selection().is_empty() and overlay.choices.size > 1
  answers = List.filled_by(overlay.choices.size, index => "{script}|{index + 1}")
  answers.flat_map(answered => outcomes(text, answered))
}

test "the numbers lead to every match of a phrase, in order" (words: Words, phrase: Phrase) {
  expected = places(words, phrase)
  if expected.is_empty() { return }  // Guesses may be offered then.
  text = text_of(words)
  expect outcomes(text, "select {said(phrase)}") == expected
  expect (text_after(text, "delete {said(phrase)}") == text) == (expected.size > 1)
}

test "the numbers lead to every way to start and end a range, in order" (
  words: Words,
  first: Phrase,
  last: Word,
) {
  set_time_limit(120s)
  expected = places(words, first).flat_map(from => {
    ends = places(words, [last]).filter(to => to.start >= from.end)
    ends.map(to => Span { start: from.start, end: to.end })
  })

  if expected.is_empty() { return }
  text = text_of(words)
  range = "from {said(first)} through {last.text}"
  expect outcomes(text, "select {range}") == expected
  expect (text_after(text, "delete {range}") == text) == (expected.size > 1)
}
