// Drawn letters and corrections, in which the marks have to come out as a writer would put them.
import ./speaking { editor_after, text_after }

const stops: List<Text> = [".", "?", "!", "?!", "..."]
const pauses: List<Text> = [",", ";", ":"]
const marks_or_none: List<Text> = stops + pauses + [""]

// A word and its mark, as a writer would put them.
fn marked(word: Str, mark: Str) -> Text {
  if mark == "." and word.ends_with(".") { word } else { word + mark }
}

test "one mark stays where a deletion brings two together" {
  set_time_limit(120s)
  for (word, first) in ["tea", "p.m.", "Dr."].flat_map(word => marks_or_none.map(m => (word, m))) {
    // Only a common word shows that a title has ended its sentence.
    deleted = if stops.has(first) { "Then zebra" } else { "then zebra" }
    for second in marks_or_none {
      only_second_ends = stops.has(second) and not stops.has(first)
      kept = if first.is_empty() or only_second_ends { second } else { first }
      for rest in ["", " Tom came", "\nTom"] {
        expect text_after("Go {marked(word, first)} {deleted}{second}{rest}", "delete then zebra")
          == "Go {marked(word, kept)}{rest}"
      }
    }
  }
}

test "a deletion leaves no mark at the start of a line" {
  for before in ["", "\t", "Hello,\n", "Hello.\n\n  "] {
    for mark in marks_or_none {
      for script in [
        "delete zebra",
        "select zebra|delete that",
        "delete zebra|scratch that|redo that",
      ] {
        expect text_after("{before}Zebra{mark} we go.", script) == "{before}We go."
      }
    }
  }
}

table Paragraph | text: Str {
  sentence      | "Hello there."
  greeting      | "Dear Ann,"
  lines         | "Yours,\nTom"
  indented      | "\tWe left at 3 p.m."
}

table Break  | text: Str {
  blank_line | "\n\n"
  wide       | "\n\n\n"
  spaced     | " \n \n"
}

type Paragraphs = List<(Paragraph, Break)> where it.size <= 2

fn letter_of(paragraphs: Paragraphs) -> Text {
  paragraphs.map(((paragraph, gap)) => paragraph.text + gap.text).join("")
}

// Each has what's deleted, and a way to name it.
const deletions: List<(Text, Text)> = [
  ("Big zebra", "delete big zebra"),
  ("Big zebra?!", "delete big zebra"),
  ("Big zebra.", "delete big zebra period"),
  ("  Big zebra,", "select big zebra|delete that"),
  ("Big zebra etc.", "delete big zebra etc"),
  ("Big zebra etc.", "delete big zebra etc."),
  ("“Big zebra.”", "go after big|delete this sentence"),
  ("Big cat.\nBig zebra.", "go after cat|delete this paragraph"),
  ("Big cat.\n\nOld zebra.", "delete from big through zebra"),
  ("Big cat. Old zebra.", "delete big cat|delete old zebra"),
  ("Big zebra.", "delete big|delete zebra"),
]

test "a letter reads as if a deleted paragraph had never been there" (
  before: Paragraphs,
  gap: Break,
  after: Paragraphs,
) {
  set_time_limit(120s)
  for (deleted, script) in deletions {
    text = letter_of(before) + deleted + gap.text + letter_of(after)
    expect text_after(text, script) == letter_of(before) + letter_of(after)
    expect text_after(letter_of(before) + deleted, script) == letter_of(before)
  }
}

test "a paragraph that has something left keeps its line breaks" (gap: Break) {
  for (text, expected) in [
    ("Big zebra. Tea.", "Tea."),
    ("Tea. Big zebra.", "Tea."),
    ("Big zebra.\nTea.", "\nTea."),
    ("Tea.\nBig zebra.", "Tea.\n"),
    ("(Big zebra)", "()"),
  ] {
    expect text_after("Hi.{gap.text}{text}\n\nBye.", "delete big zebra")
      == "Hi.{gap.text}{expected}\n\nBye."
  }
}

table Enclosure | open: Str | close: Str {
  bare          | ""        | ""
  curly         | "“"       | "”"
  straight      | "\""      | "\""
  single        | "‘"       | "’"
  apostrophes   | "'"       | "'"
  round         | "("       | ")"
  square        | "["       | "]"
}

table Last    | word: Str {
  plain       | "tea"
  illness     | "MS"
  abbreviated | "p.m."
  title       | "Dr."
}

table Stop    | text: Str {
  period      | "."
  question    | "?"
  exclamation | "!"
  dots        | "..."
  ellipsis    | "…"
}

data Sentence { outer: Enclosure, inner: Enclosure, last: Last, stop: Stop }
type Sentences = List<Sentence> where 1 <= it.size <= 3

fn Sentence.text(self) -> Text {
  "{@outer.open}We say {@inner.open}{marked(@last.word, @stop.text)}{@inner.close}{@outer.close}"
}

test "a sentence is one sentence, however it ends and whatever encloses it" (sentences: Sentences) {
  texts = sentences.map(sentence => sentence.text())
  for at, text in texts {
    current = editor_after(texts.join(" "), "go to top" + "|select next sentence".repeat(at + 1))
    expect current.letter.marks.selection.text_in(current.letter.text) == text
  }
}

test "a sentence starts with a capital, whatever encloses the one before it" {
  around = each(Enclosure.all)
  quoted = "Say {around.open}go.{around.close}"
  expect text_after(quoted, "we left") == "{quoted} We left"
  expect text_after("{quoted} Then we left", "delete then") == "{quoted} We left"
  expect text_after("At 3 p.m. We left", "change 3 p.m. to {around.open}go.{around.close}")
    == "At {around.open}go.{around.close} We left"
}

// These are the places where a capital may be due, and then words with each kind of case.
const openings: List<Text> = ["", "Go.", "Go,", "Ask Mr", "Ask Mrs.", "Dear", "Ask", "Ask MS"]
const next_words: List<Text> = ["and", "or", "lee", "p.m.", "etc.", "A.J.", "iPad", "WHO"]

test "a word has the same capital whether it's dictated into its place or corrected into it" {
  set_time_limit(120s)
  for opening in openings {
    for word in next_words {
      is_name_due = opening[..] is "Ask Mr" | "Ask Mrs." | "Dear" and word[..] is not "and" | "or"
      is_due = opening[..] is "" | "Go." or is_name_due
      shown: Text = if is_due and word == word.lower_ascii() {
        word[..1].upper_ascii() + word[1..]
      } else {
        word
      }

      expected = "{opening} {shown}, yes".trim()
      expect text_after("", "{opening}|{word} comma yes") == expected
      expect text_after("", "{opening}|zebra {word} comma yes|delete zebra") == expected
      expect text_after("", "{opening}|eBay comma yes|change eBay to {word}") == expected
    }
  }
}

const pronouns = """
  me my mine myself you your yours yourself yourselves he him his himself she her hers herself it its
  itself we us our ours ourselves they them their theirs themselves
  """

test "a common word that replaces any other kind has the capital that it would if it were dictated" {
  set_time_limit(120s)
  word = each(pronouns.words().list() + ["the", "and", "today", "it's", "they're"])
  for opening in openings {
    for replaced in ["John", "WHO", "A.J.", "Monday", "I", "Dr.", "So-yeon"] {
      expect text_after("", "{opening}|{replaced} comma yes|select {replaced}|{word}")
        == text_after("", "{opening}|{word} comma yes")
    }
  }

  // It counts as common elsewhere too.
  capitalized = word[..1].upper_ascii() + word[1..]
  expect text_after("See Dr. {capitalized} too.", "delete last sentence") == "See Dr."
}

test "any other replacement takes the capital" {
  expect text_after("See The Times.", "change the to our") == "See Our Times."
  for word in ["mary", "nurse", "so-yeon", "e.g."] {
    expect text_after("Ask John now.", "change john to {word}")
      == "Ask {word[..1].upper_ascii()}{word[1..]} now."
  }
}
