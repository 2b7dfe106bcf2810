// Drawn letters and corrections, in which the marks have to come out as a writer would put them.
import unicode
import ./speaking { editor_after, text_after }

type Initial = a | i | m | s | u
type Initials = List<Initial> where 2 <= it.size <= 4
type Spelling = etc | vs | initials(Initials)
data Abbreviation { spelling: Spelling, is_upper: Bool }

fn Abbreviation.written(self) -> Text {
  lower: Text = match @spelling {
    :etc => "etc."
    :vs => "vs."
    :initials(initials) => initials.map(initial => "{initial.name}.").join("")
  }

  if @is_upper { lower.upper_ascii() } else { lower }
}

// An abbreviation should behave as this plain word does, but for sharing its dot with a period.
fn Abbreviation.stand_in(self) -> Str {
  if @is_upper { "QQ" } else { "qq" }
}

fn Abbreviation.put_in(self, plain: Str) -> Text {
  written = @written()
  capitalized = unicode.upper(written[..1]) + written[1..]
  plain
    .replace("QQ.", "QQ")
    .replace("qq.", "qq")
    .replace("Qq.", "Qq")
    .replace("QQ", written)
    .replace("qq", written)
    .replace("Qq", capitalized)
}

fn Abbreviation.check(self, text: Str, script: Str) {
  plain = script.replace("X", @stand_in())
  abbreviated = script.replace("X", @written())
  letter = text.replace("X", @stand_in())
  expect (text, script, text_after(@put_in(letter), abbreviated))
    == (text, script, @put_in(text_after(letter, plain)))
}

table Word    | said: Str {
  abbreviated | "X"
  plain       | "tea"
  common      | "then"
  capital     | "monday"
}

table Ending | said: Str {
  open       | ""
  period     | "period"
  comma      | "comma"
  question   | "question mark"
  paragraph  | "period new paragraph"
}

// A bar ends an utterance. Whatever is said in a pause leaves the cursor where it was.
table Pause  | said: Str {
  unbroken   | " "
  breath     | "|"
  save       | "|save|"
  miss       | "|delete elephant|cancel that|"
  scratch    | "|period|scratch that|"
  correction | "|insert straße before hello|uppercase hello|"
}

data Clause { word: Word, before: Pause, ending: Ending, after: Pause }
type Clauses = List<Clause> where it.size <= 6

test "an abbreviation is dictated like any other word" (short: Abbreviation, clauses: Clauses) {
  script = clauses.map(clause => {
    "{clause.word.said}{clause.before.said}{clause.ending.said}{clause.after.said}"
  })

  short.check("Hello", script.join(""))
}

type Phrase = List<(Word, Pause)> where it.size <= 4

test "words dictated into a sentence go before its period" (short: Abbreviation, phrase: Phrase) {
  script = phrase.map(((word, pause)) => "{word.said}{pause.said}").join("")
  for text in ["Hello noon.", "Hello noon. The end."] {
    short.check(text, "select noon|late {script}")
  }
}

// In each of these, the text shows whether the sentence ends at X.
const frames: List<Text> = [
  "Get pens X. The end.",
  "Get pens X.\n\nTom",
  "(Get pens X.) “The end.”",
  "Get pens X and go. The end.",
  "Get pens X I said. The end.",
  "Get pens X, Tom. The end.",
  "Get pens X? The end.",
]

test "an abbreviation is corrected like any other word" (short: Abbreviation) {
  set_time_limit(120s)
  for frame in frames {
    for script in [
      "change X to tea",
      "select X|tea|cups",
      "delete X",
      "delete from pens through X",
      "go to top|select next sentence|delete that",
      "delete last sentence",
    ] {
      short.check(frame, script)
    }

    short.check(frame.replace("X", "noon"), "change noon to X")
    short.check(frame.replace("X", "noon"), "insert X after noon")
    short.check(frame.replace("X", "X sharp"), "delete sharp")
  }
}

// None of these shows that a sentence has ended.
const silent_starts: List<Text> = ["i left", "monday came", "5 came", "iPads broke", "dr lee came"]

// These act beside the period in "Get pens X.", or go by it.
const scripts_at_period: List<Text> = [
  "change X to tea",
  "select X|tea|cups",
  "delete X",
  "delete get pens X",
  "delete last sentence|delete last sentence",
  "go to top|select next sentence|delete that",
  "go to top|select next sentence|select next sentence|delete that|bye",
  "delete zebra",
  "change zebra to then",
  "insert then before zebra",
  "change X to tea|scratch that|change X to milk",
]

test "a period that he said after an abbreviation is as good as any other" (short: Abbreviation) {
  set_time_limit(120s)
  for start in silent_starts {
    for script in scripts_at_period {
      said = "get pens X period|{start} period|{script.replace("zebra", start)}"
      short.check("Hello.", said)
    }
  }
}

test "so is one that ends a paragraph of a letter that's opened" (short: Abbreviation) {
  set_time_limit(120s)
  for rest in ["", ")", ") ", "\n", "\n\nI left.", "” \n \n5 came."] {
    for script in scripts_at_period + ["bye", "i left|delete last sentence"] {
      short.check("Hello. Get pens X.{rest}", script)
    }
  }
}

// Each is a letter, and what's said to end a sentence with X.
const ways_to_end: List<(Text, Text)> = [
  ("Get pens X. The end.", ""),
  ("Get pens X.", ""),
  ("Get pens X.\n\nThe end.", ""),
  ("", "get pens X period|i end period"),
  ("Get pens noon. The end.", "change noon to X"),
]

const ways_to_point: List<Text> = [
  "go after X",
  "go after from get through X",
  "go after X period",
  "go after from get through X period",
  "select X|unselect that",
  "go to top|go after next sentence",
  "go to top|select next sentence|unselect that",
  "go to top|select next sentence|go after that",
  "select X|go after that",
  "go to top|select next sentence|select next sentence|go before that",
  "go to end",
]

const corrections_nearby: List<Text> = [
  "",
  "change X to tea",
  "change X to X",
  "delete X",
  "delete the end",
  "uppercase pens",
  "insert tea after X",
  "insert X after X",
  "insert tea after X period",
  "insert tea before end",
  "late|scratch that",
]

test "words go on the same side of an abbreviation's period as of any other word's" {
  set_time_limit(120s)
  short = Abbreviation { spelling: each(:etc, :initials([:a, :m])), is_upper: false }
  (text, ending) = each(ways_to_end)
  for pointing in ways_to_point {
    for correction in corrections_nearby {
      short.check(text, "{ending}|{pointing}|{correction}|milk|cups")
    }
  }
}

const stops: List<Text> = [".", "?", "!", "?!", "..."]
const pauses: List<Text> = [",", ";", ":"]
const marks_or_none: List<Text> = stops + pauses + [""]

// A word and its mark, as a writer would put them.
fn marked(word: Str, mark: Str) -> Text {
  if mark == "." and word.ends_with(".") { word } else { word + mark }
}

test "one mark stays where a deletion brings two together" {
  set_time_limit(120s)
  for (word, first) in ["tea", "p.m.", "Dr."].flat_map(word => marks_or_none.map(m => (word, m))) {
    // Only a common word shows that a title has ended its sentence.
    deleted = if stops.has(first) { "Then zebra" } else { "then zebra" }
    for second in marks_or_none {
      only_second_ends = stops.has(second) and not stops.has(first)
      kept = if first.is_empty() or only_second_ends { second } else { first }
      for rest in ["", " Tom came", "\nTom"] {
        expect text_after("Go {marked(word, first)} {deleted}{second}{rest}", "delete then zebra")
          == "Go {marked(word, kept)}{rest}"
      }
    }
  }
}

test "a deletion leaves no mark at the start of a line" {
  for before in ["", "\t", "Hello,\n", "Hello.\n\n  "] {
    for mark in marks_or_none {
      for script in [
        "delete zebra",
        "select zebra|delete that",
        "delete zebra|scratch that|redo that",
      ] {
        expect text_after("{before}Zebra{mark} we go.", script) == "{before}We go."
      }
    }
  }
}

table Paragraph | text: Str {
  sentence      | "Hello there."
  greeting      | "Dear Ann,"
  lines         | "Yours,\nTom"
  indented      | "\tWe left at 3 p.m."
}

table Break  | text: Str {
  blank_line | "\n\n"
  wide       | "\n\n\n"
  spaced     | " \n \n"
}

type Paragraphs = List<(Paragraph, Break)> where it.size <= 2

fn letter_of(paragraphs: Paragraphs) -> Text {
  paragraphs.map(((paragraph, gap)) => paragraph.text + gap.text).join("")
}

// Each has what's deleted, and a way to name it.
const deletions: List<(Text, Text)> = [
  ("Big zebra", "delete big zebra"),
  ("Big zebra?!", "delete big zebra"),
  ("Big zebra.", "delete big zebra period"),
  ("  Big zebra,", "select big zebra|delete that"),
  ("Big zebra etc.", "delete big zebra etc"),
  ("Big zebra etc.", "delete big zebra etc."),
  ("“Big zebra.”", "go after big|delete this sentence"),
  ("Big cat.\nBig zebra.", "go after cat|delete this paragraph"),
  ("Big cat.\n\nOld zebra.", "delete from big through zebra"),
  ("Big cat. Old zebra.", "delete big cat|delete old zebra"),
  ("Big zebra.", "delete big|delete zebra"),
]

test "a letter reads as if a deleted paragraph had never been there" (
  before: Paragraphs,
  gap: Break,
  after: Paragraphs,
) {
  set_time_limit(120s)
  for (deleted, script) in deletions {
    text = letter_of(before) + deleted + gap.text + letter_of(after)
    expect text_after(text, script) == letter_of(before) + letter_of(after)
    expect text_after(letter_of(before) + deleted, script) == letter_of(before)
  }
}

test "a paragraph that has something left keeps its line breaks" (gap: Break) {
  for (text, expected) in [
    ("Big zebra. Tea.", "Tea."),
    ("Tea. Big zebra.", "Tea."),
    ("Big zebra.\nTea.", "\nTea."),
    ("Tea.\nBig zebra.", "Tea.\n"),
    ("(Big zebra)", "()"),
  ] {
    expect text_after("Hi.{gap.text}{text}\n\nBye.", "delete big zebra")
      == "Hi.{gap.text}{expected}\n\nBye."
  }
}

table Enclosure | open: Str | close: Str {
  bare          | ""        | ""
  curly         | "“"       | "”"
  straight      | "\""      | "\""
  single        | "‘"       | "’"
  apostrophes   | "'"       | "'"
  round         | "("       | ")"
  square        | "["       | "]"
}

table Last    | word: Str {
  plain       | "tea"
  illness     | "MS"
  abbreviated | "p.m."
  title       | "Dr."
}

table Stop    | text: Str {
  period      | "."
  question    | "?"
  exclamation | "!"
  dots        | "..."
  ellipsis    | "…"
}

data Sentence { outer: Enclosure, inner: Enclosure, last: Last, stop: Stop }
type Sentences = List<Sentence> where 1 <= it.size <= 3

fn Sentence.text(self) -> Text {
  "{@outer.open}We say {@inner.open}{marked(@last.word, @stop.text)}{@inner.close}{@outer.close}"
}

test "a sentence is one sentence, however it ends and whatever encloses it" (sentences: Sentences) {
  texts = sentences.map(sentence => sentence.text())
  for at, text in texts {
    current = editor_after(texts.join(" "), "go to top" + "|select next sentence".repeat(at + 1))
    expect current.letter.marks.selection.text_in(current.letter.text) == text
  }
}

test "a sentence starts with a capital, whatever encloses the one before it" {
  around = each(Enclosure.all)
  quoted = "Say {around.open}go.{around.close}"
  expect text_after(quoted, "we left") == "{quoted} We left"
  expect text_after("{quoted} Then we left", "delete then") == "{quoted} We left"
  expect text_after("At 3 p.m. We left", "change 3 p.m. to {around.open}go.{around.close}")
    == "At {around.open}go.{around.close} We left"
}

// These are the places where a capital may be due, and then words with each kind of case.
const openings: List<Text> = ["", "Go.", "Go,", "Ask Mr", "Ask Mrs.", "Dear", "Ask", "Ask MS"]
const next_words: List<Text> = ["and", "or", "lee", "p.m.", "etc.", "A.J.", "iPad", "WHO"]

test "a word has the same capital whether it's dictated into its place or corrected into it" {
  set_time_limit(120s)
  for opening in openings {
    for word in next_words {
      is_name_due = opening[..] is "Ask Mr" | "Ask Mrs." | "Dear" and word[..] is not "and" | "or"
      is_due = opening[..] is "" | "Go." or is_name_due
      shown: Text = if is_due and word == word.lower_ascii() {
        word[..1].upper_ascii() + word[1..]
      } else {
        word
      }

      expected = "{opening} {shown}, yes".trim()
      expect text_after("", "{opening}|{word} comma yes") == expected
      expect text_after("", "{opening}|zebra {word} comma yes|delete zebra") == expected
      expect text_after("", "{opening}|eBay comma yes|change eBay to {word}") == expected
    }
  }
}

const pronouns = """
  me my mine myself you your yours yourself yourselves he him his himself she her hers herself it its
  itself we us our ours ourselves they them their theirs themselves
  """

test "a common word that replaces any other kind has the capital that it would if it were dictated" {
  set_time_limit(120s)
  word = each(pronouns.words().list() + ["the", "and", "today", "it's", "they're"])
  for opening in openings {
    for replaced in ["John", "WHO", "A.J.", "Monday", "I", "Dr.", "So-yeon"] {
      expect text_after("", "{opening}|{replaced} comma yes|select {replaced}|{word}")
        == text_after("", "{opening}|{word} comma yes")
    }
  }

  // It counts as common elsewhere too.
  capitalized = word[..1].upper_ascii() + word[1..]
  expect text_after("See Dr. {capitalized} too.", "delete last sentence") == "See Dr."
}

test "any other replacement takes the capital" {
  expect text_after("See The Times.", "change the to our") == "See Our Times."
  for word in ["mary", "nurse", "so-yeon", "e.g."] {
    expect text_after("Ask John now.", "change john to {word}")
      == "Ask {word[..1].upper_ascii()}{word[1..]} now."
  }
}

test "in the middle of a sentence, an abbreviation's last dot needn't be said" (
  short: Abbreviation,
) {
  set_time_limit(120s)
  named = short.written()
  for frame in ["Get pens X and go.", "Get pens X, Tom.", "Get (pens X) now.", "Get pens X? Go."] {
    text = frame.replace("X", named)
    for script in [
      "change X to tea",
      "delete X",
      "select X|tea",
      "insert tea before X",
      "insert tea after X",
      "insert comma after X",
      "insert period after X",
      "insert tea after from pens through X",
      "go before X|tea",
      "go after X|tea|cups",
      "uppercase X",
    ] {
      expect text_after(text, script.replace("X", named.trim_suffix(".")))
        == text_after(text, script.replace("X", named))
    }
  }
}

test "a selection that's dropped leaves the cursor where going after it would" (
  short: Abbreviation,
) {
  set_time_limit(120s)
  named = short.written()
  for text in frames.map(frame => short.put_in(frame.replace("X", short.stand_in()))) {
    for name in [named[..], named.trim_suffix(".")] {
      for dropping in ["unselect that", "change pens to ink", "uppercase pens"] {
        expect text_after(text, "select {name}|{dropping}|tea")
          == text_after(text, "go after {name}|{dropping}|tea")
      }
    }
  }
}
