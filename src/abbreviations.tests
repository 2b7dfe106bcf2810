// Abbreviations and the periods that they share, from the utterance to the letter. Examples come
// first, and then drawn abbreviations, each of which has to behave as a plain word does.
import unicode
import ./speaking { editor_after, say, text_after }

test "an abbreviation shares its dot with a period, and doesn't end a sentence by itself" {
  said = "come at 3 p.m. period bring gloves comma pads comma etc. and a towel period"
  expect text_after("", said) == "Come at 3 p.m. Bring gloves, pads, etc. and a towel."
  expect text_after("", "the U.S. mail") == "The U.S. mail"
}

test "a period after an abbreviation is an utterance to scratch" {
  var current = editor_after("", "see you at 10 a.m.|period|thanks")
  expect current.letter.text == "See you at 10 a.m. Thanks"
  say(edit current, "scratch that|scratch that|or later")
  expect current.letter.text == "See you at 10 a.m. or later"
}

const summons = "Come at noon. Bring the form."

test "a sentence keeps one period as an abbreviation comes and goes" {
  var current = editor_after(summons, "change noon to 3 p.m.")
  expect current.letter.text == "Come at 3 p.m. Bring the form."
  say(edit current, "change 3 p.m. to noon")
  expect current.letter.text == summons
  say(edit current, "scratch that")
  say(edit current, "delete last sentence")
  expect current.letter.text == "Come at 3 p.m."
}

test "a word that always has a capital doesn't show that a sentence has ended" {
  expect text_after("At 3 p.m. I left.", "change 3 p.m. to noon") == "At noon I left."
  expect text_after("At 3 p.m. Monday we left.", "delete last sentence") == ""
  expect text_after("At 3 p.m. I.T. left.", "delete last sentence") == "At 3 p.m."
  expect text_after("Ask the I.R.S. now", "change I.R.S. to treasury") == "Ask the Treasury now"
}

test "a period that an abbreviation hides isn't forgotten" {
  said = "see you at 10 a.m.|period"
  expect text_after("", "{said}|go to top|so period|go to end|bye") == "So. See you at 10 a.m. Bye"
  expect text_after("", "{said}|uppercase a.m.|bye") == "See you at 10 A.M. Bye"
  expect text_after("", "{said}|change a.m. to p.m.|bye") == "See you at 10 p.m. Bye"
  expect text_after("", "{said}|change 10 a.m. to noon") == "See you at noon."
  expect text_after("", "{said}|thanks|delete thanks|bye") == "See you at 10 a.m. Bye"
  expect text_after("", "{said}|scratch that|redo that|bye") == "See you at 10 a.m. Bye"
  expect text_after("", "ıı at 1 a.m. period|uppercase that|bye") == "II AT 1 A.M. Bye"
  expect text_after("", "pads etc|period|bye") == "Pads etc. Bye"
  expect text_after("At noon.", "change noon to 3 p.m.|bye") == "At 3 p.m. Bye"
  expect text_after("At 3 p.m. Go.", "delete last sentence|bye") == "At 3 p.m. Bye"
}

test "with no period said and no word after it, an abbreviation leaves its sentence open" {
  expect text_after("", "at 3 p.m.|change 3 p.m. to noon|or so") == "At noon or so"
}

test "corrections beside an abbreviation that ends a sentence" {
  text = "Come at 3 p.m. The bus waits."
  expect text_after(text, "insert then before the") == "Come at 3 p.m. Then the bus waits."
  expect text_after(text, "delete the") == "Come at 3 p.m. Bus waits."
  expect text_after(text, "insert period after p.m.") == text
  expect text_after(text, "insert comma after p.m.") == "Come at 3 p.m., the bus waits."
  expect text_after(text, "change 3 p.m. to noon period") == "Come at noon. The bus waits."
  expect text_after(text, "change 3 p.m. to noon comma") == "Come at noon, the bus waits."
  expect text_after(text, "change 3 p.m. to noon new line") == "Come at noon.\nThe bus waits."
  expect text_after(text, "change 3 p.m. period to noon") == "Come at noon. The bus waits."
  expect text_after(text, "go to top|delete this sentence") == "The bus waits."
  expect text_after("“Go.” At 3 p.m. We go.", "delete at 3 p.m.") == "“Go.” We go."
  expect text_after("At 3 p.m., we go.", "change comma to period") == "At 3 p.m. We go."
}

test "dictation that has reached a period carries on in front of it" {
  said = "select noon|3 p.m."
  expect text_after(summons, "{said}|comma|please") == "Come at 3 p.m., please. Bring the form."
  expect text_after(summons, "{said}|period") == "Come at 3 p.m. Bring the form."
  expect text_after("At noon.", "{said}|period|bye") == "At 3 p.m. Bye"
  expect text_after("At noon.", "{said}|go to end|bye") == "At 3 p.m. Bye"
  expect text_after("At noon.", "select noon|change noon to 3 p.m.|sharp") == "At 3 p.m. sharp."
}

test "an abbreviation named without its dot doesn't strand it" {
  expect text_after("Pads etc. and tea", "delete etc") == "Pads and tea"
  expect text_after("Pads etc. Then tea", "change etc to too") == "Pads too. Then tea"
  expect text_after("Pads etc.", "change etc to too") == "Pads too."
}

test "words put after an abbreviation don't come between it and its dot" {
  text = "Pads etc. and tea."
  expect text_after(text, "insert please after etc") == "Pads etc. please and tea."
  expect text_after(text, "go after etc|please") == "Pads etc. please and tea."
  expect text_after(text, "select etc|unselect that|please") == "Pads etc. please and tea."
}

test "a period that was said after an abbreviation ends its sentence, even before I" {
  said = "the van comes at 3 p.m. period|i will be ready period|change 3 p.m. to noon"
  expect text_after("", said) == "The van comes at noon. I will be ready."
  expect text_after("", "{said}|scratch that|delete last sentence") == "The van comes at 3 p.m."
}

test "where only the next word showed a period, the next word goes on deciding" {
  text = "The U.S. Army is big."
  for said in ["delete army|lowercase is", "change army to mail|lowercase mail"] {
    expect text_after(text, "{said}|delete last sentence") == ""
  }
}

test "a correction that hides a period from the next word doesn't lose it" {
  said = each("change then to i", "insert i and before then", "delete then")
  expect text_after("At 3 p.m. Then I left.", "{said}|delete last sentence") == "At 3 p.m."
}

test "a mark that's joined to an abbreviation's period carries the sentence on" {
  said = "comma we left|change 3 p.m. to noon"
  expect text_after("At 3 p.m.", said) == "At noon, we left"
  expect text_after("At 3 p.m.", "comma|delete comma|we left") == "At 3 p.m. We left"
}

test "an abbreviation that ends a paragraph has its period when the letter is opened" {
  expect text_after("Come at 3 p.m.", "change 3 p.m. to noon") == "Come at noon."
  text = "Come at 3 p.m.\n\nI will wait until 5 p.m."
  expect text_after(text, "change 3 p.m. to noon|thanks")
    == "Come at noon.\n\nI will wait until 5 p.m. Thanks"
  expect text_after("", "come at 3 p.m.|change 3 p.m. to noon|on monday period")
    == "Come at noon on Monday."
}

test "a mark that's inserted after an abbreviation takes the place of its period" {
  text = "Come at 3 p.m. The bus waits."
  expect text_after(text, "insert sharp comma after p.m.") == "Come at 3 p.m. sharp, the bus waits."
  expect text_after(text, "go after p.m.|comma|please") == "Come at 3 p.m., please. The bus waits."
  expect text_after("(At 3 p.m. We go.", "insert close paren after p.m.") == "(At 3 p.m.) We go."
  expect text_after("At 3 p.m.", "comma we left|insert sharp after p.m.")
    == "At 3 p.m. sharp, we left"
}

test "words put after an abbreviation that ends its sentence go in front of the period" {
  var current = editor_after("Come at 3 p.m. Bring the form.", "insert sharp after p.m.")
  expect current.letter.text == "Come at 3 p.m. sharp. Bring the form."
  say(edit current, "scratch that|go after p.m.|sharp|on monday")
  expect current.letter.text == "Come at 3 p.m. sharp on Monday. Bring the form."
  expect text_after("Pads etc. Then tea.", "insert too after etc") == "Pads etc. too. Then tea."
}

test "unselecting an abbreviation under the help leaves the cursor in front of its period" {
  expect text_after("Come at 3 p.m. Bring it.", "select p.m.|help|unselect that|sharp")
    == "Come at 3 p.m. sharp. Bring it."
}

type Initial = a | i | m | s | u
type Initials = List<Initial> where 2 <= it.size <= 4
type Spelling = etc | vs | initials(Initials)
data Abbreviation { spelling: Spelling, is_upper: Bool }

fn Abbreviation.written(self) -> Text {
  lower: Text = match @spelling {
    :etc => "etc."
    :vs => "vs."
    :initials(initials) => initials.map(initial => "{initial.name}.").join("")
  }

  if @is_upper { lower.upper_ascii() } else { lower }
}

// An abbreviation should behave as this plain word does, but for sharing its dot with a period.
fn Abbreviation.stand_in(self) -> Str {
  if @is_upper { "QQ" } else { "qq" }
}

fn Abbreviation.put_in(self, plain: Str) -> Text {
  written = @written()
  capitalized = unicode.upper(written[..1]) + written[1..]
  plain
    .replace("QQ.", "QQ")
    .replace("qq.", "qq")
    .replace("Qq.", "Qq")
    .replace("QQ", written)
    .replace("qq", written)
    .replace("Qq", capitalized)
}

fn Abbreviation.check(self, text: Str, script: Str) {
  plain = script.replace("X", @stand_in())
  abbreviated = script.replace("X", @written())
  letter = text.replace("X", @stand_in())
  expect (text, script, text_after(@put_in(letter), abbreviated))
    == (text, script, @put_in(text_after(letter, plain)))
}

table Word    | said: Str {
  abbreviated | "X"
  plain       | "tea"
  common      | "then"
  capital     | "monday"
}

table Ending | said: Str {
  open       | ""
  period     | "period"
  comma      | "comma"
  question   | "question mark"
  paragraph  | "period new paragraph"
}

// A bar ends an utterance. Whatever is said in a pause leaves the cursor where it was.
table Pause  | said: Str {
  unbroken   | " "
  breath     | "|"
  save       | "|save|"
  miss       | "|delete elephant|cancel that|"
  scratch    | "|period|scratch that|"
  correction | "|insert straße before hello|uppercase hello|"
}

data Clause { word: Word, before: Pause, ending: Ending, after: Pause }
type Clauses = List<Clause> where it.size <= 6

test "an abbreviation is dictated like any other word" (short: Abbreviation, clauses: Clauses) {
  script = clauses.map(clause => {
    "{clause.word.said}{clause.before.said}{clause.ending.said}{clause.after.said}"
  })

  short.check("Hello", script.join(""))
}

type Phrase = List<(Word, Pause)> where it.size <= 4

test "words dictated into a sentence go before its period" (short: Abbreviation, phrase: Phrase) {
  script = phrase.map(((word, pause)) => "{word.said}{pause.said}").join("")
  for text in ["Hello noon.", "Hello noon. The end."] {
    short.check(text, "select noon|late {script}")
  }
}

// In each of these, the text shows whether the sentence ends at X.
const frames: List<Text> = [
  "Get pens X. The end.",
  "Get pens X.\n\nTom",
  "(Get pens X.) “The end.”",
  "Get pens X and go. The end.",
  "Get pens X I said. The end.",
  "Get pens X, Tom. The end.",
  "Get pens X? The end.",
]

test "an abbreviation is corrected like any other word" (short: Abbreviation) {
  set_time_limit(120s)
  for frame in frames {
    for script in [
      "change X to tea",
      "select X|tea|cups",
      "delete X",
      "delete from pens through X",
      "go to top|select next sentence|delete that",
      "delete last sentence",
    ] {
      short.check(frame, script)
    }

    short.check(frame.replace("X", "noon"), "change noon to X")
    short.check(frame.replace("X", "noon"), "insert X after noon")
    short.check(frame.replace("X", "X sharp"), "delete sharp")
  }
}

// None of these shows that a sentence has ended.
const silent_starts: List<Text> = ["i left", "monday came", "5 came", "iPads broke", "dr lee came"]

// These act beside the period in "Get pens X.", or go by it.
const scripts_at_period: List<Text> = [
  "change X to tea",
  "select X|tea|cups",
  "delete X",
  "delete get pens X",
  "delete last sentence|delete last sentence",
  "go to top|select next sentence|delete that",
  "go to top|select next sentence|select next sentence|delete that|bye",
  "delete zebra",
  "change zebra to then",
  "insert then before zebra",
  "change X to tea|scratch that|change X to milk",
]

test "a period that he said after an abbreviation is as good as any other" (short: Abbreviation) {
  set_time_limit(120s)
  for start in silent_starts {
    for script in scripts_at_period {
      said = "get pens X period|{start} period|{script.replace("zebra", start)}"
      short.check("Hello.", said)
    }
  }
}

test "so is one that ends a paragraph of a letter that's opened" (short: Abbreviation) {
  set_time_limit(120s)
  for rest in ["", ")", ") ", "\n", "\n\nI left.", "” \n \n5 came."] {
    for script in scripts_at_period + ["bye", "i left|delete last sentence"] {
      short.check("Hello. Get pens X.{rest}", script)
    }
  }
}

// Each is a letter, and what's said to end a sentence with X.
const ways_to_end: List<(Text, Text)> = [
  ("Get pens X. The end.", ""),
  ("Get pens X.", ""),
  ("Get pens X.\n\nThe end.", ""),
  ("", "get pens X period|i end period"),
  ("Get pens noon. The end.", "change noon to X"),
]

const ways_to_point: List<Text> = [
  "go after X",
  "go after from get through X",
  "go after X period",
  "go after from get through X period",
  "select X|unselect that",
  "go to top|go after next sentence",
  "go to top|select next sentence|unselect that",
  "go to top|select next sentence|go after that",
  "select X|go after that",
  "go to top|select next sentence|select next sentence|go before that",
  "go to end",
]

const corrections_nearby: List<Text> = [
  "",
  "change X to tea",
  "change X to X",
  "delete X",
  "delete the end",
  "uppercase pens",
  "insert tea after X",
  "insert X after X",
  "insert tea after X period",
  "insert tea before end",
  "late|scratch that",
]

test "words go on the same side of an abbreviation's period as of any other word's" {
  set_time_limit(120s)
  short = Abbreviation { spelling: each(:etc, :initials([:a, :m])), is_upper: false }
  (text, ending) = each(ways_to_end)
  for pointing in ways_to_point {
    for correction in corrections_nearby {
      short.check(text, "{ending}|{pointing}|{correction}|milk|cups")
    }
  }
}

test "in the middle of a sentence, an abbreviation's last dot needn't be said" (
  short: Abbreviation,
) {
  set_time_limit(120s)
  named = short.written()
  for frame in ["Get pens X and go.", "Get pens X, Tom.", "Get (pens X) now.", "Get pens X? Go."] {
    text = frame.replace("X", named)
    for script in [
      "change X to tea",
      "delete X",
      "select X|tea",
      "insert tea before X",
      "insert tea after X",
      "insert comma after X",
      "insert period after X",
      "insert tea after from pens through X",
      "go before X|tea",
      "go after X|tea|cups",
      "uppercase X",
    ] {
      expect text_after(text, script.replace("X", named.trim_suffix(".")))
        == text_after(text, script.replace("X", named))
    }
  }
}

test "a selection that's dropped leaves the cursor where going after it would" (
  short: Abbreviation,
) {
  set_time_limit(120s)
  named = short.written()
  for text in frames.map(frame => short.put_in(frame.replace("X", short.stand_in()))) {
    for name in [named[..], named.trim_suffix(".")] {
      for dropping in ["unselect that", "change pens to ink", "uppercase pens"] {
        expect text_after(text, "select {name}|{dropping}|tea")
          == text_after(text, "go after {name}|{dropping}|tea")
      }
    }
  }
}
