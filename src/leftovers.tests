// The marks and the line breaks that a deletion takes along. Hyphens are in hyphens.tests.
import ./letter { Letter }
import ./speaking { dictated, editor_after, marked, say, text_after }

test "deleting words takes the marks that would be stranded, and a scratch brings them back" {
  text = "I am well. The food was bad. However, we stayed."
  var current = editor_after(text, "delete the food was bad")
  expect current.letter.text == "I am well. However, we stayed."
  say(edit current, "delete however")
  expect current.letter.text == "I am well. We stayed."
  say(edit current, "scratch that")
  say(edit current, "scratch that")
  expect current.letter == Letter.new(text)
}

test "of two marks the first stays, unless only the second ends a sentence" {
  text = "I like apples, pears, plums."
  expect text_after(text, "delete pears") == "I like apples, plums."
  expect text_after(text, "delete pears|delete plums") == "I like apples."
}

test "a mark goes from the start of a line, but not from beside an abbreviation's dot" {
  text = "However, come at 3 p.m. sharp, please."
  expect text_after(text, "delete however") == "Come at 3 p.m. sharp, please."
  expect text_after(text, "delete however|delete sharp") == "Come at 3 p.m., please."
}

test "a deletion takes only the marks that it strands" {
  expect dictated("Go.  «Now».  We left", "") == "Go.  We left"
  expect dictated("“Tea, «milk»,” he said", "") == "“Tea,” he said"
  expect dictated("«Well» . . . maybe", "") == "Maybe"
  expect dictated("Tea, «milk», .5 eggs", "") == "Tea, .5 eggs"
  expect dictated("Tea, «milk»,\t.5 eggs", "") == "Tea, .5 eggs"
  expect dictated("«Add» .5 eggs", "") == ".5 eggs"
  expect dictated("Well.«.». no", "") == "Well.. no"
  expect dictated("«Well\n»...no", "") == "...no"
  expect dictated("Tea, «milk»… no", "") == "Tea,… no"
  expect dictated("Tea (hot) «now», please", "") == "Tea (hot), please"
  expect dictated("Pads, «etc.» Then tea", "") == "Pads. Then tea"
  expect dictated("Pads, «etc.», and tea", "") == "Pads, and tea"
  expect dictated("Ask Mr «J.R.» He knows", "") == "Ask Mr. He knows"
  expect dictated("“At 3 p.m.” «At 4 p.m.» Go", "") == "“At 3 p.m.” Go"
  expect dictated("Hello, «Dr». Lee", "") == "Hello, Lee"
}

test "marks that are dictated aren't tidied" {
  expect dictated("Tea, «milk», eggs", "comma") == "Tea,,, eggs"
  expect dictated("«»", "comma so period period") == ", so.."
}

const stops: List<Text> = [".", "?", "!", "?!", "..."]
const pauses: List<Text> = [",", ";", ":"]
const marks_or_none: List<Text> = stops + pauses + [""]

test "one mark stays where a deletion brings two together" {
  set_time_limit(120s)
  for (word, first) in ["tea", "p.m.", "Dr."].flat_map(word => marks_or_none.map(m => (word, m))) {
    // Only a common word shows that a title has ended its sentence.
    deleted = if stops.has(first) { "Then zebra" } else { "then zebra" }
    for second in marks_or_none {
      only_second_ends = stops.has(second) and not stops.has(first)
      kept = if first.is_empty() or only_second_ends { second } else { first }
      for rest in ["", " Tom came", "\nTom"] {
        expect text_after("Go {marked(word, first)} {deleted}{second}{rest}", "delete then zebra")
          == "Go {marked(word, kept)}{rest}"
      }
    }
  }
}

test "a deletion leaves no mark at the start of a line" {
  for before in ["", "\t", "Hello,\n", "Hello.\n\n  "] {
    for mark in marks_or_none {
      for script in [
        "delete zebra",
        "select zebra|delete that",
        "delete zebra|scratch that|redo that",
      ] {
        expect text_after("{before}Zebra{mark} we go.", script) == "{before}We go."
      }
    }
  }
}

test "a deleted paragraph leaves no hole" {
  text = "Hello.\n\nGood news.\n\nGoodbye."
  said = "delete good news"
  expect text_after(text, said) == "Hello.\n\nGoodbye."
  expect text_after(text, "{said}|go to top|delete this paragraph") == "Goodbye."
  expect editor_after(text, "{said}|scratch that").letter == Letter.new(text)
  expect text_after(text, "delete last paragraph|love") == "Hello.\n\nGood news.\n\nLove"
}

table Paragraph | text: Str {
  sentence      | "Hello there."
  greeting      | "Dear Ann,"
  lines         | "Yours,\nTom"
  indented      | "\tWe left at 3 p.m."
}

table Break  | text: Str {
  blank_line | "\n\n"
  wide       | "\n\n\n"
  spaced     | " \n \n"
}

type Paragraphs = List<(Paragraph, Break)> where it.size <= 2

fn letter_of(paragraphs: Paragraphs) -> Text {
  paragraphs.map(((paragraph, gap)) => paragraph.text + gap.text).join("")
}

// Each has what's deleted, and a way to name it.
const deletions: List<(Text, Text)> = [
  ("Big zebra", "delete big zebra"),
  ("Big zebra?!", "delete big zebra"),
  ("Big zebra.", "delete big zebra period"),
  ("  Big zebra,", "select big zebra|delete that"),
  ("Big zebra etc.", "delete big zebra etc"),
  ("Big zebra etc.", "delete big zebra etc."),
  ("“Big zebra.”", "go after big|delete this sentence"),
  ("Big cat.\nBig zebra.", "go after cat|delete this paragraph"),
  ("Big cat.\n\nOld zebra.", "delete from big through zebra"),
  ("Big cat. Old zebra.", "delete big cat|delete old zebra"),
  ("Big zebra.", "delete big|delete zebra"),
]

test "a letter reads as if a deleted paragraph had never been there" (
  before: Paragraphs,
  gap: Break,
  after: Paragraphs,
) {
  set_time_limit(120s)
  for (deleted, script) in deletions {
    text = letter_of(before) + deleted + gap.text + letter_of(after)
    expect text_after(text, script) == letter_of(before) + letter_of(after)
    expect text_after(letter_of(before) + deleted, script) == letter_of(before)
  }
}

test "a paragraph that has something left keeps its line breaks" (gap: Break) {
  for (text, expected) in [
    ("Big zebra. Tea.", "Tea."),
    ("Tea. Big zebra.", "Tea."),
    ("Big zebra.\nTea.", "\nTea."),
    ("Tea.\nBig zebra.", "Tea.\n"),
    ("(Big zebra)", "()"),
  ] {
    expect text_after("Hi.{gap.text}{text}\n\nBye.", "delete big zebra")
      == "Hi.{gap.text}{expected}\n\nBye."
  }
}
