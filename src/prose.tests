import ./dictation

// Dictates over the part of `marked` that's between « and ».
fn dictated(marked: Str, utterance: Str) -> Text {
  (before, some(rest)) = marked.cut_text("«") else panic("there's no «")
  (inside, some(after)) = rest.cut_text("»") else panic("there's no »")
  text = before + inside + after
  span = Span { start: before.size, end: before.size + inside.size }
  pieces = dictation.punctuate(utterance.words().map(word => "{word}"))
  write(text, span, pieces).splice.applied_to(text)
}

test "sentences are spaced and capitalized" {
  expect dictated("«»", "hello comma how are you question mark i'm well period")
    == "Hello, how are you? I'm well."
  expect dictated("It rained.«»", "on monday i may go") == "It rained. On Monday I may go"
  expect dictated("It«»", "rained") == "It rained"
  expect dictated("It rained«»", "period") == "It rained."
  expect dictated("«»", "émile has an iPad period iPads break") == "Émile has an iPad. iPads break"
}

test "a letter has a greeting, paragraphs and a signature" {
  expect dictated("«»", "dear ann comma new paragraph hi period new line tom")
    == "Dear Ann,\n\nHi.\nTom"
  expect dictated("«»", "ask dr lee or my dear friend") == "Ask Dr Lee or my dear friend"
}

test "marks cling to the right side" {
  expect dictated("«»", "he said comma open quote go period close quote we went")
    == "He said, “Go.” We went"
  expect dictated("«»", "a well hyphen known open paren old close paren dog apostrophe s bed")
    == "A well-known (old) dog's bed"
  expect dictated("«»", "it was -5 at 3 p.m. or .5 less") == "It was -5 at 3 p.m. or .5 less"
  expect dictated(`a "«»dog" ran`, "big") == `a "big dog" ran`
  expect dictated(`a "dog«»" ran`, "cart") == `a "dog cart" ran`
}

test "a replacement takes the case and the spacing of the word that was there" {
  expect dictated("Ask «John» now", "joan") == "Ask Joan now"
  expect dictated("Then «I» left", "we") == "Then we left"
  expect dictated("Then «we» left", "i") == "Then I left"
  expect dictated("wrapped\n«line» here", "text") == "wrapped\ntext here"
  expect dictated("Go.  «Now» - then", "soon") == "Go.  Soon - then"
  expect dictated("tom+«home»=1", "work") == "tom+work=1"
}

test "the next word gains or loses its capital" {
  expect dictated("We ate«,» then slept", "period") == "We ate. Then slept"
  expect dictated("We ate«.» Then slept", "comma") == "We ate, then slept"
  expect dictated("«»The dog ran", "today") == "Today the dog ran"
  expect dictated("«»John ran", "today") == "Today John ran"
  expect dictated("Yours,«» tom", "new line") == "Yours,\nTom"
}

test "a next word that has capitals of its own keeps them all" {
  expect dictated("«»WHO agrees", "the") == "The WHO agrees"
  expect dictated("Ask«.» A.J. knows", "comma") == "Ask, A.J. knows"
  expect dictated("«»A dog ran", "then") == "Then a dog ran"
  expect dictated("«»A.m. suits", "then") == "Then a.m. suits"
}

test "a deletion closes its gap" {
  expect dictated("a «very» big dog", "") == "a big dog"
  expect dictated("«Then» we left.", "") == "We left."
  expect dictated("We left «then».", "") == "We left."
  expect dictated("well«-»known", "") == "well known"
  expect dictated("One.«\n\n»Two.", "") == "One. Two."
  expect dictated("\t«So» we left", "") == "\tWe left"
}

test "a deletion takes only the marks that it strands" {
  expect dictated("Go.  «Now».  We left", "") == "Go.  We left"
  expect dictated("“Tea, «milk»,” he said", "") == "“Tea,” he said"
  expect dictated("«Well» . . . maybe", "") == "Maybe"
  expect dictated("Tea, «milk», .5 eggs", "") == "Tea, .5 eggs"
  expect dictated("Tea, «milk»,\t.5 eggs", "") == "Tea, .5 eggs"
  expect dictated("«Add» .5 eggs", "") == ".5 eggs"
  expect dictated("Well.«.». no", "") == "Well.. no"
  expect dictated("«Well\n»...no", "") == "...no"
  expect dictated("Tea, «milk»… no", "") == "Tea,… no"
  expect dictated("Tea (hot) «now», please", "") == "Tea (hot), please"
  expect dictated("Pads, «etc.» Then tea", "") == "Pads. Then tea"
  expect dictated("Pads, «etc.», and tea", "") == "Pads, and tea"
  expect dictated("Ask Mr «J.R.» He knows", "") == "Ask Mr. He knows"
  expect dictated("“At 3 p.m.” «At 4 p.m.» Go", "") == "“At 3 p.m.” Go"
  expect dictated("Hello, «Dr». Lee", "") == "Hello, Lee"
}

test "marks that are dictated aren't tidied" {
  expect dictated("Tea, «milk», eggs", "comma") == "Tea,,, eggs"
  expect dictated("«»", "comma so period period") == ", so.."
}

fn letters(text: Str) -> Text {
  unicode.fold_full(unicode.upper(text.words().list().join("")))
}

const beside = ascii_set(",;:.?! \t\r\n")

fn without(text: Str, marks: Str) -> Text {
  var rest: Text = text
  for mark in marks.chars { rest = rest.replace("{mark}", "") }
  rest
}

fn check_surroundings(before: Str, replaced: Str, after: Str, pieces: [Text]) {
  text = before + replaced + after
  writing = write(text, Span { start: before.size, end: before.size + replaced.size }, pieces)
  edited = writing.splice.applied_to(text)
  plain = before + pieces.join("") + after

  // A deletion may take the marks beside it. Otherwise only an abbreviation changes one, its
  // period.
  has_abbreviation = [text, edited].any(whole => has_abbreviation_in(whole))
  loose = if pieces.is_empty() { ",;:.?!" } else if has_abbreviation { "." } else { "" }
  expect without(letters(edited), loose) == without(letters(plain), loose)
  expect without(letters(writing.written.text_in(edited)), loose)
    == without(letters(pieces.join("")), loose)
  expect edited.starts_with(
    if pieces.is_empty() { before.trim_end_chars(beside) } else { before.trim_end() }
  )
  expect edited.ends_with(
    (if loose.is_empty() { after } else { after.trim_start_chars(beside) }).trim_start().cut(' ').1
      else ""
  )
}

fn has_abbreviation_in(text: Str) -> Bool {
  for at, byte in text.bytes {
    if byte == '.' and abbreviations.is_at_end(text[..at + 1]) { return true }
  }

  false
}

test "nothing but spaces, capitals and the marks beside it changes around what's written" (
  before: Text,
  replaced: Text,
  after: Text,
  pieces: List<Text>,
) {
  check_surroundings(before, replaced, after, pieces)
}

const bits: List<Text> = [
  " tea", " Then", " I", " p.m.", " etc", " Dr.", " 5", "é", ".", ".", ",", "?", ";", " ", "\n",
  "\n\n", " “", "”",
]

type Bits = List<u8> where it.size <= 4

fn drawn(numbers: Bits) -> List<Text> { numbers.map(number => bits[Int(number) * 7 % bits.size]) }

test "the same holds where marks and abbreviations are thick" (
  before: Bits,
  replaced: Bits,
  after: Bits,
  pieces: Bits,
) {
  for said in [
    [],
    drawn(pieces).map(bit => "{bit.trim_chars(" ")}").filter(bit => not bit.is_empty()),
  ] {
    check_surroundings(
      drawn(before).join(""),
      drawn(replaced).join(""),
      drawn(after).join(""),
      said,
    )
  }
}
