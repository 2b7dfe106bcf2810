import ./dictation

// Dictates over the part of `marked` that's between « and ».
fn dictated(marked: Str, utterance: Str) -> Text {
  (before, some(rest)) = marked.cut_text("«") else panic("there's no «")
  (inside, some(after)) = rest.cut_text("»") else panic("there's no »")
  text = before + inside + after
  span = Span { start: before.size, end: before.size + inside.size }
  pieces = dictation.punctuate(utterance.words().map(word => "{word}"))
  write(text, span, pieces).splice.applied_to(text)
}

test "sentences are spaced and capitalized" {
  expect dictated("«»", "hello comma how are you question mark i'm well period")
    == "Hello, how are you? I'm well."
  expect dictated("It rained.«»", "on monday i may go") == "It rained. On Monday I may go"
  expect dictated("It«»", "rained") == "It rained"
  expect dictated("It rained«»", "period") == "It rained."
  expect dictated("«»", "émile has an iPad period iPads break") == "Émile has an iPad. iPads break"
}

test "a letter has a greeting, paragraphs and a signature" {
  expect dictated("«»", "dear ann comma new paragraph hi period new line tom")
    == "Dear Ann,\n\nHi.\nTom"
  expect dictated("«»", "ask dr lee or my dear friend") == "Ask Dr Lee or my dear friend"
}

test "marks cling to the right side" {
  expect dictated("«»", "he said comma open quote go period close quote we went")
    == "He said, “Go.” We went"
  expect dictated("«»", "a well hyphen known open paren old close paren dog apostrophe s bed")
    == "A well-known (old) dog's bed"
  expect dictated("«»", "it was -5 at 3 p.m. or .5 less") == "It was -5 at 3 p.m. or .5 less"
  expect dictated(`a "«»dog" ran`, "big") == `a "big dog" ran`
  expect dictated(`a "dog«»" ran`, "cart") == `a "dog cart" ran`
}

test "a replacement takes the case and the spacing of the word that was there" {
  expect dictated("Ask «John» now", "joan") == "Ask Joan now"
  expect dictated("Then «I» left", "we") == "Then we left"
  expect dictated("Then «we» left", "i") == "Then I left"
  expect dictated("wrapped\n«line» here", "text") == "wrapped\ntext here"
  expect dictated("Go.  «Now» - then", "soon") == "Go.  Soon - then"
  expect dictated("tom+«home»=1", "work") == "tom+work=1"
}

test "the next word gains or loses its capital" {
  expect dictated("We ate«,» then slept", "period") == "We ate. Then slept"
  expect dictated("We ate«.» Then slept", "comma") == "We ate, then slept"
  expect dictated("«»The dog ran", "today") == "Today the dog ran"
  expect dictated("«»John ran", "today") == "Today John ran"
  expect dictated("Yours,«» tom", "new line") == "Yours,\nTom"
}

test "a deletion closes its gap" {
  expect dictated("a «very» big dog", "") == "a big dog"
  expect dictated("«Then» we left.", "") == "We left."
  expect dictated("We left «then».", "") == "We left."
  expect dictated("well«-»known", "") == "well known"
  expect dictated("One.«\n\n»Two.", "") == "One. Two."
  expect dictated("\t«So» we left", "") == "\tWe left"
}

fn letters(text: Str) -> Text {
  unicode.fold_full(unicode.upper(text.words().list().join("")))
}

test "nothing but spaces and capitals changes around what's written" (
  before: Text,
  replaced: Text,
  after: Text,
  pieces: List<Text>,
) {
  text = before + replaced + after
  writing = write(text, Span { start: before.size, end: before.size + replaced.size }, pieces)
  edited = writing.splice.applied_to(text)
  expect letters(edited) == letters(before + pieces.join("") + after)
  expect letters(writing.written.text_in(edited)) == letters(pieces.join(""))
  expect edited.starts_with(before.trim_end())
  expect edited.ends_with(after.trim_start().cut(' ').1 else "")
}
