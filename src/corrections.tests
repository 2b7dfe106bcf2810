// Whole spoken corrections. Examples come first, and then drawn letters, against a model that's
// written from README.md. The model edits a list of words, and uses none of the editor's code.
import ./speaking { editor_after, text_after }

test "a target with one match is corrected at once" {
  expect text_after("I went their.", "change their to there") == "I went there."
  expect text_after("I went they're.", "replace their with there") == "I went there."
  expect text_after("It is very very cold.", "delete is very") == "It very cold."
  expect text_after("Hi, we left.", "change comma to period") == "Hi. We left."
  expect text_after("A red hat.", "select read|dark blue") == "A dark blue hat."
}

test "words go in before or after a target" {
  expect text_after("A dog ran", "insert big before dog|home") == "A big dog ran home"
  expect text_after("Yes we ran", "insert comma after yes") == "Yes, we ran"
  expect text_after("A dog ran", "{each("go after a", "insert before dog")}|big|red")
    == "A big red dog ran"
  expect text_after("", "go after|insert the key") == "Go after insert the key"
}

test "a target's case can be changed" {
  expect text_after("", "we saw new york|capitalize new york|twice") == "We saw New York twice"
  expect text_after("Ask the", "nhs|uppercase that") == "Ask the NHS"
  expect text_after("A Big dog", "lowercase big") == "A big dog"
}

test "capitalise and move are other names for capitalize and go" {
  said = "capitalise new york|move before rained|really"
  expect text_after("We saw new york. It rained. We left.", said)
    == "We saw New York. It really rained. We left."
}

test "a word that the recognizer gets wrong can be spelled" {
  expect text_after("Ask Smith", "change smith to spell s m y t h") == "Ask Smyth"
  expect text_after("I saw there dog", "select there|spell t h e india r") == "I saw their dog"
}

// No two of these sound alike, so each word of a letter can be named.
table Kind     | words: Str {
  common       | "then also since while perhaps"
  name         | "Tom Ann Bob Kim Ned"
  acronym      | "WHO IT SHE AS OUR"
  abbreviation | "p.m. etc. A.J. vs. U.K."
}

table Mark | text: Str | is_stop: Bool {
  bare     | ""        | false
  comma    | ","       | false
  period   | "."       | true
  colon    | ":"       | false
  question | "?"       | true
  surprise | "?!"      | true
}

table Gap   | text: Str {
  space     | " "
  paragraph | "\n\n"
  line      | "\n"
}

// `word` is as it would be in the middle of a sentence, and `gap` follows its mark.
data Cell { word: Text, mark: Mark, gap: Text }

// `lead` is the line breaks before the first word.
data Model { lead: Text = "", cells: List<Cell> }

type Outline = List<(Kind, Mark, Gap)> where 1 <= it.size <= 5

fn Model.of(outline: Outline) -> Model {
  var cells = List<Cell>()
  for at, (kind, mark, gap) in outline {
    word = kind.words.words().list()[at]
    cells.push(Cell { word, mark, gap: if at == outline.size - 1 { "" } else { gap.text } })
  }

  // In a letter that was just opened, an abbreviation has a period if it ends a paragraph, or if
  // the next word shows one.
  for at in 0..cells.size {
    cell = cells[at]
    if not cell.is_abbreviation() or cell.mark is not :bare | :period { continue }
    has_period = cell.gap != " " or cell.mark is :period or is_capitalized(cells[at + 1].word)
    cells[at].mark = if has_period { :period } else { :bare }
  }

  Model { cells }
}

fn Cell.is_abbreviation(self) -> Bool { @word.ends_with(".") }

fn is_capitalized(word: Str) -> Bool { word[0] is 'A'..='Z' }

fn capitalized(word: Str) -> Text { word[..1].upper_ascii() + word[1..] }

fn Model.starts_line(self, at: Size) -> Bool { at == 0 or @cells[at - 1].gap != " " }

fn Model.shown(self, at: Size) -> Text {
  starts_sentence = @starts_line(at) or @cells[at - 1].mark.is_stop
  if starts_sentence { capitalized(@cells[at].word) } else { @cells[at].word }
}

fn Model.text(self) -> Text {
  var text = @lead
  for at, cell in @cells {
    shares_dot = cell.is_abbreviation() and cell.mark is :period
    text.add("{@shown(at)}{if shares_dot { "" } else { cell.mark.text }}{cell.gap}")
  }

  text
}

fn Model.without(self, first: Size, last: Size) -> Model {
  var rest = Model { cells: @cells[..first] + @cells[last + 1..] }
  Cell { mark, gap, .. } = @cells[last]
  if not @starts_line(first) {
    edit before = rest.cells[first - 1]
    if before.mark is :bare or (mark.is_stop and not before.mark.is_stop) { before.mark = mark }
    before.gap = gap
    return rest
  }

  empties_paragraph = (first == 0 or @cells[first - 1].gap == "\n\n") and gap != "\n"
  if gap == " " or empties_paragraph { return rest }
  if first == 0 { rest.lead = gap } else { rest.cells[first - 1].gap += gap }
  rest
}

fn Model.with_replacement(self, first: Size, last: Size, word: Str) -> Model {
  // A common word has a capital only from its place, which `shown` gives it.
  takes_capital = is_capitalized(@shown(first)) and word != "them"
  cased: Text = if takes_capital { capitalized(word) } else { word }
  Model { cells: @cells[..first] + [Cell { ..@cells[last], word: cased }] + @cells[last + 1..] }
}

fn Model.with_insertion(self, at: Size, cell: Cell) -> Model {
  Model { cells: @cells[..at] + [cell] + @cells[at..] }
}

fn Model.check(self, script: Str, expected: Model) {
  expect (@text(), script, text_after(@text(), script)) == (@text(), script, expected.text())
}

// Returns the first and last cells of every passage, and each way to name it.
fn Model.passages(self) -> List<(Size, Size, Text)> {
  var found = List<(Size, Size, Text)>()
  for first in 0..@cells.size {
    for last in first..@cells.size {
      words = @cells[first..last + 1].map(cell => cell.word.lower_ascii())
      found.push((first, last, words.join(" ")))
      if first < last {
        found.push((first, last, "from {words[0]} through {words[last - first]}"))
      }
    }
  }

  found
}

test "a deletion takes what he named, and only the marks and breaks that it strands" (
  outline: Outline,
) {
  set_time_limit(120s)
  model = Model.of(outline)
  for (first, last, name) in model.passages() {
    model.check("delete {name}", model.without(first, last))
    model.check("select {name}|delete that", model.without(first, last))
  }
}

test "a replacement changes only what he named" (outline: Outline) {
  set_time_limit(120s)
  model = Model.of(outline)
  for (first, last, name) in model.passages() {
    model.check("change {name} to zebra", model.with_replacement(first, last, "zebra"))
    model.check("replace {name} with e.g.", model.with_replacement(first, last, "e.g."))
    model.check("change {name} to them", model.with_replacement(first, last, "them"))
    model.check("select {name}|zebra", model.with_replacement(first, last, "zebra"))
  }
}

test "change all replaces each place that has the word, and nothing else" (
  outline: Outline,
  is_place: [Bool; 5],
) {
  set_time_limit(120s)
  var model = Model.of(outline)
  places = List
    .filled_by(model.cells.size, at => at)
    .filter(at => { is_place[at] and not model.cells[at].is_abbreviation() })

  // A place keeps its capital, which may be what shows the period before it.
  for at in places {
    model.cells[at].word = if is_capitalized(model.cells[at].word) { "Yak" } else { "yak" }
  }

  for word in ["zebra", "them", "big dog"] {
    var expected = copy model
    for at in places { expected = expected.with_replacement(at, at, word) }
    model.check("change all yak to {word}", expected)
    model.check("change all yak to {word}|scratch that", model)
  }
}

test "an insertion changes nothing but the capital after it" (outline: Outline) {
  set_time_limit(120s)
  model = Model.of(outline)
  for at, cell in model.cells {
    for (said, mark) in [("", Mark.bare), ("comma", :comma), ("period", :period)] {
      expected = model.with_insertion(at, Cell { word: "zebra", mark, gap: " " })
      model.check("insert zebra {said} before {cell.word}", expected)
      model.check("go before {cell.word}|zebra {said}", expected)
    }

    var extended = model.with_insertion(at + 1, Cell { ..cell, word: "zebra" })
    extended.cells[at] = Cell { ..cell, mark: :bare, gap: " " }
    model.check("insert zebra after {cell.word}", extended)
    model.check("go after {cell.word}|zebra", extended)
  }
}

test "a change of case stays inside what he named" (outline: Outline) {
  set_time_limit(120s)
  model = Model.of(outline)
  for (first, last, name) in model.passages() {
    var expected = copy model
    for at in first..=last { expected.cells[at].word = model.cells[at].word.upper_ascii() }
    model.check("uppercase {name}", expected)
  }
}

fn words_before_cursor(text: Str, script: Str) -> Size {
  current = editor_after(text, script).letter
  current.text[..current.overlay.selection().end].words().list().count(word => word[0].is_letter())
}

test "the cursor stays between the words that it was between" (outline: Outline) {
  set_time_limit(120s)
  model = Model.of(outline)
  for at, cell in model.cells {
    for (side, cursor) in [("before", at), ("after", at + 1)] {
      for (first, last, name) in model.passages() {
        // One that was among the words that have gone is after whatever took their place.
        for (command, written) in [("change {name} to zebra", 1), ("delete {name}", 0)] {
          script = "go {side} {cell.word}|{command}"
          expected = if cursor <= first {
            cursor
          } else {
            first + written + max(cursor - last - 1, 0)
          }

          expect (script, words_before_cursor(model.text(), script)) == (script, expected)
        }

        script = "go {side} {cell.word}|uppercase {name}"
        expect (script, words_before_cursor(model.text(), script)) == (script, cursor)
      }
    }
  }
}
