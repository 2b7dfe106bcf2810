// Generated sessions, in which any command may follow any other. The words are few, and sound
// alike, so that targets are often found and often ambiguous.
import unicode
import extra/tui { Frame }
import ./editor { Editor }
import ./grammar
import ./layout { Viewport }
import ./letter { Letter }
import ./page
import ./phrase_book { Book, Entry }

const viewport = Viewport { columns: 16, rows: 4 }
const opening = "Dear Émile,\n\nTheir dog is \"there\", then.  Straße—日本 to you, dear"

const vocabulary: List<Text> = [
  "their", "there", "than", "dear", "émile", "straße", "日本", "to", "that", "i", "period", "comma",
  "hyphen", "open quote", "new paragraph", "their dog", "last word", "next sentence",
  "this paragraph",
]

const fixed_phrases: List<Text> = [
  "scratch that",
  "undo that",
  "redo that",
  "one",
  "two",
  "choose 3",
  "cancel",
  "unselect that",
  "select all",
  "go to top",
  "go to end",
  "page up",
  "page down",
  "help",
  "teach that",
  "show phrases",
  "save",
  "quit without saving",
]

const forms = fixed_phrases + [
  "X",
  "X Y",
  "literally X",
  "select X",
  "select from X through Y",
  "delete X",
  "delete from X through Y",
  "change X to Y",
  "change all X to Y",
  "insert X before Y",
  "insert X after Y",
  "go before X",
  "go after X",
  "uppercase X",
  "capitalize X",
  "teach that as X",
  "forget phrase X",
]

data Saying { form: u8, x: u8, y: u8 }

// Generated numbers lean toward small ones, and the multiplier spreads those over the list. It's a
// prime above any list's size, so that every item can be drawn.
fn one_of(texts: [Text], number: u8) -> Str { texts[Int(number) * 101 % texts.size] }

fn Saying.utterance(self) -> Text {
  one_of(forms, @form).replace("X", one_of(vocabulary, @x)).replace("Y", one_of(vocabulary, @y))
}

fn is_scratch(utterance: Str) -> Bool { utterance is "scratch that" | "undo that" }

fn state_of(current: Editor) -> (Letter, Map<Text, Entry>?) {
  (current.letter, current.book?.entries)
}

test "scratch that returns to the state before each utterance in turn" (sayings: List<Saying>) {
  var current = Editor.new(opening), earlier = List<(Letter, Map<Text, Entry>?)>()
  for utterance in sayings.map(saying => saying.utterance()) {
    before = state_of(current)
    _ = current.hear(utterance, viewport)
    if is_scratch(utterance) {
      expect state_of(current) == (earlier.pop() else before)
    } else {
      earlier.push(before)
    }
  }

  while earlier.pop() is some(expected) {
    _ = current.hear("scratch that", viewport)
    expect state_of(current) == expected
  }
}

test "whatever leaves numbers on the screen has changed nothing" (sayings: List<Saying>) {
  var current = Editor.new(opening)
  for saying in sayings {
    before = current.letter
    _ = current.hear(saying.utterance(), viewport)
    var frame = Frame.new((viewport.columns + 1, viewport.rows))
    page.draw(edit frame, current.letter, current.book, viewport)

    overlay = current.letter.overlay
    expect current.letter.text.slice(overlay.selection().start, overlay.selection().end) is not none
    if not overlay.choices.is_empty() {
      // Scratching a pick brings back the numbers along with the earlier text, as tested above.
      expect is_scratch(saying.utterance())
        or (current.letter.text == before.text
          and overlay.selection() == before.overlay.selection())
      expect overlay.cover is not none or frame.text().contains("[")
    }
  }
}

test "literally writes down any command, in any state" (sayings: List<Saying>, last: Saying) {
  var current = Editor.new(opening)
  for saying in sayings { _ = current.hear(saying.utterance(), viewport) }

  reply = current.hear("literally {last.utterance()}", viewport)
  written = current.letter.overlay.recent else panic("nothing was written")
  expect unicode.equals_no_case(written.text_in(current.letter.text), last.utterance())
  expect reply.request is none
}

test "literally writes a phrase's own words, though they write its text without it" (last: Saying) {
  var current = Editor.new("Zed")
  said = "so {last.utterance()}"
  for utterance in ["select all", "teach that as {said}", "literally {said}"] {
    _ = current.hear(utterance, viewport)
  }

  expect unicode.equals_no_case(current.letter.text, said)
  _ = current.hear(said, viewport)
  expect current.letter.text.ends_with(" Zed")
}

fn is_text(utterance: Str) -> Bool {
  grammar.parse(grammar.words_of(utterance), is_choosing: true, book: Book.new())
    is :order(:dictate(_))
}

test "a command with a word before it is text" (saying: Saying) {
  expect is_text("please {saying.utterance()}")
}

test "a fixed phrase with a word after it is text" {
  // "Select all please" fits another command whole, as a search for "all please".
  expect fixed_phrases.filter(phrase => is_text(phrase) or not is_text("{phrase} please"))
    == ["select all"]
}

test "no command ignores a word, wherever it's put" (x: u8, y: u8) {
  for form in forms {
    words =
      grammar.words_of(form.replace("X", one_of(vocabulary, x)).replace("Y", one_of(vocabulary, y)))
    for at in 0..=words.size {
      :order(order) = grammar.parse(
        words[..at] + ["zebra"] + words[at..],
        is_choosing: true,
        book: Book.new(),
      ) else panic("it moved through the history")
      expect match order {
        :dictate(pieces) => pieces.any(piece => piece.text == "zebra")
        :teach(phrase) | :forget(phrase) => phrase.has("zebra")
        :act(readings) => readings.all(reading => "{reading}".contains("zebra"))
        else => false
      }
    }
  }
}

test "no message grows with what he said or named" {
  set_time_limit(120s)
  long = "and so we went on ".repeat(20).trim()
  for form in forms {
    var current = Editor.new(long)
    said = form.replace("X", long).replace("Y", long)
    for utterance in [said, "scratch that", "redo that"] { check_message(edit current, utterance) }
  }

  var current = Editor.new(long)
  script = "select all|teach that|teach that as {long}|forget phrase {long}|scratch that|redo that"
  for utterance in script.split('|') { check_message(edit current, utterance) }
}

fn check_message(edit current: Editor, utterance: Str) {
  if current.hear(utterance, viewport).notice is :done(message) | :problem(message) {
    // That's two rows of a usual screen.
    expect message.char_count() <= 156
  }
}

// These words decide which dots end sentences.
const dotted_vocabulary: List<Text> = [
  "p.m.", "etc", "dr", "Mrs.", "period", "comma", "hyphen", "close paren", "new paragraph", "i",
  "we", "lee", "p.m. period", "dr period", "that", "this sentence", "last sentence", "last word",
]

test "among abbreviations and titles, each period stays on a dot, and a scratch puts them back" (
  sayings: List<Saying>,
) {
  var current = Editor.new("Ask Dr. Lee (at 3 p.m.) We go, etc. I see ex-Mrs.\n\nWe wait, etc.")
  for saying in sayings {
    (x, y) = (one_of(dotted_vocabulary, saying.x), one_of(dotted_vocabulary, saying.y))
    utterance = one_of(forms, saying.form).replace("X", x).replace("Y", y)
    for said in [utterance, "one"] {
      if is_scratch(said) or (said == "one" and current.letter.overlay.choices.is_empty()) {
        continue
      }

      before = current.letter
      _ = current.hear(said, viewport)
      after = current.letter
      expect after.shared_periods.is_sorted()
      expect after.shared_periods.all(end => after.text.get(end - 1) == '.')
      _ = current.hear("scratch that", viewport)
      expect current.letter == before
      _ = current.hear("redo that", viewport)
      expect current.letter == after
    }
  }
}
