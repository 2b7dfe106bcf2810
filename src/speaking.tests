// Helpers for tests that go from what he says to the letter.
import ./dictation
import ./editor { Editor }
import ./layout { Viewport }
import ./phrase_book { Book, Lesson }
import ./planner { Notice }
import ./prose { Context }
import ./splice { Span }

// A bar in `script` ends an utterance. Returns what the editor said to the last.
pub fn say(edit current: Editor, script: Str) -> ignorable Notice {
  var notice: Notice = :quiet
  for utterance in script.split('|') {
    notice = current.hear(utterance, Viewport { columns: 40, rows: 10 }).notice
  }

  notice
}

// Each of `phrases` comes with the text that it stands for.
pub fn book_of(phrases: [(Str, Str)]) -> Book {
  var book = Book.new()
  for (phrase, text) in phrases { _ = book.learn(Lesson { phrase, text }) }
  book
}

// Opens a letter that has `text`, with `phrases` in the book, and says `script`.
pub fn editor_after(text: Str, script: Str, phrases: [(Str, Str)] = []) -> Editor {
  var current = Editor.new(text)
  current.book = book_of(phrases)
  say(edit current, script)
  current
}

pub fn text_after(text: Str, script: Str, phrases: [(Str, Str)] = []) -> Text {
  editor_after(text, script, phrases).letter.text
}

// Dictates over the part of `marked` that's between « and ».
pub fn dictated(marked: Str, utterance: Str) -> Text {
  (before, some(rest)) = marked.cut_text("«") else panic("there's no «")
  (inside, some(after)) = rest.cut_text("»") else panic("there's no »")
  text = before + inside + after
  span = Span { start: before.size, end: before.size + inside.size }
  pieces = dictation.punctuate(utterance.words().map(word => "{word}"))
  prose.write(Context { letter: text }, span, pieces, :replacement).splice.applied_to(text)
}

// A word and its mark, as a writer would put them.
pub fn marked(word: Str, mark: Str) -> Text {
  if mark == "." and word.ends_with(".") { word } else { word + mark }
}
