// Helpers for tests that go from the utterance to the letter.
import ./editor { Editor }
import ./layout { Viewport }
import ./phrase_book { Book, Lesson }
import ./planner { Notice }

// A bar in `script` ends an utterance. Returns what the editor said to the last.
pub fn say(edit current: Editor, script: Str) -> ignorable Notice {
  var notice: Notice = :quiet
  for utterance in script.split('|') {
    notice = current.hear(utterance, Viewport { columns: 40, rows: 10 }).notice
  }

  notice
}

// Each of `phrases` comes with the text that it stands for.
pub fn book_of(phrases: [(Str, Str)]) -> Book {
  var book = Book.new()
  for (phrase, text) in phrases { _ = book.learn(Lesson { phrase, text }) }
  book
}

// Opens a letter that has `text`, with `phrases` in the book, and says `script`.
pub fn editor_after(text: Str, script: Str, phrases: [(Str, Str)] = []) -> Editor {
  var current = Editor.new(text)
  current.book = book_of(phrases)
  say(edit current, script)
  current
}

pub fn text_after(text: Str, script: Str, phrases: [(Str, Str)] = []) -> Text {
  editor_after(text, script, phrases).letter.text
}
