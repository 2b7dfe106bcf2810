// Helpers for tests that go from the utterance to the letter.
import ./editor { Editor }
import ./layout { Viewport }
import ./phrase_book { Book, Lesson }
import ./planner { Notice }

// A bar in `script` ends an utterance. Returns what the editor said to the last.
pub fn say(edit current: Editor, script: Str) -> ignorable Notice {
  var notice: Notice = :quiet
  for utterance in script.split('|') {
    notice = current.hear(utterance, Viewport { columns: 40, rows: 10 }).notice
  }

  notice
}

pub fn text_after(text: Str, script: Str) -> Text {
  var current = Editor.new(text)
  say(edit current, script)
  current.letter.text
}

pub fn editor_with(phrase: Str, taught: Str, text: Str) -> Editor {
  var book = Book.new(), current = Editor.new(text)
  _ = book.learn(Lesson { phrase, text: taught })
  current.book = book
  current
}
