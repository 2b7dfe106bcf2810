// How what he writes ends: its last mark, and a taught text's last dot or slash.
import ./editor { Editor }
import ./phrase_book { Book, Lesson }
import ./speaking { say }

fn text_after(text: Str, script: Str) -> Text {
  var book = Book.new(), current = Editor.new(text)
  for (phrase, taught) in [
    ("my address", "12 High St."),
    ("my firm", "Inc."),
    ("my site", "www.example.com/"),
    ("my year", "2027/"),
    ("my doctor", "the Dr."),
  ] {
    _ = book.learn(Lesson { phrase, text: taught })
  }

  current.book = book
  say(edit current, script)
  current.letter.text
}

test "a mark that ends the new words replaces the period after them" {
  expect text_after("I saw Jon.", "change jon to tom period") == "I saw Tom."
  expect text_after("I saw Jon.", "change jon to tom question mark") == "I saw Tom?"
  expect text_after("Hello there. Goodbye.", "go after there|friend period|see you period")
    == "Hello there friend. See you. Goodbye."
  expect text_after("", "wait period period period") == "Wait..."
}

test "a taught address ends like a word" {
  expect text_after("", "i live at my address and work there")
    == "I live at 12 High St. and work there"
  pause = each(" ", "|")
  expect text_after("", "write to my address{pause}period{pause}come soon")
    == "Write to 12 High St. Come soon"
  expect text_after("", "see my site{pause}for more") == "See www.example.com/ for more"
}
