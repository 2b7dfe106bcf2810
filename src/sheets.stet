// What can be shown in place of the letter.
import ./help
import ./phrase_book { Book }
import ./sound

pub type Sheet = help | phrases

// `focus` is the position in the sheet that's kept in sight.
pub data Cover { sheet: Sheet, focus: Size = 0 }

// Returns the sheet's text, and the position to keep in sight.
pub fn Cover.shown(self, book: Book?) -> (Text, Size) {
  text: Text = match @sheet {
    :help => help.text
    :phrases => if book is some(known) { list(known) } else { "The phrase book can't be read." }
  }

  // Another letter may have changed the list since the page was turned.
  focus = text.first_bytes(@focus).size
  (text, focus)
}

fn list(book: Book) -> Text {
  taught =
    book.entries.filter_map((phrase, entry) => entry.text.map(text => ("{phrase}", "{text}")))
  if taught.is_empty() {
    return "There are no phrases yet. Select some text, and say “teach that”."
  }

  taught
    .sorted_by(((phrase, _)) => (sound.spelling(phrase), "{phrase}"))
    .map(((phrase, text)) => "{phrase}: {text.replace("\n", "\n    ")}")
    .join("\n")
}
