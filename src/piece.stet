// What an utterance gives the editor to write: a word, a mark or a phrase's whole text.

// `literal` is for the words after "literally", and `taught` for a text from the phrase book.
pub type Source = said | literal | taught

pub data Piece { text: Text, source: Source = :said }

// A dot that the editor adds isn't a period that he said.
pub const added_dot = Piece { text: ".", source: :literal }

pub fn Piece.is_period(self) -> Bool { @text == "." and @source is :said }

pub fn pieces_of(texts: [Text], source: Source = :said) -> List<Piece> {
  texts.map(text => Piece { text, source })
}

pub fn texts_of(pieces: [Piece]) -> List<Text> { pieces.map(piece => piece.text) }

pub fn without_last_breaks(pieces: [Piece]) -> [Piece] {
  pieces[..(pieces.find_last_where(piece => not piece.text.ends_with("\n")) else -1) + 1]
}
