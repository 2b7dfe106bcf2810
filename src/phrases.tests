// What the phrases in a book write and find.
import ./dictation
import ./editor { Editor }
import ./phrase_book { Book, Lesson }
import ./piece { texts_of }
import ./speaking { editor_after, text_after }

const address = "Tom O'Reilly\n14 Elm Street"

test "a phrase matches whole words, whatever their capitals, and keeps an 's" {
  book = [("mcdonald", "McDonald"), ("o'dea", "O'Dea"), ("émile", "Émile"), ("macy's", "Macy’s")]
  expect text_after("", "ask mcdonald comma not mcdonalds comma for mcdonald's form period", book)
    == "Ask McDonald, not mcdonalds, for McDonald's form."
  expect text_after("", "MCDONALD o’dea’s ÉMILE apostrophe s ex-mcdonald macy's macy", book)
    == "McDonald O'Dea’s Émile's ex-mcdonald Macy’s macy"
}

test "nothing is looked up after literally, or in a word that's spelled" {
  book = [("ann", "Anne"), ("a", "A1"), ("spell a", "X"), ("literally", "LIT")]
  expect text_after("So", "literally ask ann|spell a n n", book) == "So ask ann ann"
  expect text_after("So so", "select last word|literally ann|insert spell a n n after so", book)
    == "So ann ann"
}

test "a phrase is within one utterance, which one scratch takes back" {
  book = [("my home address", address)]
  script = "write to me at colon new line my home address new paragraph thanks"
  expect text_after("", script, book) == "Write to me at:\n{address}\n\nThanks"
  expect text_after("", "{script}|scratch that", book) == ""
  expect text_after("", "{script}|scratch that|my home|address", book) == "My home address"
}

test "the longest phrase wins, and beats a mark's name inside it" {
  book = [("trial period", "trial period"), ("lee", "Leigh"), ("lee street", "Lee Street")]
  said = "trial period over period ask lee at lee street about the trial period period"
  expect text_after("", said, book)
    == "Trial period over. Ask Leigh at Lee Street about the trial period."
}

test "a phrase doesn't break up the name of a mark" {
  book = [("mark", "Mark"), ("new", "NEW"), ("line dance", "Line Dance"), ("period two", "P2")]
  expect text_after("", "is mark new question mark new line dance in period two", book)
    == "Is Mark NEW?\nDance in P2"
}

test "what a phrase writes is neither obeyed nor looked up" {
  book = [("save", "SAVE"), ("my rule", "scratch that"), ("that", "x"), ("pause", "save comma")]
  expect text_after("", "i give to save|my rule|teach that class|save", book[..2])
    == "I give to SAVE scratch that teach that class"
  expect text_after("So", "my rule|pause|oops|scratch that", book) == "So scratch that save comma"
}

test "a text is written exactly, but for a capital that its first word would get" {
  for (text, first) in [
    ("de la Cruz", "De la Cruz"),
    ("eBay and i", "eBay and i"),
    ("“the Elms”,  on monday. so\n\n\tok", "“The Elms”,  on monday. so\n\n\tok"),
    ("14 elm", "14 elm"),
  ] {
    book = [("it", text)]
    expect text_after("", "it or it", book) == "{first} or {text}"
    expect text_after("Ask John now", "change john to it", book) == "Ask {first} now"
    expect text_after("Ask him now", "replace him with it", book) == "Ask {text} now"
    expect text_after("Ask now", "insert it after ask", book) == "Ask {text} now"
  }

  book = [("it", "the Elms"), ("club", "monday club"), ("rest", "and Mrs. Lee")]
  expect text_after("Ask John", "change john to it|or club", book) == "Ask the Elms or Monday club"
  expect text_after("", "dear rest", book) == "Dear and Mrs. Lee"
}

test "a text that ends with an abbreviation shares its dot with a period" {
  expect text_after("", "come tea time period i wait", [("tea time", "at 4 p.m.")])
    == "Come at 4 p.m. I wait"
}

test "a taught name is said with or without the dots of its title and its abbreviations" {
  said = each("dr o'neil of the u.s", "Dr. o'neil of the U.S.")
  expect text_after("Dr. O'Neil of the U.S.", "select all|teach that|ask {said}")
    == "Ask Dr. O'Neil of the U.S."
  expect text_after("", "tell Ms. lee of my ms", [("ms", "MS")]) == "Tell Ms. Lee of my MS"
}

const nurse: List<(Str, Str)> = [("shivon", "Siobhan"), ("my nurse", "Ann")]

// Returns the text of each numbered place.
fn numbered(current: Editor) -> List<Text> {
  current.letter.overlay.choices.map(choice => "{choice.place().text_in(current.letter.text)}")
}

test "a phrase finds its text, and an ambiguous one waits for a number" {
  text = "Ask the nurse. Siobhan knows."
  script = "change the nurse to shivon|change shivon to beth"
  asked = editor_after(text, script, nurse)
  expect asked.letter.text == "Ask Siobhan. Siobhan knows."
  expect numbered(asked) == ["Siobhan", "Siobhan"]
  expect text_after(text, "{script}|two", nurse) == "Ask Siobhan. Beth knows."
}

test "a text is found whatever its capitals, but only as whole words and not by sound" {
  text = "ANN, an annual ann, Ann's, Joann and my nurse"
  expect numbered(editor_after(text, "delete My Nurse", nurse)) == ["ANN", "ann", "my nurse"]
  expect text_after(text, "uppercase my nurse's", nurse) == text.replace("Ann's", "ANN'S")
  expect text_after("Ask Ann now", "delete ask my nurse", nurse) == "Ask Ann now"
}

test "a text is found with its marks and line breaks" {
  book = [("home", address)]
  other = address.replace("\n", ", ")
  expect text_after("At {address} or {other}", "change home to work", book) == "At Work or {other}"
}

test "every command that has a target finds a text" {
  for (script, expected) in [
    ("select shivon|Beth", "Ask Beth now"),
    ("delete the word shivon", "Ask now"),
    ("insert my nurse or before shivon", "Ask Ann or Siobhan now"),
    ("go after shivon|comma", "Ask Siobhan, now"),
    ("lowercase shivon", "Ask siobhan now"),
  ] {
    expect text_after("Ask Siobhan now", script, nurse) == expected
  }
}

test "a place that's found both ways is one match, and a text rules out guesses" {
  expect text_after("Ask O'Dea now", "delete o'dea", [("o'dea", "O'Dea")]) == "Ask now"
  expect text_after("A Malibu peach", "delete beach", [("beach", "Malibu")]) == "A peach"
}

test "either end of a range finds a text, among its other matches" {
  text = "So Ann or my nurse saw Siobhan or shivon go"
  asked = "delete from my nurse through shivon"
  expect numbered(editor_after(text, asked, nurse)) == ["Ann", "my nurse"]
  expect numbered(editor_after(text, "{asked}|one", nurse)) == ["Siobhan", "shivon"]
  expect text_after(text, "{asked}|one|one", nurse) == "So or shivon go"
  expect text_after("So Ann saw Siobhan go", asked, nurse) == "So go"
}

test "a text that's already right competes only if both halves were alike" {
  text = "Ask shivon or Siobhan"
  expect text_after(text, "change shivon to siobhan", nurse) == "Ask siobhan or Siobhan"
  expect numbered(editor_after(text, "change shivon to shivon", nurse)) == ["shivon", "Siobhan"]
  expect text_after("Ask siobhan", "change shivon to shivon", nurse) == "Ask Siobhan"
}

// The model knows just these words, and is written from README.md.
table Word | said: Str {
  lee      | "lee"
  loud     | "LEE"
  owned    | "lee's"
  street   | "street"
  new      | "new"
  line     | "line"
  period   | "period"
}

type Words = List<Word> where 1 <= it.size <= 3

fn model_piece(said: Str, phrases: Map<Text, Text>) -> Text? {
  lower = said.lower_ascii()
  if lower == "period" { return "." }
  if lower == "new line" { return "\n" }
  if phrases.get(lower) is some(text) { return text }
  if lower.strip_suffix("'s") is some(owner) and phrases.get(owner) is some(text) {
    return "{text}'s"
  }

  if said.has(' ') { none } else { said }
}

fn model_pieces(words: [Text], phrases: Map<Text, Text>) -> List<Text> {
  for size in reverse 1..words.size + 1 {
    if model_piece(words[..size].join(" "), phrases) is some(piece) {
      return [piece] + model_pieces(words[size..], phrases)
    }
  }

  []
}

test "from left to right, the longest phrase or mark wins" (taught: List<Words>, said: List<Word>) {
  var book = Book.new(), phrases = Map<Text, Text>()
  for at, words in taught {
    phrase = words.map(word => word.said).join(" ").lower_ascii()
    if phrase[..] is "period" | "new line" { continue }  // Teaching refuses these.
    phrases[phrase] = "lee period {at}"
    _ = book.learn(Lesson { phrase, text: "lee period {at}" })
  }

  words = said.map(word => "{word.said}")
  expect texts_of(dictation.pieces(words, book)) == model_pieces(words, phrases)
}
