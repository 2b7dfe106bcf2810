// The phrases that he has taught, each with the text that it stands for.
import json { Json }
import unicode
import ./abbreviations
import ./characters { blanks, ends_with_word }
import ./titles
import ./tokens

// A forgotten phrase has no text. `serial` is the number of the change that made the entry, so a
// later change shows even if it has left the same text.
pub data Entry { text: Text?, serial: Size }

pub type Book { pub readonly entries: Map<Text, Entry>, last_serial: Size }

pub Book is Json { is_saved = true }

pub fn Book.new() -> Book { Book { entries: Map(), last_serial: 0 } }

pub fn Book.text_of(self, phrase: Str) -> Text? { (try @entries.get(phrase)).text }

// Returns what `words` write, if all of them are one phrase. An 's on the last is kept.
pub fn Book.text_for(self, words: [Text]) -> Text? {
  if @text_of(phrase_of(words)) is some(text) { return text }
  last = try words.last()
  ending = try ["'s", "’s", "'S", "’S"].first_where(suffix => last.ends_with(suffix))
  owner = phrase_of(words[..words.size - 1] + ["{last.trim_suffix(ending)}"])
  (try @text_of(owner)) + ending
}

// Returns each number of words that a phrase has, longest first.
pub fn Book.phrase_sizes(self) -> List<Int> {
  var sizes = List<Int>()
  for phrase, _ in @entries { sizes.push_unique(phrase.count(" ") + 1) }
  sizes.sorted_by(size => -size)
}

// A taught text such as www.example.com/ is spaced from the next word, though a slash mostly isn't.
pub fn is_link(text: Str) -> Bool { text.ends_with("/") and text.chars.any(unicode.is_letter) }

// Says whether a link, or a text that ends with a dot, is in the book and just before `position`.
pub fn follows_taught(book: Book?, text: Str, position: Size) -> Bool {
  before = text[..position].trim_end_chars(blanks)
  if before.bytes.last() is not some('/' | '.') { return false }
  book is some(known) and known.entries.any((_, entry) => {
    entry.text is some(taught)
      and (is_link(taught) or taught.ends_with("."))
      and unicode.equals_no_case(before.last_bytes(taught.size), taught)
      and not ends_with_word(before.trim_suffix(before.last_bytes(taught.size)))
  })
}

// What he has asked for. With no text, the phrase is forgotten.
pub data Lesson { phrase: Text, text: Text? }

// Puts `wanted` in place of `expected`. Once another letter's change has overtaken it, it does
// nothing for good.
pub data Swap { phrase: Text, expected: Entry?, wanted: Entry?, is_overtaken: Bool = false }

// Makes the change, and returns the swap that reverses it.
pub fn Book.learn(edit self, lesson: Lesson) -> Swap {
  @last_serial += 1
  wanted = Entry { text: lesson.text, serial: @last_serial }
  @apply(Swap { phrase: lesson.phrase, expected: @entry_of(lesson.phrase), wanted })
}

// Makes the swap, and returns the one that reverses it.
pub fn Book.apply(edit self, swap: Swap) -> Swap {
  if swap.is_overtaken or @entry_of(swap.phrase) != swap.expected {
    return Swap { ..swap, is_overtaken: true }
  }

  if swap.wanted is some(entry) {
    @entries[swap.phrase] = entry
  } else {
    _ = @entries.swap_remove(swap.phrase)
  }

  Swap { phrase: swap.phrase, expected: swap.wanted, wanted: swap.expected }
}

pub fn Book.entry_of(self, phrase: Str) -> Entry? { @entries.get(phrase) }

// Returns the one form in which the book keeps `words`, however the recognizer typed them.
pub fn phrase_of(words: [Text]) -> Text {
  List.filled_by(words.size, at => plain(words[at], is_last: at == words.size - 1)).join(" ")
}

// "Dr. Lee" is the same as "dr lee", but "Ms." by itself isn't the illness.
fn plain(word: Str, is_last: Bool) -> Text {
  lower = unicode.nfc(unicode.lower(word)).replace("’", "'")
  if abbreviations.is_at_end(lower + ".") { return lower + "." }
  if not is_last and titles.is_title(lower) { lower.trim_suffix(".") } else { lower }
}

expect phrase_of(["Dr.", "O’Reilly", "ÉMILE", "Ms."]) == "dr o'reilly émile ms."
expect phrase_of(["U.S", "U.S.", "etc"]) == "u.s. u.s. etc."

// Leaves out the marks between them.
pub fn words_in(text: Str) -> List<Text> { tokens.words(text).map(word => "{word.text_in(text)}") }
