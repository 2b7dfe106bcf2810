// Tells commands from prose. It goes by the words alone, and never looks at the letter.
import ./dictation

pub type Command = scratch | redo | order(Order)

// What can be asked for, apart from moving through the history.
pub type Order = | dictate(pieces: List<Text>)

pub fn words_of(utterance: Str) -> List<Text> { utterance.words().map(word => "{word}") }

pub fn parse(words: [Text]) -> Command {
  // Whatever follows "literally" is text, word for word.
  claim if words.size > 1 and words[0].lower_ascii() == "literally" {
    result is :order(:dictate(pieces)) and pieces == words[1..]
  }

  if words.size > 1 and words[0].lower_ascii() == "literally" {
    return :order(:dictate(words[1..]))
  }

  fixed_command(phrase_of(words)) else :order(:dictate(dictation.punctuate(words)))
}

fn phrase_of(words: [Text]) -> Text { words.join(" ").lower_ascii() }

table fixed_command(phrase: Str) -> Command? {
  "scratch that" or "undo that" => :scratch
  "redo that"                   => :redo
  else                          => none
}
