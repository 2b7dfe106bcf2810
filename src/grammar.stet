// Tells commands from prose. It goes by the words alone, and never looks at the letter.
import ./dictation
import ./layout { Direction }

pub type Command = scratch | redo | order(Order)

// What can be asked for, apart from moving through the history.
pub type Order = dictate(pieces: List<Text>) | go_to_edge(Direction) | turn_page(Direction)

pub fn words_of(utterance: Str) -> List<Text> { utterance.words().map(word => "{word}") }

pub fn parse(words: [Text]) -> Command {
  // Whatever follows "literally" is text, word for word.
  claim if words.size > 1 and words[0].lower_ascii() == "literally" {
    result is :order(:dictate(pieces)) and pieces == words[1..]
  }

  if words.size > 1 and words[0].lower_ascii() == "literally" {
    return :order(:dictate(words[1..]))
  }

  fixed_command(phrase_of(words)) else :order(:dictate(dictation.punctuate(words)))
}

fn phrase_of(words: [Text]) -> Text { words.join(" ").lower_ascii() }

table fixed_command(phrase: Str) -> Command? {
  "scratch that" or "undo that"               => :scratch
  "redo that"                                 => :redo
  "go to top" or "go to start" or "go to beginning" => :order(:go_to_edge(:backward))
  "go to the top" or "go to the start" or "go to the beginning" => :order(:go_to_edge(:backward))
  "go to bottom" or "go to end"               => :order(:go_to_edge(:forward))
  "go to the bottom" or "go to the end"       => :order(:go_to_edge(:forward))
  "page up" or "scroll up" or "previous page" => :order(:turn_page(:backward))
  "page down" or "scroll down" or "next page" => :order(:turn_page(:forward))
  else                                        => none
}
