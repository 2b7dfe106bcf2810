// The state of a session. This module knows nothing about the screen.
import ./dictation
import ./prose
import ./splice { Span }

pub type App {
  pub readonly text: Text = "",
  // The keys that have arrived since the last Enter.
  pub readonly hearing: Text = "",
}

pub fn App.new() -> App { App {} }

// Takes one key from the recognizer. A line break ends the utterance.
pub fn App.type_char(edit self, char: Char) {
  if char is '\r' | '\n' {
    @hear(replace(edit @hearing, ""))
  } else if char == '\t' {
    @hearing.push(' ')
  } else if not char.is_unsafe_to_print() {
    @hearing.push_char(char)
  }
}

// A recognizer that changes its mind takes back what it typed with Backspace.
pub fn App.erase_char(edit self) { _ = @hearing.pop() }

fn App.hear(edit self, utterance: Str) {
  pieces = dictation.punctuate(utterance.words().map(word => "{word}"))
  @text = prose.write(@text, Span.at(@text.size), pieces).splice.applied_to(@text)
}
