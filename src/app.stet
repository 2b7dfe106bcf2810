// The state of a session. The view draws it, and passes it the keys.
import ./editor { Editor }
import ./layout { Viewport }
import ./planner { Notice }

pub type App {
  // The event loop copies the App for each key, so this is frozen to keep that cheap.
  pub readonly editor: Frozen<Editor>,
  pub readonly notice: Notice = :quiet,
  // The keys that have arrived since the last Enter.
  pub readonly hearing: Text = "",
  // How much of the letter the screen has room for.
  pub viewport: Viewport = Viewport { columns: 0, rows: 0 },
}

pub fn App.new() -> App { App { editor: Frozen.of(Editor.new("")) } }

// Takes one key from the recognizer. A line break ends the utterance.
pub fn App.type_char(edit self, char: Char) {
  if char is '\r' | '\n' {
    @hear(replace(edit @hearing, ""))
  } else if char == '\t' {
    @hearing.push(' ')
  } else if not char.is_unsafe_to_print() {
    @hearing.push_char(char)
  }
}

// A recognizer that changes its mind takes back what it typed with Backspace.
pub fn App.erase_char(edit self) { _ = @hearing.pop() }

fn App.hear(edit self, utterance: Str) {
  if utterance.is_blank() { return }
  viewport = @viewport
  @notice = @editor.edit_value(current => current.hear(utterance, viewport))
}
