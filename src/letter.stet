// All that an utterance can change, and so all that "scratch that" has to put back.
import ./choices { Choice }
import ./cursors { Cursor }
import ./own_dots { own_dot_before }
import ./sheets { Cover }
import ./splice { Span, Splice }
import ./units

pub data Letter {
  text: Text,
  // The ends of the abbreviations and titles whose last dot is known to be a period too, in order.
  // The text can't always show that.
  shared_periods: List<Size> = [],
  overlay: Overlay,
}

// What lies over the text: the selection, the numbers and any sheet.
pub data Overlay {
  cursor: Cursor,
  // This many bytes in front of the cursor are selected. Dictation replaces them.
  selected_size: Size = 0,
  // What was last written or corrected.
  recent: Span? = none,
  // The position that the screen keeps in sight.
  focus: Size,
  // These wait for one to be picked, and are numbered from 1.
  choices: List<Choice> = [],
  first_listed: Size = 0,
  // The help or the list of phrases, while it covers the letter.
  cover: Cover? = none,
} where selected_size <= cursor.position

// `shared_periods` is how they stand after the splice, and is only used with one.
pub data Change { splice: Splice? = none, shared_periods: List<Size> = [], overlay: Overlay }

// An abbreviation or a title that ends a paragraph ends its sentence too.
pub fn Letter.new(text: Str) -> Letter {
  shared_periods = units.split(text, :paragraph).filter_map(span => own_dot_before(text, span.end))
  overlay = Overlay { cursor: Cursor { position: text.size }, focus: text.size }
  Letter { text, shared_periods, overlay }
}

// With nothing selected, this is empty and at the cursor.
pub fn Overlay.selection(self) -> Span {
  Span { start: @cursor.position - @selected_size, end: @cursor.position }
}

// "That" is the selection, or else what was last written or corrected.
pub fn Overlay.that(self) -> Span? {
  if @selected_size == 0 { @recent } else { @selection() }
}

// Makes the change, and returns the one that reverses it.
pub fn Letter.apply(edit self, change: Change) -> Change {
  overlay = replace(edit @overlay, change.overlay)
  forward = change.splice else return Change { overlay }
  backward = forward.inverse_in(@text)
  @text = forward.applied_to(@text)
  shared_periods = replace(edit @shared_periods, change.shared_periods)
  Change { splice: backward, shared_periods, overlay }
}
