// All that an utterance can change, and so all that "scratch that" has to put back.
import ./choices { Choice }
import ./own_dots { own_dot_before }
import ./sheets { Cover }
import ./splice { Side, Span, Splice }
import ./units

pub data Letter {
  text: Text,
  // The ends of the abbreviations and titles whose last dot is known to be a period too, in order.
  // The text can't always show that.
  shared_periods: List<Size> = [],
  overlay: Overlay,
}

// What lies over the text: the selection, the numbers and any sheet.
pub data Overlay {
  // Dictation replaces this. When it's empty, it's the cursor.
  selection: Span,
  // A shared period has no room of its own, so this says which side of it the cursor is on.
  period_side: Side? = none,
  // What was last written or corrected.
  recent: Span? = none,
  // The position that the screen keeps in sight.
  focus: Size,
  // These wait for one to be picked, and are numbered from 1.
  choices: List<Choice> = [],
  first_listed: Size = 0,
  // The help or the list of phrases, while it covers the letter.
  cover: Cover? = none,
}

// `shared_periods` is how they stand after the splice, and is only used with one.
pub data Change { splice: Splice? = none, shared_periods: List<Size> = [], overlay: Overlay }

// An abbreviation or a title that ends a paragraph ends its sentence too.
pub fn Letter.new(text: Str) -> Letter {
  shared_periods = units.split(text, :paragraph).filter_map(span => own_dot_before(text, span.end))
  Letter {
    text,
    shared_periods,
    overlay: Overlay { selection: Span.at(text.size), focus: text.size },
  }
}

// "That" is the selection, or else what was last written or corrected.
pub fn Overlay.that(self) -> Span? {
  if @selection.is_empty() { @recent } else { @selection }
}

// Makes the change, and returns the one that reverses it.
pub fn Letter.apply(edit self, change: Change) -> Change {
  overlay = replace(edit @overlay, change.overlay)
  forward = change.splice else return Change { overlay }
  backward = forward.inverse_in(@text)
  @text = forward.applied_to(@text)
  shared_periods = replace(edit @shared_periods, change.shared_periods)
  Change { splice: backward, shared_periods, overlay }
}
