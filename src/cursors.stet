// Where the next words go.
import ./affixes
import ./choices { Choice }
import ./editor
import ./letter { Letter }
import ./own_dots
import ./sentences
import ./splice { Side, Span }

pub data Cursor {
  position: Size,
  // A shared period has no room of its own, so this says which side of it the cursor is on.
  period_side: Side? = none,
}

// Returns where words go that are put on `side` of the choice.
pub fn beside(current: Letter, choice: Choice, side: Side) -> Cursor {
  claim editor.is_beside(current.text, choice.span, side, Span.at(result.position))

  whole = with_all_marks(current, choice.span)
  match side {
    :before => Cursor { position: whole.start }
    :after => at(current, whole.end, period_side_of(choice))
  }
}

// Returns where the cursor is while the choice is selected.
pub fn selecting(current: Letter, choice: Choice) -> Cursor {
  at(current, choice.span.end, period_side_of(choice))
}

// Returns where the cursor is once the selection has been dropped.
pub fn without_selection(current: Letter) -> Cursor {
  end = with_all_marks(current, current.overlay.selection()).end
  if end > current.overlay.cursor.position {
    at(current, end, :before)
  } else {
    current.overlay.cursor
  }
}

// What follows an abbreviation is in front of its period, unless he named that too.
fn period_side_of(choice: Choice) -> Side {
  if choice.names_period { :after } else { :before }
}

// `side` counts only if there's a shared period at `position`.
fn at(current: Letter, position: Size, side: Side) -> Cursor {
  has_sides = sentences.has_period_sides(current.text, position, current.shared_periods)
  Cursor { position, period_side: if has_sides { side } else { none } }
}

// A cursor doesn't come between a word and its own dot, sign or apostrophe.
fn with_all_marks(current: Letter, named: Span) -> Span {
  dotted = own_dots.with_own_dot(current.text, named, current.shared_periods)
  affixes.with_affixes(current.text, dotted)
}
