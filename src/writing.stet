// What putting words into a text comes to, and what that does to a cursor.
import ./cursors { Cursor }
import ./splice { Side, Span, Splice }

// `written` is where the pieces are once the splice has been made, and so are `shared_periods`.
pub data Writing {
  splice: Splice,
  written: Span,
  shared_periods: List<Size>,
  // If the pieces end at a shared period, this is the side of it that they leave him on.
  period_side: Side? = none,
  // Where a shared period was, before it was moved to follow the pieces.
  period_origin: Size? = none,
  // Where a period ended that the pieces' own last mark has replaced.
  replaced_period: Size? = none,
}

// Returns where the cursor is once `named` has been written over. One that was in front of those
// words stays in front, and one among them goes to the end of what's written.
pub fn Writing.moved(self, cursor: Cursor, named: Span) -> Cursor {
  (position, span) = (cursor.position, @splice.span)
  at_end = Cursor { position: @written.end, period_side: @period_side }
  if @period_origin == position {
    if cursor.period_side is some(:before) {
      return if named.is_empty() { cursor } else { at_end }
    }

    has_own_dot = @splice.inserted[@written.end - span.start..].starts_with(".")
    return Cursor { position: @written.end + if has_own_dot { 1 } else { 0 }, period_side: :after }
  }

  if position == span.start and cursor.period_side is some(:before) { return cursor }
  if position >= span.end {
    return Cursor {
      position: position - span.end + span.start + @splice.inserted.size,
      period_side: if position > span.end { cursor.period_side } else { none },
    }
  }

  if position <= span.start {
    has_reached_period = position == @written.end and @period_side is some(:before)
    return if has_reached_period { at_end } else { cursor }
  }

  is_in_front = position <= named.start and not named.is_empty() and not @written.is_empty()
  if is_in_front { Cursor { position: @written.start } } else { at_end }
}
