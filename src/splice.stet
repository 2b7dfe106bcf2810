// Places in a text, and the one kind of edit that's made to it.

// The bytes from `start` up to `end`. An empty span is a position between two characters.
pub data Span { start: Size, end: Size } where start <= end

pub fn Span.at(position: Size) -> Span { Span { start: position, end: position } }

pub fn Span.is_empty(self) -> Bool { @start == @end }

pub fn Span.has(self, position: Size) -> Bool { @start <= position < @end }

pub fn Span.text_in(self, text: Str) -> Str { text[@start..@end] }

pub type Side = before | after

// Replaces what's in `span` with `inserted`.
pub data Splice { span: Span, inserted: Text }

pub fn Splice.applied_to(self, text: Str) -> Text {
  text[..@span.start] + @inserted + text[@span.end..]
}

// Returns the splice that gives `text` back once this one has been applied to it.
pub fn Splice.inverse_in(self, text: Str) -> Splice {
  claim if result.applied_to(@applied_to(text)) returns restored { restored == text }

  Splice { span: @inserted_span(), inserted: @span.text_in(text) }
}

pub fn Splice.inserted_span(self) -> Span {
  Span { start: @span.start, end: @span.start + @inserted.size }
}
