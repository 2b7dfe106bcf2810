// Shows a piece of the letter in a message, or in the list of choices.

const max_excerpt_bytes = 30

pub fn on_one_line(text: Str) -> Text { text.replace("\n", "¶") }

// Shortens a passage to its two ends, for a message.
pub fn excerpt(text: Str) -> Text {
  if text.size <= max_excerpt_bytes { return on_one_line(text) }
  half = max_excerpt_bytes / 2
  on_one_line("{text.first_bytes(half)}…{text.last_bytes(half)}")
}

// A message quotes only the ends of a long passage, so that it leaves room for the letter.
pub fn quoted(text: Str) -> Text { "“{excerpt(text)}”" }
