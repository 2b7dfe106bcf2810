// What a command could do at one place in the letter.
import ./splice { Span }

// Replacing with no pieces deletes.
pub type Action = select | replace(pieces: List<Text>)

// With `is_guess`, the words in `span` are only close to the ones that were spoken.
pub data Choice { span: Span, action: Action, is_guess: Bool = false }

// A guess may move the selection, but it isn't trusted to alter the letter by itself.
pub fn Choice.needs_consent(self) -> Bool { @is_guess and @action is not :select }

// How many choices are listed at a time. Any of them can be picked, listed or not.
pub const page_size = 5

pub fn label(index: Size) -> Text { "[{index + 1}]" }

// Returns what's drawn before each position that has a choice.
pub fn labels(offered: [Choice]) -> Map<Size, Text> {
  var found = Map<Size, Text>()
  for index, choice in offered { found.get_or_insert(choice.span.start, "").add(label(index)) }
  found
}
