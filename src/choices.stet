// What a command could do at one place in the letter.
import ./splice { Span }

// Replacing with no pieces deletes.
pub type Action = select | replace(pieces: List<Text>)

// With `is_guess`, the words in `span` are only close to the ones that were spoken.
pub data Choice { span: Span, action: Action, is_guess: Bool = false }

// A guess may move the selection, but it isn't trusted to alter the letter by itself.
pub fn Choice.needs_consent(self) -> Bool { @is_guess and @action is not :select }
