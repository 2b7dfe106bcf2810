// The keys that have arrived since the last Enter.
//
// After a panic, the event loop puts the App back as it was before that Enter. The keys are kept
// outside it so that they don't come back too, and run into the next utterance.

pub shared port Hearing = Keys { add, erase, finish, so_far }

default Hearing = Keys {}

pub type Keys { typed: Text = "" }

pub fn Keys.add(edit self, char: Char) { @typed.push_char(char) }

// A recognizer that changes its mind takes back what it typed with Backspace.
pub fn Keys.erase(edit self) { _ = @typed.pop() }

// Returns the utterance, and starts the next.
pub fn Keys.finish(edit self) -> Text { replace(edit @typed, "") }

pub fn Keys.so_far(self) -> Text { @typed }
