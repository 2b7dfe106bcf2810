// Telling commands from text, and moving through the history.
import ./speaking { editor_after, text_after }

test "a command inside a longer utterance is text" {
  expect text_after("", "scratch that itch") == "Scratch that itch"
  expect text_after("", "do not scratch that") == "Do not scratch that"
}

test "a command may have any case and spacing" {
  expect text_after("", "one|two|  Scratch   THAT ") == "One"
}

test "literally makes the rest text, even the name of a mark" {
  expect text_after("", "literally scratch that") == "Scratch that"
  expect text_after("", "a long|Literally period|period") == "A long period."
  expect text_after("", "literally literally true") == "Literally true"
  expect text_after("", "quite|literally") == "Quite literally"
  expect text_after("", "it is literally true") == "It is literally true"
}

test "each scratch takes back one utterance" {
  expect text_after("", "a b|c d|e f|scratch that") == "A b c d"
  expect text_after("", "a b|c d|e f|scratch that|undo that") == "A b"
  expect text_after("Kept", "scratch that") == "Kept"
}

test "silence isn't an utterance" { expect text_after("", "one|two|| |scratch that") == "One" }

test "redo brings back what was scratched, until something else is said" {
  expect text_after("", "a|b|scratch that|scratch that|redo that") == "A"
  expect text_after("", "a|b|scratch that|redo that|scratch that") == "A"
  expect text_after("", "a|b|scratch that|c|redo that") == "A c"
}

test "an utterance that changed nothing still counts as one" {
  expect text_after("", "a|b|redo that|scratch that") == "A b"
}

test "scratch that takes back a correction" {
  expect editor_after("We sat. Then we left.", "delete period then|scratch that").letter
    == Letter.new("We sat. Then we left.")
}
