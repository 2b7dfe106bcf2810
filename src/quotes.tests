// Quotes and brackets, from the utterance to the letter.
import ./editor { Editor }
import ./speaking { say, text_after }

test "a quote is found only by its own name" {
  var current = Editor.new("She said “yes and left.")
  expect say(edit current, "delete close quote") is :problem(message)
    and message.starts_with("Nothing matches")
  expect current.letter.text == "She said “yes and left."
  expect text_after("She said “yes” and left.", "change all open quote to open paren")
    == "She said (yes” and left."
}

test "a sentence that starts with a quote or a bracket gets its capital" {
  expect text_after("Well “home” is best.", "delete well") == "“Home” is best."
  expect text_after("I am home (the ward was noisy)", "insert period after home")
    == "I am home. (The ward was noisy)"
}

test "a deletion leaves no mark after an opening quote" {
  expect text_after("She said, “However, we go.”", "delete however") == "She said, “We go.”"
}
