// What a command's target finds, from the utterance to the letter.
import ./editor { Editor }
import ./speaking { editor_after, say, text_after }

test "a target that's missing changes nothing, and points to literally" {
  var current = Editor.new("Hello.")
  expect say(edit current, "change is hard to accept") is :problem(message)
    and message.contains("literally")
  expect current.letter == Letter.new("Hello.")
}

test "a word that's already right doesn't compete" {
  expect text_after("There we sat their.", "change their to there") == "There we sat there."
  expect text_after("There we sat, they and I.", "change their to there")
    == "There we sat, they and I."
}

test "both spellings compete if the recognizer couldn't tell them apart" {
  expect text_after("Their dog, there cat.", "change there to there") == "Their dog, there cat."
}

test "words that only spell the target when they're run together aren't changed unasked" {
  dose = "Take 1/2 a pill."
  expect text_after(dose, "change 12 to 3") == dose
  refusal = "I do not want any.\n\nWay to go."
  expect text_after(refusal, "delete anyway") == refusal
}

test "a number in digits competes with the same one in words" {
  text = "I have 12 hens and twelve ducks."
  expect text_after(text, "change twelve to six") == text
  expect text_after("I have twelve hens.", "change 12 to six") == "I have six hens."
}

fn selected_after(text: Str, script: Str) -> Text {
  current = editor_after(text, script).letter
  current.overlay.selection().text_in(current.text)
}

test "a range runs from one phrase through another" {
  text = "Soon. Dear Ann,\n\nWrite soon. Tom"
  utterance =
    each("select from dear through soon", "select from deer to soon", "select dear ann thru soon")
  expect selected_after(text, utterance) == "Dear Ann,\n\nWrite soon"
  expect text_after(text, "delete from write through period") == "Soon. Dear Ann,\n\nTom"
  expect text_after(text, "change from write through soon to call me")
    == "Soon. Dear Ann,\n\nCall me. Tom"
  expect selected_after(text, "select from tom through dear") == ""
}

test "an ambiguous range is settled one end at a time" {
  text = "Dear Ann, see you soon, dear, very soon."
  command = "select from dear through soon"
  expect selected_after(text, command) == ""
  expect selected_after(text, "{command}|one") == ""
  expect selected_after(text, "{command}|one|one") == "Dear Ann, see you soon"
  expect selected_after(text, "{command}|one|two") == "Dear Ann, see you soon, dear, very soon"
  expect selected_after(text, "{command}|two") == "dear, very soon"
}

test "a phrase that also reads as a range is one choice" {
  expect selected_after("We walk through town.", "select walk through town") == "walk through town"
}

test "a word, a sentence or a paragraph can be named by where it is" {
  text = "Hi Ann,\n\nIt rained. We stayed in"
  expect text_after(text, "delete last word") == "Hi Ann,\n\nIt rained. We stayed"
  expect text_after(text, "delete the last sentence") == "Hi Ann,\n\nIt rained."
  expect selected_after(text, "select this paragraph") == "It rained. We stayed in"
  expect selected_after(text, "go to top|select next sentence|select next sentence") == "It rained."
  expect selected_after(text, "select all") == text
}

test "previous and next count from wherever the cursor is" {
  expect text_after("One cat. Two dogs. Three hens.", "go before three|delete previous sentence")
    == "One cat. Three hens."
  expect text_after("Hi.\n\nGood news.\n\nBye.", "go after hi|delete next paragraph")
    == "Hi.\n\nBye."
  expect text_after("It costs $5.", "go after costs|delete next word") == "It costs."
}

test "such a name competes with the same words in the letter" {
  expect editor_after("The last word is mine", "delete last word").letter.overlay.choices.size == 2
}

test "that is the selection, or else what was just written" {
  expect text_after("I know that.", "we left early|delete that") == "I know that."
  expect text_after("I know that.", "select know|delete that") == "I that."
  expect text_after("I know that.", "we left|delete that|delete that") == "I know that."
  expect text_after("I know that.", "we left|delete the word that") == "I know. We left"
  expect editor_after("I know that.", "we left|change that to this").letter.overlay.choices.size
    == 2
}
