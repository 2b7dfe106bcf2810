import ./speaking { editor_after, say, text_after }

test "a command inside a longer utterance is text" {
  expect text_after("", "scratch that itch") == "Scratch that itch"
  expect text_after("", "do not scratch that") == "Do not scratch that"
}

test "a command may have any case and spacing" {
  expect text_after("", "one|two|  Scratch   THAT ") == "One"
}

test "literally makes the rest text, even the name of a mark" {
  expect text_after("", "literally scratch that") == "Scratch that"
  expect text_after("", "a long|Literally period|period") == "A long period."
  expect text_after("", "literally literally true") == "Literally true"
  expect text_after("", "quite|literally") == "Quite literally"
  expect text_after("", "it is literally true") == "It is literally true"
}

test "each scratch takes back one utterance" {
  expect text_after("", "a b|c d|e f|scratch that") == "A b c d"
  expect text_after("", "a b|c d|e f|scratch that|undo that") == "A b"
  expect text_after("Kept", "scratch that") == "Kept"
}

test "silence isn't an utterance" { expect text_after("", "one|two|| |scratch that") == "One" }

test "redo brings back what was scratched, until something else is said" {
  expect text_after("", "a|b|scratch that|scratch that|redo that") == "A"
  expect text_after("", "a|b|scratch that|redo that|scratch that") == "A"
  expect text_after("", "a|b|scratch that|c|redo that") == "A c"
}

test "an utterance that changed nothing still counts as one" {
  expect text_after("", "a|b|redo that|scratch that") == "A b"
}

test "dictation goes where the cursor was sent" {
  expect text_after("We left", "go to top|then|go to the end|early") == "Then we left early"
}

test "a target with one match is corrected at once" {
  expect text_after("I went their.", "change their to there") == "I went there."
  expect text_after("I went they're.", "replace their with there") == "I went there."
  expect text_after("It is very very cold.", "delete is very") == "It very cold."
  expect text_after("Hi, we left.", "change comma to period") == "Hi. We left."
  expect text_after("A red hat.", "select read|dark blue") == "A dark blue hat."
}

test "dictation carries on where it was before a correction" {
  expect text_after("", "we sat their|change sat to waited|all day") == "We waited their all day"
  expect text_after("", "we sat their|change their to there|period") == "We sat there."
  expect text_after("", "we sat their|delete their|down") == "We sat down"
}

test "a word that's already right doesn't compete" {
  expect text_after("There we sat their.", "change their to there") == "There we sat there."
  expect text_after("There we sat, they and I.", "change their to there")
    == "There we sat, they and I."
}

test "both spellings compete if the recognizer couldn't tell them apart" {
  expect text_after("Their dog, there cat.", "change there to there") == "Their dog, there cat."
}

test "a target that's missing changes nothing, and points to literally" {
  var current = Editor.new("Hello.")
  expect say(edit current, "change is hard to accept") is :problem(message)
    and message.contains("literally")
  expect current.letter == Letter.new("Hello.")
}

test "scratch that takes back a correction" {
  expect editor_after("We sat. Then we left.", "delete period then|scratch that").letter
    == Letter.new("We sat. Then we left.")
}

const pets = "Their dog and their cat."

test "an ambiguous target changes nothing until a number is said" {
  var current = editor_after(pets, "change their to our")
  expect current.letter.text == pets and current.letter.marks.choices.size == 2
  say(edit current, each("2", "two", "too", "Choose two", "number 2", "pick to"))
  expect current.letter.text == "Their dog and our cat." and current.letter.marks.choices == []
}

test "a number that isn't offered leaves the question open" {
  wrong = each("three", "0")
  expect text_after(pets, "delete their|{wrong}") == pets
  expect text_after(pets, "delete their|{wrong}|one") == "Dog and their cat."
}

test "a number is text when nothing is being asked" {
  expect text_after("", "two|choose one|cancel") == "Two choose one cancel"
  expect text_after(pets, "delete their|cancel|one") == pets + " One"
}

test "dictation drops the question, and touches none of its places" {
  expect text_after(pets, "delete their|two birds|too") == pets + " Two birds too"
}

test "scratching a pick brings the numbers back" {
  expect text_after(pets, "change their to our|two|scratch that|one") == "Our dog and their cat."
  expect editor_after(pets, "change their to our|scratch that").letter == Letter.new(pets)
}

test "a command that divides in two ways is a question too" {
  text = "I go to bed."
  expect text_after(text, "change go to bed to sleep") == text
  expect text_after(text, "change go to bed to sleep|two") == "I sleep."
}

test "a lone guess waits for a pick before it alters the letter" {
  text = "A long peach."
  expect text_after(text, "change beach to speech") == text
  expect text_after(text, "change beach to speech|one") == "A long speech."
  expect text_after(text, "select beach|speech") == "A long speech."
}

test "a selection can be dropped without being replaced" {
  expect text_after(pets, "select dog|unselect that|bed") == "Their dog bed and their cat."
}

test "unselect that drops the selection, whatever is up" {
  sheet = each("help", "show phrases")
  expect text_after("Dear Ann, all is well.", "select all|{sheet}|unselect that|love tom")
    == "Dear Ann, all is well. Love tom"
  said = "select write soon|change their to our|unselect that|love tom"
  expect text_after("Their dog is there. Write soon.", said)
    == "Their dog is there. Write soon love tom."
}

test "cancel that closes one thing at a time, and the selection last" {
  var current = editor_after(pets, "select dog|delete their|help|cancel that")
  expect current.letter.marks.cover is none and current.letter.marks.choices.size == 2
  say(edit current, each("cancel", "cancel that"))
  expect current.letter.marks.choices == []
    and current.letter.marks.selection.text_in(pets) == "dog"
  say(edit current, "cancel that")
  expect current.letter.marks.selection.is_empty()
}

fn selected_after(text: Str, script: Str) -> Text {
  current = editor_after(text, script).letter
  current.marks.selection.text_in(current.text)
}

test "a range runs from one phrase through another" {
  text = "Soon. Dear Ann,\n\nWrite soon. Tom"
  utterance =
    each("select from dear through soon", "select from deer to soon", "select dear ann thru soon")
  expect selected_after(text, utterance) == "Dear Ann,\n\nWrite soon"
  expect text_after(text, "delete from write through period") == "Soon. Dear Ann,\n\nTom"
  expect text_after(text, "change from write through soon to call me")
    == "Soon. Dear Ann,\n\nCall me. Tom"
  expect selected_after(text, "select from tom through dear") == ""
}

test "an ambiguous range is settled one end at a time" {
  text = "Dear Ann, see you soon, dear, very soon."
  command = "select from dear through soon"
  expect selected_after(text, command) == ""
  expect selected_after(text, "{command}|one") == ""
  expect selected_after(text, "{command}|one|one") == "Dear Ann, see you soon"
  expect selected_after(text, "{command}|one|two") == "Dear Ann, see you soon, dear, very soon"
  expect selected_after(text, "{command}|two") == "dear, very soon"
}

test "a phrase that also reads as a range is one choice" {
  expect selected_after("We walk through town.", "select walk through town") == "walk through town"
}

test "a word, a sentence or a paragraph can be named by where it is" {
  text = "Hi Ann,\n\nIt rained. We stayed in"
  expect text_after(text, "delete last word") == "Hi Ann,\n\nIt rained. We stayed"
  expect text_after(text, "delete the last sentence") == "Hi Ann,\n\nIt rained."
  expect selected_after(text, "select this paragraph") == "It rained. We stayed in"
  expect selected_after(text, "go to top|select next sentence|select next sentence") == "It rained."
  expect selected_after(text, "select all") == text
}

test "such a name competes with the same words in the letter" {
  expect editor_after("The last word is mine", "delete last word").letter.marks.choices.size == 2
}

test "that is the selection, or else what was just written" {
  expect text_after("I know that.", "we left early|delete that") == "I know that."
  expect text_after("I know that.", "select know|delete that") == "I that."
  expect text_after("I know that.", "we left|delete that|delete that") == "I know that."
  expect text_after("I know that.", "we left|delete the word that") == "I know. We left"
  expect editor_after("I know that.", "we left|change that to this").letter.marks.choices.size == 2
}

test "words go in before or after a target" {
  expect text_after("A dog ran", "insert big before dog|home") == "A big dog ran home"
  expect text_after("Yes we ran", "insert comma after yes") == "Yes, we ran"
  expect text_after("A dog ran", "{each("go after a", "insert before dog")}|big|red")
    == "A big red dog ran"
  expect text_after("", "go after|insert the key") == "Go after insert the key"
}

test "a target's case can be changed" {
  expect text_after("", "we saw new york|capitalize new york|twice") == "We saw New York twice"
  expect text_after("Ask the", "nhs|uppercase that") == "Ask the NHS"
  expect text_after("A Big dog", "lowercase big") == "A big dog"
}

test "a word that the recognizer gets wrong can be spelled" {
  expect text_after("Ask Smith", "change smith to spell s m y t h") == "Ask Smyth"
  expect text_after("I saw there dog", "select there|spell t h e india r") == "I saw their dog"
}

test "a correction at the cursor doesn't move it" {
  expect text_after("A dog ran.", "go before dog|change dog to cat|big") == "A big cat ran."
  expect text_after("We did go.", "go after did|uppercase this sentence|not") == "WE DID not GO."
}

test "words that only spell the target when they're run together aren't changed unasked" {
  dose = "Take 1/2 a pill."
  expect text_after(dose, "change 12 to 3") == dose
  refusal = "I do not want any.\n\nWay to go."
  expect text_after(refusal, "delete anyway") == refusal
}

test "a number in digits competes with the same one in words" {
  text = "I have 12 hens and twelve ducks."
  expect text_after(text, "change twelve to six") == text
  expect text_after("I have twelve hens.", "change 12 to six") == "I have six hens."
}
