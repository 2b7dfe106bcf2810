// "Change all X to WORDS", from the utterance to the letter.
import ./editor { Editor }
import ./letter { Letter }
import ./speaking { editor_after, say, text_after }

test "every place is changed, and one scratch puts them all back" {
  text = "Jon called. I told Jon to wait for Jon."
  var current = Editor.new(text)
  said = each("change all jon to tom", "Replace ALL john with tom")
  expect say(edit current, said) == :done("Changed 3 places to “tom”.")
  changed = current.letter
  expect changed.text == "Tom called. I told Tom to wait for Tom."
  say(edit current, "scratch that")
  expect current.letter == Letter.new(text)
  say(edit current, "redo that")
  expect current.letter == changed
}

test "places are found by sound, and one that's already right is left out" {
  var current = Editor.new("Their dog is over there, and they're glad.")
  say(edit current, "replace all their with there")
  expect current.letter.overlay.choices.size == 2
  say(edit current, "one")
  expect current.letter.text == "There dog is over there, and they're glad."
  expect say(edit current, "replace all their with there") == :done("Changed 1 place to “there”.")
  expect current.letter.text == "There dog is over there, and there glad."
  expect say(edit current, "replace all their with there") is :problem(_)
  expect text_after("Their dog, there cat.", "change all there to there|one")
    == "There dog, there cat."
}

test "what's written isn't searched again, and that is the last place" {
  text = "The cat saw a cat."
  expect text_after(text, "change all cat to big cat") == "The big cat saw a big cat."
  expect text_after(text, "change all cat to big cat|uppercase that")
    == "The big cat saw a BIG CAT."
}

test "of two places that overlap, only the earlier is changed" {
  var current = Editor.new("It was very very very good.")
  expect say(edit current, "change all very very to so") == :done("Changed 1 place to “so”.")
  expect current.letter.text == "It was so very good."
  expect text_after("Very very very very good.", "change all very very to so") == "So so good."
  expect text_after("There their their", "change all their their to there their")
    == "There there their"
}

test "two places that start together are two ways, unless only a last dot makes one longer" {
  var current = editor_after("Ask Ann Lee or Ann.", "", [("ann", "Ann Lee")])
  say(edit current, "change all ann to tom|two")
  expect current.letter.text == "Ask Tom or Ann."
  say(edit current, "scratch that|one")
  expect current.letter.text == "Ask Tom Lee or Tom."

  current = editor_after("Elm St. or Oak St or so", "", [("st", "St.")])
  expect say(edit current, "change all st to road") == :done("Changed 2 places to “road”.")
  expect current.letter.text == "Elm Road or Oak Road or so"
}

test "each place has its own capital, spacing and period" {
  expect text_after("Come at 3 p.m. or leave at 3 p.m.", "change all 3 p.m. to noon")
    == "Come at noon or leave at noon."
  expect text_after("At noon. I said noon.", "change all noon to 3 p.m.|change all 3 p.m. to two")
    == "At two. I said two."
  expect text_after("Ask Dr. Lee or Dr Kay.", "change all dr to mrs") == "Ask Mrs. Lee or Mrs Kay."
  expect text_after("Hi, we left, then ate.", "change all comma to period")
    == "Hi. We left. Then ate."
  expect text_after("So cat cat", "change all cat to dog period") == "So dog. Dog."
  expect text_after("Pads etc. etc. and tea", "change all etc to Tom") == "Pads Tom Tom and tea"
}

test "the phrase book writes and finds" {
  var current = editor_after("Ask Ann. Ann knows.", "", [("shivon", "Siobhan")])
  say(edit current, "change all ann to shivon")
  expect current.letter.text == "Ask Siobhan. Siobhan knows."
  say(edit current, "change all shivon to the nurse")
  expect current.letter.text == "Ask the nurse. The nurse knows."
}

test "a taught text's last dot meets what follows each place" {
  text = "I live at home. Write to home, or call at home today."
  var current = editor_after(text, "", [("my address", "12 High St.")])
  expect say(edit current, "change all home to my address")
    == :done("Changed 3 places to “12 High St.”.")
  expect current.letter.text
    == "I live at 12 High St. Write to 12 High St., or call at 12 High St. today."
}

test "the cursor stays where it was, and the selection is dropped" {
  for (first, expected) in [
    ("go after came", "Elizabeth came home. Elizabeth left."),
    ("select came", "Elizabeth came home. Elizabeth left."),
    ("go to top", "Home Elizabeth came. Elizabeth left."),
    ("go to end", "Elizabeth came. Elizabeth left. Home"),
    ("go after ann|two", "Elizabeth came. Elizabeth home left."),
  ] {
    expect text_after("Ann came. Ann left.", "{first}|change all ann to elizabeth|home") == expected
  }
}

test "with no sure match nothing changes, nothing is asked, and he's told" {
  text = each("The garden is green.", "All garden tools are green.")
  var current = Editor.new(text)
  for said in ["change all zebra to horse", "change all gardens to yards"] {
    expect say(edit current, said) is :problem(message) and message.starts_with("Nothing matches")
    expect current.letter == Letter.new(text)
  }

  say(edit current, "change all zebra")
  expect current.letter.text == "{text} Change all zebra"
}

test "after all, there's no range, no that and no place" {
  text = "Dear Ann, write soon"
  target = each("from dear through soon", "dear through soon", "that", "last word", "this sentence")
  expect text_after(text, "select ann|change all {target} to x") == text
  expect text_after("That is that.", "select is|change all that to this") == "This is this."
  expect text_after("The last word is last word", "change all last word to end") == "The end is end"
}

test "other commands take all as a word" {
  expect text_after("We all left.", "change all to both") == "We both left."
  expect text_after("We ate all cats and cats.", "delete all cats") == "We ate and cats."
  expect text_after("Add allspice.", "change all spice to pepper") == "Add pepper."
  expect text_after("Jon", "literally change all jon to tom") == "Jon change all jon to tom"
}

test "readings that each find something compete, and nothing changes until he picks" {
  for (text, said, first, second) in [
    ("All right. Turn right.", "right to fine", "Fine. Turn right.", "All fine. Turn fine."),
    ("I go to bed. Go.", "go to bed to nap", "I bed to nap to bed. Bed to nap.", "I nap. Go."),
    ("Re: my colon: ok", "colon to gut", "Re gut my colon gut ok", "Re: my gut: ok"),
  ] {
    expect text_after(text, "change all {said}") == text
    expect text_after(text, "change all {said}|one") == first
    expect text_after(text, "change all {said}|two") == second
    expect text_after(text, "change all {said}|two|scratch that|one") == first
  }

  expect text_after("Re: my colon", "change all the word colon to gut") == "Re: my gut"
}

test "places that are written in different ways wait for him to pick one way" {
  for (text, said, number, expected) in [
    ("Ann ate an apple. Thank Ann.", "ann to beth", "one", "Beth ate an apple. Thank Beth."),
    ("I want to buy 2 pads for 2 weeks.", "2 to 3", "two", "I want to buy 3 pads for 3 weeks."),
    (
      "Thank you, Mary.\n\nAnn called. Mary Ann is well.",
      "mary ann to sue",
      "two",
      "Thank you, Mary.\n\nAnn called. Sue is well.",
    ),
  ] {
    var current = Editor.new(text)
    say(edit current, "change all {said}")
    expect current.letter.text == text and current.letter.overlay.choices.size == 2
    say(edit current, number)
    expect current.letter.text == expected
  }

  var current = Editor.new("Ann ate an apple. Thank Ann.")
  expect say(edit current, "change all ann to beth|one") == :done("Changed 2 places to “beth”.")
  expect text_after("The cat and the dog.", "change all the to my") == "My cat and my dog."
}

test "a word with its apostrophe is written in another way than one without" {
  text = "The Smiths came. The Smiths' dog too."
  var current = editor_after(text, "change all smiths to joneses")
  expect current.letter.text == text and current.letter.overlay.choices.size == 2
  expect say(edit current, "two") == :done("Changed 1 place to “joneses”.")
  expect current.letter.text == "The Smiths came. The Joneses' dog too."
}

// "Any way" finds each of these. Two are written alike just if they have the same `way`.
table Spelling | text: Str    | way: Int {
  plain        | "any way"    | 0
  capitals     | "aNY WAY"    | 0
  joined       | "anyway"     | 1
  weighed      | "any weigh"  | 2
  hyphen       | "any-way"    | 3
  comma        | "any, way"   | 4
  dot          | "any. Way"   | 5
  line         | "any\nway"   | 6
  paragraph    | "any\n\nway" | 7
  accent       | "ány way"    | 8
  straight     | "an'y way"   | 9
  curly        | "an’y way"   | 9
}

type Spellings = List<Spelling> where 1 <= it.size <= 6

fn letter_of(spellings: Spellings, changed_way: Int? = none) -> Text {
  "So"
    + spellings.map(one => " {if one.way == changed_way { "zed" } else { one.text }} or").join("")
}

test "each way has one number, which changes all of its places and no others" (
  spellings: Spellings,
) {
  ways = Set.of(spellings.map(spelling => spelling.way)).keys()
  var current = Editor.new(letter_of(spellings))
  say(edit current, "change all any way to zed")
  if ways is [only] {
    expect current.letter.text == letter_of(spellings, only)
    return
  }

  for at, way in ways {
    expect current.letter.text == letter_of(spellings)
    expect current.letter.overlay.choices.size == ways.size
    say(edit current, "{at + 1}")
    expect current.letter.text == letter_of(spellings, way)
    say(edit current, "scratch that")
  }
}

test "he's told if the changed words remain with an 's" {
  for (text, said, expected, left) in [
    ("Jon called. Jon's dog is ill.", "jon to tom", "Tom called. Jon's dog is ill.", "Jon's"),
    ("JON’S dog bit Jon.", "john to tom", "JON’S dog bit Tom.", "JON’S"),
    ("Ann ate an apple of Ann's.", "ann to tom|one", "Tom ate an apple of Ann's.", "Ann's"),
    ("Mary Ann, Ann's, Mary Ann's", "mary ann to tom", "Tom, Ann's, Mary Ann's", "Mary Ann's"),
  ] {
    var current = Editor.new(text)
    expect say(edit current, "change all {said}")
      == :done("Changed 1 place to “tom”, and left “{left}”.")
    expect current.letter.text == expected
  }

  var current = Editor.new("Ann ate an apple of Ann's, and Dan's.")
  expect say(edit current, "change all an to one|two") == :done("Changed 1 place to “one”.")
}
