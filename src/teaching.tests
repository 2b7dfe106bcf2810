// Teaching and forgetting, on a book that's only in memory.
import ./editor { Editor }
import ./speaking { editor_after, say }

fn taught(current: Editor) -> List<Text> {
  book = current.book else panic("there's no book")
  book.entries.filter_map((phrase, entry) => entry.text.map(text => "{phrase}={text}")).sorted()
}

fn taught_after(text: Str, script: Str) -> List<Text> { taught(editor_after(text, script)) }

test "a phrase stands for the exact text of that, without white space at its ends" {
  expect taught_after("\n\t\u{a0}Tom O'Reilly,\n 14 Elm. \n", "select all|Teach that as My  HOME")
    == ["my home=Tom O'Reilly,\n 14 Elm."]
  expect taught_after("Ask", "smith|capitalize that|teach that as him") == ["him=Smith"]
}

test "a text's own words are its phrase" {
  expect taught_after("“Smith-Jones, O’Dea\n(U.S.)”", "select all|teach that")
    == ["smith jones o'dea u.s.=“Smith-Jones, O’Dea\n(U.S.)”"]
}

test "teaching and forgetting say what they did, and leave the letter alone" {
  var current = Editor.new("Ann and Beth, Beth")
  for (first, utterance, message) in [
    ("select ann", "teach that as my nurse", "Taught “my nurse” for “Ann”."),
    (
      "select beth|one",
      "teach that as my nurse",
      "Taught “my nurse” for “Beth”. It replaced “Ann”.",
    ),
    ("delete beth", "forget phrase My Nurse", "Forgot “my nurse”, which stood for “Beth”."),
  ] {
    say(edit current, first)
    before = current.letter
    expect say(edit current, utterance) == :done(message) and current.letter == before
  }

  expect taught(current) == []
}

test "a refusal gives its reason, and is an utterance to scratch" {
  for (first, utterance, reason) in [
    ("go to top", "teach that", "no word"),
    ("select comma", "teach that as pause", "no word"),
    ("select ended", "teach that as Period", "name of a mark"),
    ("select ended", "teach that as new paragraph", "name of a mark"),
    ("select period", "teach that", "name of a mark"),
    ("go to top", "forget phrase trial", "no phrase “trial”"),
  ] {
    var current = Editor.new("Well, the trial period ended")
    say(edit current, "select trial period|teach that|{first}")
    before = current.letter
    expect say(edit current, utterance) is :problem(message) and message.contains(reason)
    expect taught(current) == ["trial period=trial period"] and current.letter == before
    say(edit current, "scratch that")
    expect taught(current) == ["trial period=trial period"] and current.letter == before
  }
}

test "only the whole of a phrase book command is one" {
  utterance = each("teach that class", "teach that as", "forget phrase", "we teach that", "teach")
  var current = Editor.new("So")
  say(edit current, utterance)
  expect current.letter.text == "So {utterance}"
}

test "each scratch reverses one change to the book, and redo makes it again" {
  start = "select ann|teach that as nurse|select beth|teach that as nurse|forget phrase nurse"
  for (script, expected) in [
    ("scratch that", "nurse=Beth"),
    ("scratch that|redo that", ""),
    ("scratch that|scratch that", "nurse=Ann"),
    ("scratch that|scratch that|redo that", "nurse=Beth"),
    ("scratch that|scratch that|scratch that", "nurse=Ann"),
    ("scratch that|scratch that|scratch that|scratch that", ""),
  ] {
    expect taught_after("Ann, Beth", "{start}|{script}").join("") == expected
  }
}

test "a scratch says what has become of the phrase" {
  var current = Editor.new("Ann")
  expect say(edit current, "select all|teach that|scratch that")
    == :done("Scratched “teach that”. “ann” is no longer a phrase.")
  expect say(edit current, "redo that") == :done("Restored “teach that”. “ann” stands for “Ann”.")
}
