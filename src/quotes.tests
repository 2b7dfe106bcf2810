// Quotes and brackets, from the utterance to the letter.
import ./editor { Editor }
import ./speaking { say, text_after }

test "a quote is found only by its own name" {
  var current = Editor.new("She said “yes and left.")
  expect say(edit current, "delete close quote") is :problem(message)
    and message.starts_with("Nothing matches")
  expect current.letter.text == "She said “yes and left."
  expect text_after("She said “yes” and left.", "change all open quote to open paren")
    == "She said (yes” and left."
}

test "straight quotes are changed one kind at a time" {
  said = "change all open quote to open paren|change all close quote to close paren"
  expect text_after(`She said "yes" and "no".`, said) == "She said (yes) and (no)."
  expect text_after(`She said "yes" and "no".`, "{said}|scratch that") == `She said (yes" and (no".`
}

test "a sentence that starts with a quote or a bracket gets its capital" {
  expect text_after("Well “home” is best.", "delete well") == "“Home” is best."
  expect text_after("I am home (the ward was noisy)", "insert period after home")
    == "I am home. (The ward was noisy)"
}

test "a deletion leaves no mark after an opening quote" {
  expect text_after("She said, “However, we go.”", "delete however") == "She said, “We go.”"
}

// Each has one quote, and a word or a mark on each side of it.
table Setting | before: Str | quote: Str | opens: Bool {
  left        | "a "        | "“"        | true
  tight_left  | "a"         | "“"        | true
  right       | "a"         | "”"        | false
  loose_right | "a "        | "”"        | false
  spaced      | "a "        | "\""       | true
  first       | "a\n"       | "\""       | true
  bracketed   | "a ("       | "\""       | true
  joined      | "a"         | "\""       | false
  stopped     | "a."        | "\""       | false
  dashed      | "a—"        | "\""       | false
}

test "each name finds all the quotes of its kind, and no others" (settings: List<Setting>) {
  for (name, opens) in [("open quote", true), ("close quote", false)] {
    var text = "", expected = List<Size>()
    for setting in settings {
      text.add(setting.before)
      if setting.opens == opens { expected.push(text.size) }
      text.add(setting.quote)
    }

    var current = Editor.new(text)
    say(edit current, "select {name}")
    overlay = current.letter.overlay
    found = (overlay.choices.map(choice => choice.span) + [overlay.selection()]).filter(
      span => not span.is_empty()
    )
    expect (text, name, found.map(span => span.start)) == (text, name, expected)
  }
}

const enclosures: List<(Text, Text)> = [
  ("“", "”"),
  ("\"", "\""),
  ("‘", "’"),
  ("'", "'"),
  ("(", ")"),
  ("[", "]"),
  ("(“", "”)"),
  ("(\"", "\")"),
  ("“'", "'”"),
]

// < and > are where the marks go.
const edits: List<(Text, Text)> = [
  ("Well <home> is best.", "delete well"),
  ("Well, <home> is best.", "delete well"),
  ("Go. Well... <home> is best.", "delete well"),
  ("Go.\nWell <iPads> break.", "delete well"),
  ("At 3 p.m. Then <émile> left.", "delete then"),
  ("I left <the ward>", "insert period after left"),
  ("I left <the ward>", "go after left|today question mark"),
  ("I left <the ward>", "go after left|new paragraph"),
  ("I left, <the ward>", "change comma to period"),
  ("I left and <the ward> and <it's> good", "change all and to period"),
  ("I left so <the ward>", "delete so"),
  ("I left <the ward>", "change left to saw"),
  ("<However, we go.>", "delete however"),
  ("Go. <Well?! We go.>", "select well|delete that"),
  ("Go.\n<Well . . . so: we go.>", "delete well|delete so"),
  ("<Pads etc., then tea>", "delete pads etc"),
]

test "an edit comes out the same with quotes or brackets around the start of the sentence" {
  (open, close) = each(enclosures)
  for (text, script) in edits {
    plain = text_after(text.replace("<", "").replace(">", ""), script)
    enclosed = text_after(text.replace("<", open).replace(">", close), script)
    expect (text, without_marks(enclosed)) == (text, without_marks(plain))
    expect enclosed.size == plain.size + text.count("<") * (open.size + close.size)
  }
}

fn without_marks(text: Str) -> Text {
  text.chars.filter(char => not "“”\"‘’'()[]".chars.has(char)).map(char => "{char}").join("")
}

test "what's quoted after a comma starts a sentence, as it does in dictation" {
  expect text_after("She said “yes”", "insert comma after said") == "She said, “Yes”"
  expect text_after("She said, “yes”", "change comma to colon") == "She said: “yes”"
  expect text_after(`She said, "However, we go."`, "delete however") == `She said, "We go."`
  expect text_after("She left (however, we stayed).", "delete however") == "She left (we stayed)."
}

test "an edit outside the quotes takes no capital from inside them, and a closing one keeps marks" {
  expect text_after("I read. “The Times”", "delete period") == "I read “The Times”"
  expect text_after(`Say "go" now, Tom`, "delete now") == `Say "go", Tom`
}
