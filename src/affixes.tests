// The marks that belong to a word, from the utterance to the letter.
import ./speaking { text_after }

test "a sign stays with its number" {
  price = "It costs $5 each."
  expect text_after(price, "insert about before 5") == "It costs about $5 each."
  expect text_after(price, "delete 5") == "It costs each."
  expect text_after(price, "change 5 to {each("6", "$6")}") == "It costs $6 each."
  expect text_after("It rose 50% today.", "insert more after 50") == "It rose 50% more today."
}

test "an apostrophe stays with its s, unless it closes a quote" {
  expect text_after("The girls' toys.", "insert new after girls") == "The girls' new toys."
  expect text_after("The girls' toys.", "change girls to boys") == "The boys' toys."
  expect text_after("I saw James’ dog.", "change james to tom's") == "I saw Tom's dog."
  expect text_after("I saw James’ dog.", "delete james") == "I saw dog."
  expect text_after("He said 'yes' twice.", "insert please after yes")
    == "He said 'yes please' twice."
}

test "a sign that's kept goes to the number among the new words" {
  for (said, price, rise) in [
    ("about 6", "about $6", "about 6%"),
    ("6 or more", "$6 or more", "6% or more"),
    ("up to six", "up to $six", "up to six%"),
    ("6 or 7 comma", "$6 or 7,", "6 or 7%,"),
    ("about €6", "about €6", "about €6"),
  ] {
    expect text_after("Add $5 now", "change 5 to {said}") == "Add {price} now"
    expect text_after("Add 5% now", "change 5 to {said}") == "Add {rise} now"
  }
}

test "the other ways to name and replace a word that has a mark" {
  for (text, script, expected) in [
    ("It costs $5 each.", "change costs 5 to is 6", "It is $6 each."),
    ("It costs $5 each.", "change $5 to 6", "It costs $6 each."),
    ("It costs $5 each.", "change $5 to 5", "It costs 5 each."),
    ("It costs $5 each.", "change $5 to little", "It costs little each."),
    ("It costs $5 each.", "change $5 to 5 dollars", "It costs 5 dollars each."),
    ("It costs $5 each.", "change 5 to 6|change that to about 7", "It costs about $7 each."),
    ("It costs $5 each.", "change 5 to comma", "It costs, each."),
    ("It costs $5 each.", "select all|i have 2 dogs", "I have 2 dogs"),
    ("It costs $5 each.", "delete $", "It costs 5 each."),
    ("Up 50% today", "change 50 today to 60 since", "Up 60% since"),
    ("Up 50%-60%", "change 50 to 55%", "Up 55%-60%"),
    ("Pay US$5 now", "change 5 to $6", "Pay US$6 now"),
    ("Pay $5-$6 now", "delete 5", "Pay $6 now"),
    ("A 50%-off sale", "delete off", "A 50% sale"),
    ("Set $HOME now", "insert my before home", "Set $my HOME now"),
    ("The girls' toys", "change girls' to boys", "The boys' toys"),
    ("The girls' toys", "change girls' to girls", "The girls toys"),
    ("The girls' toys", "change girls to boys comma", "The boys', toys"),
    ("The girls' toys", "change girls to boy apostrophe s", "The boy's toys"),
    ("The girls' toys", "change girls to boys'", "The boys' toys"),
    ("Pay $5 in 5 days, or $5 now", "change all 5 to 6|one", "Pay $6 in 5 days, or $6 now"),
    ("Say 'oh so very much yes' now", "change all yes to no", "Say 'oh so very much no' now"),
  ] {
    expect (script, text_after(text, script)) == (script, expected)
  }
}

// The model edits a list of words that have their marks, and is written from README.md. No two of
// its words sound alike. A replacement keeps a sign, which is `before` or a `%`.
table Kind | words: Str          | before: Str | after: Str {
  plain    | "tea cups 7"        | ""          | ""
  dollars  | "5 1,000 3.50"      | "$"         | ""
  pounds   | "5 1,000 ten"       | "£"         | ""
  euros    | "5 1,000 30k"       | "€"         | ""
  percent  | "5 1,000 3.50"      | ""          | "%"
  straight | "girls dogs nurses" | ""          | "'"
  curly    | "girls dogs nurses" | ""          | "’"
}

type Kinds = List<Kind> where 1 <= it.size <= 3

// The words go at X, where no single quote is open.
const frames: List<Text> = [
  "So X",
  "So X. We left.",
  "So (X) now",
  "It's 'yes', ‘no’ and the ’90s’ X, Tom",
  "So 'open\nSo “X” now",
]

fn Kind.around(self, word: Str) -> Text { @before + word + @after }

fn Kind.replaced_by(self, said: Str) -> Text {
  is_kept = if @after is "'" | "’" { said is "boys" } else { said is not "£9" | "9%" }
  if is_kept { @around(said) } else { said }
}

test "a word is corrected as one with the marks that belong to it" (kinds: Kinds, framing: u8) {
  set_time_limit(120s)
  frame = frames[Int(framing) % frames.size]
  words = List.filled_by(kinds.size, at => "{kinds[at].words.words().list()[at]}")
  cells = List.filled_by(kinds.size, at => kinds[at].around(words[at]))
  text = frame.replace("X", cells.join(" "))
  for at, word in words {
    cell = cells[at]
    var cases: List<(Text, List<Text>)> = [
      ("insert zebra before {word}", ["zebra", cell]),
      ("go before {word}|zebra", ["zebra", cell]),
      ("insert zebra after {word}", [cell, "zebra"]),
      ("go after {word}|zebra", [cell, "zebra"]),
      ("select {word}|unselect that|zebra", [cell, "zebra"]),
      ("select {word}|lowercase that|zebra", [cell, "zebra"]),
      ("select {word}|insert yak before that|zebra", ["yak", cell, "zebra"]),
      ("delete {word}", []),
      ("select {word}|delete that", []),
      ("go before {word}|delete this word", []),
      ("go after {word}|delete last word", []),
      ("delete {word}|scratch that", [cell]),
    ]

    for said in ["9", "£9", "9%", "boys", "men", "tom's"] {
      new = kinds[at].replaced_by(said)
      cases.extend([
        ("change {word} to {said}", [new]),
        ("change all {word} to {said}", [new]),
        ("select {word}|{said}|zebra", [new, "zebra"]),
        ("select {word}|change all {word} to {said}|zebra", [new, "zebra"]),
        ("go before {word}|change {word} to {said}|zebra", ["zebra", new]),
      ])
    }

    for (script, written) in cases {
      left = cells[..at] + written + cells[at + 1..]
      expected = if left.is_empty() {
        frame.replace(" X", "").replace("X", "")
      } else {
        frame.replace("X", left.join(" "))
      }

      expect (text, script, text_after(text, script)) == (text, script, expected)
    }
  }
}
