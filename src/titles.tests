// Titles, from the utterance to the letter. One with its dot should behave as an abbreviation does,
// but for the differences in README.md.
import ./editor { Editor }
import ./speaking { dictated, say, text_after }

const titles: List<Text> = ["Mr", "Mrs", "Ms", "Dr", "Prof"]

// Each is a letter, and what's said first. No word that comes after X gets a capital from it.
const letters: List<(Text, Text)> = [
  ("Ask X. and go.", ""),
  ("Ask X. Monday, and go.", ""),
  ("Ask (X.) and go.", ""),
  ("Ask—X., and go.", ""),
  ("Go, ask X. We left.", ""),
  ("Go, X. “They left.”", ""),
  ("Go, ask X.", ""),
  ("Go, ask X.\n\nI left.", ""),
  ("Go, ask X.\nI left.", ""),
  ("", "go comma ask X. period|i left period"),
  ("Go, ask nurse. I left.", "change nurse to X."),
  ("Go, ask X. Monday. I left.", "delete monday"),
]

// N is the title as he names it.
const scripts: List<Text> = [
  "delete N",
  "delete from ask through N",
  "change N to friday",
  "change N to friday comma",
  "select N|friday|sunday",
  "insert friday before N",
  "insert friday after N",
  "insert comma after N",
  "go after N|friday|sunday",
  "delete last sentence|i said",
  "go to top|select next sentence|delete that",
  "delete N|scratch that|change N to friday",
]

test "a title with its dot is corrected like an abbreviation" {
  set_time_limit(120s)
  title = each(titles)
  for (text, start) in letters {
    for script in scripts {
      for dot in ["", "."] {
        said = "{start}|{script.replace("N", "X{dot}")}"
        plain = text_after(text.replace("X", "P.M"), said.replace("X", "P.M"))
        expect (text, said, text_after(text.replace("X", title), said.replace("X", title)))
          == (text, said, plain.replace("P.M", title))
      }
    }
  }
}

test "only a common word's capital shows that a title ends its sentence" {
  title = each(titles)
  for word in ["We", "The", "We'll", "“Then”", "A"] {
    expect text_after("Ask {title}. {word} came.", "delete last sentence") == "Ask {title}."
    expect text_after("Ask {title}. {word} came.", "delete {title}") == "Ask. {word} came."
  }

  for word in ["Lee", "I", "A.J.", "WHO", "and"] {
    expect text_after("Ask {title}. {word} came.", "delete last sentence") == ""
    expect text_after("Ask {title}. {word} came.", "delete {title}") == "Ask {word} came."
  }

  expect text_after("Ask {title}. A. Lee came.", "delete {title}") == "Ask A. Lee came."
  expect text_after("Ask {title}. So-yeon now.", "delete last sentence") == ""
}

test "a period after a title only gives it its dot, and a second one ends the sentence" {
  title = each(titles)
  for pause in [" ", "|"] {
    dotted = "ask {title.lower_ascii()}{pause}period{pause}"
    expect text_after("", "{dotted}lee|delete {title}") == "Ask Lee"
    expect text_after("", "{dotted}|delete {title}") == "Ask"
    expect text_after("", "{dotted}|insert lee after {title}") == "Ask {title}. Lee"
    expect text_after("", "{dotted}period{pause}lee|delete last sentence") == "Ask {title}."
    expect text_after("Go, tell. Tom came.", "select tell|{dotted}lee")
      == "Go, ask {title}. Lee. Tom came."
  }
}

test "a title that replaces one with a dot has one dot" {
  title = each(titles)
  for said in ["{title}", "{title}.", "{title} period"].flat_map(it => [it, it.lower_ascii()]) {
    for named in ["Dr.", "dr"] {
      for text in ["Ask Dr. Lee now.", "Ask Dr.", "Ask Dr. We go.", "Ask Dr., then go."] {
        expect text_after(text, "select {named}|{said}") == text.replace("Dr", title)
      }

      expect text_after("Ask Dr. Lee now.", "change {named} lee to {said} kay")
        == "Ask {title}. Kay now."
      expect text_after("Ask Dr. Lee now.", "select {named}|{said}|delete {title}")
        == "Ask Lee now."
    }
  }
}

test "a common word after a title has a capital only if it starts a sentence" {
  expect text_after("I saw the Dr. We left.", "insert today after dr")
    == "I saw the Dr. today. We left."
  expect text_after("", "ask Dr. lee and the Dr. today period|i saw the Dr. period we left")
    == "Ask Dr. Lee and the Dr. today. I saw the Dr. We left"
  expect text_after("I saw the Dr. We left.", "change we to they") == "I saw the Dr. They left."
  expect text_after("", "dear all") == "Dear All"
}

test "however a common word comes to follow a title, it gets no capital" {
  title = each(titles) + each("", ".")
  for word in ["today", "a", "they're"] {
    for (text, script) in [
      ("", "ask {title} {word} now"),
      ("", "ask {title}|{word} now"),
      ("Ask {title} now", "insert {word} before now"),
      ("Ask {title} Lee now", "change lee to {word}"),
      ("Ask {title} Lee {word} now", "delete lee"),
      ("Ask {word} now", "insert {title} after ask"),
    ] {
      expect (script, text_after(text, script)) == (script, "Ask {title} {word} now")
    }
  }

  expect text_after("Ask Dr Who now", "change who to today") == "Ask Dr today now"
}

test "an initial or a name after a title still gets a capital" {
  expect text_after("", "ask Dr. {each("a.", "a period")} lee") == "Ask Dr. A. Lee"
  expect text_after("Ask Dr. J. Lee", "change j to a") == "Ask Dr. A. Lee"
  expect text_after("", "ask Dr. so hyphen yeon or Dr. He") == "Ask Dr. So-yeon or Dr. He"
  expect text_after("", "ask Dr. he|change he to lee") == "Ask Dr. Lee"
  expect text_after("Ask Mr. and Mrs. Lee", "change and to plus") == "Ask Mr. plus Mrs. Lee"
}

test "the dot of a title that ends a line is left, unless the letter ends there" {
  expect text_after("", "the dr period new line|change dr to nurse") == "The nurse.\n"
  expect text_after("", "dear mr period|delete mr") == "Dear"
}

test "a title shares its dot with a period, and gives the next word a capital" {
  expect text_after("", "ask Dr. lee or the Dr. period") == "Ask Dr. Lee or the Dr."
  expect text_after("Ask Dr. Lee", "change dr. to nurse") == "Ask nurse Lee"
}

test "a title's dot goes with it" {
  var current = Editor.new("Ask Dr. Lee today.")
  for (utterance, expected) in [
    ("delete dr", "Ask Lee today."),
    ("change dr to Mrs.", "Ask Mrs. Lee today."),
    ("change dr to mrs", "Ask Mrs. Lee today."),
    ("change dr to nurse", "Ask nurse Lee today."),
    ("insert ann after dr", "Ask Dr. Ann Lee today."),
  ] {
    say(edit current, utterance)
    expect current.letter.text == expected
    say(edit current, "scratch that")
  }
}

test "a name that was heard as a common word doesn't leave its title ending a sentence" {
  expect text_after("", "ask dr period he|change he to lee|delete dr") == "Ask Lee"
  expect text_after("I saw the Dr. We left.", "insert tom and before we|delete last sentence")
    == "I saw the Dr."
}

test "a title can end its sentence" {
  text = "I saw the Dr. We left."
  expect text_after(text, "delete last sentence") == "I saw the Dr."
  expect text_after(text, "delete last sentence|scratch that|change dr to nurse")
    == "I saw the nurse. We left."
  said = "dear mr period lee comma new paragraph i saw the Dr. period|i left period"
  expect text_after("", said) == "Dear Mr. Lee,\n\nI saw the Dr. I left."
  expect text_after("", "{said}|delete last sentence|delete mr") == "Dear Lee,\n\nI saw the Dr."
}

test "the dot that a title is given doesn't count as a period that he said" {
  expect dictated("tea«é Dr.»", "Dr. period tea") == "teaDr. Tea"
}
