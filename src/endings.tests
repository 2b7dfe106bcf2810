// How what he writes ends: its last mark, and a taught text's last dot or slash.
import ./speaking { text_after }

const book: List<(Str, Str)> = [
  ("my address", "12 High St."),
  ("my firm", "Inc."),
  ("my site", "www.example.com/"),
  ("my year", "2027/"),
  ("my doctor", "the Dr."),
]

test "a mark that ends the new words replaces the period after them" {
  expect text_after("I saw Jon.", "change jon to tom period", book) == "I saw Tom."
  expect text_after("I saw Jon.", "change jon to tom question mark", book) == "I saw Tom?"
  expect text_after("Hello there. Goodbye.", "go after there|friend period|see you period", book)
    == "Hello there friend. See you. Goodbye."
  expect text_after("", "wait period period period", book) == "Wait..."
}

test "a taught address ends like a word" {
  expect text_after("", "i live at my address and work there", book)
    == "I live at 12 High St. and work there"
  pause = each(" ", "|")
  expect text_after("", "write to my address{pause}period{pause}come soon", book)
    == "Write to 12 High St. Come soon"
  expect text_after("", "see my site{pause}for more", book) == "See www.example.com/ for more"
}

// What he says last, and how it's written. With `is_stop`, the next word starts a sentence.
table Ending | said: Str                  | text: Str           | is_stop: Bool {
  word       | "tea"                      | "tea"               | false
  period     | "tea period"               | "tea."              | true
  typed      | "tea."                     | "tea."              | true
  both       | "tea. period"              | "tea."              | true
  question   | "tea question mark"        | "tea?"              | true
  surprise   | "tea!"                     | "tea!"              | true
  dots       | "tea period period period" | "tea..."            | true
  address    | "my address"               | "12 High St."       | false
  firm       | "my firm"                  | "Inc."              | false
  ended      | "my address period"        | "12 High St."       | true
  site       | "my site"                  | "www.example.com/"  | false
  site_ended | "my site period"           | "www.example.com/." | true
}

// Each has what's in the letter after "Go get", and a way to put X in its place.
const ways_to_write: List<(Text, Text)> = [
  (" yak", "change yak to X"),
  (" yak", "change all yak to X"),
  (" yak", "select yak|X"),
  ("", "insert X after get"),
  ("", "go after get|X"),
]

test "however words get there, their last mark meets what follows as a writer would have it" {
  ending = each(Ending.all)
  (named, way) = each(ways_to_write)
  script = way.replace("X", ending.said)
  period = if ending.text.bytes.last() is some('.' | '?' | '!') { "" } else { "." }
  rests: List<(Text, Text)> = [
    ("", ""),
    (".", "{period}"),
    (".  We left.", "{period}  We left."),
    (".” I left.", "{period}” I left."),
    (".\n\nTom", "{period}\n\nTom"),
    (" now", " {if ending.is_stop { "Now" } else { "now" }}"),
  ]

  for (rest, expected) in rests {
    expect text_after("Go get{named}{rest}", script, book) == "Go get {ending.text}{expected}"
  }

  // None of these starts with a lone period.
  for rest in ["... so", ". . . so", " .5 cups", ", now", "? No"] {
    expect text_after("Go get{named}{rest}", script, book) == "Go get {ending.text}{rest}"
  }
}

test "a period in a later utterance ends the sentence, with no second dot" {
  ending = each(Ending.all)
  expected = "Go get {ending.text}{if ending.text.ends_with(".") { "" } else { "." }} Now"
  expect text_after("Go get", "{ending.said}|period|now", book) == expected
  expect text_after("Go get", "{ending.said}|period now", book) == expected
  expect text_after("Go get", "{ending.said} now|insert period before now", book) == expected
  expect text_after("Go get", "{ending.said} now", book)
    == "Go get {ending.text} {if ending.is_stop { "Now" } else { "now" }}"
}

test "which dots count as periods that he said in one utterance" {
  expect text_after("Wait.", "period period period", book) == "Wait..."
  expect text_after("", "my address period period", book) == "12 High St.."
  expect text_after("Wait.", "literally .", book) == "Wait.."
  expect text_after("Go. Now. We left.", "change now to period", book) == "Go. We left."
}

test "a mark replaces the period across the line breaks that he says after it" {
  expect text_after("Hi there. Bye.", "go after there|tom period new line", book)
    == "Hi there tom.\nBye."
}

test "a taught text's last dot gives a capital only to a word that's dictated later" {
  expect text_after("", "at my address|and work", book) == "At 12 High St. And work"
  expect text_after("", "at my address open paren the shop", book) == "At 12 High St. (the shop"
  expect text_after("", "at my address i work", book) == "At 12 High St. I work"
  expect text_after("", "at my address new line come", book) == "At 12 High St.\nCome"
  expect text_after("", "ask my doctor lee", book) == "Ask the Dr. Lee"
  expect text_after("At 3 p.m. We go.", "change 3 p.m. to my address", book)
    == "At 12 High St. We go."
}

test "a later correction gives no capital there if the sentence plainly goes on" {
  text = "At 12 High St. now and then"
  expect text_after(text, "delete now", book) == "At 12 High St. and then"
  expect text_after(text, "insert just before now", book) == "At 12 High St. just now and then"
  expect text_after("At 12 High St., now", "delete comma", book) == "At 12 High St. now"

  ended = "At 12 High St. Now we go"
  expect text_after(ended, "delete now", book) == "At 12 High St. We go"
  expect text_after(ended, "insert just before now", book) == "At 12 High St. Just now we go"
}

test "a taught link is spaced from whatever word comes to follow it, and other slashes aren't" {
  text = "See www.example.com/ for more"
  for script in ["insert now before for", "insert now after my site", "go before for|now"] {
    expect text_after(text, script, book) == "See www.example.com/ now for more"
  }

  expect text_after(text, "delete for", book) == "See www.example.com/ more"
  expect text_after("", "my site comma call|change all comma to or", book)
    == "Www.example.com/ or call"
  expect text_after("", "in my year 28 and/ or|so/|on", book) == "In 2027/28 and/or so/on"
}
