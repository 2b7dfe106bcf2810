import ./sound

const below_twenty = """
  one two three four five six seven eight nine ten eleven twelve thirteen fourteen fifteen sixteen
  seventeen eighteen nineteen
  """.words()
  .list()

const decades = "twenty thirty forty fifty sixty seventy eighty ninety".words().list()

// `link` goes after a hundred or a thousand that isn't the end of the number.
fn spelled(number: Int, link: Str) -> Text {
  if number < 20 { return below_twenty[number - 1] }
  (head, rest, between): (Text, Int, Text) = if number < 100 {
    (decades[number / 10 - 2], number % 10, "-")
  } else if number < 1000 {
    ("{spelled(number / 100, link)} hundred", number % 100, link)
  } else {
    ("{spelled(number / 1000, link)} thousand", number % 1000, link)
  }

  if rest == 0 { head } else { head + between + spelled(rest, link) }
}

fn heard(utterance: Str) -> Int? { parse(utterance.words().map(word => "{word}")) }

test "a number that he says is the number that's heard" {
  for number in 1..=2100 {
    expect heard("{number}") == number
    expect heard(spelled(number, " and ")) == number
    expect heard(spelled(number, " ").replace("-", " ")) == number
  }

  expect "won to too for fore ate".words().map(word => heard(word)) == [1, 2, 2, 4, 4, 8]
}

test "a number with any other word in it isn't one" (offset: u16) {
  words = spelled(Int(offset) + 1, " and ").words().map(word => "{word}")
  for at in 0..=words.size { expect parse(words[..at] + ["cats"] + words[at..]) is none }
}

test "a number that's one word sounds like its digits, and like no other number" {
  single = List.filled_by(99, at => at + 1).filter(number => not spelled(number, " ").has('-'))
  for (number, word) in [(0, "zero")] + single.map(number => (number, spelled(number, " "))) {
    expect List.filled_by(100, at => at).filter(other => sound.key("{other}") == sound.key(word))
      == [number]
  }
}
