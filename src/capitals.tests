// Which words get a capital, and which lose one.
import ./editor { Editor }
import ./speaking { dictated, say, text_after }

test "the next word gains or loses its capital" {
  expect dictated("We ate«,» then slept", "period") == "We ate. Then slept"
  expect dictated("We ate«.» Then slept", "comma") == "We ate, then slept"
  expect dictated("«»The dog ran", "today") == "Today the dog ran"
  expect dictated("«»John ran", "today") == "Today John ran"
  expect dictated("Yours,«» tom", "new line") == "Yours,\nTom"
}

test "a next word that has capitals of its own keeps them all" {
  expect dictated("«»WHO agrees", "the") == "The WHO agrees"
  expect dictated("Ask«.» A.J. knows", "comma") == "Ask, A.J. knows"
  expect dictated("«»A dog ran", "then") == "Then a dog ran"
  expect dictated("«»A.m. suits", "then") == "Then a.m. suits"
}

test "only a name or a sentence gets a capital from its place" {
  expect text_after("", "dear Mr. and Mrs. smith comma") == "Dear Mr. and Mrs. Smith,"
  expect text_after("Ask Mr Kay or Mrs Lee.", "delete kay") == "Ask Mr or Mrs Lee."
}

test "a capital goes with the start of the sentence, whatever the word there was like" {
  expect text_after("P.m. suits me.", "insert three before p.m.") == "Three p.m. suits me."
  expect text_after("iPads break.", "change iPads to tablets") == "Tablets break."
}

test "a common word doesn't take a name's capital" {
  var current = Editor.new("Ask John today.")
  for (said, written) in [("the nurse", "the nurse"), ("him", "him"), ("mary", "Mary")] {
    say(edit current, "change john to {said}")
    expect current.letter.text == "Ask {written} today."
    say(edit current, "scratch that")
  }

  expect text_after("John came.", "change john to the nurse") == "The nurse came."
}

// These are the places where a capital may be due, and then words with each kind of case.
const openings: List<Text> = ["", "Go.", "Go,", "Ask Mr", "Ask Mrs.", "Dear", "Ask", "Ask MS"]
const next_words: List<Text> = ["and", "or", "lee", "p.m.", "etc.", "A.J.", "iPad", "WHO"]

test "a word has the same capital whether it's dictated into its place or corrected into it" {
  set_time_limit(120s)
  for opening in openings {
    for word in next_words {
      is_name_due = opening[..] is "Ask Mr" | "Ask Mrs." | "Dear" and word[..] is not "and" | "or"
      is_due = opening[..] is "" | "Go." or is_name_due
      shown: Text = if is_due and word == word.lower_ascii() {
        word[..1].upper_ascii() + word[1..]
      } else {
        word
      }

      expected = "{opening} {shown}, yes".trim()
      expect text_after("", "{opening}|{word} comma yes") == expected
      expect text_after("", "{opening}|zebra {word} comma yes|delete zebra") == expected
      expect text_after("", "{opening}|eBay comma yes|change eBay to {word}") == expected
    }
  }
}

const pronouns = """
  me my mine myself you your yours yourself yourselves he him his himself she her hers herself it its
  itself we us our ours ourselves they them their theirs themselves
  """

test "a common word that replaces any other kind has the capital that it would if it were dictated" {
  set_time_limit(120s)
  word = each(pronouns.words().list() + ["the", "and", "today", "it's", "they're"])
  for opening in openings {
    for replaced in ["John", "WHO", "A.J.", "Monday", "I", "Dr.", "So-yeon"] {
      expect text_after("", "{opening}|{replaced} comma yes|select {replaced}|{word}")
        == text_after("", "{opening}|{word} comma yes")
    }
  }

  // It counts as common elsewhere too.
  capitalized = word[..1].upper_ascii() + word[1..]
  expect text_after("See Dr. {capitalized} too.", "delete last sentence") == "See Dr."
}

test "any other replacement takes the capital" {
  expect text_after("See The Times.", "change the to our") == "See Our Times."
  for word in ["mary", "nurse", "so-yeon", "e.g."] {
    expect text_after("Ask John now.", "change john to {word}")
      == "Ask {word[..1].upper_ascii()}{word[1..]} now."
  }
}
