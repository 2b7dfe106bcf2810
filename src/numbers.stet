// Reads a number as a recognizer might spell it.

const hyphen = ascii_set("-")

// Reads digits, or words such as "twenty one". Every word has to be part of the number.
pub fn parse(words: [Text]) -> Int? {
  if words is [digits] and digits.parse_digits(10) is some(number) { return number }
  parts = words.flat_map(word => word.split_in(hyphen).map(part => part.lower_ascii()))
  scaled(parts, "thousand", 1000, below_thousand)
}

// Says whether a word that's written in the letter is a number, and doesn't just sound like one.
pub fn is_number(word: Str) -> Bool {
  name = word.lower_ascii()
  word.get(0) is some('0'..='9')
    or name[..] is "zero" | "hundred" | "thousand"
    or (below_hundred([name]) is not none
      and name[..] is not "won" | "to" | "too" | "for" | "fore" | "ate")
}

fn below_thousand(words: [Text]) -> Int? { scaled(words, "hundred", 100, below_hundred) }

// Reads a number such as "two hundred and five", where `smaller` reads those below `scale`.
fn scaled(words: [Text], name: Str, scale: Int, smaller: fn([Text]) -> Int?) -> Int? {
  at = words.find_where(word => word == name) else return smaller(words)
  whole = (try smaller(words[..at])) * scale
  match words[at + 1..] {
    [] => whole
    ["and", ..] => whole + (try smaller(words[at + 2..]))
    rest => whole + (try smaller(rest))
  }
}

fn below_hundred(words: [Text]) -> Int? {
  match words {
    [word] => unit(word) else teen(word) else tens(word)
    [first, second] => (try tens(first)) + (try unit(second))
    else => none
  }
}

// A number that's said alone often arrives as the word that it sounds like.
table unit(word: Str) -> Int? {
  "one" or "won"            => 1
  "two" or "to" or "too"    => 2
  "three"                   => 3
  "four" or "for" or "fore" => 4
  "five"                    => 5
  "six"                     => 6
  "seven"                   => 7
  "eight" or "ate"          => 8
  "nine"                    => 9
  else                      => none
}

fn teen(word: Str) -> Int? {
  names = "ten eleven twelve thirteen fourteen fifteen sixteen seventeen eighteen nineteen"
  names.words().list().find(word).map(index => 10 + index)
}

fn tens(word: Str) -> Int? {
  names = "twenty thirty forty fifty sixty seventy eighty ninety"
  names.words().list().find(word).map(index => 20 + 10 * index)
}

expect parse(["12"]) == 12 and parse(["Twelve"]) == 12 and parse(["too"]) == 2
expect parse(["twenty-one"]) == 21 and parse(["ninety", "nine"]) == 99
expect parse(["two", "thousand", "three", "hundred", "and", "five"]) == 2305
expect parse(["two", "dogs"]) is none and parse(["one", "two"]) is none and parse([]) is none

expect parse(["hundred"]) is none
  and parse(["one", "hundred", "and"]) is none
  and parse(["-1"]) is none
