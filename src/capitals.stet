// Where English puts a capital letter.
import unicode

fn word_set(words: Str) -> Set<Text> { Set.of(words.words().map(word => "{word}")) }

const titles = word_set("mr mrs ms dr prof")

// March, May and August are left out, since they're ordinary words too.
const always_capitalized = titles.union(word_set("""
  i i'm i'll i've i'd monday tuesday wednesday thursday friday saturday sunday
  january february april june july september october november december christmas
  """))

// Words that aren't names, and so can safely lose their capital.
const common_words = word_set("""
  a about after all also an and are as at because before but by can could dear did do for from had
  has have he her here his how however if in is it it's its let maybe my no not now of on one or our
  perhaps please she should since so some thank thanks that the their then there these they this
  those to today tomorrow was we were what when where which while who why with would yes yesterday
  you your
  """)

// The period of these doesn't end a sentence.
const abbreviations = word_set("a.m. p.m. e.g. i.e. vs.")

pub fn is_always_capitalized(word: Str) -> Bool {
  always_capitalized.has(word.replace("’", "'").lower_ascii())
}

pub fn is_common(word: Str) -> Bool { common_words.has(word.lower_ascii()) }

pub fn is_capitalized(word: Str) -> Bool {
  word.first_chars(1) != unicode.lower(word.first_chars(1))
}

// A word that has a capital of its own further in, such as iPad, is left as it is.
pub fn capitalized(word: Str) -> Text {
  if word == unicode.lower(word) { with_capital(word) } else { word }
}

fn with_capital(word: Str) -> Text {
  (marks, rest) = unicode.split_prefix_where(word, is_blank_or_enclosing)
  first = rest.first_chars(1)
  marks + unicode.upper(first) + rest[first.size..]
}

pub table Case | verb: Str {
  title        | "Capitalize"
  upper        | "Uppercase"
  lower        | "Lowercase"
}

pub fn Case.applied_to(self, text: Str) -> Text {
  match self {
    :title => text.split('\n').map(line => line.split(' ').map(with_capital).join(" ")).join("\n")
    :upper => unicode.upper(text)
    :lower => unicode.lower(text)
  }
}

// Says whether the word that follows `before` starts a sentence, a line or someone's name.
pub fn is_capital_due(before: Str) -> Bool {
  (rest, skipped) = unicode.split_suffix_where(before, is_blank_or_enclosing)
  if rest.is_empty() or rest.ends_with("\n") { return true }
  if rest.ends_with(",") or rest.ends_with(":") { return skipped.ends_with("“") }

  is_greeting = rest == "Dear" or rest.ends_with("\nDear")
  is_greeting or is_title(last_word(rest)) or ends_sentence(rest)
}

pub fn ends_sentence(text: Str) -> Bool {
  (rest, _) = unicode.split_suffix_where(text, is_blank_or_enclosing)
  word = last_word(rest)
  word.bytes.last() is some('.' | '?' | '!')
    and not abbreviations.has(word.lower_ascii())
    and not is_title(word)
}

fn is_title(word: Str) -> Bool { titles.has(word.trim_suffix(".").lower_ascii()) }

fn last_word(text: Str) -> Str {
  unicode.split_suffix_where(text, char => char != '\n' and not is_blank_or_enclosing(char)).1
}

fn is_blank_or_enclosing(char: Char) -> Bool {
  char is ' ' | '\t' | '"' | '“' | '”' | '(' | ')' | '[' | ']'
}
