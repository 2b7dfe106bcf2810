// Where English puts a capital letter.
import unicode
import ./abbreviations
import ./characters { is_word_char }
import ./punctuation { is_blank_or_enclosing, trim_enclosing_end }
import ./quotes
import ./sentences
import ./titles

fn word_set(words: Str) -> Set<Text> { Set.of(words.words().map(word => "{word}")) }

// March, May and August are left out, since they're ordinary words too.
const always_capitalized = titles.spellings.union(word_set("""
  i i'm i'll i've i'd monday tuesday wednesday thursday friday saturday sunday
  january february april june july september october november december christmas
  """))

// Words that aren't names, and so can safely lose their capital.
const common_words = word_set("""
  a about after all also an and are as at because before but by can could dear did do for from had
  has have he her here hers herself him himself his how however if in is it it's its itself let
  maybe me mine my myself no not now of on one or our ours ourselves perhaps please she should since
  so some thank thanks that the their theirs them themselves then there these they this those to
  today tomorrow us was we were what when where which while who why with would yes yesterday you
  your yours yourself yourselves
  """)

pub fn is_always_capitalized(word: Str) -> Bool {
  always_capitalized.has(word.replace("’", "'").lower_ascii())
}

// This goes by the first run of letters, unless that's an initial, as in I.R.S.
pub fn starts_always_capitalized(text: Str) -> Bool {
  (word, rest) = unicode.split_prefix_where(text, unicode.is_letter)
  is_always_capitalized(word) and not abbreviations.is_at_end(word + rest.first_chars(3))
}

// Says whether `word`, which `after` follows, can have had its capital only from its place. WHO and
// the A of A.J. have theirs anywhere.
pub fn is_common(word: Str, after: Str) -> Bool {
  (dotted, _) = unicode.split_prefix_where(after, char => char == '.' or unicode.is_letter(char))
  whole = word + dotted.cut_text("..").0
  (is_listed(word, after) or abbreviations.is_at_end(whole))
    and not whole.bytes[1..].any(byte => byte is 'A'..='Z')
}

// This leaves out abbreviations, and half of a word such as So-yeon.
pub fn starts_with_common_word(text: Str) -> Bool {
  (word, rest) = unicode.split_prefix_where(text, is_word_char)
  is_listed(word, rest) and is_common(word, rest) and not rest.starts_with("-")
}

// The A of "A. Lee" is an initial.
fn is_listed(word: Str, after: Str) -> Bool {
  common_words.has(word.lower_ascii()) and not (word.size == 1 and after.starts_with("."))
}

pub fn is_capitalized(word: Str) -> Bool {
  word.first_chars(1) != unicode.lower(word.first_chars(1))
}

// A word that has a capital of its own further in, such as iPad, is left as it is.
pub fn capitalized(word: Str) -> Text {
  if word == unicode.lower(word) { with_capital(word) } else { word }
}

// Returns the first character of `word` as it is once that's capitalized.
pub fn capital_of(word: Str) -> Text {
  initial = word.first_chars(1)
  if word == unicode.lower(word) { unicode.upper(initial) } else { initial }
}

// The letter after an apostrophe, as in 's, doesn't start a word.
fn with_capital(word: Str) -> Text {
  (marks, rest) = unicode.split_prefix_where(word, char => {
    is_blank_or_enclosing(char) and char is not '\'' | '’'
  })

  first = rest.first_chars(1)
  marks + unicode.upper(first) + rest[first.size..]
}

pub table Case | verb: Str {
  title        | "Capitalize"
  upper        | "Uppercase"
  lower        | "Lowercase"
}

pub fn Case.applied_to(self, text: Str) -> Text {
  match self {
    :title => text.split('\n').map(line => line.split(' ').map(with_capital).join(" ")).join("\n")
    :upper => unicode.upper(text)
    :lower => unicode.lower(text)
  }
}

// Says whether `word`, after `before`, starts a sentence, a line or someone's name. `next` is the
// piece or the character that follows the word.
pub fn is_capital_due(before: Str, word: Str, next: Str, shared_periods: [Size]) -> Bool {
  rest = trim_enclosing_end(before)
  if rest.is_empty() or rest.ends_with("\n") { return true }
  if punctuation.may_lead_to_speech(rest) { return opens_speech(before) }
  if sentences.is_ended(rest, shared_periods) { return true }

  if rest == "Dear" or rest.ends_with("\nDear") { return not joins_names(word) }
  titles.is_after_title(rest) and not is_common_before(word, next)
}

// Says whether `before` ends with one of `marks`, which opens a quote after a comma or a colon.
pub fn opens_speech(before: Str, marks: Str = "“‘") -> Bool {
  rest = trim_enclosing_end(before)
  punctuation.may_lead_to_speech(rest)
    and quotes.ends_with_opening(before)
    and marks.chars.any(mark => before.ends_with("{mark}"))
}

pub fn joins_names(word: Str) -> Bool { word.lower_ascii() is "and" | "or" }

// A dot can make `word` an initial, and a hyphen half of a name.
fn is_common_before(word: Str, next: Str) -> Bool {
  mark = if next is "." | "-" { next } else { "" }
  joins_names(word) or starts_with_common_word(punctuation.from_next_word(word) + mark)
}
