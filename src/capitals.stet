// Where English puts a capital letter.
import unicode
import ./abbreviations
import ./characters { is_word_char }
import ./own_dots { ends_with_own_dot, own_dot_before }
import ./punctuation { is_blank_or_enclosing, trim_enclosing_end, trim_enclosing_start }
import ./quotes
import ./titles

fn word_set(words: Str) -> Set<Text> { Set.of(words.words().map(word => "{word}")) }

// March, May and August are left out, since they're ordinary words too.
const always_capitalized = titles.spellings.union(word_set("""
  i i'm i'll i've i'd monday tuesday wednesday thursday friday saturday sunday
  january february april june july september october november december christmas
  """))

// Words that aren't names, and so can safely lose their capital.
const common_words = word_set("""
  a about after all also an and are as at because before but by can could dear did do for from had
  has have he her here hers herself him himself his how however if in is it it's its itself let
  maybe me mine my myself no not now of on one or our ours ourselves perhaps please she should since
  so some thank thanks that the their theirs them themselves then there these they this those to
  today tomorrow us was we were what when where which while who why with would yes yesterday you
  your yours yourself yourselves
  """)

pub fn is_always_capitalized(word: Str) -> Bool {
  always_capitalized.has(word.replace("’", "'").lower_ascii())
}

// This goes by the first run of letters, unless that's an initial, as in I.R.S.
pub fn starts_always_capitalized(text: Str) -> Bool {
  (word, rest) = unicode.split_prefix_where(text, unicode.is_letter)
  is_always_capitalized(word) and not abbreviations.is_at_end(word + rest.first_chars(3))
}

// Says whether `word`, which `after` follows, can have had its capital only from its place. WHO and
// the A of A.J. have theirs anywhere.
pub fn is_common(word: Str, after: Str) -> Bool {
  (dotted, _) = unicode.split_prefix_where(after, char => char == '.' or unicode.is_letter(char))
  whole = word + dotted.cut_text("..").0
  (is_listed(word, after) or abbreviations.is_at_end(whole))
    and not whole.bytes[1..].any(byte => byte is 'A'..='Z')
}

// This leaves out abbreviations, and half of a word such as So-yeon.
pub fn starts_with_common_word(text: Str) -> Bool {
  (word, rest) = unicode.split_prefix_where(text, is_word_char)
  is_listed(word, rest) and is_common(word, rest) and not rest.starts_with("-")
}

// The A of "A. Lee" is an initial.
fn is_listed(word: Str, after: Str) -> Bool {
  common_words.has(word.lower_ascii()) and not (word.size == 1 and after.starts_with("."))
}

pub fn is_capitalized(word: Str) -> Bool {
  word.first_chars(1) != unicode.lower(word.first_chars(1))
}

// A word that has a capital of its own further in, such as iPad, is left as it is.
pub fn capitalized(word: Str) -> Text {
  if word == unicode.lower(word) { with_capital(word) } else { word }
}

// Returns the first character of `word` as it is once that's capitalized.
pub fn capital_of(word: Str) -> Text {
  initial = word.first_chars(1)
  if word == unicode.lower(word) { unicode.upper(initial) } else { initial }
}

// The letter after an apostrophe, as in 's, doesn't start a word.
fn with_capital(word: Str) -> Text {
  (marks, rest) = unicode.split_prefix_where(word, char => {
    is_blank_or_enclosing(char) and char is not '\'' | '’'
  })

  first = rest.first_chars(1)
  marks + unicode.upper(first) + rest[first.size..]
}

pub table Case | verb: Str {
  title        | "Capitalize"
  upper        | "Uppercase"
  lower        | "Lowercase"
}

pub fn Case.applied_to(self, text: Str) -> Text {
  match self {
    :title => text.split('\n').map(line => line.split(' ').map(with_capital).join(" ")).join("\n")
    :upper => unicode.upper(text)
    :lower => unicode.lower(text)
  }
}

// Says whether `word`, after `before`, starts a sentence, a line or someone's name. An abbreviation
// or a title ends a sentence only if its end is one of `shared_periods`. `next` is the piece or the
// character that follows the word.
pub fn is_capital_due(before: Str, word: Str, next: Str, shared_periods: [Size]) -> Bool {
  rest = trim_enclosing_end(before)
  if rest.is_empty() or rest.ends_with("\n") { return true }
  if punctuation.may_lead_to_speech(rest) { return opens_speech(before) }
  if ends_with_own_dot(rest) and shared_periods.has(rest.size) { return true }

  if rest == "Dear" or rest.ends_with("\nDear") { return not joins_names(word) }
  if titles.is_after_title(rest) { return not is_common_before(word, next) }
  ends_sentence(rest, "")
}

// Says whether `before` ends with one of `marks`, which opens a quote after a comma or a colon.
pub fn opens_speech(before: Str, marks: Str = "“‘") -> Bool {
  rest = trim_enclosing_end(before)
  punctuation.may_lead_to_speech(rest)
    and quotes.ends_with_opening(before)
    and marks.chars.any(mark => before.ends_with("{mark}"))
}

pub fn joins_names(word: Str) -> Bool { word.lower_ascii() is "and" | "or" }

// A dot can make `word` an initial, and a hyphen half of a name.
fn is_common_before(word: Str, next: Str) -> Bool {
  mark = if next is "." | "-" { next } else { "" }
  joins_names(word) or starts_with_common_word(from_next_word(word) + mark)
}

// Says whether the two texts show that a sentence ends between them.
pub fn ends_sentence(before: Str, after: Str) -> Bool {
  rest = trim_enclosing_end(before)
  if rest.ends_with("…") or abbreviations.is_at_end(rest) { return shows_new_sentence(after) }

  // A name after a title has a capital anyway, so only a common one shows anything.
  if titles.ends_with_title(rest) {
    return shows_new_sentence(after) and starts_with_common_word(from_next_word(after))
  }

  punctuation.ends_with_stop(rest)
}

pub fn ends_sentence_at(text: Str, position: Size, shared_periods: [Size]) -> Bool {
  follows_known_period(text, position, shared_periods)
    or ends_sentence(text[..position], text[position..])
}

// One of `shared_periods` ends its sentence whatever word follows, but not if a mark has been
// joined to it, as in "p.m., we". There may be one for each paragraph, so they're searched by
// halves.
pub fn follows_known_period(text: Str, position: Size, shared_periods: [Size]) -> Bool {
  rest = trim_enclosing_end(text[..position])
  if shared_periods.get(shared_periods.partition_point(end => end < rest.size)) != rest.size {
    return false
  }

  (joined, _) = unicode.split_prefix_where(text[rest.size..], char => not char.is_space())
  joined.char_list().all(is_blank_or_enclosing)
}

pub fn starts_sentence(text: Str, position: Size, shared_periods: [Size]) -> Bool {
  rest = trim_enclosing_end(text[..position])
  rest.is_empty() or rest.ends_with("\n") or ends_sentence_at(text, position, shared_periods)
}

// If the text shows that an abbreviation ends a sentence just before `position`, returns its end.
pub fn shared_period_before(text: Str, position: Size) -> Size? {
  end = try own_dot_before(text, position)
  if ends_sentence(text[..end], text[position..]) { end } else { none }
}

// Says whether `text` starts with a word that has a capital that it doesn't get by itself.
pub fn shows_new_sentence(text: Str) -> Bool {
  rest = from_next_word(text)
  is_capitalized(rest) and not starts_always_capitalized(rest)
}

// Says whether `text` starts with a pause, or with a word that lacks a sentence's capital.
pub fn shows_same_sentence(text: Str) -> Bool {
  rest = trim_enclosing_start(text)
  (word, _) = unicode.split_prefix_where(rest, is_word_char)
  punctuation.starts_with_pause(rest) or capitalized(word) != word
}

fn from_next_word(text: Str) -> Str {
  unicode.split_prefix_where(text, char => char.is_space() or is_blank_or_enclosing(char)).1
}
