// Words such as "p.m." and "etc.", whose last dot is also the period if they end a sentence.
import unicode
import ./characters { is_word_char }

// Says whether `text` ends with "etc.", "vs.", or two or more letters that each have a period.
pub fn is_at_end(text: Str) -> Bool {
  word = last_dotted_word(text) else return false
  parts = word.split('.').list()
  if parts is [only] { return only.lower_ascii() is "etc" | "vs" }
  parts.all(part => part.char_count() == 1 and part.char_list().all(unicode.is_letter))
}

// If `text` ends with a dot, returns the word in front of it, with any dots inside that.
pub fn last_dotted_word(text: Str) -> Text? {
  if not text.ends_with(".") { return none }
  (_, run) = unicode.split_suffix_where(text, char => char == '.' or is_word_char(char))
  word = run.split_text("..").last() else panic("a split has no parts")
  word.trim_start_chars(".").trim_suffix(".")
}

expect ["etc.", "a VS.", "(e.g.", "non-U.S.A.", "é.u.", "so...etc."].all(text => is_at_end(text))

expect not ["", ".", "etc", "etc..", "A.", "Dr.", "Ph.D.", "1.2.", "fetc."].any(
  text => is_at_end(text)
)
