// The case that an edit gives to the new words, and to the word after them.
import unicode
import ./capitals
import ./characters { is_word_char }
import ./passage { Passage }
import ./punctuation
import ./quotes
import ./reach
import ./sentences
import ./titles

// `next` is the piece or the character that follows the word.
pub fn cased(before: Passage, word: Str, next: Str) -> Text {
  needs_capital = before.is_capital_due(word, next) or capitals.is_always_capitalized(word)
  if needs_capital { capitals.capitalized(word) } else { word }
}

// A word that replaces another takes its case, so that a corrected name is still a name.
pub fn cased_like(replaced: Str, before: Passage, word: Str, next: Str) -> Text {
  (old_word, _) = unicode.split_prefix_where(replaced, unicode.is_letter)

  // After a title, a common word neither takes a case nor gives one. But what replaces the "and" of
  // "Mr. and Mrs." is no name.
  if titles.is_after_title(before.text)
      and (capitals.starts_with_common_word(word)
        or (capitals.starts_with_common_word(replaced) and not capitals.joins_names(old_word))) {
    return cased(before, word, next)
  }

  // A word such as iPad looks the same wherever it stands, so it has no case to give.
  if old_word.is_empty()
      or (old_word != unicode.lower(old_word) and not capitals.is_capitalized(old_word))
      or capitals.starts_always_capitalized(replaced)
      or capitals.is_always_capitalized(word) {
    return cased(before, word, next)
  }

  if not capitals.is_capitalized(old_word) { return word }

  // A common word is no name, so it doesn't take a name's capital.
  is_no_name =
    capitals.starts_with_common_word(word) and not capitals.starts_with_common_word(replaced)
  if is_no_name { cased(before, word, next) } else { capitals.capitalized(word) }
}

// The word that follows an edit, the opening quotes and brackets in front of it, and the rest.
pub data NextWord { opening: Str, word: Str, after: Str }

pub fn NextWord.new(before: Str, text: Str) -> NextWord {
  from text
  claim reach.is_opening(result.opening) and appears_at(text, result.opening, 0)
  claim appears_at(text, result.word, result.opening.size)

  opening = quotes.opening_of(before, text)
  (word, after) =
    unicode.split_prefix_where(text[opening.size..], char => is_word_char(char) or char == '\'')
  NextWord { opening, word, after }
}

// Says whether the next word gets a capital, even if its place already called for one.
pub fn starts_afresh(before: Passage, next: NextWord, deleted: Str) -> Bool {
  // Dictation gives none after a straight quote, but one that was there is handed on.
  if capitals.is_capitalized(deleted) and capitals.opens_speech(before.text, `"'`) { return true }
  (is_false_start(deleted) or before.has_said_stop())
    and before.is_capital_due(next.word, next.after.first_chars(1))
}

// Says whether `text` is like "Well...", after which a sentence may go on without a capital.
fn is_false_start(text: Str) -> Bool {
  capitals.is_capitalized(text) and punctuation.ends_with_stop(text)
}

// Returns the first letter of the word after an edit, which can make it the first of a sentence, or
// stop it from being that. What's in quotes or brackets may be a sentence anyway, so it loses no
// capital. The edit ended at `position`.
pub fn initial_after_edit(
  text: Str,
  shared_periods: [Size],
  position: Size,
  new_before: Passage,
  next: NextWord,
) -> Text {
  claim result == next.word.first_chars(1)
    or result == next.word.first_chars(1).lower_ascii()
    or result == unicode.upper(next.word.first_chars(1))

  NextWord { opening, word, after } = next

  // A taught text's dot may end a sentence or not, so it neither gives a capital nor takes one.
  if new_before.ending is :taught_dot { return word.first_chars(1) }

  becomes_speech = not opening.is_empty()
    and capitals.opens_speech(new_before.text + opening)
    and not capitals.opens_speech(text[..position + opening.size])
  if becomes_speech { return capitals.capital_of(word) }

  was_due = capitals.is_capital_due(text[..position], word, after.first_chars(1), shared_periods)
    or sentences.shown_period_before(text, position) is not none
  match (was_due, new_before.is_capital_due(word, after.first_chars(1))) {
    (false, true) => capitals.capital_of(word)
    (true, false) if opening.is_empty() and capitals.is_common(word, after) =>
      word.first_chars(1).lower_ascii()
    else => word.first_chars(1)
  }
}
