// The list of what can be said. It fits a screen of 80 by 24, and is paged on a smaller one.

pub const text = """
  Anything that isn't wholly one of these commands is written down.
  Marks    comma, period, question mark, exclamation mark, colon, semicolon,
           hyphen, dash, ellipsis, apostrophe s, new line, new paragraph,
           open quote, close quote, open paren, close paren
  Words    literally WORDS, spell capital a n n (or alpha, bravo, charlie)
  Correct  change X to WORDS, replace X with WORDS, delete X,
           change all X to WORDS, replace all X with WORDS,
           insert WORDS before X, insert WORDS after X,
           capitalize X, uppercase X, lowercase X
  Select   select X, select all, unselect that
  X is     some words in the letter, from WORDS through WORDS, that,
           last word, this sentence, next paragraph (in any mix)
  Choose   two, choose two, cancel
  Review   page up, page down, go to top, go to end, go before X, go after X
  Phrases  teach that, teach that as WORDS, forget phrase WORDS, show phrases
  Undo     scratch that, redo that
  Finish   save, save and quit, quit editor, quit without saving
  """
