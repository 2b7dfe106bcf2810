// A sweep against a slow model, which makes one single change after another on the whole letter.
import ./dictation
import ./own_dots { ends_with_own_dot }
import ./splice { Side }
import ./tokens

// All that the rules for spaces, capitals and periods look at. Two of the letters have a capital of
// another size.
const fragments: List<Text> = [
  "cat", "Tom", "we", "The", "they're", "So-", "A", "I", "I.R.S.", "p.m.", "etc", "xx.a.b.c.", "Dr",
  "Mrs.", "Dear", "and", "ı", "ŉo", "iPad", "mac'n'Cheese", "5", ".", ".", "...", ",", ":", "?",
  "…", "-", "$", "'", "\"", "“", "”", "(", ")", "\n", "\n\n",
]

const gaps: List<Text> = [" ", "", " ", "", "  \t  ", ". "]

const sayings: List<Text> = [
  "dog", "the nurse", "Ann", "i", "a", "e.g.", "U.S.", "dr", "dear", "dog period", "dog comma",
  "dog new line", "period", "comma", "hyphen", "open quote", "close paren", "new paragraph",
  "apostrophe s", "period etc", "ı", "dog question mark",
]

// Generated numbers lean toward small ones, and the multiplier spreads those over the list.
fn one_of(texts: [Text], number: u8) -> Str { texts[Int(number) * 11 % texts.size] }

data Outcome { text: Text, shared_periods: List<Size>, cursor: Cursor, count: Size, written: Span }

// Finds `words` again, as they are or with the first letter in the other case.
fn ending_at(text: Str, end: Size, words: Str) -> Span {
  (marks, word) = unicode.split_prefix_where(words, char => not is_word_char(char))
  first = marks + word.first_chars(1)
  rest = words[first.size..]
  spellings: List<Text> = [words, unicode.upper(first) + rest, unicode.lower(first) + rest]
  found = spellings.first_where(one => text[..end].ends_with(one)) else panic("a place has gone")
  Span { start: end - found.size, end }
}

fn one_by_one(
  text: Str,
  places: [Span],
  pieces: [Piece],
  periods: [Size],
  cursor: Cursor,
) -> Outcome {
  var now = Outcome { text, shared_periods: periods, cursor, count: 0, written: Span.at(0) }
  var free_from = 0, rewritten_end = 0
  for named in places {
    new = affixes.replacement(text, named, pieces)
    place = new.span
    if place.start < free_from or place.end < rewritten_end { continue }
    end = now.text.size - (text.size - place.end)
    found = ending_at(now.text, end, place.text_in(text))
    free_from = place.end + own_dots.with_own_dot(now.text, found, now.shared_periods).end - end
    context = Context { letter: now.text, shared_periods: now.shared_periods }
    writing = prose.write(context, found, new.pieces, :replacement)
    if writing.replaced_period is some(period) { free_from = place.end + period - end }
    rewritten_end = place.end + writing.splice.span.end - end
    now = Outcome {
      text: writing.splice.applied_to(now.text),
      shared_periods: writing.shared_periods,
      cursor: writing.moved(now.cursor, found),
      count: now.count + 1,
      written: writing.written,
    }
  }

  now
}

fn check(text: Str, places: [Span], saying: Str, periods: [Size], cursor: Cursor) {
  pieces = dictation.punctuate(saying.words().map(word => "{word}"))
  swept = write_each(text, places, pieces, periods, cursor)
  outcome = Outcome {
    text: swept.text,
    shared_periods: swept.shared_periods,
    cursor: swept.cursor,
    count: swept.count,
    written: swept.written,
  }

  expect (text, places, saying, outcome)
    == (text, places, saying, one_by_one(text, places, pieces, periods, cursor))
}

// Each of `widths` is for one token, and says how many tokens a place that starts there has.
fn places_in(text: Str, widths: [Width]) -> List<Span> {
  all = tokens.split(text)
  var places = List<Span>()
  for at, first in all {
    width = widths[at % widths.size]
    if width > 0 and all.get(at + width - 1) is some(last) {
      places.push(Span { start: first.span.start, end: last.span.end })
    }
  }

  places
}

type Width = Int where 0 <= it <= 2
type Widths = List<Width> where 1 <= it.size <= 6
type Parts = List<(u8, u8)> where it.size <= 12

test "a sweep gives each place what a single change would" (
  parts: Parts,
  widths: Widths,
  are_periods_known: Bool,
  cursor_at: u8,
  period_side: Side?,
) {
  set_time_limit(120s)
  text = parts.map(((fragment, gap)) => one_of(fragments, fragment) + one_of(gaps, gap)).join("")
  ends = tokens.split(text).map(token => token.span.end)
  periods = ends.filter(end => are_periods_known and ends_with_own_dot(text[..end]))
  stops = [0] + ends + tokens.split(text).map(token => token.span.start)
  cursor = Cursor { position: stops[Int(cursor_at) % stops.size], period_side }
  for saying in sayings {
    check(text, places_in(text, widths), saying, periods, cursor)
  }
}

test "a place sees all that matters of what's beside it" {
  set_time_limit(120s)
  for beside in fragments {
    for text in ["so on {beside} cat", "so\n{beside} ( “ Cat", "Dr. ) \n {beside} and so on"] {
      for saying in sayings {
        for token in tokens.split(text) {
          check(text, [token.span], saying, [], Cursor { position: text.size })
        }
      }
    }
  }
}

test "a place whose first letter has just changed its size is still changed whole" {
  for (text, expected) in [("ı ı ı", "dog. Dog. Dog."), ("ŉo ŉo", "dog. Dog.")] {
    places = tokens.split(text).map(token => token.span)
    expect write_each(text, places, dictation.punctuate(["dog", "period"]), [], Cursor {
      position: 0,
    }).text == expected
  }
}
