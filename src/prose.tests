import unicode
import ./affixes
import ./characters { blanks, ends_with_word, starts_with_word }
import ./own_dots { ends_with_own_dot }
import ./piece { pieces_of }
import ./punctuation { starts_with_period }
import ./quotes
import ./speaking { dictated }
import ./titles

test "sentences are spaced and capitalized" {
  expect dictated("«»", "hello comma how are you question mark i'm well period")
    == "Hello, how are you? I'm well."
  expect dictated("It rained.«»", "on monday i may go") == "It rained. On Monday I may go"
  expect dictated("It«»", "rained") == "It rained"
  expect dictated("It rained«»", "period") == "It rained."
  expect dictated("«»", "émile has an iPad period iPads break") == "Émile has an iPad. iPads break"
}

test "a letter has a greeting, paragraphs and a signature" {
  expect dictated("«»", "dear ann comma new paragraph hi period new line tom")
    == "Dear Ann,\n\nHi.\nTom"
  expect dictated("«»", "ask dr lee or my dear friend") == "Ask Dr Lee or my dear friend"
}

test "a replacement takes the case and the spacing of the word that was there" {
  expect dictated("Ask «John» now", "joan") == "Ask Joan now"
  expect dictated("Then «I» left", "we") == "Then we left"
  expect dictated("Then «we» left", "i") == "Then I left"
  expect dictated("wrapped\n«line» here", "text") == "wrapped\ntext here"
  expect dictated("Go.  «Now» - then", "soon") == "Go.  Soon - then"
  expect dictated("tom+«home»=1", "work") == "tom+work=1"
}

test "a deletion closes its gap" {
  expect dictated("a «very» big dog", "") == "a big dog"
  expect dictated("«Then» we left.", "") == "We left."
  expect dictated("We left «then».", "") == "We left."
  expect dictated("well«-»known", "") == "well known"
  expect dictated("well-«»known", "") == "well-known"
  expect dictated("«Etc».-like", "") == "Like"
  expect dictated("One.«\n\n»Two.", "") == "One. Two."
  expect dictated("\t«So» we left", "") == "\tWe left"
}

fn letters(text: Str) -> Text {
  unicode.fold_full(unicode.upper(text.words().list().join("")))
}

const marks = ascii_set(",;:.?!")
const marks_and_blanks = ascii_set(",;:.?! \t")

// Joins the parts without their spaces and case. A period is left out just where `edited` has an
// abbreviation to share its dot.
fn letters_of(parts: [Text], edited: Str) -> Text {
  var joined_so_far = ""
  for index, part in parts {
    follows_dot =
      index > 0 and (parts[0].trim_end_chars(blanks) + parts[1..index].join("")).ends_with(".")
    is_shared = part == "."
      and follows_dot
      and List.filled_by(edited.size + 1, end => end).any(end => {
        edited.slice(0, end) is some(start)
          and ends_with_own_dot(start)
          and letters(start) == joined_so_far
      })

    if not is_shared { joined_so_far.add(letters(part)) }
  }

  joined_so_far
}

// Returns `text` whole, and with a period at its start as a part of its own.
fn divisions(text: Str) -> List<List<Text>> {
  rest = text.trim_start_chars(blanks).strip_prefix(".") else return [[text]]
  [[text], [".", rest]]
}

// Returns what a deletion may leave of the texts on its two sides. A mark goes only if it would
// meet another, start a line, or follow an opening quote or bracket.
fn remains(before: Str, after: Str) -> List<(Text, Text)> {
  var found: List<(Text, Text)> = [(before, after)]
  (left, right) = (before.trim_end_chars(blanks), after.trim_start_chars(blanks))
  second = right[..right.size - right.trim_start_chars(marks_and_blanks).size]
  has_first = left.bytes.last() is some(byte) and marks.has(byte)
  is_first = left.is_empty() or left.ends_with("\n") or quotes.ends_with_opening(left)
  if second.is_empty() or not (has_first or is_first) { return found }

  // A run of marks is divided only at a space.
  for end in 1..=second.size {
    if end == second.size or blanks.has(second[end]) { found.push((before, right[end..])) }
  }

  // The first gives way only to the end of a sentence, and leaves a word's own dot.
  if not has_first or not second.bytes.any(byte => byte is '.' | '?' | '!') { return found }
  word = left.trim_end_chars(marks_and_blanks)
  dotted = left[..word.size + 1]
  has_own_dot = ends_with_own_dot(dotted)
  kept = if has_own_dot { dotted } else { word }
  if kept == left or (left.bytes.last() is some('?' | '!')) { return found }
  found + remains(kept, after)
}

fn is_hyphen_between(left: Str, right: Str) -> Bool {
  right.strip_prefix("-") is some(rest)
    and (starts_with_word(rest) or affixes.is_prefix_at(rest, 0))
    and (ends_with_word(left) or ends_with_own_dot(left) or affixes.is_suffix_at(left, left.size))
}

// A deletion takes a hyphen that joined it to another word, unless that's the only one left of two.
fn without_hyphen(before: Str, deleted: Str, after: Str) -> (Text, Text) {
  if deleted.is_empty() { return (before, after) }
  if is_hyphen_between(before + deleted, after) and not is_hyphen_between(before, deleted + after) {
    return (before, after[1..])
  }

  left = before.strip_suffix("-") else return (before, after)
  ends_with_one =
    deleted.strip_suffix("-") is some(most) and is_hyphen_between(before + most, "-" + after)
  is_taken = is_hyphen_between(left, "-" + deleted + after) and not ends_with_one
  (if is_taken { left } else { before }, after)
}

// Gives each title among `pieces` its dot, if one of those that it replaces had one. The dot
// in "Dr.com" is inside a word.
fn titled(pieces: [Text], replaced: Str) -> List<Text> {
  had_dot = List.filled_by(replaced.size + 1, end => end).any(end => {
    replaced.slice(0, end) is some(start)
      and titles.ends_with_title(start)
      and not starts_with_word(replaced[end..])
  })

  List.filled_by(pieces.size, at => {
    is_bare = titles.is_title(pieces[at]) and not pieces[at].ends_with(".")
    if had_dot and is_bare and pieces.get(at + 1) is not some(".") {
      pieces[at] + "."
    } else {
      pieces[at]
    }
  })
}

// A period adds no dot after another, unless that's a period among the pieces too.
fn without_second_dots(before: Str, pieces: [Text]) -> List<Text> {
  var kept = List<Text>()
  for at, piece in pieces {
    follows_dot = (before.trim_end_chars(blanks) + kept.join("")).ends_with(".")
    if piece != "." or not follows_dot or pieces.get(at - 1) is some(".") { kept.push(piece) }
  }

  kept
}

fn without_lone_period(before: Str, after: Str) -> Text {
  rest = after.trim_start_chars(blanks)
  if not starts_with_period(rest) or before.trim_end_chars(blanks).ends_with(".") { return after }
  if starts_with_period(rest[1..].trim_start_chars(blanks)) { after } else { rest[1..] }
}

// Returns each list of parts that the edit may leave. Periods come and go only with an abbreviation
// or a title that's named, or where they'd double a mark.
fn outcomes(before: Str, replaced: Str, after: Str, pieces: [Text]) -> List<List<Text>> {
  var endings: List<(Text, Text)> = [("", after)]
  if not replaced.is_empty() and ends_with_own_dot(before + replaced) { endings.push((".", after)) }

  if after.strip_prefix(".") is some(rest) and ends_with_own_dot(before + replaced + ".") {
    if not replaced.is_empty() { endings.extend([("", rest), (".", rest)]) }
  }

  breaks = (pieces.find_last_where(piece => not piece.ends_with("\n")) else -1) + 1
  var found = List<List<Text>>()
  for (period, rest) in endings {
    if pieces.is_empty() {
      (kept_before, kept_after) =
        without_hyphen(before, replaced + after[..after.size - rest.size], period + rest)
      for (left, right) in remains(kept_before, kept_after) {
        for parts in divisions(right) { found.push([left] + parts) }
      }
    } else {
      dotted = titled(pieces, replaced + after[..after.size - rest.size])
      written = without_second_dots(before, dotted[..breaks]) + [period] + dotted[breaks..]
      is_stopped = breaks > 0 and dotted[breaks - 1].bytes.last() is some('.' | '?' | '!')
      earlier = before + replaced + after[..after.size - rest.size]
      kept: Text = if is_stopped { without_lone_period(earlier, rest) } else { rest }
      for parts in divisions(kept) { found.push([before] + written + parts) }
    }
  }

  found
}

fn check_surroundings(before: Str, replaced: Str, after: Str, pieces: [Text]) {
  text = before + replaced + after
  span = Span { start: before.size, end: before.size + replaced.size }
  writing = write(Context { letter: text }, span, pieces_of(pieces), :replacement)
  edited = writing.splice.applied_to(text)
  expect outcomes(before, replaced, after, pieces)
    .map(parts => letters_of(parts, edited))
    .has(letters(edited))
  expect letters(writing.written.text_in(edited)).replace(".", "")
    == letters(pieces.join("")).replace(".", "")

  // Spaces and case stay as they are, beyond the marks beside it and the next word.
  dot = if not replaced.is_empty()
      and after.starts_with(".-")
      and ends_with_own_dot(before + replaced + ".") {
    "."
  } else {
    ""
  }

  (kept_before, kept_after) = if pieces.is_empty() {
    without_hyphen(before, replaced + dot, after[dot.size..])
  } else {
    (before, after)
  }

  left = kept_before.trim_end_chars(marks_and_blanks)
  expect edited.starts_with(if pieces.is_empty() { left } else { before.trim_end() })
  (_, from_next_word) = unicode.split_prefix_where(kept_after, char => {
    char.is_space() or char is ',' | ';' | ':' | '.' | '?' | '!'
  })

  (opening, word) = unicode.split_prefix_where(from_next_word, char => {
    char is '(' | '[' | '“' | '‘' | '"' | '\'' | ' ' | '\t'
  })

  initial = word.first_chars(1)
  rest = word[initial.size..]
  expect if opening.is_empty() {
    edited.ends_with(rest)
  } else {
    edited.ends_with(from_next_word) or edited.ends_with(opening + unicode.upper(initial) + rest)
  }

  // Only a deletion that starts a paragraph can take line breaks that weren't named.
  (earlier, gap_before) = unicode.split_suffix_where(left, char => char.is_space())
  if not pieces.is_empty() or not (earlier.is_empty() or gap_before.count("\n") >= 2) {
    expect edited.count("\n") == (before + pieces.join("") + after).count("\n")
  }
}

test "nothing but spaces, capitals and the marks beside it changes around what's written" (
  before: Text,
  replaced: Text,
  after: Text,
  pieces: List<Text>,
) {
  set_time_limit(120s)
  check_surroundings(before, replaced, after, pieces)
}

const bits: List<Text> = [
  " tea", " Then", " I", " p.m.", " etc", " Dr.", " 5", "é", ".", ".", ",", "?", ";", " ", "\n",
  "\n\n", " “", "”", " mr", "-", "-up", "—",
]

type Bits = List<u8> where it.size <= 4

fn drawn(numbers: Bits) -> List<Text> { numbers.map(number => bits[Int(number) * 7 % bits.size]) }

test "the same holds where marks and abbreviations are thick" (
  before: Bits,
  replaced: Bits,
  after: Bits,
  pieces: Bits,
) {
  for said in [
    [],
    drawn(pieces).map(bit => "{bit.trim_chars(" ")}").filter(bit => not bit.is_empty()),
  ] {
    check_surroundings(
      drawn(before).join(""),
      drawn(replaced).join(""),
      drawn(after).join(""),
      said,
    )
  }
}
