// Finds a spoken phrase in a text, by its spelling or its sound.
import ./sound
import ./splice { Span }
import ./tokens { Token }

// How a token is compared.
type Term { spelling: Text, key: Text, is_word: Bool }

// `terms` has one entry for each different token, since working out a sound is slow.
pub type Index { terms: List<Term>, entries: List<Entry> }
type Entry { span: Span, term: Size }

// With `is_guess`, nothing sounded the same as the phrase, and these are only close to it.
pub data Matches { spans: List<Span>, is_guess: Bool }

pub fn Index.new(text: Str) -> Index {
  var index = Index { terms: [], entries: [] }, known = Map<Text, Size>()
  for token in tokens.split(text) {
    term = copy known.get_or_insert(token.span.text_in(text), index.terms.size)
    if term == index.terms.size { index.terms.push(term_of(token, text)) }
    index.entries.push(Entry { span: token.span, term })
  }

  index
}

fn term_of(token: Token, text: Str) -> Term {
  written = token.span.text_in(text)
  spelling: Text = match token.kind {
    :word => sound.spelling(written)
    :mark => if written is "“" | "”" { "\"" } else { written }
    :line_break => written.first_bytes(2)
  }

  Term { spelling, key: sound.key(spelling), is_word: token.kind is :word }
}

// Returns the matches in the order of the text.
pub fn Index.find(self, phrase: Str, may_guess: Bool) -> Matches {
  wanted = tokens.split(phrase).map(token => term_of(token, phrase))
  letters = wanted.map(term => term.spelling[..]).join("")
  sure = merged(
    @find_words(wanted, (a, b) => a.key == b.key),
    @find_runs(letters.size, (term, done) => prefix_size(letters[done..], term.spelling)),
  )
  if not sure.is_empty() or not may_guess { return Matches { spans: sure, is_guess: false } }

  sounds = wanted.map(term => term.key[..]).join("")
  close = merged(
    @find_words(wanted, is_similar),
    @find_runs(sounds.size, (term, done) => prefix_size(sounds[done..], term.key)),
  )
  Matches { spans: close, is_guess: true }
}

fn is_similar(a: Term, b: Term) -> Bool {
  a.key == b.key
    or (a.is_word
      and b.is_word
      and (sound.is_near(a.key, b.key) or sound.is_near(a.spelling, b.spelling)))
}

// Matching by prefixes finds a phrase that was divided differently, as in "any way" and "anyway".
fn prefix_size(text: Str, prefix: Str) -> Size {
  if text.starts_with(prefix) { prefix.size } else { 0 }
}

fn Index.find_words(self, wanted: [Term], is_match: fn(Term, Term) -> Bool) -> List<Span> {
  @find_runs(wanted.size, (term, done) => if is_match(term, wanted[done]) { 1 } else { 0 })
}

// Finds each run of tokens that makes up a phrase of `size` units. `advance` says how many more a
// token matches after the first `done`. Nobody says every comma, so marks inside a run are skipped.
fn Index.find_runs(self, size: Size, advance: fn(Term, Size) -> Size) -> List<Span> {
  var runs = List<Span>()
  for position, first in @entries {
    var done = 0
    for entry in @entries[position..] {
      if done == size { break }
      term = @terms[entry.term]
      matched = advance(term, done)
      if matched == 0 and (done == 0 or term.is_word) { break }
      done += matched
      if done == size {
        runs.push(Span { start: first.span.start, end: entry.span.end })
      }
    }
  }

  runs
}

fn merged(a: List<Span>, b: List<Span>) -> List<Span> {
  var spans = (a + b).sorted_by(span => (span.start, span.end))
  spans.dedup()
  spans
}
