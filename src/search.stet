// Finds a spoken phrase in a text, by its spelling or its sound.
import unicode
import ./characters { ends_with_word }
import ./quotes
import ./sound
import ./splice { Span }
import ./tokens

// How a token is compared.
type Term { spelling: Text, key: Text, is_word: Bool }

// `terms` has one entry for each different token, since working out a sound is slow.
pub type Index { terms: List<Term>, entries: List<Entry> }
type Entry { span: Span, term: Size }

// The words that he named a place by, and their text if they're a phrase in his book.
pub data Name { words: Text, taught: Text? = none }

// With `is_guess`, nothing sounded the same as the phrase, and these are only close to it.
pub data Matches { spans: List<Span>, is_guess: Bool }

// Two places are written in the same way if this is the same for both.
pub fn way_of(written: Str) -> Text {
  unicode.fold_full(written.trim_suffix(".")).replace("’", "'")
}

// Returns the first place where `text` has `words` with an 's, written in the same way.
pub fn find_possessive(text: Str, words: Str) -> Span? {
  if not ends_with_word(words.trim_suffix(".")) { return none }
  wanted = way_of(words) + "'s"
  runs_as_long_as(
    wanted,
    tokens.split(text),
    token => token.span,
    is_match: span => {
      text[span.end - 1] is 's' | 'S' and way_of(span.text_in(text)) == wanted
    },
    limit: 1,
  ).first()
}

// Finds the runs of `all` that have as many tokens as `wanted` does, and that `is_match` accepts.
// It stops once it has `limit` of them.
fn runs_as_long_as<T>(
  wanted: Str,
  all: [T],
  span_of: fn(T) -> Span,
  is_match: fn(Span) -> Bool,
  limit: Size? = none,
) -> List<Span> {
  size = tokens.split(wanted).size
  var spans = List<Span>()
  for at, first in all {
    last = all.get(at + size - 1) else break
    span = Span { start: span_of(first).start, end: span_of(last).end }
    if not is_match(span) { continue }
    spans.push(span)
    if spans.size == limit { break }
  }

  spans
}

// Says whether the tokens of `text` in `span` sound, one by one, like those of `phrase`.
pub spec fn is_heard_at(text: Str, phrase: Str, span: Span) -> Bool {
  written = tokens.split(text)
  said = tokens.split(phrase)
  said.size > 0 and any first in 0..written.size - said.size + 1 {
    span.start == written[first].span.start
      and span.end == written[first + said.size - 1].span.end
      and every i in 0..said.size {
        sounds_like(
          term_of(quotes.curled(text, written[first + i].span)),
          term_of(said[i].span.text_in(phrase)),
        )
      }
  }
}

pub spec fn Index.is_of(self, text: Str) -> Bool {
  written = tokens.split(text)
  @entries.size == written.size and every i, entry in @entries {
    entry.span == written[i].span
      and @terms.get(entry.term) == term_of(quotes.curled(text, entry.span))
  }
}

pub fn Index.new(text: Str) -> Index {
  claim result.is_of(text)

  var index = Index { terms: [], entries: [] }, known = Map<Text, Size>()
  all = tokens.split(text)
  for at, token in all {
    invariant every written, term in known { index.terms.get(term) == term_of(written) }
    invariant index.entries.size == at and every i, entry in index.entries {
      entry.span == all[i].span
        and index.terms.get(entry.term) == term_of(quotes.curled(text, entry.span))
    }

    written = quotes.curled(text, token.span)
    term = copy known.get_or_insert(written, index.terms.size)
    if term == index.terms.size { index.terms.push(term_of(written)) }
    index.entries.push(Entry { span: token.span, term })
  }

  index
}

// `written` is the text of one token.
fn term_of(written: Str) -> Term {
  var rest = written
  kind = tokens.kind_starting_with(rest.next_char() else panic("a token is empty"))
    else panic("a token starts with a space")
  spelling: Text = match kind {
    :word => sound.spelling(written)
    :mark => written
    :line_break => written.first_bytes(2)
  }

  Term { spelling, key: sound.key(spelling), is_word: kind is :word }
}

// `text` is what was indexed. A place that has the taught text is a sure match.
pub fn Index.find_name(self, text: Str, name: Name, may_guess: Bool) -> Matches {
  exact = name.taught.map(taught => @find_exact(text, taught)) else []
  if exact.is_empty() { return @find(name.words, may_guess) }
  Matches { spans: merged(@find(name.words, may_guess: false).spans, exact), is_guess: false }
}

// Finds each run of whole tokens that is `wanted`, but for its capitals.
fn Index.find_exact(self, text: Str, wanted: Str) -> List<Span> {
  runs_as_long_as(wanted, @entries, entry => entry.span, is_match: span => {
    unicode.equals_no_case(span.text_in(text), wanted)
  })
}

// Returns the matches in the order of the text.
pub fn Index.find(self, phrase: Str, may_guess: Bool) -> Matches {
  // Nothing that sounds the same is missed.
  claim every text: Text {
    every span: Span {
      if @is_of(text) and is_heard_at(text, phrase, span) {
        result.spans.has(span) and not result.is_guess
      }
    }
  }

  wanted = tokens.split(phrase).map(token => term_of(token.span.text_in(phrase)))
  letters = wanted.map(term => term.spelling[..]).join("")
  spelled = @find_runs(letters.size, (term, done) => prefix_size(letters[done..], term.spelling))
  sure = merged(
    @find_words(wanted, sounds_like),
    spelled.filter(span => @keeps_words_whole(span, wanted)),
  )
  if not sure.is_empty() or not may_guess { return Matches { spans: sure, is_guess: false } }

  sounds = wanted.map(term => term.key[..]).join("")
  close = merged(
    @find_words(wanted, is_similar) + spelled,
    @find_runs(sounds.size, (term, done) => prefix_size(sounds[done..], term.key)),
  )
  Matches { spans: close, is_guess: true }
}

// A straight quote that the recognizer has typed could be either kind.
fn sounds_like(written: Term, said: Term) -> Bool {
  written.key == said.key or (said.key == "\"" and written.key[..] is "“" | "”")
}

fn is_similar(a: Term, b: Term) -> Bool {
  sounds_like(a, b)
    or (a.is_word
      and b.is_word
      and (sound.is_near(a.key, b.key) or sound.is_near(a.spelling, b.spelling)))
}

// Matching by prefixes finds a phrase that was divided differently, as in "any way" and "anyway".
fn prefix_size(text: Str, prefix: Str) -> Size {
  if text.starts_with(prefix) { prefix.size } else { 0 }
}

// `span` spells `wanted`. Says whether it breaks those words only as "any way" and "e-mail" do, and
// not as "any. Way" does, or as "1/2" and "1 2" break a number.
fn Index.keeps_words_whole(self, span: Span, wanted: [Term]) -> Bool {
  start = @entries.partition_point(entry => entry.span.start < span.start)
  end = @entries.partition_point(entry => entry.span.start < span.end)
  letters = wanted.map(term => term.spelling[..]).join("")
  var done = 0, word_end = 0, words_begun = 0
  for entry in @entries[start..end] {
    while word_end < done {
      word_end += wanted[words_begun].spelling.size
      words_begun += 1
    }

    term = @terms[entry.term]
    matched = prefix_size(letters[done..], term.spelling)
    if done < word_end {
      if matched == 0 and term.spelling[..] is not "-" | "\n" { return false }
      if letters[done - 1].is_digit() and letters[done].is_digit() { return false }
    }

    done += matched
  }

  true
}

fn Index.find_words(self, wanted: [Term], is_match: fn(Term, Term) -> Bool) -> List<Span> {
  @find_runs(wanted.size, (term, done) => if is_match(term, wanted[done]) { 1 } else { 0 })
}

// Finds each run of tokens that makes up a phrase of `size` units. `advance` says how many more a
// token matches after the first `done`. Nobody says every comma, so marks inside a run are skipped.
fn Index.find_runs(self, size: Size, advance: fn(Term, Size) -> Size) -> List<Span> {
  claim every start in 0..@entries.size {
    if @matches_each(start, size, advance) { @is_among(start, size, result) }
  }

  var runs = List<Span>()
  for position, first in @entries {
    var done = 0
    for offset, entry in @entries[position..] {
      invariant every start in 0..position {
        if @matches_each(start, size, advance) { @is_among(start, size, runs) }
      }

      invariant if @matches_each(position, size, advance) {
        done == offset and offset <= size and (done < size or @is_among(position, size, runs))
      }

      if done == size { break }
      term = @terms[entry.term]
      matched = advance(term, done)
      if matched == 0 and (done == 0 or term.is_word) { break }
      done += matched
      if done == size {
        runs.push(Span { start: first.span.start, end: entry.span.end })
      }
    }
  }

  runs
}

// Each of the `size` tokens from `start` on matches one unit.
spec fn Index.matches_each(self, start: Int, size: Int, advance: fn(Term, Size) -> Size) -> Bool {
  0 <= start < start + size <= @entries.size and every i in 0..size {
    @terms.get(@entries[start + i].term) is some(term) and advance(term, i) == 1
  }
}

spec fn Index.is_among(self, start: Int, size: Int, spans: [Span]) -> Bool {
  0 <= start < start + size <= @entries.size and any span in spans {
    span.start == @entries[start].span.start and span.end == @entries[start + size - 1].span.end
  }
}

fn merged(a: List<Span>, b: List<Span>) -> List<Span> {
  claim every span in a + b { result.has(span) }

  var spans = (a + b).sorted_by(span => (span.start, span.end))
  spans.dedup()
  spans
}
