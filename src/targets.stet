// Finds everything that a command could mean in a letter.
import unicode
import ./affixes
import ./choices { Action, Choice }
import ./letter { Letter }
import ./passage
import ./search { Index, Matches, Name }
import ./sentences
import ./splice { Span }
import ./units { Relation, Unit }

pub type Target =
  | phrase(Name)
  // Every place that the name finds, as one choice for each way that they're written.
  | all(Name)
  | range(first: Name, last: Name)
  | unit(Relation, Unit)
  // The selection, or else what was last written or corrected.
  | that
  | everything

// One way to understand a command. "Change go to bed to sleep" has two.
pub data Reading { target: Target, action: Action, names_period: Bool = false }

spec fn is_named_at(text: Str, reading: Reading, span: Span) -> Bool {
  reading.target is :phrase(name) | :all(name)
    and search.is_heard_at(text, name.words, span)
    and not (reading.action is :replace(pieces)
      and unicode.equals_no_case(span.text_in(text), passage.joined(pieces)))
}

spec fn could_mean(text: Str, reading: Reading, span: Span) -> Bool {
  reading.target is :phrase(_) and is_named_at(text, reading, span)
}

spec fn means_among_all(text: Str, reading: Reading, span: Span) -> Bool {
  reading.target is :all(_) and is_named_at(text, reading, span)
}

pub spec fn has_rivals(text: Str, readings: [Reading]) -> Bool {
  any a in readings {
    any b in readings {
      any here: Span {
        any there: Span {
          here != there and could_mean(text, a, here) and could_mean(text, b, there)
        }
      }
    }
  }
}

spec fn offers(offered: [Choice], span: Span, action: Action) -> Bool {
  any choice in offered { choice.span == span and choice.action == action }
}

spec fn offers_among_all(offered: [Choice], span: Span, action: Action) -> Bool {
  any choice in offered {
    choice.part is :all(places) and places.has(span) and choice.action == action
  }
}

spec fn has_one_way(text: Str, choice: Choice) -> Bool {
  if choice.part is :all(places) {
    every place in places { way_at(text, place) == way_at(text, choice.span) }
  }
}

fn way_at(text: Str, place: Span) -> Text {
  search.way_of(affixes.with_affixes(text, place).text_in(text))
}

// Returns the choices in the order of the letter. There are guesses only if nothing is sure, and he
// hasn't said "change all".
pub fn find(current: Letter, readings: [Reading]) -> List<Choice> {
  // Every place that sounds like a phrase that he named competes, unless it's already right.
  claim every reading in readings {
    every span: Span {
      if could_mean(current.text, reading, span) { offers(result, span, reading.action) }
    }
  }

  claim if has_rivals(current.text, readings) { result.size > 1 }

  // "Change all" misses none of those places.
  claim every reading in readings {
    every span: Span {
      if means_among_all(current.text, reading, span) {
        offers_among_all(result, span, reading.action)
      }
    }
  }

  // No choice changes places that are written in different ways.
  claim every choice in result { has_one_way(current.text, choice) }

  index = Index.new(current.text)
  may_guess = not readings.any(reading => reading.target is :all(_))
    and readings.all(reading => locate(current, index, reading, may_guess: false).is_empty())
  in_order(readings.flat_map(reading => candidates(current, index, reading, may_guess)))
}

fn candidates(current: Letter, index: Index, reading: Reading, may_guess: Bool) -> List<Choice> {
  claim every span: Span {
    if index.is_of(current.text) and could_mean(current.text, reading, span) {
      offers(result, span, reading.action)
    }
  }

  claim every span: Span {
    if index.is_of(current.text) and means_among_all(current.text, reading, span) {
      offers_among_all(result, span, reading.action)
    }
  }

  claim every choice in result { has_one_way(current.text, choice) }

  found = matches_of(current, index, reading, may_guess)
  if reading.target is :all(_) { by_way(current.text, found, reading.action) } else { found }
}

fn matches_of(current: Letter, index: Index, reading: Reading, may_guess: Bool) -> List<Choice> {
  claim every span: Span {
    if index.is_of(current.text) and is_named_at(current.text, reading, span) {
      offers(result, span, reading.action)
    }
  }

  locate(current, index, reading, may_guess).filter(choice => {
    not is_already_correct(choice.span.text_in(current.text), reading)
  })
}

// Makes one choice for each way that the places are written. Of places that start together, the
// longest comes first, and so is the one that's changed.
fn by_way(text: Str, found: [Choice], action: Action) -> List<Choice> {
  claim every choice in found { offers_among_all(result, choice.span, action) }
  claim every choice in result { has_one_way(text, choice) }

  places = found.map(choice => choice.span).sorted_by(span => (span.start, -span.end))
  ways = places.group_by(place => way_at(text, place)).values()
  ways.map(alike => Choice { span: alike[0], action, part: :all(alike) })
}

// Two readings may come to the same thing, as those of "select walk through town" do.
fn in_order(found: [Choice]) -> List<Choice> {
  claim every choice in found { offers(result, choice.span, choice.action) }
  claim every choice in found {
    if choice.part is :all(_) { result.has(choice) }
  }

  var distinct = found.sorted_by(choice => (choice.span.start, choice.span.end))
  distinct.dedup_by(choice => if choice.part is :end(_) {
    Choice { ..choice, part: :whole }
  } else {
    choice
  })

  distinct.sorted_by(choice => choice.place().start)
}

// Returns the ways to end the range that begins at `start`.
pub fn find_ends(text: Str, start: Choice, last: Name) -> List<Choice> {
  // The second pick settles the end, and keeps the start and the action that he chose.
  claim every choice in result {
    choice.span.start == start.span.start
      and choice.action == start.action
      and choice.part is :end(place)
      and choice.span.end == place.end
  }

  ranges_from(start, Index.new(text).find_name(text, last, may_guess: true))
}

fn locate(current: Letter, index: Index, reading: Reading, may_guess: Bool) -> List<Choice> {
  claim every span: Span {
    if index.is_of(current.text)
        and reading.target is :phrase(name) | :all(name)
        and search.is_heard_at(current.text, name.words, span) {
      offers(result, span, reading.action)
    }
  }

  selection = current.overlay.selection()
  match reading.target {
    :phrase(name) | :all(name) =>
      choices_at(index.find_name(current.text, name, may_guess), reading)
    :range(first, last) => {
      starts = choices_at(index.find_name(current.text, first, may_guess), reading)
      ranges(starts, index.find_name(current.text, last, may_guess), last)
    }
    :unit(relation, unit) => {
      found = units.find(current.text, current.shared_periods, selection, relation, unit)
      choice_at(current, found, reading.action)
    }
    :that => choice_at(current, current.overlay.that(), reading.action)
    :everything => choice_at(current, Span { start: 0, end: current.text.size }, reading.action)
  }
}

// A whole sentence that's named by its place includes its period.
fn choice_at(current: Letter, found: Span?, action: Action) -> List<Choice> {
  span = found else return []
  if span.is_empty() { return [] }
  names_period = span.text_in(current.text).ends_with(".")
    and sentences.starts_at(current.text, span.start, current.shared_periods)
  [Choice { span, action, names_period }]
}

fn choices_at(matches: Matches, reading: Reading) -> List<Choice> {
  matches.spans.map(span => Choice {
    span,
    action: reading.action,
    is_guess: matches.is_guess,
    names_period: reading.names_period,
  })
}

fn ranges(starts: [Choice], ends: Matches, last: Name) -> List<Choice> {
  usable = starts.filter(start => not ends_after(start, ends).is_empty())
  if usable is [only] { return ranges_from(only, ends) }
  usable.map(start => {
    if ends_after(start, ends).size > 1 { return Choice { ..start, part: :start(last) } }
    Choice { ..ranges_from(start, ends)[0], part: :whole }
  })
}

fn ranges_from(start: Choice, ends: Matches) -> List<Choice> {
  ends_after(start, ends).map(end => Choice {
    span: Span { start: start.span.start, end: end.end },
    action: start.action,
    is_guess: start.is_guess or ends.is_guess,
    names_period: start.names_period,
    part: :end(end),
  })
}

fn ends_after(start: Choice, ends: Matches) -> [Span] {
  ends.spans[ends.spans.partition_point(end => end.start < start.span.end)..]
}

// "Change their to there" can't mean a word that's already "there". But if the recognizer spelled
// both halves alike, nothing says which spelling is the wrong one, so every match competes.
fn is_already_correct(found: Str, reading: Reading) -> Bool {
  reading.target is :phrase(name) | :all(name)
    and reading.action is :replace(pieces)
    and unicode.equals_no_case(found, passage.joined(pieces))
    and not unicode.equals_no_case(found, name.words)
    and name.taught != passage.joined(pieces)
}
