// What a command could do at one place in the letter.
import ./capitals { Case }
import ./piece { Piece }
import ./search { Name }
import ./splice { Side, Span }

pub type Action =
  | select
  | go(Side)
  // With no pieces, this deletes.
  | replace(pieces: List<Piece>)
  | insert(side: Side, pieces: List<Piece>)
  | recase(Case)

pub data Choice {
  span: Span,
  action: Action,
  // The words that were found are only close to the ones that were spoken.
  is_guess: Bool = false,
  // If `span` ends with a shared period, he means the period too, and not just the abbreviation.
  names_period: Bool = false,
  part: Part = :whole,
}

// A range is settled one end at a time, so that he picks among n starts and then m ends, and not
// among n times m pairs.
pub type Part =
  | whole
  // `span` is only where a range starts, and several matches of `last` could end it.
  | start(last: Name)
  // `span` is a range whose start is settled, and this is the match that ends it.
  | end(Span)
  // The action is a replacement at each of these places, and `span` is the first.
  | all(places: List<Span>)

// Returns the words that carry the number.
pub fn Choice.place(self) -> Span {
  if @part is :end(place) { place } else { @span }
}

// A guess may move the selection, but it isn't trusted to alter the letter by itself.
pub fn Choice.needs_consent(self) -> Bool { @is_guess and @action is not :select | :go(_) }

// How many choices are listed at a time. Any of them can be picked, listed or not.
pub const page_size = 5

pub fn label(index: Size) -> Text { "[{index + 1}]" }

// Returns what's drawn before each position that has a choice.
pub fn labels(offered: [Choice]) -> Map<Size, Text> {
  // A position shows the numbers of the choices that start there, and no others.
  claim every at: Size { (result.get(at) else "") == numbers_at(offered, at) }

  var found = Map<Size, Text>()
  for index, choice in offered {
    invariant every at: Size { (found.get(at) else "") == numbers_at(offered[..index], at) }

    found.get_or_insert(choice.place().start, "").add(label(index))
  }

  found
}

// The choices are numbered from 1. The end of a range has its number there, and not at the start.
spec fn numbers_at(offered: [Choice], at: Int) -> [u8] {
  last = offered.last() else return []
  earlier = numbers_at(offered[..offered.size - 1], at)
  start = if last.part is :end(place) { place.start } else { last.span.start }
  if start == at { earlier + "[" + signed_decimal(offered.size) + "]" } else { earlier }
}
