// Finds a word, a sentence or a paragraph by where it is from the cursor.
import ./affixes
import ./sentences
import ./splice { Span }
import ./tokens { Token }

pub type Unit = word | sentence | paragraph
pub type Relation = previous | this | next

pub fn find(
  text: Str,
  shared_periods: [Size],
  selection: Span,
  relation: Relation,
  unit: Unit,
) -> Span? {
  spans = split(text, unit, shared_periods)
  match relation {
    :previous => spans.last_where(span => span.end <= selection.start)
    :this => spans.last_where(span => affixes.start_of(text, span.start) <= selection.start)
    :next => spans.first_where(span => span.start >= selection.end)
  }
}

pub fn split(text: Str, unit: Unit, shared_periods: [Size] = []) -> List<Span> {
  var spans = List<Span>()
  for token in tokens.split(text).filter(token => belongs_in(token, unit)) {
    if spans.last() is some(open) and continues(text, open, token, unit, shared_periods) {
      spans[spans.size - 1] = Span { start: open.start, end: token.span.end }
    } else {
      spans.push(token.span)
    }
  }

  spans
}

fn belongs_in(token: Token, unit: Unit) -> Bool {
  token.kind is :word or (token.kind is :mark and unit is not :word)
}

// Says whether `token` is part of the same unit as `open`, which comes just before it.
fn continues(text: Str, open: Span, token: Token, unit: Unit, shared_periods: [Size]) -> Bool {
  gap = text[open.end..token.span.start]
  match unit {
    :word => false
    :sentence =>
      gap.is_empty() or not (gap.has('\n') or sentences.is_complete(text, open, shared_periods))
    :paragraph => not divides_paragraphs(gap)
  }
}

pub fn divides_paragraphs(gap: Str) -> Bool { gap.count("\n") >= 2 }

test "sentences end at their marks, but not after a title" {
  text = "Dear Dr. Lee,\n\nHe said, “Go.” Why?\nTom"
  expect split(text, :sentence).map(span => span.text_in(text)).join("|")
    == "Dear Dr. Lee,|He said, “Go.”|Why?|Tom"
  expect split(text, :paragraph).size == 2 and split(text, :word).size == 8
}
