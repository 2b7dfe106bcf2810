// How far an edit may reach beyond what he named. This is only for claims. It's written from
// NOTES.md's rule 5, and mustn't use the code that makes edits.
import unicode
import ./splice { Span, Splice }

// Says whether the byte at `at` is part of a white space character, such as a line break.
pub spec fn is_white(text: [u8], at: Int) -> Bool {
  any start in max(at - 3, 0)..min(at + 1, text.size) {
    utf8_whole(text, start)
      and at < start + utf8_width(text[start])
      and is_white_space(utf8_point(text, start))
  }
}

// Unicode's White_Space.
pub spec fn is_white_space(code: Int) -> Bool {
  code is 9..=13 | 32 | 0x85 | 0xa0 | 0x1680 | 0x2000..=0x200a | 0x2028 | 0x2029 | 0x202f | 0x205f
    | 0x3000
}

// A hyphen that has no space beside it, and isn't half of a dash.
pub spec fn is_inner_hyphen(text: [u8], at: Int) -> Bool {
  text.get(at) == '-'
    and text.get(at - 1) is some(before)
    and text.get(at + 1) is some(after)
    and before is not ' ' | '\t' | '\n' | '-'
    and after is not ' ' | '\t' | '\n' | '-'
}

// What a deletion may take along.
pub spec fn are_marks_or_white(text: [u8], start: Int, end: Int) -> Bool {
  every at in start..end {
    text.get(at) is some(',' | ';' | ':' | '.' | '?' | '!' | ' ' | '\t')
      or is_white(text, at)
      or is_inner_hyphen(text, at)
  }
}

pub spec fn may_change_before(text: [u8], start: Int, end: Int, is_deletion: Bool) -> Bool {
  if is_deletion { return are_marks_or_white(text, start, end) }
  every at in start..end { text.get(at) is some(' ' | '\t') }
}

pub spec fn may_change_after(text: [u8], start: Int, end: Int, is_deletion: Bool) -> Bool {
  if is_deletion { return are_marks_or_white(text, start, end) }
  every at in start..end { text.get(at) is some(' ' | '\t' | '.') }
}

// The last four are the bytes of “ and ‘, from which no letter can be made.
pub spec fn is_opening(marks: [u8]) -> Bool {
  every byte in marks {
    byte is '(' | '[' | '"' | '\'' | ' ' | '\t' | 0xe2 | 0x80 | 0x9c | 0x98
  }
}

// The last things that `splice` takes out are `opening` and `letter`. It puts them back, with the
// letter in one case or the other.
pub spec fn rewrites(text: [u8], splice: Splice, opening: Str, letter: Str) -> Bool {
  letter.char_count() == 1
    and is_opening(opening)
    and appears_at(text, opening, splice.span.end - letter.size - opening.size)
    and appears_at(text, letter, splice.span.end - letter.size)
    and (splice.inserted.ends_with(opening.bytes + letter.lower_ascii().bytes)
      or splice.inserted.ends_with(opening.bytes + unicode.upper(letter).bytes))
}

// `splice` replaces what's `named`, whose last byte may be a period that stays. Beyond that it
// touches only what may change right beside it, and the case of the next letter.
pub spec fn spares_other_words(text: [u8], named: Span, splice: Splice, is_deletion: Bool) -> Bool {
  Span { start, end } = splice.span
  start <= named.start
    and (end >= named.end or (is_deletion and end == named.end - 1 and text.get(end) == '.'))
    and may_change_before(text, start, named.start, is_deletion)
    and (may_change_after(text, named.end, end, is_deletion) or any letter: Text {
      any opening: Text {
        rewrites(text, splice, opening, letter)
          and may_change_after(text, named.end, end - letter.size - opening.size, is_deletion)
      }
    })
}

pub spec fn is_spliced(text: [u8], splice: Splice, edited: [u8]) -> Bool {
  splice.span.end <= text.size
    and edited == text[..splice.span.start] + splice.inserted + text[splice.span.end..]
}

pub spec fn is_edited_at(text: [u8], named: Span, edited: [u8], is_deletion: Bool) -> Bool {
  any splice: Splice {
    is_spliced(text, splice, edited) and spares_other_words(text, named, splice, is_deletion)
  }
}

pub spec fn is_prefix(text: [u8], start: Int, end: Int) -> Bool {
  reads(text, start, end, "$") or reads(text, start, end, "£") or reads(text, start, end, "€")
}

pub spec fn is_suffix(text: [u8], start: Int, end: Int) -> Bool {
  reads(text, start, end, "%") or reads(text, start, end, "'") or reads(text, start, end, "’")
}

pub spec fn reads(text: [u8], start: Int, end: Int, mark: [u8]) -> Bool {
  end == start + mark.size and appears_at(text, mark, start)
}

// `whole` is `named`, with at most a sign in front of it, and a sign or an apostrophe after it.
pub spec fn adds_own_marks(text: [u8], named: Span, whole: Span) -> Bool {
  whole == named
    or (named.start < named.end
      and (whole.start == named.start or is_prefix(text, whole.start, named.start))
      and (whole.end == named.end or is_suffix(text, named.end, whole.end)))
}

pub spec fn is_replaced_at(text: [u8], named: Span, edited: [u8], is_deletion: Bool) -> Bool {
  any whole: Span {
    adds_own_marks(text, named, whole) and is_edited_at(text, whole, edited, is_deletion)
  }
}

// The letter at first, and then after each place has had its turn.
pub spec data Stages { letters: List<List<u8>> }

// `edited` comes from new words at some of `places`, one after another, and from nothing else.
pub spec fn is_edited_at_each(text: [u8], places: [Span], edited: [u8]) -> Bool {
  any stages: Stages { leads_to(text, places, stages, edited) }
}

pub spec fn leads_to(text: [u8], places: [Span], stages: Stages, edited: [u8]) -> Bool {
  letters = stages.letters
  letters.size == places.size + 1
    and letters[0] == text
    and letters[places.size] == edited
    and every at, place in places {
      letters[at + 1] == letters[at] or any whole: Span {
        adds_own_marks(text, place, whole)
          and is_edited_later_at(text, whole, letters[at], letters[at + 1])
      }
    }
}

// `between` is `text` after other edits, and `edited` has new words where `place` has come to.
pub spec fn is_edited_later_at(text: [u8], place: Span, between: [u8], edited: [u8]) -> Bool {
  any moved: Span {
    is_same_place(text, place, between, moved)
      and is_edited_at(between, moved, edited, is_deletion: false)
  }
}

// From `moved` on, `edited` reads as `text` does from `place` on, but for the case of its start.
pub spec fn is_same_place(text: [u8], place: Span, edited: [u8], moved: Span) -> Bool {
  place.end <= text.size
    and moved.end <= edited.size
    and edited.size - moved.end == text.size - place.end
    and any start: Text {
      place.start + start.size <= place.end
        and appears_at(text, start, place.start)
        and (edited[moved.start..] == start.lower_ascii().bytes + text[place.start + start.size..]
          or edited[moved.start..] == unicode.upper(start).bytes + text[place.start + start.size..])
    }
}

// Nothing outside `named` has changed at all.
pub spec fn is_edited_within(text: [u8], named: Span, edited: [u8]) -> Bool {
  any splice: Splice { splice.span == named and is_spliced(text, splice, edited) }
}
