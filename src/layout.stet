// Breaks a text into the rows of a screen. Only the lines near the focus are laid out.
import unicode
import extra/tui
import ./splice { Span }

pub data Viewport { columns: Size, rows: Size }

pub table Direction | sign: Int {
  backward          | -1
  forward           | 1
}

// What's drawn before each of these positions, and so takes up room in its row.
pub type Labels = Map<Size, Text>

// Returns what's drawn for a character.
pub fn glyph(grapheme: Str) -> Str {
  if grapheme == "\t" { "    " } else if grapheme.has_controls() { "?" } else { grapheme }
}

// Returns the rows to show, with `focus` as near to the middle as the text's ends allow.
pub fn visible_rows(text: Str, focus: Size, viewport: Viewport, labels: Labels) -> List<Span> {
  (rows, top) = rows_around(text, focus, viewport, labels)
  rows[top..].first_items(viewport.rows)
}

// Returns the focus that shows the next screenful, which shares one row with this one.
pub fn turn_page(text: Str, focus: Size, viewport: Viewport, direction: Direction) -> Size {
  (rows, top) = rows_around(text, focus, viewport, Map())
  distance = max(viewport.rows - 1, 1)
  middle = top + viewport.rows / 2 + direction.sign * distance
  rows[middle.clamp(0, rows.size - 1)].start
}

// Returns the rows for two screens on each side of `focus`, and the index of the first to show.
fn rows_around(text: Str, focus: Size, viewport: Viewport, labels: Labels) -> (List<Span>, Size) {
  var rows = wrap(text, line_at(text, focus), viewport.columns, labels)
  var focus_row = rows.partition_point(row => row.start <= focus) - 1
  while focus_row < 2 * viewport.rows and rows[0].start > 0 {
    earlier = wrap(text, line_at(text, rows[0].start - 1), viewport.columns, labels)
    focus_row += earlier.size
    rows = earlier + rows
  }

  while rows.size - focus_row <= 2 * viewport.rows and rows[rows.size - 1].end < text.size {
    rows.append(wrap(text, line_at(text, rows[rows.size - 1].end + 1), viewport.columns, labels))
  }

  top = max(min(focus_row - viewport.rows / 2, rows.size - viewport.rows), 0)
  (rows, top)
}

fn line_at(text: Str, position: Size) -> Span {
  start = if text[..position].find_last('\n') is some(line_break) { line_break + 1 } else { 0 }
  Span { start, end: position + text[position..].find_or_end('\n') }
}

// Breaks a line after its spaces, which may hang past the edge, or inside a word that's too wide.
fn wrap(text: Str, line: Span, columns: Size, labels: Labels) -> List<Span> {
  var rows = List<Span>(), at = line.start
  var row_start = at, row_width = 0, word_start = at, word_width = 0
  for grapheme in unicode.graphemes(line.text_in(text)) {
    width = tui.display_width(glyph(grapheme)) + (labels.get(at)?.size else 0)
    while grapheme != " " and row_width + width > columns and row_start < at {
      if word_start == row_start { (word_start, word_width) = (at, 0) }
      rows.push(Span { start: row_start, end: word_start })
      (row_start, row_width) = (word_start, word_width)
    }

    at += grapheme.size
    row_width += width
    word_width += width
    if grapheme == " " { (word_start, word_width) = (at, 0) }
  }

  rows.push(Span { start: row_start, end: line.end })

  // The line break may have a label too, which gets a row of its own if this one is full.
  if row_width > 0 and labels.get(line.end) is some(label) and row_width + label.size > columns {
    rows.push(Span.at(line.end))
  }

  rows
}
