// Draws the part of the letter that's in sight.
import unicode
import extra/tui { Frame, Style }
import ./layout { Viewport }
import ./letter { Letter, Marks }

pub fn draw(edit frame: Frame, current: Letter, viewport: Viewport) {
  cursor = current.marks.selection.end
  for row, span in layout.visible_rows(current.text, current.marks.focus, viewport) {
    var at = span.start, column = 0
    if at == cursor { frame.cursor = (0, row) }
    for grapheme in unicode.graphemes(span.text_in(current.text)) {
      glyph = layout.glyph(grapheme)
      frame.put(column, row, glyph, style_at(current.marks, at))
      column += tui.display_width(glyph)
      at += grapheme.size
      if at == cursor { frame.cursor = (min(column, viewport.columns), row) }
    }
  }
}

fn style_at(marks: Marks, at: Size) -> Style {
  Style {
    reverse: marks.selection.has(at),
    underline: marks.recent is some(recent) and recent.has(at),
  }
}
