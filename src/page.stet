// Draws the part of the letter that's in sight.
import unicode
import extra/tui { Frame, Style }
import ./choices
import ./layout { Viewport }
import ./letter { Letter, Overlay }
import ./phrase_book { Book }

pub const label_style = Style { color: :yellow, reverse: true, bold: true }
pub const match_style = Style { bold: true, underline: true }

pub fn draw(edit frame: Frame, current: Letter, book: Book?, viewport: Viewport) {
  if current.overlay.cover is some(cover) {
    (text, focus) = cover.shown(book)
    return draw_sheet(edit frame, text, focus, viewport)
  }

  cursor = current.overlay.cursor.position
  labels = choices.labels(current.overlay.choices)
  for row, span in layout.visible_rows(current.text, current.overlay.focus, viewport, labels) {
    var at = span.start, column = 0
    if at == cursor { frame.cursor = (0, row) }
    for grapheme in unicode.graphemes(span.text_in(current.text)) {
      if labels.get(at) is some(label) {
        frame.put(column, row, label, label_style)
        column += label.size
      }

      glyph = layout.glyph(grapheme)
      frame.put(column, row, glyph, style_at(current.overlay, at))
      column += tui.display_width(glyph)
      at += grapheme.size
      if at == cursor { frame.cursor = (min(column, viewport.columns), row) }
    }

    if current.text.get(at) == '\n' and labels.get(at) is some(label) {
      if column + label.size <= viewport.columns { frame.put(column, row, label, label_style) }
    }
  }
}

fn draw_sheet(edit frame: Frame, text: Str, focus: Size, viewport: Viewport) {
  for row, span in layout.visible_rows(text, focus, viewport, Map()) {
    glyphs = unicode.graphemes(span.text_in(text)).map(grapheme => "{layout.glyph(grapheme)}")
    frame.put(0, row, glyphs.join(""), Style { color: :cyan })
  }
}

// While there are choices, they're the only text that's underlined.
fn style_at(overlay: Overlay, at: Size) -> Style {
  begun = overlay.choices.partition_point(choice => choice.place().start <= at)
  if begun > 0 and overlay.choices[begun - 1].place().has(at) { return match_style }
  Style {
    reverse: overlay.selection().has(at),
    underline: overlay.choices.is_empty() and overlay.recent is some(recent) and recent.has(at),
  }
}
