// What the screen shows, and what each key does.
import extra/term_ui as ui
import extra/tui { Event, Frame, Style }
import ./app { App }
import ./choice_list
import ./hearing { Hearing }
import ./layout { Viewport }
import ./page
import ./planner { Notice }

const prompt = "Hearing: "

pub fn show(edit app: App) {
  ui.intercept_keys(event => handle(edit app, event))
  if app.has_quit { ui.quit() }

  title = app.file.path.display() + if app.is_saved() { "" } else { " (not saved)" }
  ui.panel(title, height: :fill, padding: (1, 0), () => show_letter(edit app))
  if not app.editor.letter.overlay.choices.is_empty() { choice_list.show(app.editor.letter) }
  ui.column(height: :fit, padding: (1, 0), () => {
    show_notice(app.notice)
    ui.label(hint(app), style: Style { dim: true })
  })

  ui.canvas(height: :fixed(1), (edit frame) => draw_hearing(edit frame, Hearing.so_far()))
}

fn show_letter(edit app: App) {
  ui.with_size((columns, rows) => {
    // The last column is kept for a cursor at the end of a full row.
    app.viewport = Viewport { columns: max(columns - 1, 0), rows }
    ui.canvas(
      (edit frame) => page.draw(edit frame, app.editor.letter, app.editor.book, app.viewport)
    )
  })
}

fn show_notice(notice: Notice) {
  match notice {
    :quiet => ui.label("")
    :done(message) => ui.text(message, style: Style { color: :green })
    :problem(message) => ui.text(message, style: Style { color: :red, bold: true })
  }
}

fn hint(app: App) -> Text {
  if app.editor.letter.overlay.cover is not none { return "Say “close help”, or just carry on." }
  utterance = app.editor.last_utterance() else return "Start dictating, or say “help”."
  "“Scratch that” would reverse: {utterance}"
}

fn handle(edit app: App, event: Event) -> Bool {
  match event {
    // Some recognizers end an utterance with a line feed, which a terminal reports as Ctrl-J.
    :key(:enter, _) | :key(:char('j'), :ctrl) => app.type_char('\n')
    :key(:backspace, _) | :key(:char('h'), :ctrl) => Hearing.erase()
    :key(:tab, _) => app.type_char('\t')
    :key(:char(char), :plain | :shift) => app.type_char(char)
    :paste(text) => for char in text.chars { app.type_char(char) }
    else => return false
  }

  true
}

// An utterance that's wider than the screen scrolls, so that its newest words are in sight.
fn draw_hearing(edit frame: Frame, hearing: Str) {
  width = prompt.size + tui.display_width(hearing)
  column = min(1, frame.columns - 1 - width)
  frame.put(column, 0, prompt, Style { dim: true })
  frame.put(column + prompt.size, 0, hearing, Style { bold: true })
}
