// Lists the choices with the words around them, since some may be out of sight in the letter.
import extra/term_ui as ui
import extra/tui { Run, Style }
import ./choices { Choice }
import ./excerpts { excerpt, on_one_line }
import ./letter { Letter }
import ./page
import ./passage

const context_bytes = 16

pub fn show(current: Letter) {
  offered = current.overlay.choices
  first = current.overlay.first_listed
  listed = offered[first..].first_items(choices.page_size)
  title: Text = if offered.size == 1 {
    "Did you mean this? Say “one” or “cancel”"
  } else if offered.all(choice => choice.part is :end(_)) {
    "Ending where? Say its number, or “cancel”"
  } else {
    "Which one? Say its number, or “cancel”"
  }

  ui.panel(title, height: :fit, padding: (1, 0), border_style: Style { color: :yellow }, () => {
    for index, choice in listed {
      ui.styled_text(row(current.text, first + index, choice), wraps: false)
    }

    if listed.size < offered.size {
      ui.label("There are {offered.size}. Say “next page” or “previous page” for the others.")
    }
  })
}

fn row(text: Str, index: Size, choice: Choice) -> List<Run> {
  before = text[..choice.span.start].last_bytes(context_bytes)
  after = text[choice.span.end..].first_bytes(context_bytes)
  [
    Run { text: choices.label(index), style: page.label_style },
    Run { text: " {describe(choice)}" },
    Run { text: if choice.part is :start(_) { ", starting at: " } else { ": " } },
    Run { text: if before.size < choice.span.start { "…" } else { "" } },
    Run { text: on_one_line(before) },
    Run { text: excerpt(choice.span.text_in(text)), style: page.match_style },
    Run { text: on_one_line(after) },
    Run { text: if choice.span.end + after.size < text.size { "…" } else { "" } },
  ]
}

fn describe(choice: Choice) -> Text {
  match choice.action {
    :select => "Select"
    :go(side) => "Go {side.name}"
    :recase(case) => case.verb
    :insert(side, pieces) => "Insert “{excerpt(passage.joined(pieces))}” {side.name}"
    :replace([]) => "Delete"
    :replace(pieces) if choice.part is :all(_) =>
      "Change every one to “{excerpt(passage.joined(pieces))}”"
    :replace(pieces) => "Change to “{excerpt(passage.joined(pieces))}”"
  }
}
