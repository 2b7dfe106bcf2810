// Works out what an order would change. It changes nothing itself, so nothing can bypass the
// history.
import ./grammar { Order }
import ./layout { Direction, Viewport }
import ./letter { Change, Letter, Marks }
import ./prose
import ./splice { Span }

// What the editor says back.
pub type Notice = quiet | done(Text) | problem(Text)

pub data Plan { change: Change, notice: Notice = :quiet }

pub fn plan(current: Letter, order: Order, viewport: Viewport) -> Plan {
  match order {
    :dictate(pieces) => dictate(current, pieces)
    :go_to_edge(:backward) => select(Span.at(0))
    :go_to_edge(:forward) => select(Span.at(current.text.size))
    :turn_page(direction) => turn_page(current, direction, viewport)
  }
}

// A plan that leaves the text alone.
fn mark(marks: Marks, notice: Notice = :quiet) -> Plan { Plan { change: Change { marks }, notice } }

fn select(span: Span) -> Plan { mark(Marks { selection: span, focus: span.start }) }

fn turn_page(current: Letter, direction: Direction, viewport: Viewport) -> Plan {
  focus = layout.turn_page(current.text, current.marks.focus, viewport, direction)
  mark(Marks { ..current.marks, focus })
}

fn dictate(current: Letter, pieces: [Text]) -> Plan {
  writing = prose.write(current.text, current.marks.selection, pieces)
  end = writing.written.end
  marks = Marks { selection: Span.at(end), recent: writing.written, focus: end }
  Plan { change: Change { splice: writing.splice, marks } }
}
