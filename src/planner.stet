// Works out what an order would change. It changes nothing itself, so nothing can bypass the
// history.
import ./grammar { Order }
import ./letter { Change, Letter, Marks }
import ./prose
import ./splice { Span }

// What the editor says back.
pub type Notice = quiet | done(Text) | problem(Text)

pub data Plan { change: Change, notice: Notice = :quiet }

pub fn plan(current: Letter, order: Order) -> Plan {
  match order {
    :dictate(pieces) => dictate(current, pieces)
  }
}

fn dictate(current: Letter, pieces: [Text]) -> Plan {
  writing = prose.write(current.text, current.marks.selection, pieces)
  end = writing.written.end
  marks = Marks { selection: Span.at(end), recent: writing.written, focus: end }
  Plan { change: Change { splice: writing.splice, marks } }
}
