// Works out what an order would change. It changes nothing itself, so nothing can bypass the
// history.
import unicode
import ./affixes
import ./capitals { Case }
import ./choices { Choice }
import ./cursors { Cursor }
import ./dictation
import ./excerpts { quoted }
import ./grammar { Order }
import ./layout { Direction, Viewport }
import ./letter { Change, Letter, Overlay }
import ./passage
import ./phrase_book { Book, Lesson }
import ./piece { Piece }
import ./prose { Context, Purpose }
import ./reach
import ./search
import ./sheets { Cover }
import ./splice { Span, Splice }
import ./sweep
import ./targets
import ./writing { Writing }

// What the editor says back.
pub type Notice = quiet | done(Text) | problem(Text)

pub data Plan { change: Change, lesson: Lesson? = none, notice: Notice = :quiet }

pub fn plan(current: Letter, book: Book?, order: Order, viewport: Viewport) -> Plan {
  var planned = plan_order(current, book, order, viewport)

  // A sheet mustn't hide what an utterance has done.
  if order is not :open_help | :show_phrases | :turn_page(_) { planned.change.overlay.cover = none }
  planned
}

fn plan_order(current: Letter, book: Book?, order: Order, viewport: Viewport) -> Plan {
  match order {
    :dictate(pieces) => dictate(current, book, pieces)
    :act(readings) => offer(current, book, targets.find(current, readings))
    :pick(number) => pick(current, book, number)
    :open_help => keep_text(Overlay { ..current.overlay, cover: Cover { sheet: :help } })
    :show_phrases => keep_text(Overlay { ..current.overlay, cover: Cover { sheet: :phrases } })
    :close_help | :request(_) => keep_text(current.overlay)
    :teach(words) => teach(current, book else return keep_text(current.overlay, no_book), words)
    :forget(words) =>
      forget(current.overlay, book else return keep_text(current.overlay, no_book), words)
    :cancel if current.overlay.cover is not none => keep_text(current.overlay)
    :cancel if not current.overlay.choices.is_empty() => drop_choices(current.overlay)
    :cancel | :unselect => unselect(current)
    :go_to_edge(:backward) => go_to(Cursor { position: 0 })
    :go_to_edge(:forward) => go_to(Cursor { position: current.text.size })
    :turn_page(direction) => turn_page(current, book, direction, viewport)
  }
}

fn keep_text(overlay: Overlay, notice: Notice = :quiet) -> Plan {
  Plan { change: Change { overlay }, notice }
}

fn go_to(cursor: Cursor) -> Plan { keep_text(Overlay { cursor, focus: cursor.position }) }

fn select(current: Letter, choice: Choice, message: Str) -> Plan {
  Span { start, end } = choice.span
  cursor = cursors.selecting(current, choice)
  keep_text(Overlay { cursor, selected_size: end - start, focus: start }, :done(message))
}

pub const no_book: Notice = :problem("That can't be done while the phrase book can't be read.")

fn teach(current: Letter, book: Book, words: [Text]) -> Plan {
  that = current.overlay.that() else Span.at(0)
  text = unicode.trim(that.text_in(current.text))
  own_words = phrase_book.words_in(text)
  if own_words.is_empty() {
    return keep_text(
      current.overlay,
      :problem("Not taught: “that” has no word. Select the text first."),
    )
  }

  phrase = phrase_book.phrase_of(if words.is_empty() { own_words } else { words })
  if dictation.is_mark_name(phrase) {
    return keep_text(
      current.overlay,
      :problem("Not taught: {quoted(phrase)} is the name of a mark."),
    )
  }

  remark = book.text_of(phrase).map(replaced => " It replaced {quoted(replaced)}.") else ""
  Plan {
    ..keep_text(current.overlay, :done("Taught {quoted(phrase)} for {quoted(text)}.{remark}")),
    lesson: Lesson { phrase, text },
  }
}

fn forget(overlay: Overlay, book: Book, words: [Text]) -> Plan {
  phrase = phrase_book.phrase_of(words)
  text = book.text_of(phrase)
    else return keep_text(overlay, :problem("There's no phrase {quoted(phrase)} to forget."))
  Plan {
    ..keep_text(overlay, :done("Forgot {quoted(phrase)}, which stood for {quoted(text)}.")),
    lesson: Lesson { phrase, text: none },
  }
}

fn turn_page(current: Letter, book: Book?, direction: Direction, viewport: Viewport) -> Plan {
  if current.overlay.cover is some(open) {
    (text, shown) = open.shown(book)
    cover = Cover { ..open, focus: layout.turn_page(text, shown, viewport, direction) }
    return keep_text(Overlay { ..current.overlay, cover })
  }

  if not current.overlay.choices.is_empty() { return turn_choices(current.overlay, direction) }
  focus = layout.turn_page(current.text, current.overlay.focus, viewport, direction)
  keep_text(Overlay { ..current.overlay, focus })
}

// Every single edit is written this way. It returns the span that was written over too, which takes
// in a word's sign or apostrophe unless that stays.
fn write_at(
  current: Letter,
  book: Book?,
  named: Span,
  pieces: [Piece],
  purpose: Purpose,
) -> (Writing, Span) {
  claim reach.adds_own_marks(current.text, named, result.1)
  claim reach.spares_other_words(current.text, result.1, result.0.splice, pieces.is_empty())

  new = affixes.replacement(current.text, named, pieces)
  context = Context { letter: current.text, shared_periods: current.shared_periods, book }
  (prose.write(context, new.span, new.pieces, purpose), new.span)
}

fn dictate(current: Letter, book: Book?, pieces: [Piece]) -> Plan {
  selection = current.overlay.selection()
  (writing, replaced) =
    write_at(current, book, selection, pieces, :dictation(current.overlay.cursor))

  // The cursor goes past a mark that the new words have kept.
  end = writing.written.end + affixes.with_affixes(current.text, selection).end - replaced.end
  cursor = Cursor { position: end, period_side: writing.period_side }
  Plan { change: change_of(writing, Overlay { cursor, recent: writing.written, focus: end }) }
}

fn change_of(writing: Writing, overlay: Overlay) -> Change {
  Change { splice: writing.splice, shared_periods: writing.shared_periods, overlay }
}

const not_found = "Nothing matches that. To write it down instead, say “literally” first."

fn offer(current: Letter, book: Book?, offered: [Choice]) -> Plan {
  match offered {
    [] => keep_text(current.overlay, :problem(not_found))
    [only] if only.part is not :start(_) and not only.needs_consent() =>
      carry_out(current, book, only)
    else => ask(current.overlay, offered)
  }
}

// The screen goes to the choice that's nearest to what it was showing. But "change all" is what he
// most likely meant, so that mustn't be left on another page.
fn ask(overlay: Overlay, offered: [Choice]) -> Plan {
  nearest = offered.find_min_by(choice => (choice.place().start - overlay.focus).abs())
    else panic("there's nothing to ask")
  shown = offered.find_where(choice => choice.part is :all(_)) else nearest
  show_choice(Overlay { ..overlay, choices: offered }, shown)
}

fn show_choice(overlay: Overlay, index: Size) -> Plan {
  first_listed = index - index % choices.page_size
  keep_text(Overlay { ..overlay, first_listed, focus: overlay.choices[index].place().start })
}

fn turn_choices(overlay: Overlay, direction: Direction) -> Plan {
  index = overlay.first_listed + direction.sign * choices.page_size
  if 0 <= index < overlay.choices.size { return show_choice(overlay, index) }
  keep_text(overlay, :problem("There are no more choices that way."))
}

fn pick(current: Letter, book: Book?, number: Int) -> Plan {
  choice = current.overlay.choices.get(number - 1)
    else return keep_text(current.overlay, :problem("There's no number {number}."))
  :start(last) = choice.part else return carry_out(current, book, choice)
  ask(current.overlay, targets.find_ends(current.text, choice, last))
}

fn drop_choices(overlay: Overlay) -> Plan {
  keep_text(Overlay { ..overlay, focus: overlay.cursor.position, choices: [], first_listed: 0 })
}

fn unselect(current: Letter) -> Plan {
  drop_choices(Overlay {
    ..current.overlay,
    cursor: cursors.without_selection(current),
    selected_size: 0,
  })
}

fn carry_out(current: Letter, book: Book?, choice: Choice) -> Plan {
  found = quoted(choice.span.text_in(current.text))
  match choice.action {
    :select => select(current, choice, "Selected {found}. What you dictate next replaces it.")
    :replace(pieces) if choice.part is :all(places) =>
      correct_at_each(current, book, places, pieces)
    :replace(pieces) => {
      message = if pieces.is_empty() {
        "Deleted {found}."
      } else {
        "Changed {found} to {quoted(passage.joined(pieces))}."
      }

      correct_at(current, book, choice.span, pieces, :replacement, message)
    }
    :go(side) => go_to(cursors.beside(current, choice, side))
    :insert(side, pieces) => {
      message = "Inserted {quoted(passage.joined(pieces))} {side.name} {found}."
      cursor = cursors.beside(current, choice, side)
      correct_at(current, book, Span.at(cursor.position), pieces, :insertion(cursor), message)
    }
    :recase(case) => recase(current, choice.span, case)
  }
}

fn correct_at(
  current: Letter,
  book: Book?,
  named: Span,
  pieces: [Piece],
  purpose: Purpose,
  message: Str,
) -> Plan {
  (writing, replaced) = write_at(current, book, named, pieces, purpose)
  correct(writing, writing.moved(cursors.without_selection(current), replaced), message)
}

// It's one splice of the whole letter, so one scratch reverses it.
fn correct_at_each(current: Letter, book: Book?, places: [Span], pieces: [Piece]) -> Plan {
  swept = sweep.write_each(
    current.text,
    places,
    pieces,
    current.shared_periods,
    cursors.without_selection(current),
    book,
  )
  splice = Splice { span: Span { start: 0, end: current.text.size }, inserted: swept.text }
  writing = Writing { splice, written: swept.written, shared_periods: swept.shared_periods }
  left = search.find_possessive(current.text, places[0].text_in(current.text))
  remark = left.map(span => ", and left {quoted(span.text_in(current.text))}") else ""
  message = "Changed {swept.count.with_noun("place")} to {quoted(passage.joined(pieces))}{remark}."
  correct(writing, swept.cursor, message)
}

fn recase(current: Letter, span: Span, case: Case) -> Plan {
  found = span.text_in(current.text)
  splice = Splice { span, inserted: case.applied_to(found) }
  shared_periods = moved_by_case(current.text, span, case, current.shared_periods)
  writing = Writing { splice, written: splice.inserted_span(), shared_periods }
  var cursor = cursors.without_selection(current)
  cursor.position = moved_by_case(current.text, span, case, [cursor.position])[0]
  correct(writing, cursor, "Changed {quoted(found)} to {quoted(splice.inserted)}.")
}

// A letter may have another size in another case. `positions` are in order.
fn moved_by_case(text: Str, span: Span, case: Case, positions: [Size]) -> List<Size> {
  var moved = List<Size>(), done = span.start, growth = 0
  for position in positions {
    part = text[done..position.clamp(span.start, span.end)]
    done += part.size
    growth += case.applied_to(part).size - part.size
    moved.push(position + growth)
  }

  moved
}

// Shows the correction. `cursor` is where the old one has come to, so that dictation can carry on.
fn correct(writing: Writing, cursor: Cursor, message: Str) -> Plan {
  overlay = Overlay { cursor, recent: writing.written, focus: writing.written.start }
  Plan { change: change_of(writing, overlay), notice: :done(message) }
}
