// A letter, the phrase book and their history, which has one step for each utterance.
import ./choices { Choice }
import ./excerpts { quoted }
import ./grammar { Command, Request }
import ./layout { Viewport }
import ./letter { Change, Letter }
import ./own_dots { ends_with_own_dot }
import ./phrase_book { Book, Entry, Lesson, Swap }
import ./planner { Notice }
import ./reach
import ./splice { Side, Span }
import ./targets

// `reversal` takes the letter to the other side of the utterance, and `swap` takes the book there.
type Step { utterance: Text, reversal: Change, swap: Swap? = none }

pub type Editor {
  pub readonly letter: Letter,
  // This is none while the book can't be used.
  pub book: Book? = Book.new(),
  past: List<Step> = [],
  scratched: List<Step> = [],
}

pub fn Editor.new(text: Str) -> Editor { Editor { letter: Letter.new(text) } }

const no_phrases = Book.new()

// The caller carries out `request`, since it concerns the file or the program.
pub data Reply { notice: Notice = :quiet, request: Request? = none }

pub fn Editor.hear(edit self, utterance: Str, viewport: Viewport) -> Reply {
  // So the claims of `parse` and `obey` hold for each utterance.
  claim before Editor.obey(_, command, _, _) {
    command == grammar.parse(
      grammar.words_of(utterance),
      not (old @letter.overlay.choices).is_empty(),
      (old @book) else no_phrases,
    )
  }

  claim Editor.obey.calls.size == if grammar.words_of(utterance).is_empty() { 0 } else { 1 }

  claim every request: Request {
    (result.request == request)
      == any Editor.obey(_, command, _, _) returned _ { command == :order(:request(request)) }
  }

  // Whatever was up, "unselect that" leaves nothing for dictation to replace.
  claim if grammar.unselects(grammar.words_of(utterance)) { is_unselected(old @letter, @letter) }

  // The caller has to store the book only when it's told to expect that.
  claim if not (old self).may_change_book(utterance) { @book == old @book }

  words = grammar.words_of(utterance)
  if words.is_empty() { return Reply {} }
  command = @parse(words)
  notice = @obey(command, words.join(" "), viewport)
  Reply { notice, request: if command is :order(:request(request)) { request } else { none } }
}

fn Editor.parse(self, words: [Text]) -> Command {
  grammar.parse(
    words,
    is_choosing: not @letter.overlay.choices.is_empty(),
    book: @book else no_phrases,
  )
}

pub fn Editor.may_change_book(self, utterance: Str) -> Bool {
  @is_for_book(@parse(grammar.words_of(utterance)))
}

fn Editor.is_for_book(self, command: Command) -> Bool {
  @book is not none and match command {
    :scratch => ends_with_swap(@past)
    :redo => ends_with_swap(@scratched)
    :order(order) => order is :teach(_) | :forget(_)
  }
}

fn ends_with_swap(steps: [Step]) -> Bool { steps.last() is some(step) and step.swap is not none }

// A change to the book that can't be stored is refused, just as when the book can't be read.
pub fn Editor.hear_without_book(edit self, utterance: Str, viewport: Viewport) {
  book = @book.take()
  _ = @hear(utterance, viewport)
  @book = book
}

// Returns the utterance that "scratch that" would reverse.
pub fn Editor.last_utterance(self) -> Text? { @past.last()?.utterance }

spec fn is_untouched(before: Letter, after: Letter) -> Bool {
  after.text == before.text and after.overlay.selection() == before.overlay.selection()
}

spec fn is_unselected(before: Letter, after: Letter) -> Bool {
  after.text == before.text
    and after.overlay.selection().is_empty()
    and after.overlay.choices.is_empty()
    and after.overlay.cover is none
}

// The action has been taken at the choice's own places, and has changed no word outside them.
spec fn is_carried_out(before: Letter, choice: Choice, after: Letter) -> Bool {
  after.overlay.choices.is_empty() and match choice.action {
    :select => after.text == before.text and after.overlay.selection() == choice.span
    :go(side) => after.text == before.text
      and is_beside(before.text, choice.span, side, after.overlay.selection())
    :replace(_) if choice.part is :all(places) =>
      reach.is_edited_at_each(before.text, places, after.text)
    :replace(pieces) =>
      reach.is_replaced_at(before.text, choice.span, after.text, pieces.is_empty())
    :insert(side, pieces) => any place: Span {
      is_beside(before.text, choice.span, side, place)
        and reach.is_edited_at(before.text, place, after.text, pieces.is_empty())
    }
    :recase(_) => reach.is_edited_within(before.text, choice.span, after.text)
  }
}

// `place` is at that edge of `named`, or just past the dot of an abbreviation or a title that ends
// it, or a sign or an apostrophe there.
pub spec fn is_beside(text: Str, named: Span, side: Side, place: Span) -> Bool {
  place.start == place.end and match side {
    :before => place.end == named.start or reach.is_prefix(text, place.end, named.start)
    :after => is_just_after(text, named.end, place.end)
      or (is_just_after(text, named.end + 1, place.end)
        and text.get(named.end) == '.'
        and ends_with_own_dot(text[..named.end + 1]))
  }
}

pub spec fn is_just_after(text: Str, end: Int, position: Int) -> Bool {
  position == end or reach.is_suffix(text, end, position)
}

spec fn entry_in(book: Book?, phrase: Str) -> Entry? { (try book).entries.get(phrase) }

// The last of `steps` left the phrase just as the book has it now.
spec fn last_touched(steps: [Step], book: Book?, phrase: Str) -> Bool {
  steps.last() is some(step)
    and step.swap is some(swap)
    and swap.phrase == phrase
    and swap.expected == entry_in(book, phrase)
}

fn Editor.obey(edit self, command: Command, utterance: Str, viewport: Viewport) -> Notice {
  // A target that could mean several things changes nothing, and they're all offered.
  claim if command is :order(:act(readings)) and targets.find(old @letter, readings).size > 1 {
    is_untouched(old @letter, @letter)
      and @letter.overlay.choices == targets.find(old @letter, readings)
  }

  // Whatever the search says, nothing changes if two places sound like what he named.
  claim if command is :order(:act(readings)) and targets.has_rivals(old @letter.text, readings) {
    is_untouched(old @letter, @letter)
  }

  // A lone match waits too, if it's only a guess and would change the letter. Any other is acted
  // on.
  claim if command is :order(:act(readings)) and targets.find(old @letter, readings) is [only] {
    if only.part is :start(_) or (only.is_guess and only.action is not :select | :go(_)) {
      is_untouched(old @letter, @letter) and @letter.overlay.choices == [only]
    } else {
      is_carried_out(old @letter, only, @letter)
    }
  }

  claim if command is :order(:act(readings)) and targets.find(old @letter, readings).is_empty() {
    is_untouched(old @letter, @letter)
  }

  // A number acts at the choice that has that number. The start of a range only asks for its end.
  claim if command is :order(:pick(number)) {
    match (old @letter.overlay.choices).get(number - 1) {
      none => is_untouched(old @letter, @letter)
        and @letter.overlay.choices == old @letter.overlay.choices
      some(choice) => if choice.part is :start(last) {
        is_untouched(old @letter, @letter)
          and @letter.overlay.choices == targets.find_ends(old @letter.text, choice, last)
      } else {
        is_carried_out(old @letter, choice, @letter)
      }
    }
  }

  // The numbers never outlive the text that they were found in.
  claim if command is :order(_) and @letter.text != old @letter.text {
    @letter.overlay.choices.is_empty()
  }

  // Dictation takes the place of the selection, and of no other word.
  claim if command is :order(:dictate(pieces)) {
    reach.is_replaced_at(
      old @letter.text,
      old @letter.overlay.selection(),
      @letter.text,
      pieces.is_empty(),
    )
  }

  // No other order changes the text.
  claim if command is :order(order) and order is not :dictate(_) | :act(_) | :pick(_) {
    @letter.text == old @letter.text
  }

  // A phrase changes only if he teaches or forgets it, or scratches or redoes its last change.
  claim every phrase: Text {
    entry_in(@book, phrase) == entry_in(old @book, phrase) or match command {
      :order(:teach(words)) => words.is_empty() or phrase == phrase_book.phrase_of(words)
      :order(:forget(words)) => phrase == phrase_book.phrase_of(words)
      :order(_) => false
      :scratch => last_touched(old @past, old @book, phrase)
      :redo => last_touched(old @scratched, old @book, phrase)
    }
  }

  claim if not (old self).is_for_book(command) { @book == old @book }

  // No utterance changes two phrases.
  claim every one: Text {
    every other: Text {
      one == other
        or entry_in(@book, one) == entry_in(old @book, one)
        or entry_in(@book, other) == entry_in(old @book, other)
    }
  }

  claim if command is :order(:teach(_) | :forget(_) | :show_phrases) {
    is_untouched(old @letter, @letter)
  }

  claim if command is :order(:unselect) { is_unselected(old @letter, @letter) }

  match command {
    :scratch => @scratch()
    :redo => @redo(utterance)
    :order(order) => {
      plan = planner.plan(@letter, @book, order, viewport)
      @scratched.clear()
      @past.push(Step {
        utterance,
        reversal: @letter.apply(plan.change),
        swap: @learn(plan.lesson),
      })

      plan.notice
    }
  }
}

fn Editor.learn(edit self, lesson: Lesson?) -> Swap? {
  asked = try lesson
  edit book = @book else panic("a lesson was planned with no book")
  book.learn(asked)
}

// Takes the letter and the book to the other side of `step`, and returns the step back.
fn Editor.cross(edit self, step: Step) -> Step {
  var back = Step { utterance: step.utterance, reversal: @letter.apply(step.reversal) }
  if step.swap is some(swap) {
    edit book = @book else panic("a change to the book was crossed with no book")
    back.swap = book.apply(swap)
  }

  back
}

fn Editor.scratch(edit self) -> Notice {
  if @book is none and ends_with_swap(@past) { return planner.no_book }
  step = @past.pop() else return :problem("There's nothing to scratch.")
  was_idle = step.reversal == Change { overlay: @letter.overlay } and step.swap is none
  back = @cross(step)
  @scratched.push(back)
  if was_idle {
    return :done("Scratched {quoted(step.utterance)}, which hadn't changed the letter.")
  }

  report("Scratched", back)
}

fn Editor.redo(edit self, utterance: Str) -> Notice {
  if @book is none and ends_with_swap(@scratched) {
    @record_idle(utterance)
    return planner.no_book
  }

  step = @scratched.pop() else {
    @record_idle(utterance)
    return :problem("There's nothing to redo.")
  }

  back = @cross(step)
  @past.push(back)
  report("Restored", back)
}

fn Editor.record_idle(edit self, utterance: Str) {
  @past.push(Step { utterance, reversal: Change { overlay: @letter.overlay } })
}

// Says what crossing a step has done. `back` is what that returned.
fn report(verb: Str, back: Step) -> Notice {
  crossed = "{verb} {quoted(back.utterance)}."
  swap = back.swap else return :done(crossed)
  phrase = quoted(swap.phrase)
  if swap.is_overtaken {
    return :problem("Another letter has since changed {phrase}, so it's left as it is.")
  }

  text = swap.expected?.text else return :done("{crossed} {phrase} is no longer a phrase.")
  :done("{crossed} {phrase} stands for {quoted(text)}.")
}

// Whatever was said, one scratch puts back the letter, the book's phrases and the history as they
// were before it. So the next scratch reverses the utterance before that, and so on.
pub fn scratch_reverses_one_utterance(
  before: Editor,
  command: Command,
  utterance: Str,
  viewport: Viewport,
) -> Bool {
  require command is not :scratch
  claim result

  var after = copy before
  _ = after.obey(command, utterance, viewport)
  _ = after.obey(:scratch, "scratch that", viewport)
  after.letter == before.letter
    and after.book?.entries == before.book?.entries
    and after.past == before.past
}
