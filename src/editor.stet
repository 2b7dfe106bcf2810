// A letter and its history, which has one step for each utterance.
import ./grammar { Command, Request }
import ./layout { Viewport }
import ./letter { Change, Letter }
import ./planner { Notice }
import ./targets

// `reversal` takes the letter to the other side of the utterance.
type Step { utterance: Text, reversal: Change }

pub type Editor { pub readonly letter: Letter, past: List<Step> = [], scratched: List<Step> = [] }

pub fn Editor.new(text: Str) -> Editor { Editor { letter: Letter.new(text) } }

// The caller carries out `request`, since it concerns the file or the program.
pub data Reply { notice: Notice = :quiet, request: Request? = none }

pub fn Editor.hear(edit self, utterance: Str, viewport: Viewport) -> Reply {
  words = grammar.words_of(utterance)
  if words.is_empty() { return Reply {} }
  command = grammar.parse(words, is_choosing: not @letter.marks.choices.is_empty())
  notice = @obey(command, words.join(" "), viewport)
  Reply { notice, request: if command is :order(:request(request)) { request } else { none } }
}

// Returns the utterance that "scratch that" would reverse.
pub fn Editor.last_utterance(self) -> Text? { @past.last()?.utterance }

fn Editor.obey(edit self, command: Command, utterance: Str, viewport: Viewport) -> Notice {
  // A target that could mean several things changes nothing, and they're all offered.
  claim if command is :order(:act(readings)) and targets.find(old @letter, readings).size > 1 {
    @letter.text == old @letter.text
      and @letter.marks.selection == old @letter.marks.selection
      and @letter.marks.choices == targets.find(old @letter, readings)
  }

  match command {
    :scratch => @scratch()
    :redo => @redo(utterance)
    :order(order) => {
      plan = planner.plan(@letter, order, viewport)
      @scratched.clear()
      @record(utterance, plan.change)
      plan.notice
    }
  }
}

fn Editor.record(edit self, utterance: Str, change: Change) {
  @past.push(Step { utterance, reversal: @letter.apply(change) })
}

fn Editor.scratch(edit self) -> Notice {
  step = @past.pop() else return :problem("There's nothing to scratch.")
  was_idle = step.reversal == Change { marks: @letter.marks }
  @scratched.push(Step { utterance: step.utterance, reversal: @letter.apply(step.reversal) })
  :done(
    "Scratched “{step.utterance}”{if was_idle { ", which hadn't changed the letter" } else { "" }}."
  )
}

fn Editor.redo(edit self, utterance: Str) -> Notice {
  step = @scratched.pop() else {
    @record(utterance, Change { marks: @letter.marks })
    return :problem("There's nothing to redo.")
  }

  @record(step.utterance, step.reversal)
  :done("Restored “{step.utterance}”.")
}

// Whatever was said, one scratch puts back the letter and the history as they were before it. So
// the next scratch reverses the utterance before that, and so on.
pub fn scratch_reverses_one_utterance(
  before: Editor,
  command: Command,
  utterance: Str,
  viewport: Viewport,
) -> Bool {
  require command is not :scratch
  claim result

  var after = copy before
  _ = after.obey(command, utterance, viewport)
  _ = after.obey(:scratch, "scratch that", viewport)
  after.letter == before.letter and after.past == before.past
}
