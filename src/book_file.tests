import file_details
import system { FakeDisk, FakeEnv }
import ./app { App }
import ./planner { Notice }

with Env = FakeEnv { vars: Map.of_pairs([("HOME", "/home/tom")]) },
  Fs, Disk, FileInfo, FileControl = FakeDisk.new()

// Opens a letter that has `text`, with a recovery folder of its own.
fn open(name: Str, text: Str = "") -> App {
  io.save("./{name}", text)
  App.open("./{name}", drafts.make_folder("./{name}"))
}

// A bar in `script` ends an utterance. Returns the reply to the last one.
fn say(edit letter: App, script: Str) -> ignorable Notice {
  for char in "{script.replace("|", "\r")}\r".chars { letter.type_char(char) }
  letter.notice
}

fn warns(notice: Notice, text: Str) -> Bool {
  notice is :problem(message) and message.contains(text)
}

fn stored(phrase: Str) -> Text? { (load() else panic("it can't be read")).text_of(phrase) }

test "a phrase is kept privately for other letters, even after quit without saving" {
  var first = open("a")
  say(edit first, "spell capital m c capital d o n a l d|teach that|quit without saving")
  expect first.has_quit and file_details.metadata(path(), follow: true)?.mode == 0o600

  var second = open("b")
  say(edit second, "ask mcdonald comma not mcdonalds comma for mcdonald's form period")
  say(edit second, "literally ask mcdonald")
  expect second.editor.letter.text
    == "Ask McDonald, not mcdonalds, for McDonald's form. Ask mcdonald"
}

test "a command that's also a phrase is still obeyed" {
  var first = open("a", "SAVE scratch that"), second = open("b")
  say(edit first, "select save|teach that|select scratch that|teach that as my rule")
  say(edit second, "i give to save|my rule|teach that class|Save")
  expect io.read_text("b") == "I give to SAVE scratch that teach that class\n"
}

test "an open letter has another's change by its next utterance" {
  var first = open("a", "Tom O'Reilly\n14 Elm Street"), second = open("b")
  say(edit first, "select all|teach that as my home address")
  say(edit second, "write to my home address")
  say(edit first, "scratch that")
  say(edit second, "or my home address")
  expect second.editor.letter.text == "Write to Tom O'Reilly\n14 Elm Street or my home address"
}

test "a scratch and a redo leave a phrase that another letter has changed, and say so" {
  var first = open("a", "Ann"), second = open("b", "Ann Beth")
  say(edit first, "today|select ann|teach that as nurse")
  say(
    edit second,
    each(
      "select beth|teach that as nurse",
      "select ann|teach that as nurse",
      "forget phrase nurse",
    ),
  )
  theirs = stored("nurse")
  for utterance in ["scratch that", "redo that", "scratch that"] {
    expect warns(say(edit first, utterance), "Another letter has since changed “nurse”")
    expect stored("nurse") == theirs and first.editor.letter.text == "Ann today"
  }

  say(edit first, "scratch that|scratch that")
  expect first.editor.letter.text == "Ann"
}

test "a phrase that another letter has taught and forgotten isn't brought back" {
  var first = open("a", "Ann"), second = open("b", "Beth")
  (away, back) = each(("forget phrase nurse", "scratch that"), ("scratch that", "redo that"))
  say(edit first, "select all|teach that as nurse|{away}")
  say(edit second, "select all|teach that as nurse|forget phrase nurse")
  expect warns(say(edit first, back), "Another letter") and stored("nurse") is none
}

test "a change that another letter has scratched is no obstacle" {
  var first = open("a", "Ann"), second = open("b", "Beth")
  say(edit first, "select all|teach that as nurse")
  say(edit second, "select all|teach that as nurse|scratch that")
  expect say(edit first, "scratch that") is :done(_) and stored("nurse") is none
}

test "a teaching that can't be stored is refused, and is an utterance that changed nothing" {
  var letter = open("a", "Ann Beth")
  say(edit letter, "select ann|teach that as nurse|select beth")
  Fs.free_bytes = 0
  expect warns(say(edit letter, each("teach that as nurse", "forget phrase nurse")), "be stored")
  Fs.free_bytes = 1_000_000
  expect say(edit letter, "scratch that") is :done(message) and message.contains("hadn't changed")
  say(edit letter, "nurse")
  expect letter.editor.letter.text == "Ann Ann" and stored("nurse") == "Ann"
}

test "a scratch or a redo that can't be stored can be tried again" {
  var letter = open("a", "Ann")
  say(edit letter, "select all|teach that")
  for utterance in ["scratch that", "redo that"] {
    before = stored("ann")
    Fs.free_bytes = 0
    expect warns(say(edit letter, utterance), "be stored") and stored("ann") == before
    Fs.free_bytes = 1_000_000
    expect say(edit letter, utterance) is :done(_) and stored("ann") != before
  }
}

test "a letter that's stuck holding the book delays nothing but a change to it" {
  var letter = open("a", "Ann")
  _lock = io.lock("{folder()}/")
  start = Clock.monotonic()
  say(edit letter, "oops|scratch that|redo that|select ann")
  expect Clock.monotonic() - start < 1s
  expect warns(say(edit letter, "teach that"), "be stored") and stored("ann") is none
}

test "a book that can't be read is left alone, and the letter works without it" {
  damaged = each("not a book", "", "\{}", `{"entries":{},"last_serial":0,"newer":1}`)
  io.make_folders(folder())
  io.save(path(), damaged)
  var letter = open("a")
  expect warns(letter.notice, "phrase book can't be read")
  expect say(edit letter, "ask permobil") is :quiet
  expect warns(say(edit letter, each("teach that", "forget phrase permobil")), "can't be read")
  expect say(edit letter, "scratch that|redo that|save") == :done("Saved.")
  expect io.read_text("a") == "Ask permobil\n" and io.read_text(path()) == damaged
}

test "a book that's damaged while a letter is open is left alone until it's mended" {
  var letter = open("a", "Ann")
  say(edit letter, "select all|teach that as nurse")
  sound = io.read(path())
  io.save(path(), "not a book")
  expect warns(say(edit letter, "nurse"), "can't be read") and letter.editor.letter.text == "Nurse"
  expect warns(say(edit letter, "scratch that|scratch that"), "can't be read")
  expect io.read_text(path()) == "not a book"
  io.save(path(), sound)
  expect say(edit letter, "scratch that") is :done(_) and stored("nurse") is none
}

test "the warning doesn't hide that unsaved words have come back" {
  var letter = open("a")
  say(edit letter, "hello")
  io.save(path(), "not a book")
  notice = open("a").notice
  expect warns(notice, "Restored") and warns(notice, "can't be read")
}

test "a disk that fails at any point of a change leaves the book as he's told" {
  var letter = open("a", "Ann Beth")
  say(edit letter, "select ann|teach that as nurse|select beth")
  Disk.failing_changes = [Disk.changes_tried + each(0..10)]
  notice = say(edit letter, "teach that as nurse")
  expect stored("nurse") == if warns(notice, "is as it was") { "Ann" } else { "Beth" }
  Disk.failing_changes = []
  say(edit letter, "scratch that")
  expect stored("nurse") == "Ann"
}

test "a change that the disk doesn't confirm stands, with a warning" {
  var letter = open("a", "Ann")
  say(edit letter, "select all")
  Disk.syncs_before_failure = 1
  expect warns(say(edit letter, "teach that"), "power cut") and stored("ann") == "Ann"
}

test "a power cut at any point of a change loses no phrase, and none that was reported" {
  var letter = open("a", "Ann Beth")
  say(edit letter, "select ann|teach that as nurse|teach that as friend|select beth")
  Disk.power_loss_after = each(0..10)
  notice = say(edit letter, "teach that as nurse")
  Disk.restart(each(0..6))
  expect stored("friend") == "Ann"
  expect stored("nurse") == "Beth" or (stored("nurse") == "Ann" and notice is :problem(_))
}

type Phrase = nurse | friend
type Deed = teach(Phrase) | forget(Phrase) | scratch | redo | crash
type Deeds = List<(Bool, Deed)> where it.size <= 16

// The model has every change that's in force for each phrase, in order. A change can be scratched
// only while it's the last, and redone only on top of the one that it followed.
data Taught { id: Int, text: Text? }
data Memory { phrase: Phrase, change: Taught, followed: Int?, is_spent: Bool = false }
data History { past: List<Memory?> = [], scratched: List<Memory?> = [] }
data Model { changes: Map<Phrase, List<Taught>> = Map() }

fn Model.last(self, phrase: Phrase) -> Taught? { (try @changes.get(phrase)).last() }

fn Model.make(edit self, phrase: Phrase, change: Taught) -> Memory {
  followed = @last(phrase)?.id
  @changes.get_or_insert(phrase, []).push(change)
  Memory { phrase, change, followed }
}

fn Model.cross(edit self, step: Memory?, is_redo: Bool) -> Memory? {
  memory = try step
  needed = if is_redo { memory.followed } else { memory.change.id }
  if memory.is_spent or @last(memory.phrase)?.id != needed {
    return Memory { ..memory, is_spent: true }
  }

  if is_redo { return @make(memory.phrase, memory.change) }
  _ = @changes[memory.phrase].pop()
  memory
}

test "two letters lose or alter a phrase only as he asks, whatever they do in turn" (deeds: Deeds) {
  set_time_limit(120s)
  var letters = [open("0", "Ann"), open("1", "Beth")], model = Model {}
  var histories = [History {}, History {}]
  for id, (is_second, deed) in deeds {
    at = if is_second { 1 } else { 0 }
    edit history = histories[at]
    match deed {
      :teach(phrase) => {
        say(edit letters[at], "select all|teach that as {phrase.name}")
        memory = model.make(phrase, Taught { id, text: letters[at].editor.letter.text })
        history = History { past: history.past + [none, memory] }
      }
      :forget(phrase) => {
        say(edit letters[at], "forget phrase {phrase.name}")
        is_known = model.last(phrase)?.text is not none
        memory = if is_known { model.make(phrase, Taught { id, text: none }) } else { none }
        history = History { past: history.past + [memory] }
      }
      :scratch => {
        say(edit letters[at], "scratch that")
        if history.past.pop() is some(step) {
          history.scratched.push(model.cross(step, is_redo: false))
        }
      }
      :redo => {
        say(edit letters[at], "redo that")
        step: Memory? = if history.scratched.pop() is some(last) { last } else { none }
        history.past.push(model.cross(step, is_redo: true))
      }
      :crash => {
        Disk.restart(id % 9)
        letters[at] = open("{at}", "Text {id}")
        history = History {}
      }
    }

    for phrase in Phrase.all { expect stored(phrase.name) == model.last(phrase)?.text }
  }
}
