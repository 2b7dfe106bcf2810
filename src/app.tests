import io
import system { FakeDisk, FakeEnv }

with Env = FakeEnv { vars: Map.of_pairs([("HOME", "/home/tom")]) },
  Fs, Disk, FileInfo, FileControl = FakeDisk.new()

fn start() -> App { App.open("a.txt", ".") }

fn App.say(edit self, utterances: [Str]) {
  for char in "{utterances.join("\r")}\r".chars { @type_char(char) }
}

fn App.warns(self, text: Str) -> Bool { @notice is :problem(message) and message.contains(text) }

test "a saved letter carries on from its last word" {
  var first = start()
  first.say(["we had", "save", "a good", "save and quit", "this comes too late"])
  expect first.has_quit and first.is_saved()

  var second = start()
  second.say(["week period", "save letter"])
  expect io.read_text("a.txt") == "We had a good week.\n"
}

test "quitting doesn't drop unsaved words unless he says so" {
  var app = start()
  app.say(["hello", "quit editor"])
  expect not app.has_quit and app.warns("isn't saved")
  app.say(["quit without saving"])
  expect app.has_quit and not io.exists("a.txt")
}

test "a save that fails says so, and can be tried again" {
  var app = start()
  app.say(["hello"])
  Fs.free_bytes = 0
  app.say(["save and quit"])
  expect not app.has_quit and app.warns("Not saved")
  Fs.free_bytes = 1_000_000
  app.say(["save and quit"])
  expect app.has_quit and io.read_text("a.txt") == "Hello\n"
}

test "what someone else wrote is replaced only by save anyway" {
  var app = start()
  io.save("a.txt", "Theirs")
  app.say(["mine", "save"])
  expect app.warns("save anyway") and io.read_text("a.txt") == "Theirs"
  app.say(["save anyway"])
  expect io.read_text("a.txt") == "Mine\n"
}

test "scratching a save takes no words with it" {
  var app = start()
  app.say(["hello", "save", "scratch that"])
  expect app.editor.letter.text == "Hello" and app.is_saved()
  expect app.notice == :done("Scratched “save”, which hadn't changed the letter.")
}

test "unsaved words come back, until they're dropped on purpose" {
  var first = start()
  first.say(["hello", "save", "again"])

  var second = start()
  expect second.editor.letter.text == "Hello again" and not second.is_saved()
  second.say(["quit without saving"])
  expect start().editor.letter.text == "Hello"
}

test "a restored draft doesn't replace what was written in the meantime" {
  var first = start()
  first.say(["mine"])
  io.save("a.txt", "Theirs")

  var second = start()
  second.say(["save"])
  expect second.warns("save anyway") and io.read_text("a.txt") == "Theirs"
}

test "dictation goes on, with a warning, when the draft can't be kept" {
  var app = start()
  Fs.free_bytes = 0
  app.say(["hello"])
  expect app.editor.letter.text == "Hello" and app.warns("recovery copy")
}

test "a damaged draft is refused, so that it isn't overwritten" {
  io.save("draft.json", "nonsense")
  expect start() fails drafts.Unreadable { .. }
}

test "a power cut at any point of a save loses nothing" {
  var app = start()
  app.say(["hello", "save", "again"])
  Disk.power_loss_after = each(0..16)
  app.say(["save"])
  Disk.restart(each(0..6))
  expect start().editor.letter.text == "Hello again"
  expect io.read_text("a.txt")[..] is "Hello\n" | "Hello again\n"
}

type Step =
  | dictate
  | scratch
  | save
  | save_anyway
  | other_program_writes
  | fill_disk
  | free_disk
  | fail_change(ahead: u8)
  | lose_power(u8)

type Steps = List<Step> where it.size <= 12

// The other program's write works and lasts, whatever is in store for the editor's.
fn save_despite_faults(contents: Str) {
  free_bytes = replace(edit Fs.free_bytes, 1_000_000)
  failing = replace(edit Disk.failing_changes, [])
  tried = copy Disk.changes_tried
  io.save("a.txt", contents)
  Fs.free_bytes = free_bytes
  Disk.failing_changes =
    failing.filter(at => at >= tried).map(at => at + Disk.changes_tried - tried)
}

test "after a power cut he has the letter that he last saw, unless he was warned" (steps: Steps) {
  set_time_limit(120s)
  var app = start(), theirs: Text? = none

  // The last letter that he had with no warning, and each that he has had since.
  var letters: List<Text> = [""]
  for count, step in steps + [:lose_power(0)] {
    utterance: Text = match step {
      :dictate => "word{count} new line"
      :scratch => "scratch that"
      :save => "save"
      :save_anyway => "save anyway"
      :other_program_writes => {
        // That may replace a letter that's safely saved, and then it's the letter.
        theirs = "Theirs {count}"
        if app.is_saved() or app.notice is :problem(_) { letters.push("Theirs {count}") }
        save_despite_faults("Theirs {count}")
        continue
      }
      :fill_disk | :free_disk => {
        Fs.free_bytes = if step is :fill_disk { 0 } else { 1_000_000 }
        continue
      }
      :fail_change(ahead) => {
        Disk.failing_changes = [Disk.changes_tried + ahead % 12]
        continue
      }
      :lose_power(loss) => {
        Disk.restart(loss % 9)
        app = start()
        if theirs == app.editor.letter.text { theirs = none }  // He has seen it now.
        expect letters.has(app.editor.letter.text)
        continue
      }
    }

    app.say([utterance])
    text = app.editor.letter.text
    if step is :save_anyway { theirs = none }
    if theirs is some(contents) { expect io.read_text("a.txt") == contents }
    if app.notice is not :problem(_) {
      letters.clear()
      if step is :save | :save_anyway { expect io.read_text("a.txt").trim_suffix("\n") == text }
    }

    letters.push(text)
    if app.is_saved() and theirs is some(contents) { letters.push(contents) }
  }
}

test "a Windows file keeps its line ends when it's emptied, saved and written afresh" {
  io.save("a.txt", "\u{feff}Old\r\n")
  var app = start()
  app.say(["select all", "delete that", "save", "one new line two", "save"])
  expect io.read_text("a.txt") == "\u{feff}One\r\nTwo\r\n"
}
