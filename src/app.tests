import io
import system { FakeDisk }

with Fs, Disk, FileInfo, FileControl = FakeDisk.new()

fn start() -> App { App.open("a.txt", ".") }

fn App.say(edit self, utterances: [Str]) {
  for char in "{utterances.join("\r")}\r".chars { @type_char(char) }
}

fn App.warns(self, text: Str) -> Bool { @notice is :problem(message) and message.contains(text) }

test "a saved letter carries on from its last word" {
  var first = start()
  first.say(["we had", "save", "a good", "save and quit", "this comes too late"])
  expect first.has_quit and first.is_saved()

  var second = start()
  second.say(["week period", "save letter"])
  expect io.read_text("a.txt") == "We had a good week.\n"
}

test "quitting doesn't drop unsaved words unless he says so" {
  var app = start()
  app.say(["hello", "quit editor"])
  expect not app.has_quit and app.warns("isn't saved")
  app.say(["quit without saving"])
  expect app.has_quit and not io.exists("a.txt")
}

test "a save that fails says so, and can be tried again" {
  var app = start()
  app.say(["hello"])
  Fs.free_bytes = 0
  app.say(["save and quit"])
  expect not app.has_quit and app.warns("Not saved")
  Fs.free_bytes = 1_000_000
  app.say(["save and quit"])
  expect app.has_quit and io.read_text("a.txt") == "Hello\n"
}

test "what someone else wrote is replaced only by save anyway" {
  var app = start()
  io.save("a.txt", "Theirs")
  app.say(["mine", "save"])
  expect app.warns("save anyway") and io.read_text("a.txt") == "Theirs"
  app.say(["save anyway"])
  expect io.read_text("a.txt") == "Mine\n"
}

test "scratching a save takes no words with it" {
  var app = start()
  app.say(["hello", "save", "scratch that"])
  expect app.editor.letter.text == "Hello" and app.is_saved()
  expect app.notice == :done("Scratched “save”, which hadn't changed the letter.")
}

test "unsaved words come back, until they're dropped on purpose" {
  var first = start()
  first.say(["hello", "save", "again"])

  var second = start()
  expect second.editor.letter.text == "Hello again" and not second.is_saved()
  second.say(["quit without saving"])
  expect start().editor.letter.text == "Hello"
}

test "a restored draft doesn't replace what was written in the meantime" {
  var first = start()
  first.say(["mine"])
  io.save("a.txt", "Theirs")

  var second = start()
  second.say(["save"])
  expect second.warns("save anyway") and io.read_text("a.txt") == "Theirs"
}

test "dictation goes on, with a warning, when the draft can't be kept" {
  var app = start()
  Fs.free_bytes = 0
  app.say(["hello"])
  expect app.editor.letter.text == "Hello" and app.warns("recovery copy")
}

test "a damaged draft is refused, so that it isn't overwritten" {
  io.save("draft.json", "nonsense")
  expect start() fails drafts.Unreadable { .. }
}

test "a power cut at any point of a save loses nothing" {
  var app = start()
  app.say(["hello", "save", "again"])
  Disk.power_loss_after = each(0..16)
  app.say(["save"])
  Disk.restart(each(0..6))
  expect start().editor.letter.text == "Hello again"
  expect io.read_text("a.txt")[..] is "Hello\n" | "Hello again\n"
}
