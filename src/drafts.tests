import file_details
import system { FakeDisk, FakeEnv }
import ./app { App }

with Env = FakeEnv { vars: Map.of_pairs([("HOME", "/home/tom")]) },
  Fs, Disk, FileInfo, FileControl = FakeDisk.new()

// Opens the letter as main does, says the utterances, and stops as if it had crashed.
fn text_after(letter: Path, utterances: [Str]) -> Text {
  var app = App.open(letter, make_folder(letter))
  for char in "{utterances.join("\r")}\r".chars { app.type_char(char) }
  app.editor.letter.text
}

test "unsaved words come back when the letter is reached through a link" {
  io.make_folders("letters")
  file_details.make_symlink("letters", "mail")
  _ = text_after("mail/a.txt", ["precious words"])
  expect text_after("letters/a.txt", []) == "Precious words"
}

test "a link that now leads to another letter doesn't bring the first one's words" {
  io.save("ann.txt", "For Ann\n")
  io.save("bob.txt", "For Bob\n")
  file_details.make_symlink("ann.txt", "latest.txt")
  _ = text_after("latest.txt", ["with love"])
  io.remove("latest.txt")
  file_details.make_symlink("bob.txt", "latest.txt")
  expect text_after("latest.txt", []) == "For Bob"
}
