import file_details
import system { FakeDisk, FakeEnv }
import ./app { App }

with Env = FakeEnv { vars: Map.of_pairs([("HOME", "/home/tom")]) },
  Fs, Disk, FileInfo, FileControl = FakeDisk.new()

// Opens the letter as main does, says the utterances, and stops as if it had crashed.
fn text_after(letter: Path, utterances: [Str]) -> Text {
  var app = App.open(letter, make_folder(letter))
  for char in "{utterances.join("\r")}\r".chars { app.type_char(char) }
  app.editor.letter.text
}

test "unsaved words come back when the letter is reached through a link" {
  io.make_folders("letters")
  file_details.make_symlink("letters", "mail")
  _ = text_after("mail/a.txt", ["precious words"])
  expect text_after("letters/a.txt", []) == "Precious words"
}

test "a link that now leads to another letter doesn't bring the first one's words" {
  io.save("ann.txt", "For Ann\n")
  io.save("bob.txt", "For Bob\n")
  file_details.make_symlink("ann.txt", "latest.txt")
  _ = text_after("latest.txt", ["with love"])
  io.remove("latest.txt")
  file_details.make_symlink("bob.txt", "latest.txt")
  expect text_after("latest.txt", []) == "For Bob"
}

// Each name with the letter that it leads to.
const names: List<(Text, Text)> = [
  ("home/letters/a.txt", "a"),
  ("./home/letters/../letters/a.txt", "a"),
  ("mail/a.txt", "a"),
  ("mail/../letters/a.txt", "a"),
  ("latest.txt", "a"),
  ("mail/../a.txt", "home's a"),
  ("home/a.txt", "home's a"),
  ("a.txt", "top a"),
  ("mail/b.txt", "b"),
]

fn folders_of_names() -> List<Text> {
  names.map(((name, _)) => make_folder(system.any_path(name)).display())
}

test "two names share a draft just if they lead to one letter, whether or not it's saved yet" {
  io.make_folders("home/letters")
  file_details.make_symlink("home/letters", "mail")
  file_details.make_symlink("mail/a.txt", "latest.txt")
  unsaved = folders_of_names()
  for (name, letter) in names { io.save(system.any_path(name), letter) }
  saved = folders_of_names()
  for i, (name, letter) in names {
    for j, (other_name, other_letter) in names {
      expect (name, other_name, unsaved[i] == saved[j])
        == (name, other_name, letter == other_letter)
    }
  }
}

test "a letter keeps its draft while its folder is away" {
  file_details.make_symlink("disk/letters", "mail")
  _ = text_after("mail/a.txt", ["precious words"])
  io.make_folders("disk/letters")
  expect text_after("mail/a.txt", []) == "Precious words"
}
