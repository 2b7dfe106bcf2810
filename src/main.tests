// These tests run the real main on a fake terminal. Time is simulated, so waiting takes no time.
import sim
import sockets { FakeSignals }
import system { At, FakeDisk, FakeEnv, FakeLog, FakeStdin, FakeStdout }
import unix { FakeTerminal }

with Env = FakeEnv { vars: Map.of_pairs([("HOME", "/home/tom")]), arguments: ["a.txt"] },
  Fs, Disk, FileInfo, FileControl = FakeDisk.new(),
  Log = FakeLog.new(),
  Signals = FakeSignals.new(),
  Stdin = FakeStdin { input: [], stays_open: true },
  Stdout, Console = FakeStdout.new(),
  Terminal = FakeTerminal.new()

test "a letter is written and saved by voice, and the terminal is put back" {
  run_as_written()  // If the keys were lost, the program would rightly keep running.
  Stdin.after(1s, "dear ann comma\r")
  Stdin.after(2s, "save and quit\r")
  expect main() == 0 and Terminal.mode is :normal
  expect Fs.files["a.txt"] == "Dear Ann,\n"
}

test "Ctrl-C isn't a success" {
  run_as_written()
  Stdin.after(1s, "\x03")
  expect main() == 130
}

test "the terminal is put back after SIGTERM" {
  run_as_written()  // If the signal were lost, the program would rightly keep running.
  Signals.after(1s, :term)
  _ = main()
  expect Terminal.mode is :normal and Signals.exit_signal == :term
}

test "it says so if there's no terminal" {
  Terminal.attached = false
  expect main() == 1 and Log.lines.any(line => line.contains("can't use the terminal"))
}

test "words that the disk won't take are printed at the end" {
  run_as_written()
  Fs.max_file_size = 0
  Stdin.after(1s, "last words\r")
  Stdin.after(2s, "\x03")
  expect main() == 1 and Stdout.out.ends_with("Last words\n")
}

// No utterance is known to panic, so this stands in for a bug. The recovery copy is removed when an
// utterance brings the letter back to what's saved, which is after that utterance has changed it.
type PanicsOnRemove {}

PanicsOnRemove is Fs {
  forward begin, read, write, list, list_with_stat, stat_path, prefetch, mkdir, mkdir_above, rename

  fn remove(self, _at: At) -> Fs.remove { panic("a planted bug") }
}

test "an utterance that panics leaves the letter as it was, and the next ones are heard" {
  run_as_written()
  sim.allow_panics(1)
  Fs.files["a.txt"] = copy "Hello\n".bytes
  Stdin.after(1s, "again\rand again\r")
  Stdin.after(2s, "delete again and again\r")
  Stdin.after(3s, "scratch that\rsoon\r")
  Stdin.after(4s, "\x03")
  with Fs = PanicsOnRemove {} { expect main() == 130 }
  expect App.open("a.txt", drafts.make_folder("a.txt")).editor.letter.text == "Hello again soon"
}

test "an utterance that panics in a paste drops that paste, and nothing else" {
  run_as_written()
  sim.allow_panics(1)
  Fs.files["a.txt"] = copy "Hello\n".bytes
  Stdin.after(1s, "again\r")
  Stdin.after(2s, "\x1b[200~pasted\rdelete again pasted\rtoo\r\x1b[201~")
  Stdin.after(3s, "soon\r")
  Stdin.after(4s, "\x03")
  with Fs = PanicsOnRemove {} { expect main() == 130 }
  expect App.open("a.txt", drafts.make_folder("a.txt")).editor.letter.text == "Hello again soon"
}

test "words come back through a link, and no file is read but the letter, its copy and the book" {
  run_as_written()
  io.make_folders("real")
  file_details.make_symlink("real", "link")
  Stdin.after(1s, "hello there period\r")
  Stdin.after(2s, "\x03")
  expect edit_letter("link/a.txt") == 130
  Stdin.after(1s, "save and quit\r")
  expect edit_letter("real/a.txt") == 0 and Fs.files["real/a.txt"] == "Hello there.\n"

  kept = drafts.file_in(drafts.make_folder("real/a.txt")).display()
  read = Fs.read.calls.map(call => if call.args.at is :path(path) { path.display() } else { "" })
  book = book_file.path().display()
  expect read == ["link/a.txt", kept, book, book, "real/a.txt", kept, book, book]
}
