// These tests run the real main on a fake terminal. Time is simulated, so waiting takes no time.
import sockets { FakeSignals }
import system { FakeDisk, FakeEnv, FakeLog, FakeStdin, FakeStdout }
import unix { FakeTerminal }

with Env = FakeEnv { vars: Map.of_pairs([("HOME", "/home/tom")]), arguments: ["a.txt"] },
  Fs, Disk, FileInfo, FileControl = FakeDisk.new(),
  Log = FakeLog.new(),
  Signals = FakeSignals.new(),
  Stdin = FakeStdin { input: [], stays_open: true },
  Stdout, Console = FakeStdout.new(),
  Terminal = FakeTerminal.new()

test "a letter is written and saved by voice, and the terminal is put back" {
  run_as_written()  // If the keys were lost, the program would rightly keep running.
  Stdin.after(1s, "dear ann comma\r")
  Stdin.after(2s, "save and quit\r")
  expect main() == 0 and Terminal.mode is :normal
  expect Fs.files["a.txt"] == "Dear Ann,\n"
}

test "Ctrl-C isn't a success" {
  run_as_written()
  Stdin.after(1s, "\x03")
  expect main() == 130
}

test "the terminal is put back after SIGTERM" {
  run_as_written()  // If the signal were lost, the program would rightly keep running.
  Signals.after(1s, :term)
  _ = main()
  expect Terminal.mode is :normal and Signals.exit_signal == :term
}

test "it says so if there's no terminal" {
  Terminal.attached = false
  expect main() == 1 and Log.lines.any(line => line.contains("can't use the terminal"))
}

test "words that the disk won't take are printed at the end" {
  run_as_written()
  Fs.max_file_size = 0
  Stdin.after(1s, "last words\r")
  Stdin.after(2s, "\x03")
  expect main() == 1 and Stdout.out.ends_with("Last words\n")
}
