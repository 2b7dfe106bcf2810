// These run the real main on a simulated machine, which can kill it or lose power.
import sim
import extra/tui
import server/scenarios {
  HostProcess, becomes_true, power_loss, read_file, run_command, start_command, write_file,
}
import ./main

fn in_scene(scene: fn()) {
  scenarios.run(main.main, autostart: false, settings: ["HOME=/home/tom"], scene)
}

fn screen(editor: HostProcess) -> Text {
  var pane = tui.Pane.new(80, 24, 0)
  _ = pane.push(editor.terminal_output().bytes)
  pane.frame(0).text()
}

// Says the utterance, and waits for the screen to show the text.
fn say(editor: HostProcess, utterance: Str, expected: Str) {
  editor.type_text("{utterance}\r")
  expect becomes_true(5s, () => screen(editor).contains(expected))
}

test "dictation survives a power cut, a kill and a hangup" with scenarios {
  in_scene(() => {
    first = start_command("a.txt", has_terminal: true)
    say(first, "one", "│ One")
    power_loss()

    second = start_command("./a.txt", has_terminal: true)
    say(second, "two", "│ One two")
    second.signal(:kill)
    _ = second.wait_for_exit(5s)

    third = start_command("a.txt", has_terminal: true)
    say(third, "three", "│ One two three")
    third.signal(:hup)
    _ = third.wait_for_exit(5s)
    expect read_file("a.txt") is none

    last = start_command("a.txt", has_terminal: true)
    last.type_text("save and quit\r")
    expect last.wait_for_exit(5s) == 0 and read_file("a.txt") == "One two three\n"
  })
}

test "two letters can be open at once, but not one letter twice" with scenarios {
  in_scene(() => {
    first = start_command("a.txt", has_terminal: true)
    say(first, "for ann", "│ For ann")
    second = start_command("b.txt", has_terminal: true)
    say(second, "to bob", "│ To bob")

    again = run_command("a.txt", has_terminal: true)
    expect again.exit_code == 1 and (again.stdout + again.stderr).contains("already open")

    for editor in [first, second] { editor.type_text("save and quit\r") }
    expect first.wait_for_exit(5s) == 0 and second.wait_for_exit(5s) == 0
    expect read_file("a.txt") == "For ann\n" and read_file("b.txt") == "To bob\n"
  })
}

const book = "/home/tom/.local/state/spoken/phrases.json"

test "a scratched teaching is out of the book, even if the editor is killed" with scenarios {
  in_scene(() => {
    write_file("a.txt", "Beth\n")
    first = start_command("a.txt", has_terminal: true)
    say(first, "Ann\rteach that as my nurse\rdelete ann", "Deleted")
    say(first, "select beth\rteach that as my nurse", "It replaced “Ann”")
    say(first, "scratch that", "Scratched")
    first.signal(:kill)
    _ = first.wait_for_exit(5s)

    second = start_command("b.txt", has_terminal: true)
    say(second, "ask my nurse\rforget phrase my nurse\ror my nurse", "│ Ask Ann or my nurse ")
    say(second, "scratch that\rscratch that\ror my nurse", "│ Ask Ann or Ann ")
    second.type_text("save and quit\r")
    expect second.wait_for_exit(5s) == 0 and read_file("b.txt") == "Ask Ann or Ann\n"
  })
}

test "two letters share one book, and one that's damaged is left alone" with scenarios {
  in_scene(() => {
    first = start_command("a.txt", has_terminal: true)
    second = start_command("b.txt", has_terminal: true)
    say(first, "medicare\rteach that", "Taught")
    say(second, "permobil\rteach that", "Taught")
    say(second, "show phrases", "│ medicare: Medicare")
    expect screen(second).lines()[2].starts_with("│ permobil: Permobil")
    say(first, "scratch that", "Scratched")
    for editor in [first, second] {
      say(editor, "close help", "Scratch that")
      say(editor, "show phrases", "│ permobil: Permobil")
      expect not screen(editor).contains("medicare")
      editor.type_text("quit without saving\r")
      expect editor.wait_for_exit(5s) == 0
    }

    write_file(book, "not a book")
    third = start_command("c.txt", has_terminal: true)
    say(third, "", "The phrase book can't be read")
    say(third, "ask permobil", "│ Ask permobil")
    say(third, "teach that", "That can't be done")
    third.type_text("save\rquit editor\r")
    expect third.wait_for_exit(5s) == 0 and read_file("c.txt") == "Ask permobil\n"
    expect read_file(book) == "not a book"
  })
}

test "letters that teach at the same moment lose none of each other's phrases" with scenarios {
  set_time_limit(120s)
  in_scene(() => {
    names = ["ann", "bob"]
    editors = names.map(name => start_command("{name}.txt", has_terminal: true))
    for at, editor in editors { say(editor, names[at], "would reverse") }

    // Each may be paused at any file operation, but for less time than the other waits.
    sim.set_max_delay(100ms)
    simulate(only: [], () => {
      for at, editor in editors {
        editor.type_text("teach that\rteach that as {names[at]} too\rscratch that\r")
        editor.type_text("quit without saving\r")
      }

      for editor in editors { expect editor.wait_for_exit(60s) == 0 }
    })

    last = start_command("c.txt", has_terminal: true)
    say(last, "so ann too or bob too", "│ So Ann too or Bob too")
    last.type_text("quit without saving\r")
    expect last.wait_for_exit(5s) == 0
  })
}
