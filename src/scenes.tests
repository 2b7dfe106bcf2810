// These run the real main on a simulated machine, which can kill it or lose power.
import extra/tui
import server/scenarios {
  HostProcess, becomes_true, power_loss, read_file, run_command, start_command,
}
import ./main

fn in_scene(scene: fn()) {
  scenarios.run(main.main, autostart: false, settings: ["HOME=/home/tom"], scene)
}

fn screen(editor: HostProcess) -> Text {
  var pane = tui.Pane.new(80, 24, 0)
  _ = pane.push(editor.terminal_output().bytes)
  pane.frame(0).text()
}

// Says the utterance, and waits for the screen to show the text.
fn say(editor: HostProcess, utterance: Str, expected: Str) {
  editor.type_text("{utterance}\r")
  expect becomes_true(5s, () => screen(editor).contains(expected))
}

test "dictation survives a power cut, a kill and a hangup" with scenarios {
  in_scene(() => {
    first = start_command("a.txt", has_terminal: true)
    say(first, "one", "│ One")
    power_loss()

    second = start_command("./a.txt", has_terminal: true)
    say(second, "two", "│ One two")
    second.signal(:kill)
    _ = second.wait_for_exit(5s)

    third = start_command("a.txt", has_terminal: true)
    say(third, "three", "│ One two three")
    third.signal(:hup)
    _ = third.wait_for_exit(5s)
    expect read_file("a.txt") is none

    last = start_command("a.txt", has_terminal: true)
    last.type_text("save and quit\r")
    expect last.wait_for_exit(5s) == 0 and read_file("a.txt") == "One two three\n"
  })
}

test "two letters can be open at once, but not one letter twice" with scenarios {
  in_scene(() => {
    first = start_command("a.txt", has_terminal: true)
    say(first, "for ann", "│ For ann")
    second = start_command("b.txt", has_terminal: true)
    say(second, "to bob", "│ To bob")

    again = run_command("a.txt", has_terminal: true)
    expect again.exit_code == 1 and (again.stdout + again.stderr).contains("already open")

    for editor in [first, second] { editor.type_text("save and quit\r") }
    expect first.wait_for_exit(5s) == 0 and second.wait_for_exit(5s) == 0
    expect read_file("a.txt") == "For ann\n" and read_file("b.txt") == "To bob\n"
  })
}
