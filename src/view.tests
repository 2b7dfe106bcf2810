// A Session runs the view with no terminal.

fn screen_after(keys: Str) -> Text {
  var app = App.new(), session = ui.Session.new((40, 10))
  session.send_keys(keys)
  frame = session.render((edit provider) => with ui.View = edit provider { show(edit app) })
  frame.text()
}

test "words wait on the bottom row until the utterance ends" {
  expect screen_after("good day").contains("Hearing: good day")
  expect not screen_after("good day").contains("│ Good day")
  expect screen_after("good day{each("\r", "\n", "\r\n")}").contains("│ Good day")
}

test "Backspace takes back a key" { expect screen_after("cafe\x7fé\r").contains("│ Café") }

test "a paste is heard as keys are" {
  screen = screen_after("\x1b[200~good\tday\rto\x1b[201~")
  expect screen.contains("│ Good day") and screen.contains("Hearing: to")
}

test "the end of a long utterance stays in sight" {
  expect screen_after("{"very ".repeat(20)}long").contains("very long")
}
