// A Session runs the view with no terminal.
import system { FakeDisk }
import ./drafts
import ./help

with Fs, Disk, FileInfo, FileControl = FakeDisk.new()

fn frame_after(keys: Str, size: (Int, Int) = (40, 10)) -> Frame {
  // An earlier call's words would be restored, or run into these.
  drafts.discard(".")
  _ = Hearing.finish()
  var app = App.open("a.txt", "."), session = ui.Session.new(size)
  session.send_keys(keys)
  session.render((edit provider) => with ui.View = edit provider { show(edit app) })
}

fn screen_after(keys: Str, size: (Int, Int) = (40, 10)) -> Text { frame_after(keys, size).text() }

fn numbered_lines(count: Int) -> Text {
  List.filled_by(count, n => "row {n + 1} new line\r").join("")
}

test "words wait on the bottom row until the utterance ends" {
  expect screen_after("good day").contains("Hearing: good day")
  expect not screen_after("good day").contains("│ Good day")
  expect screen_after("good day{each("\r", "\n", "\r\n")}").contains("│ Good day")
}

test "Backspace takes back a key" { expect screen_after("cafe\x7fé\r").contains("│ Café") }

test "a paste is heard as keys are" {
  screen = screen_after("\x1b[200~good\tday\rto\x1b[201~")
  expect screen.contains("│ Good day") and screen.contains("Hearing: to")
}

test "the end of a long utterance stays in sight" {
  expect screen_after("{"very ".repeat(20)}long").contains("very long")
}

test "the cursor is where the next words will go" {
  expect frame_after("hi new line you\r").cursor == (5, 2)
  expect frame_after("hi new line you\rgo to top\r").cursor == (2, 1)
}

test "the screen says what was scratched, and what would be next" {
  screen = screen_after("one\rtwo\rscratch that\r")
  expect screen.contains("Scratched “two”.") and screen.contains("would reverse: one")
}

test "turning a page leaves the cursor, and dictation comes back to it" {
  paged = numbered_lines(20) + "page up\rpage up\r"
  expect screen_after(paged).contains("Row 9 ") and screen_after(paged).contains("Row 13")
  expect frame_after(paged).cursor is none
  expect screen_after(paged + "page down\r").contains("Row 17")
  expect screen_after(paged + "done\r").contains("Row 20")
}

test "a screen with no room for the letter still hears" {
  var app = App.open("a.txt", "."), session = ui.Session.new((each(1, 4, 40), each(1, 3, 5)))
  session.send_keys("hello\rpage up\rpage down\r")
  _ = session.render((edit provider) => with ui.View = edit provider { show(edit app) })
  expect app.editor.letter.text == "Hello"
}

test "competing matches are numbered in the letter and in a list" {
  keys = "their dog and there cat\rchange their to our\r"
  screen = screen_after(keys, (60, 16))
  expect screen.contains("[1]Their dog and [2]there cat")
  expect screen.contains("[2] Change to “our”: Their dog and there cat")

  picked = screen_after(keys + "two\r", (60, 16))
  expect picked.contains("Their dog and our cat") and not picked.contains("[1]")
}

test "a number doesn't push its word off the edge" {
  screen = screen_after("one cat sat by the other small cat\rselect cat\r", (40, 16))
  expect screen.contains("│ One [1]cat sat by the other small ") and screen.contains("│ [2]cat ")
}

test "a long list starts near the cursor, and has pages" {
  keys = numbered_lines(12) + "select row\r"
  expect screen_after(keys, (70, 20)).contains("[12] Select")
  expect screen_after(keys + "next page\r", (70, 20)).contains("no more choices")

  first_page = screen_after(keys + "previous page\rprevious page\r", (70, 20))
  expect first_page.contains("[1] Select") and first_page.contains("[1]Row 1")
}

test "when only the end of a range is in doubt, the numbers are at the ends" {
  screen = screen_after("dear ann come soon very soon\rselect from dear through soon\r", (60, 16))
  expect screen.contains("Dear Ann come [1]soon very [2]soon") and screen.contains("Ending where?")
}

test "the title says when there's something to save" {
  expect screen_after("hello\r").contains("a.txt (not saved)")
  expect not screen_after(each("", "hello\rsave\r", "hello\rscratch that\r"))
    .contains("(not saved)")
}

test "the help fits a usual screen, and gives way to the next utterance" {
  screen = screen_after("what can I say\r", (80, 24))
  expect help.text.lines().all(line => screen.contains(line))
  expect screen_after("hi\rhelp\r{each("close help", "cancel", "there", "select zebra")}\r")
    .contains("│ Hi")
}

test "the help is paged by voice on a small screen" {
  expect not screen_after("help\r").contains("Finish")
  expect screen_after("help\r" + "page down\r".repeat(9)).contains("Finish")
}

test "a line break is numbered too, even after a full row" {
  screen = screen_after("a new line {"b".repeat(35)} new line c\rdelete new line\r", (40, 16))
  expect screen.contains("│ A[1] ") and screen.contains("│ [2]   ")
}
