// A Session runs the view with no terminal.
import io
import system { FakeDisk, FakeEnv }
import ./book_file
import ./drafts
import ./help

with Env = FakeEnv { vars: Map.of_pairs([("HOME", "/home/tom")]) },
  Fs, Disk, FileInfo, FileControl = FakeDisk.new()

fn frame_after(keys: Str, size: (Int, Int) = (40, 10)) -> Frame {
  // An earlier call's words would be restored, or run into these.
  drafts.discard(".")
  io.make_folders(drafts.root())
  _ = Hearing.finish()
  var app = App.open("a.txt", "."), session = ui.Session.new(size)
  session.send_keys(keys)
  session.render((edit provider) => with ui.View = edit provider { show(edit app) })
}

fn screen_after(keys: Str, size: (Int, Int) = (40, 10)) -> Text { frame_after(keys, size).text() }

fn numbered_lines(count: Int) -> Text {
  List.filled_by(count, n => "row {n + 1} new line\r").join("")
}

test "words wait on the bottom row until the utterance ends" {
  expect screen_after("good day").contains("Hearing: good day")
  expect not screen_after("good day").contains("│ Good day")
  expect screen_after("good day{each("\r", "\n", "\r\n")}").contains("│ Good day")
}

test "Backspace takes back a key" { expect screen_after("cafe\x7fé\r").contains("│ Café") }

test "a paste is heard as keys are" {
  screen = screen_after("\x1b[200~good\tday\rto\x1b[201~")
  expect screen.contains("│ Good day") and screen.contains("Hearing: to")
}

test "the end of a long utterance stays in sight" {
  expect screen_after("{"very ".repeat(20)}long").contains("very long")
}

test "the cursor is where the next words will go" {
  expect frame_after("hi new line you\r").cursor == (5, 2)
  expect frame_after("hi new line you\rgo to top\r").cursor == (2, 1)
}

test "the screen says what was scratched, and what would be next" {
  screen = screen_after("one\rtwo\rscratch that\r")
  expect screen.contains("Scratched “two”.") and screen.contains("would reverse: one")
}

test "turning a page leaves the cursor, and dictation comes back to it" {
  paged = numbered_lines(20) + "page up\rpage up\r"
  expect screen_after(paged).contains("Row 9 ") and screen_after(paged).contains("Row 13")
  expect frame_after(paged).cursor is none
  expect screen_after(paged + "page down\r").contains("Row 17")
  expect screen_after(paged + "done\r").contains("Row 20")
}

test "a screen with no room for the letter still hears" {
  var app = App.open("a.txt", "."), session = ui.Session.new((each(1, 4, 40), each(1, 3, 5)))
  session.send_keys("hello\rpage up\rpage down\r")
  _ = session.render((edit provider) => with ui.View = edit provider { show(edit app) })
  expect app.editor.letter.text == "Hello"
}

test "competing matches are numbered in the letter and in a list" {
  keys = "their dog and there cat\rchange their to our\r"
  screen = screen_after(keys, (60, 16))
  expect screen.contains("[1]Their dog and [2]there cat")
  expect screen.contains("[2] Change to “our”: Their dog and there cat")

  picked = screen_after(keys + "two\r", (60, 16))
  expect picked.contains("Their dog and our cat") and not picked.contains("[1]")
}

test "change all says how many places it changed, and the help lists it" {
  screen = screen_after("jon met jon\rchange all jon to tom\r")
  expect screen.contains("│ Tom met tom") and screen.contains("Changed 2 places to “tom”.")
  expect screen_after("help\r", (80, 24))
    .contains("change all X to WORDS, replace all X with WORDS")
}

test "among other choices, the list opens at the one that changes all" {
  screen = screen_after("all right new line\r".repeat(12) + "change all right to fine\r", (70, 20))
  expect screen.contains("[1]All [2]right") and screen.contains("[1] Change to “fine”: All right")
  expect screen.contains("[2] Change every one to “fine”: All right")
}

test "a number doesn't push its word off the edge" {
  screen = screen_after("one cat sat by the other small cat\rselect cat\r", (40, 16))
  expect screen.contains("│ One [1]cat sat by the other small ") and screen.contains("│ [2]cat ")
}

test "a long list starts near the cursor, and has pages" {
  keys = numbered_lines(12) + "select row\r"
  expect screen_after(keys, (70, 20)).contains("[12] Select")
  expect screen_after(keys + "next page\r", (70, 20)).contains("no more choices")

  first_page = screen_after(keys + "previous page\rprevious page\r", (70, 20))
  expect first_page.contains("[1] Select") and first_page.contains("[1]Row 1")
}

test "when only the end of a range is in doubt, the numbers are at the ends" {
  screen = screen_after("dear ann come soon very soon\rselect from dear through soon\r", (60, 16))
  expect screen.contains("Dear Ann come [1]soon very [2]soon") and screen.contains("Ending where?")
}

test "the title says when there's something to save" {
  expect screen_after("hello\r").contains("a.txt (not saved)")
  expect not screen_after(each("", "hello\rsave\r", "hello\rscratch that\r"))
    .contains("(not saved)")
}

test "the help fits a usual screen, and gives way to the next utterance" {
  screen = screen_after("what can I say\r", (80, 24))
  expect help.text.lines().all(line => screen.contains(line))
  expect screen_after("hi\rhelp\r{each("close help", "cancel", "there", "select zebra")}\r")
    .contains("│ Hi")
}

test "the help is paged by voice on a small screen" {
  expect not screen_after("help\r").contains("Finish")
  expect screen_after("help\r" + "page down\r".repeat(9)).contains("Finish")
}

test "a line break is numbered too, even after a full row" {
  screen = screen_after("a new line {"b".repeat(35)} new line c\rdelete new line\r", (40, 16))
  expect screen.contains("│ A[1] ") and screen.contains("│ [2]   ")
}

table Spelling | word: Str {
  plain        | "their"
  other        | "there"
  marked       | "they're"
}

table Filler | said: Str {
  nothing    | ""
  wide       | "日本語の é"
  comma      | "comma"
  long       | "and so on and so forth"
}

type Matches = List<(Spelling, Filler)> where 2 <= it.size <= 7

// Each match is followed by a tag, such as q3, which says where it is.
fn tagged(matches: Matches, changed: Int?) -> Text {
  var said = "so"
  for at, (spelling, filler) in matches {
    said.add(" {if at == changed { "our" } else { spelling.word }} q{at} {filler.said}")
  }

  said
}

fn text_after(keys: Str) -> Text {
  _ = frame_after(keys)
  App.open("a.txt", ".").editor.letter.text
}

test "saying the number that's drawn at a match changes that match" (matches: Matches) {
  set_time_limit(120s)
  asked = "{tagged(matches, none)}\rchange their to our\r"
  screen = screen_after(asked, (300, 16))
  for at, (spelling, _) in matches {
    (before, some(_)) = screen.cut_text("]{spelling.word} q{at}") else panic("q{at} has no number")
    number = before.cut_last('[').1 else panic("the number has no bracket")
    expect text_after("{asked}{number}\r") == text_after("{tagged(matches, at)}\r")
  }
}

test "the list gives each match the number that picks it, on every page" {
  row = each(1..=12)
  asked = numbered_lines(12) + "uppercase row\r" + "previous page\r".repeat(2 - (row - 1) / 5)
  listed = screen_after(asked, (70, 20))
    .lines()
    .map(line => "{line}")
    .first_where(line => { line.contains("[{row}] Uppercase: ") })

  expect listed is some(line) and line.contains("Row {row}¶")
  expect text_after("{asked}{row}\r")
    == text_after(numbered_lines(12)).replace("Row {row}\n", "ROW {row}\n")
}

test "both picks of a range go by the numbers that are drawn" {
  asked = "so dear a dear b soon c soon d\rdelete from dear through soon\r"
  expect screen_after(asked, (60, 16)).contains("So [1]dear a [2]dear b soon c soon d")
  expect screen_after(asked, (60, 16)).contains("[2] Delete, starting at: ")
  expect screen_after(asked + "two\r", (60, 16)).contains("So dear a dear b [1]soon c [2]soon d")
  expect text_after(asked + "two\rone\r") == "So dear a c soon d"
  expect text_after(asked + "one\rtwo\r") == "So d"
}

test "a lone guess is put as a question" {
  screen = screen_after("a long peach\rinsert ripe before beach\r", (60, 16))
  expect screen.contains("Did you mean this?") and screen.contains("A long [1]peach")
  expect screen.contains("[1] Insert “ripe” before: ")
}

test "the letter stays in sight after a long utterance is scratched" {
  keys = "first words\r{"and so we went on ".repeat(90)}\rscratch that\r"
  expect screen_after(keys, (80, 24)).contains("│ First words")
}

fn teaching(text: Str, phrase: Str) -> Text { "{text}\rteach that as {phrase}\rdelete that\r" }

test "the phrases are listed alphabetically, with their whole texts" {
  keys = teaching("Zed", "zed")
    + teaching("Ébé", "émile")
    + teaching("Gone", "gone")
    + teaching("tom O'Reilly new line 14 Elm Street of the town of Springfield", "home")
    + teaching("Al", "al")
    + "forget phrase gone\rshow phrases\r"
  rows = screen_after(keys, (40, 12))
    .lines()[1..7]
    .map(row => "{row.trim_prefix("│ ").trim_suffix("│").trim_end()}")
  expect rows == [
    "al: Al",
    "émile: Ébé",
    "home: Tom O'Reilly",
    "    14 Elm Street of the town of",
    "Springfield",
    "zed: Zed",
  ]
}

test "the list of phrases pages and closes as the help does" {
  keys = List.filled_by(12, n => teaching("text", "name {n + 10}")).join("") + "hi\rshow phrases\r"
  expect screen_after(keys).contains("name 10: Text") and not screen_after(keys).contains("name 21")
  expect screen_after(keys + "page down\rnext page\r").contains("name 21: Text")
  expect screen_after(keys + "page down\rpage up\r").contains("name 10: Text")
  expect screen_after(keys + each("close help\r", "cancel that\r", "there\r", "scratch that\r"))
    .contains("│ Hi")
}

test "the list follows the book, even if another letter shortens it under a later page" {
  io.make_folders(drafts.root())
  var app = App.open("a.txt", "."), session = ui.Session.new((40, 10))
  session.send_keys(
    teaching("é new line ".repeat(20), "long") + "show phrases\r" + "page down\r".repeat(5)
  )
  _ = session.render((edit provider) => with ui.View = edit provider { show(edit app) })
  io.remove(book_file.path())
  session.send_keys(each("page up\r", "help\rscratch that\r"))
  frame = session.render((edit provider) => with ui.View = edit provider { show(edit app) })
  expect frame.text().contains("no phrases yet")
}

test "the list says so if the book can't be read" {
  io.make_folders(drafts.root())
  io.save(book_file.path(), "not a book")
  expect screen_after("show phrases\r").contains("│ The phrase book can't be read.")
}

test "a tab in a taught text is drawn as it is in the letter" {
  io.save("a.txt", "Tom\tLee")
  expect screen_after("select all\rteach that\rshow phrases\r").contains("tom lee: Tom    Lee")
}
