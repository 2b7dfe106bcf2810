// Types into the built program, PROGRAM, on a terminal of its own, and checks what it draws.
//
// Whole screens are tested with a ui.Session, in src/view.tests.
import exec
import io
import net
import settings
import tasks
import extra/tui

// Plays the program's output on `screen`, which is a terminal emulator, until that shows `text`.
fn wait_for(terminal: net.Conn, edit screen: tui.Pane, text: Str) {
  while not screen.frame(0).text().contains(text) {
    output = tasks.limit_waits(10s, () => terminal.next()) catch _ { none }
    _ = screen.push(output else panic("it didn't show {text}, but {screen.frame(0).text()}"))
  }
}

// Says each utterance and waits for the screen to show its text. Then it saves and quits.
fn session(steps: [(Str, Str)], time_limit: Duration? = none) {
  program = settings.program("PROGRAM") else panic("PROGRAM isn't set")
  options = exec.Start {
    input: :terminal,
    output: :terminal,
    rows: 24,
    columns: 80,
    settings: [exec.EnvVar { name: "XDG_STATE_HOME", value: "state" }],
    input_permit: exec.any_input(),
  }

  :started(child) = exec.start("{program} letter.txt", options) else panic("it didn't start")
  terminal = Exec.stream(child, :input) else panic("it has no terminal")
  var screen = tui.Pane.new(80, 24, 0)
  wait_for(terminal, edit screen, "Hearing:")
  for (utterance, shown) in steps {
    started = Clock.monotonic()
    terminal.add("{utterance}\r".bytes)
    wait_for(terminal, edit screen, shown)
    took = Clock.monotonic() - started
    if time_limit is some(limit) and took > limit { panic("{utterance} took {took}") }
  }

  terminal.add("save and quit\r".bytes)

  // Read to the end, since it can't end while the terminal's buffer is full.
  while tasks.limit_waits(10s, () => terminal.next()) is not none {}
  if not exec.wait_for_end(child) is :exited(0) { panic("it didn't end cleanly") }
}

fn main() {
  saves_a_new_letter()
  picks_among_many_ranges()
  tidies_marks_among_abbreviations()
  keeps_to_the_last_paragraph()
  changes_all_in_time()
  changes_all_on_one_line_in_time()
  teaches_a_huge_phrase()
}

const paragraph = "Dear Ann, their garden is lovely. Please write soon.\n\n"

fn saves_a_new_letter() {
  session([("good day", "│ Good day")])
  if io.read_text("letter.txt") != "Good day\n" { panic("it didn't save the letter") }
}

// A megabyte, in which a range has 20,000 starts and as many ends.
fn picks_among_many_ranges() {
  io.save("letter.txt", paragraph.repeat(20_000))
  session([
    ("select from dear through soon", "There are 20000."),
    ("nineteen thousand", "There are 1001."),
    ("one", "Selected"),
    ("change there to our", "There are 20000."),
    ("one", "Dear Ann, our garden"),
  ])
  expected = paragraph.replace("their", "our") + paragraph.repeat(19_999)
  if io.read_text("letter.txt") != expected { panic("it didn't save just the one correction") }
}

// A megabyte of abbreviations and marks.
fn tidies_marks_among_abbreviations() {
  errand = "However, come at 3 p.m. Bring pads, etc. and tea.\n\n"
  io.save("letter.txt", errand.repeat(20_000) + "Good news.\n\nCall at noon. Love, Tom.")
  session([
    ("change noon to 4 p.m.", "Call at 4 p.m. Love, Tom."),
    ("delete last sentence", "Deleted “Love, Tom.”"),
    ("thanks comma ann period", "Call at 4 p.m. Thanks, ann."),
    ("delete ann", "Call at 4 p.m. Thanks."),
    ("delete good news", "Deleted “Good news”"),
  ])
  tidied = errand.repeat(20_000) + "Call at 4 p.m. Thanks.\n"
  if io.read_text("letter.txt") != tidied {
    panic("it didn't tidy just the marks beside each edit")
  }
}

// A megabyte in which each paragraph ends with a shared period.
fn keeps_to_the_last_paragraph() {
  visit = "Ask Dr. Lee, a well-known man, to come at 3 p.m.\n\n"
  io.save("letter.txt", visit.repeat(20_000) + "Call Prof. Kay or John for a follow-up at 5 a.m.")
  session([
    ("delete prof", "Call Kay or John"),
    ("change john to them", "Call Kay or them"),
    ("delete up", "for a follow at"),
    ("insert sharp after a.m.", "5 a.m. sharp."),
    ("delete last sentence", "Deleted “Call Kay"),
    ("thanks", "│ Thanks"),
  ])
  if io.read_text("letter.txt") != visit.repeat(20_000) + "Thanks\n" {
    panic("it didn't keep to the last paragraph")
  }
}

// Ten thousand places in a megabyte, among twice as many shared periods.
fn changes_all_in_time() {
  reminder = "Ask Jon, a well-known man, to come at 3 p.m.\n\n"
    + "Bring the tea that we all like, and pads, cups, etc.\n\n"
  io.save("letter.txt", reminder.repeat(10_000))
  session(
    steps: [
      ("change all jon to tom", "Changed 10,000 places to “tom”."),
      ("scratch that", "Ask Jon"),
      ("redo that", "Ask Tom"),
      ("replace all 3 p.m. with noon", "Changed 10,000 places to “noon”."),
    ],
    time_limit: 2s,
  )
  changed = reminder.replace("Jon", "Tom").replace("3 p.m.", "noon.")
  if io.read_text("letter.txt") != changed.repeat(10_000) { panic("it didn't change every place") }
}

// A megabyte on one line, in which each place has a mark of its own or a quote beside it.
fn changes_all_on_one_line_in_time() {
  bill = "Ann's aunt Ann paid $5 for an egg and “the girls' tea”, which was more than we had hoped to pay. "
  io.save("letter.txt", bill.repeat(10_000) + "Tom")
  session(
    steps: [
      ("change all ann to beth", "Which one?"),
      ("one", "Changed 10,000 places to “beth”, and left “Ann's”."),
      ("change all girls to men", "Changed 10,000 places to “men”."),
      ("change all 5 to about 6", "Changed 10,000 places to “about 6”."),
      ("change all and to period", "Changed 10,000 places to “.”."),
    ],
    time_limit: 2s,
  )
  paid = bill.replace(
    "Ann paid $5 for an egg and “the girls'",
    "Beth paid about $6 for an egg. “The men",
  )
  if io.read_text("letter.txt") != paid.repeat(10_000) + "Tom\n" {
    panic("it didn't keep each mark with its word")
  }
}

// A phrase whose text is a megabyte, which one run teaches and the next writes and finds.
fn teaches_a_huge_phrase() {
  io.save("letter.txt", paragraph.repeat(20_000) + "Tom")
  session([
    ("select all", "Selected"),
    ("teach that", "Taught “dear ann"),
    ("teach that as my diary", "Taught “my diary”"),
    ("show phrases", "│ dear ann their garden"),
    ("delete that", "Deleted"),
  ])
  session([
    ("my diary", "│ Tom"),
    ("insert love after my diary", "│ Tom love"),
    ("forget phrase my diary", "Forgot"),
    ("scratch that", "“my diary” stands for"),
  ])
  if io.read_text("letter.txt") != paragraph.repeat(20_000) + "Tom love\n" {
    panic("it didn't write just the phrase's text")
  }
}
