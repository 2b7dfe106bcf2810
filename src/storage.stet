// The plain text file that a letter is kept in.
import file_changes { Snapshot }
import io

const byte_order_mark = "\u{feff}"

// A file that came from Windows keeps its byte-order mark and its line ends.
data Form { has_mark: Bool, has_returns: Bool }

pub type LetterFile {
  pub readonly path: Path,
  // As the file was when it was opened, since one that has been saved empty doesn't show it.
  form: Form,
  // What the file held when the letter was read or last saved, or none if there was no file.
  pub readonly expected: Text?,
  // The letter that's safely in the file, or none after a save that failed.
  saved: Text?,
}

// A file that's missing is an empty letter, and isn't created until it's saved.
pub fn open(path: Path) -> (LetterFile, Text) {
  claim if succeeds { result.0.path == path and result.0.holds(result.1) }
  claim if succeeds {
    held: Text = result.0.expected else ""
    result.0.form.has_mark == held.bytes.starts_with([0xef, 0xbb, 0xbf])
      and result.0.form.has_returns == held.contains("\r\n")
  }

  claim before io.read(source, _) { source == path }

  contents = read_if_present(path)
  text = decode(contents else "")
  (LetterFile { path, form: form_of(contents else ""), expected: contents, saved: text }, text)
}

fn read_if_present(path: Path) -> Text? {
  bytes = io.read(path) catch io.Error { reason: :missing, .. } { return none }
  bytes.into_text() else fail io.error(path, :not_utf8)
}

fn form_of(contents: Str) -> Form {
  Form { has_mark: contents.starts_with(byte_order_mark), has_returns: contents.contains("\r\n") }
}

// For a letter that was read in an earlier session, when the file held `contents`.
pub fn LetterFile.resume_from(edit self, contents: Text?) { @expected = contents }

pub fn LetterFile.holds(self, text: Str) -> Bool { @saved is some(saved) and saved == text }

// Fails with :changed if another program has written the file, unless `overwrites` is set.
pub fn LetterFile.save(edit self, text: Str, overwrites: Bool) {
  // A letter counts as saved only if it was written.
  claim every letter: Text { @holds(letter) == (succeeds and letter == text) }
  claim if succeeds {
    io.save returned _ or Snapshot.replace_if_unchanged returned _
  }

  claim if not overwrites { io.save never called }

  // What's written is the whole letter, and it goes to the letter's own file.
  claim before io.save(path, data, _) { path == old @path and data == file_form(text, old @form) }

  claim before Snapshot.replace_if_unchanged(seen, path, data, _) {
    path == old @path and data == file_form(text, old @form) and match old @expected {
      none => seen.bytes is none
      some(held) => seen.bytes == held.bytes
    }
  }

  claim @path == old @path and @form == old @form
  claim never uses files except [io.save, Snapshot.replace_if_unchanged]

  contents = encode(text, @form)
  @saved = none
  if overwrites {
    io.save(@path, contents)
  } else {
    Snapshot { bytes: @expected.map(held => copy held.bytes) }.replace_if_unchanged(@path, contents)
  }

  (@expected, @saved) = (contents, text)
}

// The last line break is left out, so that dictation carries on from the last word.
fn decode(contents: Str) -> Text {
  contents.trim_prefix(byte_order_mark).replace("\r\n", "\n").trim_suffix("\n")
}

fn encode(text: Str, form: Form) -> Text {
  claim result == file_form(text, form)

  if text.is_empty() { return "" }
  start = if form.has_mark { byte_order_mark } else { "" }
  proof replacing_adds_returns("{start}{text}\n".bytes)
  "{start}{text}\n".replace("\n", if form.has_returns { "\r\n" } else { "\n" })
}

// Every byte of the letter in order, and a line break.
spec fn file_form(text: [u8], form: Form) -> [u8] {
  if text.is_empty() { return [] }
  start: [u8] = if form.has_mark { [0xef, 0xbb, 0xbf] } else { [] }
  lines = start + text + ['\n']
  if form.has_returns { with_returns(lines) } else { lines }
}

spec fn with_returns(text: [u8]) -> [u8] {
  text.flat_map(byte => if byte == '\n' { ['\r', '\n'] } else { [byte] })
}

proof fn replacing_adds_returns(text: [u8]) {
  decreases text.size
  claim text.replace("\n", "\r\n") == with_returns(text)

  if text.find_bytes("\n") is some(at) { replacing_adds_returns(text[at + 1..]) }
}
