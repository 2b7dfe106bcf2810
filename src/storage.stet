// The plain text file that a letter is kept in.
import file_changes { Snapshot }
import io

const byte_order_mark = "\u{feff}"

pub type LetterFile {
  pub readonly path: Path,
  // What the file held when the letter was read or last saved, or none if there was no file.
  pub readonly expected: Text?,
  // The letter that's safely in the file, or none after a save that failed.
  saved: Text?,
}

// A file that's missing is an empty letter, and isn't created until it's saved.
pub fn open(path: Path) -> (LetterFile, Text) {
  contents = read_if_present(path)
  text = decode(contents else "")
  (LetterFile { path, expected: contents, saved: text }, text)
}

fn read_if_present(path: Path) -> Text? {
  bytes = io.read(path) catch io.Error { reason: :missing, .. } { return none }
  bytes.into_text() else fail io.error(path, :not_utf8)
}

// For a letter that was read in an earlier session, when the file held `contents`.
pub fn LetterFile.resume_from(edit self, contents: Text?) { @expected = contents }

pub fn LetterFile.holds(self, text: Str) -> Bool { @saved is some(saved) and saved == text }

// Fails with :changed if another program has written the file, unless `overwrites` is set.
pub fn LetterFile.save(edit self, text: Str, overwrites: Bool) {
  // A letter counts as saved only if it was written.
  claim @holds(text) == succeeds
  claim if succeeds {
    io.save returned _ or Snapshot.replace_if_unchanged returned _
  }

  claim if not overwrites { io.save never called }

  contents = encode(text, like: @expected else "")
  @saved = none
  if overwrites {
    io.save(@path, contents)
  } else {
    Snapshot { bytes: @expected.map(held => copy held.bytes) }.replace_if_unchanged(@path, contents)
  }

  (@expected, @saved) = (contents, text)
}

// The last line break is left out, so that dictation carries on from the last word.
fn decode(contents: Str) -> Text {
  contents.trim_prefix(byte_order_mark).replace("\r\n", "\n").trim_suffix("\n")
}

// A file that came from Windows keeps its line ends and its byte-order mark.
fn encode(text: Str, like: Str) -> Text {
  if text.is_empty() { return "" }
  start = if like.starts_with(byte_order_mark) { byte_order_mark } else { "" }
  "{start}{text}\n".replace("\n", if like.contains("\r\n") { "\r\n" } else { "\n" })
}
