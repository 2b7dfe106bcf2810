import system { FakeDisk }

with Fs, Disk, FileInfo, FileControl = FakeDisk.new()

test "a file that's opened and saved is the same" {
  contents = each("", "Hi.\n", "  two  spaces \n\n\n", "\u{feff}Hi,\r\n\r\nBye\r\n")
  Fs.files["a.txt"] = copy contents.bytes
  (opened, text) = open("a.txt")
  expect not text.contains("\r") and not text.contains(byte_order_mark)

  var file = opened
  file.save(text, overwrites: false)
  expect Fs.files["a.txt"] == contents.bytes
}

test "a file that isn't text is refused" {
  Fs.files["a.txt"] = [0xff, 0xfe]
  expect open("a.txt") fails io.Error { reason: :not_utf8, .. }
}

test "a letter that's saved and opened is the same" (lines: List<Text>) {
  // He can't dictate a carriage return, which ends the utterance.
  text = lines.join("\n").replace("\r", "")
  held = each("", "Old\n", "\u{feff}Old", "\u{feff}Old\r\n")
  Fs.files["a.txt"] = copy held.bytes
  var file = open("a.txt").0
  file.save(text, overwrites: false)

  // A file's first byte-order mark is never part of the letter.
  has_own_mark = held.starts_with(byte_order_mark)
  expect open("a.txt").1 == if has_own_mark { text[..] } else { text.trim_prefix(byte_order_mark) }
}

test "what a save writes doesn't depend on the saves before it" (
  earlier: List<Text>,
  last: List<Text>,
) {
  held = each("", "Old\n", "\u{feff}Old", "Old\r\n", "\u{feff}Old\r\n")
  for name in ["a.txt", "b.txt"] { Fs.files[name] = copy held.bytes }
  var often = open("a.txt").0, once = open("b.txt").0
  for text in earlier { often.save(text, overwrites: false) }
  often.save(last.join("\n"), overwrites: false)
  once.save(last.join("\n"), overwrites: false)
  expect Fs.files["a.txt"] == Fs.files["b.txt"]
}
