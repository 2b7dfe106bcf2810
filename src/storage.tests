import system { FakeDisk }

with Fs, Disk, FileInfo, FileControl = FakeDisk.new()

test "a file that's opened and saved is the same" {
  contents = each("", "Hi.\n", "  two  spaces \n\n\n", "\u{feff}Hi,\r\n\r\nBye\r\n")
  Fs.files["a.txt"] = copy contents.bytes
  (opened, text) = open("a.txt")
  expect not text.contains("\r") and not text.contains(byte_order_mark)

  var file = opened
  file.save(text, overwrites: false)
  expect Fs.files["a.txt"] == contents.bytes
}

test "a file that isn't text is refused" {
  Fs.files["a.txt"] = [0xff, 0xfe]
  expect open("a.txt") fails io.Error { reason: :not_utf8, .. }
}
