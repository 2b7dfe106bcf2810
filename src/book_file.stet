// Keeps the phrase book in one file, which every open letter shares.
import io
import json
import ./drafts
import ./phrase_book { Book }

// Returns none if the book can't be read. One that's missing is empty.
pub fn load() -> Book? {
  // What was stored is what comes back, and only a missing file counts as an empty book.
  claim every io.read(_, _) returned bytes {
    every book: Book {
      if json.spells(bytes, book) { result == book }
    }
  }

  claim if result is not none {
    json.decode_saved<Book> returned _ or io.read failed io.Error { reason: :missing, .. }
  }

  claim before io.read(source, _) {
    any drafts.root() returned root { source == file_in(root) }
  }

  claim never uses files except [io.read]

  bytes = io.read(path()) catch e {
    return if e.reason is :missing { Book.new() } else { none }
  }

  json.decode_saved<Book>(bytes) catch _ { none }
}

// Another letter has the book for just one write, so one that takes this long is stuck.
const time_to_wait = 5s

// The disk may take a change and then fail to say that it will last.
pub type Durability = safe | unconfirmed

// Passes the stored book to `change`, and stores what that returns, while other letters wait. If
// this fails, the book is as it was.
pub fn update(change: fn(Book) -> Book) -> Durability {
  // The book is read after the lock is taken, and is written only if it could be read.
  claim before load() { io.lock returned _ }
  claim before save(_) { last load returned some(_) }
  claim if succeeds and result is :safe { save never failed }
  claim never uses files except [io.lock, load, save]

  _lock = io.lock("{folder()}/", time_to_wait)
  stored = load() else fail io.error(path(), :invalid)
  changed = change(stored)
  if changed == stored { return :safe }
  save(changed) catch e {
    if load() == changed { return :unconfirmed }
    fail e
  }

  :safe
}

fn save(book: Book) {
  claim before io.save_private(target, bytes) {
    json.spells(bytes, book) and any drafts.root() returned root { target == file_in(root) }
  }

  claim if succeeds { io.save_private returned _ }
  claim never uses files except [io.save_private]

  io.save_private(path(), json.encode(book))
}

// This isn't kept in the App, so that the claims needn't follow it through the event loop.
fn folder() -> Path {
  drafts.root() catch _ { panic("a letter was opened with no recovery folder") }
}

pub fn path() -> Path { file_in(folder()) }

pub fn file_in(root: Path) -> Path { "{root}/phrases.json" }
