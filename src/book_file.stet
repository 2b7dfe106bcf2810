// Keeps the phrase book in one file, which every open letter shares.
import io
import json
import ./phrase_book { Book }

// Returns none if the book can't be read. One that's missing is empty.
pub fn load(folder: Path) -> Book? {
  bytes = io.read(file_in(folder)) catch e {
    return if e.reason is :missing { Book.new() } else { none }
  }

  json.decode_saved<Book>(bytes) catch _ { none }
}

// Another letter has the book for just one write, so one that takes this long is stuck.
const time_to_wait = 5s

// The disk may take a change and then fail to say that it will last.
pub type Durability = safe | unconfirmed

// Passes the stored book to `change`, and stores what that returns, while other letters wait. If
// this fails, the book is as it was.
pub fn update(folder: Path, change: fn(Book) -> Book) -> Durability {
  _lock = io.lock("{folder}/", time_to_wait)
  stored = load(folder) else fail io.error(file_in(folder), :invalid)
  changed = change(stored)
  if changed == stored { return :safe }
  io.save_private(file_in(folder), json.encode(changed)) catch e {
    if load(folder) == changed { return :unconfirmed }
    fail e
  }

  :safe
}

pub fn file_in(folder: Path) -> Path { "{folder}/phrases.json" }
