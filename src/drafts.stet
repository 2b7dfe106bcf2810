// Keeps unsaved dictation outside the letter's file, so that a crash or a hangup doesn't lose it.
import codec
import io
import json { Json }
import settings
import sha256

// `based_on` is what the letter's file held, so that a later change to it is still noticed.
pub data Draft { text: Text, based_on: Text? }

Draft is Json { is_saved = true }

pub type Unreadable { path: Text }

pub Unreadable is Shown {
  fn text(self) -> LogLine { "its draft can't be read, so move {@path} aside" }
}

// Creates the folder for one letter's draft, which is named after the letter's whole path.
pub fn make_folder(letter: Path) -> Path {
  root = settings.path("XDG_STATE_HOME/spoken")
    else settings.path("HOME/.local/state/spoken")
    else fail settings.invalid("HOME", "it isn't set")
  name = codec.hex(sha256.sha256(absolute(letter.display(), io.real_path("."))))
  folder: Path = "{root}/{name}"
  io.make_private_folders(folder)
  folder
}

// This goes by the text alone, since the letter may not exist yet.
fn absolute(path: Str, working_folder: Str) -> Text {
  whole: Text = if path.starts_with("/") { path } else { "{working_folder}/{path}" }
  var names = List<Str>()
  for name in whole.split('/') {
    match name {
      "" | "." => {}
      ".." => _ = names.pop()
      else => names.push(name)
    }
  }

  "/" + names.join("/")
}

expect absolute("./../b/a.txt", "/x/y") == "/x/b/a.txt" and absolute("/a.txt", "/x") == "/a.txt"

pub fn load(folder: Path) -> Draft? {
  // What was kept is what comes back.
  claim every io.read(path, _) returned bytes {
    path == file_in(folder) and every draft: Draft {
      if json.spells(bytes, draft) { succeeds and result == draft }
    }
  }

  claim if succeeds and result is none { io.read failed io.Error { reason: :missing, .. } }

  bytes = io.read(file_in(folder)) catch io.Error { reason: :missing, .. } { return none }
  json.decode_saved<Draft>(bytes) catch _ { fail Unreadable { path: file_in(folder).display() } }
}

pub fn keep(folder: Path, draft: Draft) {
  claim before io.save_private(path, bytes) {
    path == file_in(folder) and json.spells(bytes, draft)
  }

  claim if succeeds { io.save_private returned _ }
  claim never uses files except [io.save_private]

  io.save_private(file_in(folder), json.encode(draft))
}

pub fn discard(folder: Path) {
  claim before io.remove(path, _) { path == file_in(folder) }
  claim never uses files except [io.remove]

  io.remove(file_in(folder))
}

fn file_in(folder: Path) -> Path { "{folder}/draft.json" }
