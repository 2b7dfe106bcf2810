// Keeps unsaved dictation outside the letter's file, so that a crash or a hangup doesn't lose it.
import codec
import file_details
import io
import json { Json }
import settings
import sha256
import system

// `based_on` is what the letter's file held, so that a later change to it is still noticed.
pub data Draft { text: Text, based_on: Text? }

Draft is Json { is_saved = true }

pub type Unreadable { path: Text }

pub Unreadable is Shown {
  fn text(self) -> LogLine { "its draft can't be read, so move {@path} aside" }
}

// Returns the folder that holds all the drafts, and the phrase book.
pub fn root() -> Path {
  settings.path("XDG_STATE_HOME/spoken")
    else settings.path("HOME/.local/state/spoken")
    else fail settings.invalid("HOME", "it isn't set")
}

// Creates the folder for one letter's draft, which is named after the letter's whole path.
pub fn make_folder(letter: Path) -> Path {
  top = root()
  name = codec.hex(sha256.sha256(whole_path(letter)))
  folder: Path = "{top}/{name}"
  io.make_private_folders(folder)
  folder
}

// Returns the absolute path with its links resolved. It's the same before the file exists as after.
fn whole_path(path: Path) -> Text {
  io.real_path(path) catch io.Error { reason: :missing, .. } { whole_path_of_missing(path) }
}

// `path` names nothing, or a link that leads to nothing.
fn whole_path_of_missing(path: Path) -> Text {
  name = path.name() else fail io.error(path, :missing)
  folder = whole_path(path.parent() else ".").trim_suffix("/") + "/"
  link = file_details.link_target(path) catch io.Error { reason: :missing, .. } {
    return folder + system.decode_file_name(name.bytes)
  }

  target = system.decode_file_name(link)
  whole_path(system.any_path(if target.starts_with("/") { target } else { folder + target }))
}

pub fn load(folder: Path) -> Draft? {
  // What was kept is what comes back.
  claim every io.read(path, _) returned bytes {
    path == file_in(folder) and every draft: Draft {
      if json.spells(bytes, draft) { succeeds and result == draft }
    }
  }

  claim before io.read(path, _) { path == file_in(folder) }
  claim if succeeds and result is none { io.read failed io.Error { reason: :missing, .. } }

  bytes = io.read(file_in(folder)) catch io.Error { reason: :missing, .. } { return none }
  json.decode_saved<Draft>(bytes) catch _ { fail Unreadable { path: file_in(folder).display() } }
}

pub fn keep(folder: Path, draft: Draft) {
  claim before io.save_private(path, bytes) {
    path == file_in(folder) and json.spells(bytes, draft)
  }

  claim if succeeds { io.save_private returned _ }
  claim never uses files except [io.save_private]

  io.save_private(file_in(folder), json.encode(draft))
}

pub fn discard(folder: Path) {
  claim before io.remove(path, _) { path == file_in(folder) }
  claim never uses files except [io.remove]

  io.remove(file_in(folder))
}

pub fn file_in(folder: Path) -> Path { "{folder}/draft.json" }
