// spoken FILE
//
// An editor that is driven by the words that a speech recognizer types.
import cli
import file_details
import io
import screen_io { ScreenIo }
import terminal
import extra/term_ui as ui
import ./app { App }
import ./book_file
import ./drafts
import ./storage { LetterFile }
import ./view

// These are the only ways to reach a file. Two just find where a path leads, and each of the others
// but the folder and its lock has its own claims.
claim never uses files except [
  io.real_path,
  file_details.link_target,
  io.read,
  io.make_private_folders,
  io.lock,
  book_file.update,
  drafts.keep,
  drafts.discard,
  LetterFile.save,
]

claim never uses LetterFile.save except [App.carry_out]
claim never uses book_file.update except [App.change_book]
claim never uses drafts.discard except [App.update_draft]

// No file is read but the letter, its recovery copy and the phrase book. The limits in package.stet
// can't say this, since they count finding where a path leads as reading.
// Each of these three claims to read just its own file.
claim never uses io.read except [storage.open, drafts.load, book_file.load]

claim before storage.open(path) {
  any cli.read<Options>(_, _, _, _, _) returned options { path == options.file.path() }
}

claim before drafts.load(folder) {
  any cli.read<Options>(_, _, _, _, _) returned options {
    any drafts.make_folder(letter) returned made {
      letter == options.file.path() and folder == made
    }
  }
}

// Edits the letter in FILE by spoken phrases.
data Options { file: cli.File }

Options is cli.Cli { file as "FILE" }

// How long the program has to finish after a signal such as SIGTERM.
const time_to_stop = 5s

// Takes over the terminal, runs the view until it ends, and then puts the terminal back.
fn run_on_screen(edit app: App) -> u8 {
  (ending, received) = terminal.full_screen(time_to_stop, screen => with ScreenIo = screen.io() {
    options = ui.Options { uses_mouse: false }
    ui.run(edit app, options, (edit draft, edit provider) => with ui.View = edit provider {
      view.show(edit draft)
    })
  })

  // If a signal stopped the program, it exits by that signal once main has returned.
  if received is some(signal) { Signals.exit_with_signal(signal) }
  match ending {
    :quit => 0
    :interrupted => 130  // as a shell reports Ctrl-C
  }
}

fn edit_letter(path: Path) -> u8 {
  draft_folder = drafts.make_folder(path)

  // Two editors on one letter would overwrite each other's draft.
  _lock = io.lock("{draft_folder}/", 0s) catch io.Error { reason: :busy, .. } {
    return io.report(1, "spoken: that letter is already open")
  }

  var app = App.open(path, draft_folder)
  exit_code = run_on_screen(edit app) catch e {
    io.report(1, "spoken: can't use the terminal: {e}")
  }

  app.update_draft() catch e {
    if not app.is_saved() and not app.has_quit { Console.print(app.editor.letter.text) }
    return io.report(1, "spoken: can't update the recovery copy: {e}")
  }

  exit_code
}

pub fn main() -> u8 {
  options = cli.read<Options>("spoken") catch e { return cli.report(e) }
  edit_letter(options.file.path()) catch e { io.report(1, "spoken: can't open the letter: {e}") }
}
