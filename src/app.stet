// The state of a session. The view draws it, and passes it the keys.
import ./book_file
import ./drafts { Draft }
import ./editor { Editor }
import ./grammar { Request }
import ./hearing { Hearing }
import ./layout { Viewport }
import ./planner { Notice }
import ./storage { LetterFile }

pub type App {
  // The event loop copies the App for each key, so this is frozen to keep that cheap.
  pub readonly editor: Frozen<Editor>,
  pub readonly file: LetterFile,
  draft_folder: Path,
  pub readonly has_quit: Bool = false,
  pub readonly notice: Notice = :quiet,
  // How much of the letter the screen has room for.
  pub viewport: Viewport = Viewport { columns: 0, rows: 0 },
}

pub fn App.open(path: Path, draft_folder: Path) -> App {
  // A recovery copy that's there is what he gets back.
  claim if succeeds {
    result.draft_folder == draft_folder
      and result.file.path == path
      and any drafts.load(folder) returned found {
        folder == draft_folder
          and if found is some(draft) { result.editor.letter.text == draft.text }
      }
  }

  (file, text) = storage.open(path)
  var app = App { editor: Frozen.of(Editor.new(text)), file, draft_folder }
  if drafts.load(draft_folder) is some(draft) and draft.text != text {
    app.editor = Frozen.of(Editor.new(draft.text))
    app.file.resume_from(draft.based_on)
    app.notice = :done("Restored what wasn't saved last time. “Quit without saving” drops it.")
  }

  app.read_book()
  if app.editor.book is none { app.warn_of_book() }
  app
}

fn App.read_book(edit self) {
  book = book_file.load()
  @editor.edit_value(current => current.book = book)
}

fn App.warn_of_book(edit self) {
  path = book_file.path().display()
  @notice = with_warning(@notice, "The phrase book can't be read, so it isn't used: {path}")
}

fn with_warning(notice: Notice, warning: Str) -> Notice {
  :problem(
    if notice is :done(message) | :problem(message) { "{message} {warning}" } else { warning }
  )
}

pub fn App.is_saved(self) -> Bool { @file.holds(@editor.letter.text) }

// Takes one key from the recognizer. A line break ends the utterance.
pub fn App.type_char(edit self, char: Char) {
  if char is '\r' | '\n' {
    @hear(Hearing.finish())
  } else if char == '\t' {
    Hearing.add(' ')
  } else if not char.is_unsafe_to_print() {
    Hearing.add(char)
  }
}

fn App.hear(edit self, utterance: Str) {
  // After each utterance the letter is in its file or in the recovery copy, or he's warned.
  claim if not utterance.is_blank() and not @has_quit and not @is_saved() {
    @notice is :problem(_)
      or last drafts.keep(_, draft) returned _ and draft.text == @editor.letter.text
  }

  // Nothing is saved or closed unless the utterance asks for that.
  claim before App.carry_out(_, request) {
    last Editor.hear returned reply and reply.request == request
  }

  // The recovery copy goes only once the letter is saved, or he has quit.
  claim if drafts.discard called { @is_saved() or @has_quit }

  if @has_quit or utterance.is_blank() { return }

  // Another letter may have changed the book since the last utterance.
  had_book = @editor.book is not none
  @read_book()
  viewport = @viewport
  if @editor.may_change_book(utterance) {
    @change_book(utterance)
  } else {
    reply = @editor.edit_value(current => current.hear(utterance, viewport))
    @notice = reply.notice
    if reply.request is some(request) { @carry_out(request) }
  }

  if had_book and @editor.book is none { @warn_of_book() }

  // The disk's trouble mustn't stop him from dictating, or hide why a command was refused.
  @update_draft() catch e {
    if @notice is not :problem(_) {
      @notice = :problem("The recovery copy can't be kept: {e.reason}. Save often.")
    }
  }
}

// The utterance is heard by a copy of the editor, which is kept only once its book is stored.
fn App.change_book(edit self, utterance: Str) {
  // A change is reported as done only once it's safely stored.
  claim @notice is :problem(_) or book_file.update returned :safe

  viewport = @viewport
  var next = @editor, notice: Notice = :quiet
  durability = book_file.update(stored => next.edit_value(current => {
    current.book = stored
    notice = current.hear(utterance, viewport).notice
    current.book else panic("an utterance took the book away")
  })) catch e {
    @editor.edit_value(current => current.hear_without_book(utterance, viewport))
    @notice = :problem("The phrase book is as it was, since it can't be stored: {e.reason}.")
    return
  }

  @editor = next
  @notice = match durability {
    :safe => notice
    :unconfirmed =>
      with_warning(notice, "The disk failed to confirm that, so a power cut could undo it.")
  }
}

pub fn App.update_draft(self) {
  // The draft is dropped only once the letter is saved, or he has chosen to leave.
  claim if not @is_saved() and not @has_quit {
    drafts.discard never called and (fails or drafts.keep returned _)
  }

  claim before drafts.keep(folder, draft) {
    folder == @draft_folder
      and draft.text == @editor.letter.text
      and draft.based_on == @file.expected
  }

  if @is_saved() or @has_quit { return drafts.discard(@draft_folder) }
  drafts.keep(@draft_folder, Draft { text: @editor.letter.text, based_on: @file.expected })
}

fn App.carry_out(edit self, request: Request) {
  // Only "quit without saving" closes a letter that isn't saved.
  claim if @has_quit and not old @has_quit { @is_saved() or request is :discard_and_quit }

  // The file gets the letter as it stands, and only "save anyway" replaces what someone else wrote.
  claim before LetterFile.save(_, text, overwrites) {
    text == old @editor.letter.text
      and overwrites == (request is :overwrite)
      and request is :save | :overwrite | :save_and_quit
  }

  claim if request is :save | :overwrite | :save_and_quit { LetterFile.save called }

  match request {
    :save => @save(overwrites: false)
    :overwrite => @save(overwrites: true)
    :save_and_quit => {
      @save(overwrites: false)
      @has_quit = @is_saved()
    }
    :quit if not @is_saved() => {
      @notice = :problem("The letter isn't saved. Say “save and quit” or “quit without saving”.")
    }
    :quit | :discard_and_quit => @has_quit = true
  }
}

fn App.save(edit self, overwrites: Bool) {
  // A save that fails says so.
  claim (@notice is :problem(_)) == not @is_saved()

  @file.save(@editor.letter.text, overwrites) catch e {
    @notice = :problem(
      if e.reason is :changed {
        "Not saved: something else has changed the file. Say “save anyway” to replace it."
      } else {
        "Not saved: {e.unquoted()}"
      }
    )
    return
  }

  @notice = :done("Saved.")
}
