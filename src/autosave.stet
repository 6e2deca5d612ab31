// Decides when to save the sheet, and when to keep it in a spare instead. How each of those files
// is written is in sheet_file.stet and spare.stet.
import system { FsError }
import extra/term_ui as ui
import ./app { App }
import ./plan { Sheet }
import ./sheet_file { SheetFile }
import ./spare { Spare }

// How often the files are checked while no key is pressed, and a failed save is tried again.
pub const check_interval = 2s

// Whether the clerk's work was safe at the last check. The clerk can go on working either way.
pub type Status = saved | unsaved(problem: Text, fallback: Fallback)

// Where the edits are while the sheet's own file lacks them.
pub type Fallback = no_edits | kept(spare_name: Text) | failed(FsError)

pub type Saver {
  pub readonly status: Status = :saved,
  pub readonly path: Path,
  file: SheetFile,
  spare: Spare = Spare.new(),
  // The revision of the sheet that `status` is about. It's 0 until the first edit.
  revision: Int = 0,
}

// The sheet is none if there's no file yet.
pub fn open(take path: Path) -> (Saver, Sheet?) {
  (file, saved) = sheet_file.open(path)
  (Saver { path, file }, saved)
}

// Runs as part of the view, and checks before a key, after an edit and on a timer.
pub fn Saver.watch(edit self, app: App) {
  ui.intercept_keys(_ => {
    if @should_check_at_key() { @check(app) }
    false
  })

  if ui.every("check", check_interval) or @revision != app.revision { @check(app) }
}

// Any key may come after another program has changed the file that holds the work. A write that has
// failed waits for an edit or the timer, since trying one is too slow to do on every key.
fn Saver.should_check_at_key(self) -> Bool {
  match @status {
    :saved => true
    :unsaved(_, :kept(_)) => not @spare.looks_intact(@path)
    :unsaved(_, :no_edits | :failed(_)) => false
  }
}

// Makes sure that the sheet is in its own file, or else in a spare, and sets `status` to say which.
pub fn Saver.check(edit self, app: App) {
  current = app.plan else return
  is_edited = @revision != app.revision
  @revision = app.revision
  @keep_in_file(current.sheet, is_edited) catch problem {
    fallback = @keep_in_spare(current.sheet, is_edited)
    @status = :unsaved(problem.message, fallback)
    return
  }

  @status = :saved
  @spare.remove(@path) catch _ {}  // It's tried again at the next check.
}

fn Saver.keep_in_file(edit self, sheet: Sheet, is_edited: Bool) {
  if not is_edited and @status is :saved and @file.is_intact(@path) { return }
  @file.save(@path, sheet)
}

fn Saver.keep_in_spare(edit self, sheet: Sheet, is_edited: Bool) -> Fallback {
  if @revision == 0 { return :no_edits }
  if not is_edited and @intact_spare() is some(name) { return :kept(name) }
  Fallback.kept(@spare.save(@path, sheet)) catch e { :failed(e.reason) }
}

// Returns the name of the spare that the last check left, if it's still as it was.
fn Saver.intact_spare(self) -> Text? {
  :unsaved(_, :kept(name)) = @status else return none
  if @spare.is_intact(@path) { name } else { none }
}

pub fn Saver.is_spare_at(self, path: Path) -> Bool { @spare.is_at(path, @path) }
