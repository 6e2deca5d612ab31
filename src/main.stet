// traysheet SHEET [--labels FILE]
//
// Shows a mailing on the terminal until the clerk quits, and saves each change in SHEET.
import cli
import io
import screen_io { ScreenIo }
import system
import terminal
import extra/term_ui as ui
import ./app { App, Notice }
import ./labels
import ./labels_file { LabelsFile }
import ./list_file
import ./plan { Plan }
import ./sheet_file { SheetFile }
import ./spare { Spare }
import ./tally { Tally }
import ./view
import ./warnings { Fallback, Warning }
import ./words

// Groups a bulk mailing into trays, and shows where a few more pieces would lower the postage.
data Options {
  sheet: cli.File,    // holds the rates and counts, and is created if it's missing
  labels: cli.File?,  // write the tray labels here, and not to labels.txt
}

Options is cli.Cli { sheet as "SHEET", labels as "--labels FILE" }

// How long the program has to finish after a signal such as SIGTERM.
const time_to_stop = 5s

// How often the files are checked while no key is pressed, and a failed save is tried again.
const check_interval = 2s

// Another run may stall while it's writing a file, so no write waits long for its turn.
claim before io.update(_, _, wait, _) { wait <= 2s }
claim before io.save_new(_, _, wait) { wait <= 2s }

type State {
  app: App,
  file: SheetFile,
  // The last revision that there was an attempt to save, and why that failed, if it did.
  attempted_revision: Int = 0,
  save_problem: Text? = none,
  spare: Spare = Spare.new(),
  fallback: Fallback = :not_needed,
  labels_file: LabelsFile = LabelsFile.new(),
  // The lists that have been previewed, which the labels mustn't replace.
  lists: List<io.Stat> = [],
}

// Afterward the file holds the sheet, or `save_problem` says why it doesn't and `fallback` says
// where the edits are.
fn State.ensure_saved(edit self, path: Path) {
  current = @app.plan else return
  is_edited = @has_new_edits()
  if is_edited or @save_problem is not none or not @file.is_intact(path) {
    @attempted_revision = @app.revision
    @save_problem = none
    @file.save(path, current.sheet) catch problem { @save_problem = problem.message }
  }

  if @save_problem is none {
    @fallback = :not_needed
    @spare.remove(path) catch _ {}  // It's tried again at the next check.
  } else if @app.revision > 0
      and (is_edited or @fallback is not :kept(_) or not @spare.is_intact(path)) {
    @fallback = Fallback.kept(@spare.save(path, current.sheet)) catch e { :failed(e.reason) }
  }
}

fn State.has_new_edits(self) -> Bool { @attempted_revision != @app.revision }

// The clerk can go on working after a save fails. The warning stays until one succeeds.
fn autosave(edit state: State, path: Path) {
  // Any key may come after another program has changed the file or the spare. A save that has
  // failed waits for the timer, since trying one is too slow to do on every key.
  ui.intercept_keys(_ => {
    if state.save_problem is none
        or (state.fallback is :kept(_) and not state.spare.looks_intact(path)) {
      state.ensure_saved(path)
    }

    false
  })

  if ui.every("check", check_interval) or state.has_new_edits() { state.ensure_saved(path) }
}

fn State.write_labels(self, plan: Plan, sheet_path: Path, labels_path: Path) -> Notice {
  {
    if io.is_same_file(labels_path, sheet_path) {
      return :problem("The labels weren't written, since that file is the sheet.")
    }

    if @spare.is_at(labels_path, sheet_path) {
      return :problem("The labels weren't written, since that file is the sheet's spare.")
    }

    if io.stat(labels_path) is some(found) and @lists.has(found) {
      return :problem("The labels weren't written, since that file is a customer's list.")
    }

    io.save_with(labels_path, add => labels.write_all(plan, add))
  } catch e {
    return :problem("Can't write the labels: {e.unquoted()}")
  }

  :done("Wrote {words.counted(plan.tray_count(), "label")} to {labels_path.display()}.")
}

fn State.make_labels(edit self, sheet_path: Path, labels_path: Path) {
  // Two names can be told to be one file only if that file exists.
  @ensure_saved(sheet_path)
  if @app.plan is some(current) {
    @app.notice = @write_labels(current, sheet_path, labels_path)
  }

  @compare_labels(labels_path)
  @app.labels = :idle
}

fn State.compare_labels(edit self, labels_path: Path) {
  @labels_file.compare(labels_path, @app.plan, @app.revision)
}

fn watch_labels(edit state: State, labels_path: Path) {
  if ui.every("labels", check_interval) or state.labels_file.revision != state.app.revision {
    state.compare_labels(labels_path)
  }
}

// Shows the list's preview, or else goes back to the field that's at fault.
fn State.read_list(edit self) {
  typed = copy @app.form else panic("the dialog is open until its list is read")
  {
    (list, stat) = list_file.read(typed.list_name())
    @app.show_preview(Tally.of(list, typed.text(:code_heading), typed.text(:count_heading)))
    @lists.push_unique(stat)
  } catch mistake {
    @app.refuse_list(mistake.message)
    ui.focus(mistake.field.name)
  }
}

// The most urgent comes first.
fn State.warnings(self, labels_name: Str) -> List<Warning> {
  var shown = List<Warning>()
  if @save_problem is some(problem) { shown.push(warnings.not_saved(problem)) }
  if @fallback.warning() is some(warning) { shown.push(warning) }
  if @labels_file.is_old { shown.push(warnings.old_labels(labels_name)) }
  shown
}

// Takes over the terminal, runs the view until it ends, and then puts the terminal back.
fn run_on_screen(edit state: State, path: Path, labels_path: Path) -> ui.Ending {
  (ending, received) = terminal.full_screen(time_to_stop, screen => with ScreenIo = screen.io() {
    ui.run(edit state, (edit draft, edit provider) => with ui.View = edit provider {
      view.show(edit draft.app, labels_path.display())
      autosave(edit draft, path)
      if draft.app.labels is :confirmed { draft.make_labels(path, labels_path) }
      if draft.app.list is :named { draft.read_list() }
      watch_labels(edit draft, labels_path)
      warnings.show(draft.warnings(labels_path.display()))
    })
  })

  // If a signal stopped the program, it exits by that signal once main has returned.
  if received is some(signal) { Signals.exit_with_signal(signal) }
  ending
}

fn log_warning(warning: Warning) { Log.line(system.unquoted_line(warning.text())) }

fn State.hand_back(self, problem: Str) {
  if @app.plan is some(unsaved) { Console.print(sheet_file.encode(unsaved.sheet).trim_end()) }
  Log.line(
    "traysheet: can't save the sheet, so it's printed above: {system.unquoted_line(problem)}"
  )
  if @fallback.warning() is some(warning) { log_warning(warning) }
}

fn main() -> u8 {
  options = cli.read<Options>("traysheet") catch e { return cli.report(e) }
  path = options.sheet.path()
  labels_path: Path = options.labels?.path() else "labels.txt"
  (file, saved) = sheet_file.open(path) catch problem {
    return io.report(1, "traysheet: can't read the sheet: {system.unquoted_line(problem.message)}")
  }

  var state = State { app: App.new(saved), file }
  exit_code: u8 = match run_on_screen(edit state, path, labels_path) {
    :quit => 0
    :interrupted => 130  // as a shell reports Ctrl-C
  } catch e {
    io.report(1, "traysheet: can't use the terminal: {e}")
  }

  // However it ended, the clerk's work is either saved or handed back.
  state.ensure_saved(path)
  if state.save_problem is some(problem) { state.hand_back(problem) }
  state.compare_labels(labels_path)
  if state.labels_file.is_old { log_warning(warnings.old_labels(labels_path.display())) }
  if state.save_problem is none { exit_code } else { 1 }
}
