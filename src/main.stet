// traysheet SHEET [--labels FILE]
//
// Shows a mailing on the terminal until the clerk quits, and saves each change in SHEET.
import cli
import io
import screen_io { ScreenIo }
import system
import terminal
import extra/term_ui as ui
import ./app { App, Notice }
import ./labels
import ./labels_file { LabelsFile }
import ./list_file
import ./plan { Plan }
import ./saving { Fallback, Saver }
import ./sheet_file
import ./tally { Tally }
import ./view
import ./warnings { Warning }
import ./words

// Groups a bulk mailing into trays, and shows where a few more pieces would lower the postage.
data Options {
  sheet: cli.File,    // holds the rates and counts, and is created if it's missing
  labels: cli.File?,  // write the tray labels here, and not to labels.txt
}

Options is cli.Cli { sheet as "SHEET", labels as "--labels FILE" }

// How long the program has to finish after a signal such as SIGTERM.
const time_to_stop = 5s

// Another run may stall while it's writing a file, so no write waits long for its turn.
claim before io.update(_, _, wait, _) { wait <= 2s }
claim before io.save_new(_, _, wait) { wait <= 2s }

type State {
  app: App,
  saver: Saver,
  labels_file: LabelsFile = LabelsFile.new(),
  // The lists that have been previewed, which the labels mustn't replace.
  lists: List<io.Stat> = [],
}

fn State.write_labels(self, plan: Plan, labels_path: Path) -> Notice {
  {
    if io.is_same_file(labels_path, @saver.path) {
      return :problem("The labels weren't written, since that file is the sheet.")
    }

    if @saver.is_spare_at(labels_path) {
      return :problem("The labels weren't written, since that file is the sheet's spare.")
    }

    if io.stat(labels_path) is some(found) and @lists.has(found) {
      return :problem("The labels weren't written, since that file is a customer's list.")
    }

    io.save_with(labels_path, add => labels.write_all(plan, add))
  } catch e {
    return :problem("Can't write the labels: {e.unquoted()}")
  }

  :done("Wrote {words.counted(plan.tray_count(), "label")} to {labels_path.display()}.")
}

fn State.make_labels(edit self, labels_path: Path) {
  // Two names can be told to be one file only if that file exists.
  @saver.check(@app)
  if @app.plan is some(current) { @app.notice = @write_labels(current, labels_path) }

  @compare_labels(labels_path)
  @app.labels = :idle
}

fn State.compare_labels(edit self, labels_path: Path) {
  @labels_file.compare(labels_path, @app.plan, @app.revision)
}

fn watch_labels(edit state: State, labels_path: Path) {
  if ui.every("labels", saving.check_interval) or state.labels_file.revision != state.app.revision {
    state.compare_labels(labels_path)
  }
}

// Shows the list's preview, or else goes back to the field that's at fault.
fn State.read_list(edit self) {
  typed = copy @app.form else panic("the dialog is open until its list is read")
  {
    (list, stat) = list_file.read(typed.list_name())
    @app.show_preview(Tally.of(list, typed.text(:code_heading), typed.text(:count_heading)))
    @lists.push_unique(stat)
  } catch mistake {
    @app.refuse_list(mistake.message)
    ui.focus(mistake.field.name)
  }
}

// The most urgent comes first.
fn State.warnings(self, labels_name: Str) -> List<Warning> {
  var shown = warnings.about_saving(@saver.status)
  if @labels_file.is_old { shown.push(warnings.old_labels(labels_name)) }
  shown
}

// Takes over the terminal, runs the view until it ends, and then puts the terminal back.
fn run_on_screen(edit state: State, labels_path: Path) -> ui.Ending {
  (ending, received) = terminal.full_screen(time_to_stop, screen => with ScreenIo = screen.io() {
    ui.run(edit state, (edit draft, edit provider) => with ui.View = edit provider {
      view.show(edit draft.app, labels_path.display())
      draft.saver.watch(draft.app)
      if draft.app.labels is :confirmed { draft.make_labels(labels_path) }
      if draft.app.list is :named { draft.read_list() }
      watch_labels(edit draft, labels_path)
      warnings.show(draft.warnings(labels_path.display()))
    })
  })

  // If a signal stopped the program, it exits by that signal once main has returned.
  if received is some(signal) { Signals.exit_with_signal(signal) }
  ending
}

fn log_warning(warning: Warning) { Log.line(system.unquoted_line(warning.text())) }

fn State.hand_back(self, problem: Str, fallback: Fallback) {
  if @app.plan is some(unsaved) { Console.print(sheet_file.encode(unsaved.sheet).trim_end()) }
  Log.line(
    "traysheet: can't save the sheet, so it's printed above: {system.unquoted_line(problem)}"
  )
  if warnings.about_spare(fallback) is some(warning) { log_warning(warning) }
}

fn main() -> u8 {
  options = cli.read<Options>("traysheet") catch e { return cli.report(e) }
  labels_path: Path = options.labels?.path() else "labels.txt"
  (saver, saved) = saving.open(options.sheet.path()) catch problem {
    return io.report(1, "traysheet: can't read the sheet: {system.unquoted_line(problem.message)}")
  }

  var state = State { app: App.new(saved), saver }
  exit_code: u8 = match run_on_screen(edit state, labels_path) {
    :quit => 0
    :interrupted => 130  // as a shell reports Ctrl-C
  } catch e {
    io.report(1, "traysheet: can't use the terminal: {e}")
  }

  // However it ended, the clerk's work is either saved or handed back.
  state.saver.check(state.app)
  if state.saver.status is :unsaved(problem, fallback) { state.hand_back(problem, fallback) }
  state.compare_labels(labels_path)
  if state.labels_file.is_old { log_warning(warnings.old_labels(labels_path.display())) }
  if state.saver.status is :saved { exit_code } else { 1 }
}
