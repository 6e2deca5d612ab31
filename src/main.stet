// traysheet SHEET [--labels FILE]
//
// Shows a mailing on the terminal until the clerk quits, and saves each change in SHEET.
import cli
import io
import screen_io { ScreenIo }
import system
import terminal
import extra/term_ui as ui
import ./app { App }
import ./importing
import ./labeling { Labeler }
import ./autosave { Fallback, Saver }
import ./sheet_file
import ./view
import ./warnings { Warning }

// Groups a bulk mailing into trays, and shows where a few more pieces would lower the postage.
data Options {
  sheet: cli.File,    // holds the rates and counts, and is created if it's missing
  labels: cli.File?,  // write the tray labels here, and not to labels.txt
}

Options is cli.Cli { sheet as "SHEET", labels as "--labels FILE" }

// How long the program has to finish after a signal such as SIGTERM.
const time_to_stop = 5s

// Another run may stall while it's writing a file, so no write waits long for its turn.
claim before io.update(_, _, wait, _) { wait <= 2s }
claim before io.save_new(_, _, wait) { wait <= 2s }

type State { app: App, saver: Saver, labeler: Labeler }

// One pass of the view. The warnings come last, since the work on files can change them.
fn State.show(edit self) {
  view.show(edit @app, @labeler.file_name())
  @saver.watch(@app)
  if @app.labels is :confirmed { @labeler.make_labels(edit @app, edit @saver) }
  if @app.list is :named and importing.preview_list(edit @app) is some(list) {
    @labeler.protect_list(list)
  }

  @labeler.watch(@app)
  warnings.show(warnings.current(@saver.status, @labeler))
}

// Takes over the terminal, runs the view until it ends, and then puts the terminal back.
fn run_on_screen(edit state: State) -> ui.Ending {
  (ending, received) = terminal.full_screen(time_to_stop, screen => with ScreenIo = screen.io() {
    ui.run(edit state, (edit draft, edit provider) => with ui.View = edit provider { draft.show() })
  })

  // If a signal stopped the program, it exits by that signal once main has returned.
  if received is some(signal) { Signals.exit_with_signal(signal) }
  ending
}

// However the run ended, the clerk's work is either saved or handed back.
fn State.finish(edit self) {
  @saver.check(@app)
  if @saver.status is :unsaved(problem, fallback) { hand_back(@app, problem, fallback) }
  @labeler.check(@app)
  if warnings.about_labels(@labeler) is some(warning) { log_warning(warning) }
}

fn hand_back(app: App, problem: Str, fallback: Fallback) {
  if app.plan is some(unsaved) { Console.print(sheet_file.encode(unsaved.sheet).trim_end()) }
  Log.line(
    "traysheet: can't save the sheet, so it's printed above: {system.unquoted_line(problem)}"
  )
  if warnings.about_spare(fallback) is some(warning) { log_warning(warning) }
}

fn log_warning(warning: Warning) { Log.line(system.unquoted_line(warning.text())) }

fn main() -> u8 {
  options = cli.read<Options>("traysheet") catch e { return cli.report(e) }
  labels_path: Path = options.labels?.path() else "labels.txt"
  (saver, saved) = autosave.open(options.sheet.path()) catch problem {
    return io.report(1, "traysheet: can't read the sheet: {system.unquoted_line(problem.message)}")
  }

  var state = State { app: App.new(saved), saver, labeler: Labeler.new(labels_path) }
  exit_code: u8 = match run_on_screen(edit state) {
    :quit => 0
    :interrupted => 130  // as a shell reports Ctrl-C
  } catch e {
    io.report(1, "traysheet: can't use the terminal: {e}")
  }

  state.finish()
  if state.saver.status is :saved { exit_code } else { 1 }
}
