// Runs the real main on a simulated machine, under its limits, and reads its screen and its files.
import extra/tui
import server/scenarios { HostProcess, becomes_true, read_file, start_command }
import ./main
import ./plan { Sheet }
import ./screen_text { squeezed }
import ./sheet_file

// Plays the scene on a machine that has just this file.
pub fn with_file(name: Str, contents: [u8], scene: fn()) {
  scenarios.run(main.main, autostart: false, files: [(name, contents)], scene)
}

pub fn sheet_saved_in(path: Str) -> Sheet {
  sheet_file.decode(read_file(path) else panic("{path} is missing"))
}

// One run of the program, on a terminal of its own.
pub type Window { pub process: HostProcess, pane: tui.Pane, bytes_in_pane: Size = 0 }

// Waits for the sheet, or for a new sheet's first dialog.
pub fn Window.open(arguments: Str, columns: Size = 80, rows: Size = 24) -> Window {
  process = start_command(arguments, has_terminal: true)
  process.resize(columns, rows)
  window = Window { process, pane: tui.Pane.new(columns, rows, 0) }
  expect becomes_true(1s, () => window.shows("Total") or window.shows("5-digit rate"))
  window
}

// The screen is blank until the program has had time to draw it again.
pub fn Window.resize(edit self, columns: Size, rows: Size) {
  @process.resize(columns, rows)
  @pane = tui.Pane.new(columns, rows, 0)
}

// Keeps the screen as it is so far, so that a long test needn't replay all the output at each look.
pub fn Window.catch_up(edit self) {
  output = @new_output()
  _ = @pane.push(output)
  @bytes_in_pane += output.size
}

// What the program has written since the last `catch_up`.
pub fn Window.new_output(self) -> Text { Text(@process.terminal_output()[@bytes_in_pane..]) }

pub fn Window.screen(self) -> Text {
  var pane = copy @pane
  _ = pane.push(@new_output())
  pane.frame(0).text()
}

// The words on the screen, with one space between them.
pub fn Window.text(self) -> Text { squeezed(@screen()) }

// The words between a dialog's side borders, for a message that takes more than one of its lines.
pub fn Window.dialog_text(self) -> Text {
  squeezed(@screen().lines().filter_map(line => line.split_text("│").get(1)).join(" "))
}

// The last word has to be whole, so "Line 2" doesn't match "Line 20".
pub fn Window.shows(self, words: Str) -> Bool { "{@text()} ".contains("{words} ") }

// Long enough to act on a key. A lone Esc counts only after a pause.
pub const time_to_answer = 200ms

pub fn Window.press(self, keys: Str) {
  @process.type_text(keys)
  scenarios.wait(time_to_answer)
}

// Returns the exit code.
pub fn Window.quit(self) -> Int? {
  @process.type_text("q")
  @process.wait_for_exit(1s)
}
