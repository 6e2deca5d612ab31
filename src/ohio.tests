// Helpers that run the real main on a simulated machine, with the example as mailing.json.
import extra/tui
import server/scenarios { HostProcess, becomes_true, start_command }
import /test/keyboard { down }
import ./main
import ./samples { example }
import ./screen_text { squeezed }

pub fn with_example(scene: fn()) {
  scenarios.run(main.main, autostart: false, files: [("mailing.json", example)], scene)
}

pub type Window { pub process: HostProcess, rows: Size }

pub fn open(arguments: Str = "mailing.json", rows: Size = 24) -> Window {
  window = Window { process: start_command(arguments, has_terminal: true), rows }
  window.process.resize(80, rows)
  expect becomes_true(1s, () => window.shows("Total") or window.shows("5-digit rate"))
  window
}

// The words on the screen, with one space between them.
pub fn Window.text(self) -> Text {
  var pane = tui.Pane.new(80, @rows, 0)
  _ = pane.push(@process.terminal_output().bytes)
  squeezed(pane.frame(0).text())
}

pub fn Window.shows(self, words: Str) -> Bool { "{@text()} ".contains("{words} ") }

pub fn Window.press(self, keys: Str) {
  @process.type_text(keys)
  scenarios.wait(200ms)
}

pub fn Window.quit(self) -> Int? {
  @process.type_text("q")
  @process.wait_for_exit(1s)
}

// What another program leaves in the sheet's file.
pub fn changed_example() -> Text { example.utf8_lossy().replace("1284", "1300") }

// Sets 43004 to 70, lets another program change the file, and sets 43016 to 40.
pub fn Window.edit_around_a_change(self, path: Str = "mailing.json") {
  @press("70\r")
  scenarios.write_file(path, changed_example())
  @press("{down}40\r")
}
