// Types into the built program, PROGRAM, on a terminal of its own, and watches what it draws.
import exec
import settings
import tasks
import extra/tui

const columns = 100
const rows = 24
const patience = 2m

pub type Clerk { child: exec.Child, screen: tui.Pane }

// Opens sheet.json, and waits for the screen to show `text`.
pub fn start(text: Str) -> Clerk {
  program = settings.program("PROGRAM") else panic("PROGRAM isn't set")
  options = exec.Start {
    input: :terminal,
    output: :terminal,
    rows,
    columns,
    input_permit: exec.any_input(),
  }

  :started(child) = exec.start("{program} sheet.json", options) else panic("it didn't start")
  var clerk = Clerk { child, screen: tui.Pane.new(columns, rows, 0) }
  clerk.press("", text)
  clerk
}

pub fn Clerk.shows(self, text: Str) -> Bool { @screen.frame(0).text().contains(text) }

// Types the keys, and waits for the screen to show `text`.
pub fn Clerk.press(edit self, keys: Str, text: Str) {
  started = Clock.monotonic()
  terminal = Exec.stream(@child, :input) else panic("it has no terminal")
  terminal.add(keys.bytes)
  while not @shows(text) { @read_more(text) }
  Console.print("{(Clock.monotonic() - started).ms()} ms: {text}")
}

pub fn Clerk.wait_until_gone(edit self, text: Str) {
  while @shows(text) { @read_more("{text} to go") }
}

fn Clerk.read_more(edit self, awaited: Str) {
  terminal = Exec.stream(@child, :input) else panic("it has no terminal")
  output = tasks.limit_waits(patience, () => terminal.next()) catch _ { none }
  _ = @screen.push(output else panic("it waited for {awaited}, but saw {@screen.frame(0).text()}"))
}

pub fn Clerk.quit(edit self) {
  terminal = Exec.stream(@child, :input) else panic("it has no terminal")
  terminal.add("q".bytes)

  // Read to the end, since it can't end while the terminal's buffer is full.
  while tasks.limit_waits(patience, () => terminal.next()) is not none {}
  if not exec.wait_for_end(@child) is :exited(0) { panic("it didn't end cleanly") }
}
