// These tests run the real main on a fake terminal. Time is simulated, so waiting takes no time.
import sockets { FakeSignals }
import system { FakeDisk, FakeEnv, FakeLog, FakeStdin, FakeStdout }
import unix { FakeTerminal }
import /test/keyboard { ctrl_c, escape, setup_keys }
import ./samples { sheet_of }

with Env = FakeEnv { vars: Map(), arguments: ["sheet.json"] },
  Fs, Disk, FileInfo, FileControl = FakeDisk.new(),
  Log = FakeLog.new(),
  Signals = FakeSignals.new(),
  Stdin = FakeStdin { input: [], stays_open: true },
  Stdout, Console = FakeStdout.new(),
  Terminal = FakeTerminal.new()

fn start_with(counts: [(Int, Int)]) {
  Fs.files["sheet.json"] = sheet_file.encode(sheet_of(counts)).into_bytes()
}

fn is_saved(counts: [(Int, Int)]) -> Bool { sheet_file.open("sheet.json").1 == sheet_of(counts) }

test "q quits, and the terminal is put back" {
  // If the q were lost, the program would rightly keep running.
  run_as_written()
  Stdin.after(1s, setup_keys)
  Stdin.after(2s, "q")
  expect main() == 0 and Terminal.mode is :normal
  expect Stdout.out.contains("Pieces")
}

test "Ctrl-C isn't a success" {
  run_as_written()
  Stdin.after(1s, ctrl_c)
  expect main() == 130
}

test "the terminal is put back after SIGTERM" {
  run_as_written()  // If the signal were lost, the program would rightly keep running.
  Signals.after(1s, :term)
  _ = main()
  expect Terminal.mode is :normal and Signals.exit_signal == :term
}

test "a run with no terminal says so, and exits with 1" {
  Terminal.attached = false
  expect main() == 1 and Log.lines.any(line => line.contains("can't use the terminal"))
}

test "a sheet is saved, and carries on in the next run" {
  run_as_written()
  Stdin.after(1s, "{setup_keys}a43215\r148\r")
  Stdin.after(2s, ctrl_c)
  expect main() == 130 and is_saved([(43215, 148)])
  Stdin.after(1s, "+q")
  expect main() == 0 and is_saved([(43215, 150)])
}

test "an undo is saved too" {
  run_as_written()
  start_with([(43215, 148)])
  Stdin.after(1s, "d")
  Stdin.after(2s, "uq")
  expect main() == 0 and is_saved([(43215, 148)])
}

test "leaving the first dialog makes no file" {
  run_as_written()
  Stdin.after(1s, escape)
  expect main() == 0 and not Fs.files.has("sheet.json")
}

test "a file that isn't a sheet is left alone" {
  run_as_written()
  Fs.files["sheet.json"] = copy "shopping list".bytes
  expect main() == 1 and Fs.files["sheet.json"] == "shopping list"
  expect Log.lines.any(line => line.contains("can't read the sheet"))
}

test "a sheet that can't be saved gets a warning, and is printed at the end" {
  run_as_written()
  start_with([(43215, 148)])
  Fs.free_bytes = 0
  Stdin.after(1s, "777\r")
  Stdin.after(2s, "q")
  expect main() == 1 and is_saved([(43215, 148)])
  expect Stdout.out.contains("NOT SAVED") and Stdout.out.contains(`"pieces": 777`)
  expect Log.lines.has("A spare can't be written either: the disk is full")
}

test "the labels are for the sheet as it is now" {
  run_as_written()
  start_with([(43215, 148)])
  Stdin.after(1s, "250\rly")
  Stdin.after(2s, "q")
  expect main() == 0 and Stdout.out.contains("Wrote 3 labels to labels.txt.")
  expect Fs.files["labels.txt"].contains("TRAY 3 OF 3")
    and Fs.files["labels.txt"].contains("43215: 50")
}

test "the labels never replace the sheet" {
  run_as_written()
  start_with([(43215, 148)])
  Env.arguments = ["sheet.json", "--labels", "./sheet.json"]
  Stdin.after(1s, "ly")
  Stdin.after(2s, "q")
  expect main() == 0 and is_saved([(43215, 148)]) and Stdout.out.contains("that file is the sheet")
}

test "labels that can't be written are reported" {
  run_as_written()
  start_with([(43215, 148)])
  Fs.free_bytes = 0
  Stdin.after(1s, "ly")
  Stdin.after(2s, "q")
  expect main() == 0
    and Stdout.out.contains("Can't write the labels")
    and not Fs.files.has("labels.txt")
}
