// These tests run the real main on a simulated machine, under its limits.
import extra/tui
import server/scenarios { HostProcess, becomes_true, read_file, set_disk_fault, start_command }
import /test/keyboard { ctrl_c }
import ./main
import ./samples { sheet_of }
import ./sheet_file

fn with_sheet(scene: fn()) {
  text = sheet_file.encode(sheet_of([(43215, 148)]))
  scenarios.run(main.main, autostart: false, files: [("sheet.json", text.bytes)], scene)
}

fn shows(process: HostProcess, text: Str, columns: Size = 80, rows: Size = 24) -> Bool {
  var pane = tui.Pane.new(columns, rows, 0)
  _ = pane.push(process.terminal_output().bytes)
  pane.frame(0).text().contains(text)
}

fn open_sheet() -> HostProcess {
  process = start_command("sheet.json", has_terminal: true)
  expect becomes_true(1s, () => shows(process, "43215"))
  process
}

fn is_saved(count: Int) -> Bool {
  read_file("sheet.json") == sheet_file.encode(sheet_of([(43215, count)]))
}

test "an edit that's on the screen outlasts a kill" with scenarios {
  with_sheet(() => {
    process = open_sheet()
    process.type_text("+")
    expect becomes_true(1s, () => shows(process, "Added 2 pieces"))
    process.signal(:kill)
    expect is_saved(150)
  })
}

test "a save is tried again until the disk has room" with scenarios {
  with_sheet(() => {
    process = open_sheet()
    set_disk_fault(:full)
    process.type_text("+")
    expect becomes_true(1s, () => shows(process, "NOT SAVED")) and is_saved(148)
    set_disk_fault(:ok)
    expect becomes_true(3s, () => not shows(process, "NOT SAVED")) and is_saved(150)
    process.type_text("q")
    expect process.wait_for_exit(1s) == 0
  })
}

test "of two clerks who edit at once, one is saved and the other is told" with scenarios {
  with_sheet(() => {
    (first, second) = (open_sheet(), open_sheet())
    first.type_text("111\rq")
    second.type_text("222\rq")
    exit_codes = (first.wait_for_exit(5s), second.wait_for_exit(5s))
    expect exit_codes == (0, 1) or exit_codes == (1, 0)
    (saved, told, unsaved) = if exit_codes.0 == 0 { (111, second, 222) } else { (222, first, 111) }
    expect is_saved(saved) and told.terminal_output().contains("\"pieces\": {unsaved}")
  })
}

test "the labels don't take the sheet's place, even if its file has gone" with scenarios {
  with_sheet(() => {
    process = start_command("sheet.json --labels sheet.json", has_terminal: true)
    expect becomes_true(1s, () => shows(process, "43215"))
    scenarios.remove_file("sheet.json")
    process.type_text("ly")
    expect becomes_true(1s, () => shows(process, "that file is the sheet")) and is_saved(148)
    process.type_text("q")
    expect process.wait_for_exit(1s) == 0
  })
}

test "the clerk is told if the sheet's file is replaced after the last edit" with scenarios {
  with_sheet(() => {
    process = open_sheet()
    process.type_text("777\r")
    expect becomes_true(1s, () => is_saved(777))
    scenarios.write_file("sheet.json", sheet_file.encode(sheet_of([(43215, 5)])))
    process.type_text("l")
    expect becomes_true(1s, () => shows(process, "NOT SAVED"))
    process.type_text("nq")
    expect process.wait_for_exit(1s) == 1 and is_saved(5)
    expect process.terminal_output().contains(`"pieces": 777`)
  })
}

test "a sheet whose file has gone is saved again, however the run ends" with scenarios {
  ending = each("q", ctrl_c, "a hangup")
  with_sheet(() => {
    process = open_sheet()
    process.type_text("777\r")
    expect becomes_true(1s, () => is_saved(777))
    scenarios.remove_file("sheet.json")
    if ending == "a hangup" { process.signal(:hup) } else { process.type_text(ending) }
    expect process.wait_for_exit(1s) is not none and is_saved(777)
  })
}

test "a clerk who's only looking is told of another's edit, without pressing a key" with scenarios {
  with_sheet(() => {
    (looking, editing) = (open_sheet(), open_sheet())
    editing.type_text("777\rq")
    expect editing.wait_for_exit(1s) == 0
    expect becomes_true(3s, () => shows(looking, "another program has changed the file"))
    looking.type_text("q")
    expect looking.wait_for_exit(1s) == 1 and is_saved(777)
  })
}

test "a sheet that's only looked at isn't rewritten" with scenarios {
  by_hand = sheet_file.encode(sheet_of([(43215, 148)])).replace("\n", "\r\n")
  with_sheet(() => {
    scenarios.write_file("sheet.json", by_hand)
    process = open_sheet()
    process.type_text("ly")
    scenarios.wait(5s)
    process.type_text("q")
    expect process.wait_for_exit(1s) == 0 and read_file("sheet.json") == by_hand
  })
}

test "NOT SAVED is shown in a window of ten rows" with scenarios {
  with_sheet(() => {
    process = open_sheet()
    process.resize(80, 10)
    set_disk_fault(:full)
    process.type_text("+")
    expect becomes_true(1s, () => shows(process, "NOT SAVED", rows: 10))
  })
}
