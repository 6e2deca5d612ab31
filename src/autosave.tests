// Saving the sheet, through the real main, when the disk fails or other programs use its file.
import server/scenarios { becomes_true, read_file, set_disk_fault }
import /test/keyboard { ctrl_c }
import ./machine { Window }
import ./samples { sheet_of }
import ./sheet_file

fn sheet_text(count: Int) -> Text { sheet_file.encode(sheet_of([(43215, count)])) }

fn with_sheet(scene: fn()) { machine.with_file("sheet.json", sheet_text(148), scene) }

fn is_saved(count: Int) -> Bool { read_file("sheet.json") == sheet_text(count) }

test "an edit that's on the screen outlasts a kill" with scenarios {
  with_sheet(() => {
    window = Window.open("sheet.json")
    window.process.type_text("+")
    expect becomes_true(1s, () => window.shows("Added 2 pieces,"))
    window.process.signal(:kill)
    expect is_saved(150)
  })
}

test "a save is tried again until the disk has room" with scenarios {
  with_sheet(() => {
    window = Window.open("sheet.json")
    set_disk_fault(:full)
    window.process.type_text("+")
    expect becomes_true(1s, () => window.shows("NOT SAVED:")) and is_saved(148)
    set_disk_fault(:ok)
    expect becomes_true(3s, () => not window.shows("NOT SAVED:")) and is_saved(150)
    expect window.quit() == 0
  })
}

test "of two clerks who edit at once, one is saved and the other is told" with scenarios {
  with_sheet(() => {
    (first, second) = (Window.open("sheet.json"), Window.open("sheet.json"))
    first.process.type_text("111\rq")
    second.process.type_text("222\rq")
    exit_codes = (first.process.wait_for_exit(5s), second.process.wait_for_exit(5s))
    expect exit_codes == (0, 1) or exit_codes == (1, 0)
    (saved, told, unsaved) = if exit_codes.0 == 0 { (111, second, 222) } else { (222, first, 111) }
    expect is_saved(saved) and told.process.terminal_output().contains("\"pieces\": {unsaved}")
  })
}

test "the labels don't take the sheet's place, even if its file has gone" with scenarios {
  with_sheet(() => {
    window = Window.open("sheet.json --labels sheet.json")
    scenarios.remove_file("sheet.json")
    window.process.type_text("ly")
    expect becomes_true(1s, () => window.shows("that file is the sheet.")) and is_saved(148)
    expect window.quit() == 0
  })
}

test "the clerk is told if the sheet's file is replaced after the last edit" with scenarios {
  with_sheet(() => {
    window = Window.open("sheet.json")
    window.process.type_text("777\r")
    expect becomes_true(1s, () => is_saved(777))
    scenarios.write_file("sheet.json", sheet_text(5))
    window.process.type_text("l")
    expect becomes_true(1s, () => window.shows("NOT SAVED:"))
    window.process.type_text("nq")
    expect window.process.wait_for_exit(1s) == 1 and is_saved(5)
    expect window.process.terminal_output().contains(`"pieces": 777`)
  })
}

test "a sheet whose file has gone is saved again, however the run ends" with scenarios {
  ending = each("q", ctrl_c, "a hangup")
  with_sheet(() => {
    window = Window.open("sheet.json")
    window.process.type_text("777\r")
    expect becomes_true(1s, () => is_saved(777))
    scenarios.remove_file("sheet.json")
    if ending == "a hangup" {
      window.process.signal(:hup)
    } else {
      window.process.type_text(ending)
    }

    expect window.process.wait_for_exit(1s) is not none and is_saved(777)
  })
}

test "a clerk who's only looking is told of another's edit, without pressing a key" with scenarios {
  with_sheet(() => {
    (looking, editing) = (Window.open("sheet.json"), Window.open("sheet.json"))
    editing.process.type_text("777\rq")
    expect editing.process.wait_for_exit(1s) == 0
    expect becomes_true(3s, () => looking.shows("another program has changed the file"))
    expect looking.quit() == 1 and is_saved(777)
  })
}

test "a sheet that's only looked at isn't rewritten" with scenarios {
  by_hand = sheet_text(148).replace("\n", "\r\n")
  with_sheet(() => {
    scenarios.write_file("sheet.json", by_hand)
    window = Window.open("sheet.json")
    window.process.type_text("ly")
    scenarios.wait(5s)
    expect window.quit() == 0 and read_file("sheet.json") == by_hand
  })
}

test "NOT SAVED is shown in a window of ten rows" with scenarios {
  with_sheet(() => {
    var window = Window.open("sheet.json")
    window.resize(80, 10)
    set_disk_fault(:full)
    window.process.type_text("+")
    expect becomes_true(1s, () => window.shows("NOT SAVED:"))
  })
}
