// What becomes of a sheet that can't be saved.
import server/scenarios { becomes_true, read_file, remove_file, write_file }
import /test/examples
import ./ohio { changed_example, edit_around_a_change, open, with_example }

// The file opens as a sheet, with both edits and without the other program's.
fn has_my_edits(path: Str) -> Bool {
  window = open(path)
  window.shows("43215 1,284") and window.shows("Total 3,796 14 $1,461.102") and window.quit() == 0
}

test "closing the window leaves my work in the spare" with scenarios {
  with_example(() => {
    window = open()
    edit_around_a_change(window)
    expect window.shows("NOT SAVED:")
    window.process.signal(:hup)
    expect window.process.wait_for_exit(1s) is not none
    expect read_file("mailing.json") == changed_example()
    expect read_file("mailing.json.unsaved") is not none and has_my_edits("mailing.json.unsaved")
  })
}

test "a spare that was there is left alone, and mine outlasts a kill" with scenarios {
  with_example(() => {
    write_file("mailing.json.unsaved", "yesterday's")
    window = open()
    edit_around_a_change(window)
    expect window.shows("NOT SAVED:") and window.shows("mailing.json.unsaved-2")
    window.process.signal(:kill)
    expect read_file("mailing.json.unsaved") == "yesterday's"
    expect has_my_edits("mailing.json.unsaved-2")
  })
}

test "the spare goes once the sheet's own file is saved" with scenarios {
  with_example(() => {
    window = open()
    edit_around_a_change(window)
    expect window.shows("mailing.json.unsaved")
    remove_file("mailing.json")
    expect becomes_true(2100ms, () => not window.shows("NOT SAVED:"))
    expect read_file("mailing.json.unsaved") is none and has_my_edits("mailing.json")
    expect window.quit() == 0
  })
}

test "a run with no edit makes no spare" with scenarios {
  with_example(() => {
    window = open()
    write_file("mailing.json", changed_example())
    expect becomes_true(2100ms, () => window.shows("NOT SAVED:"))
    expect window.quit() == 1 and window.process.terminal_output().contains(`"pieces": 1284`)
    expect read_file("mailing.json.unsaved") is none
  })
}

test "a run whose only edit was undone still makes a spare" with scenarios {
  with_example(() => {
    window = open()
    window.press("70\ru")
    write_file("mailing.json", changed_example())
    expect becomes_true(2100ms, () => window.shows("NOT SAVED:"))
    expect window.shows("mailing.json.unsaved") and window.quit() == 1
    expect open("mailing.json.unsaved").shows("Total 3,786 13 $1,460.802")
  })
}

test "a spare is beside the sheet, and its name is in sight, however long the path" with scenarios {
  path = "{each("jobs", "/tmp/jobs", "long-name".repeat(9))}/mailing.json"
  with_example(() => {
    write_file(path, examples.example)
    window = open(path)
    edit_around_a_change(window, path)
    expect window.text().ends_with("{path.last_bytes(40)}.unsaved")
    expect window.quit() == 1 and window.process.stderr().contains("kept in {path}.unsaved\n")
    expect has_my_edits("{path}.unsaved")
  })
}

test "a spare that can't be written isn't named, and is tried again" with scenarios {
  with_example(() => {
    window = open()
    edit_around_a_change(window)
    scenarios.set_disk_fault(each(:full, :error))
    window.press("41\r")
    expect window.shows("NOT SAVED:") and window.shows("A spare can't be written either:")
    expect not window.text().contains(".unsaved")
    scenarios.set_disk_fault(:ok)
    expect becomes_true(2100ms, () => window.shows("kept in mailing.json.unsaved"))
    expect open("mailing.json.unsaved").shows("43016 41")
  })
}

test "clerks who make the same edit at once have a spare each" with scenarios {
  with_example(() => {
    windows = [open(), open()]
    write_file("mailing.json", changed_example())
    for window in windows { window.process.type_text("70\r") }
    scenarios.wait(1s)
    at = windows.find_where(window => window.shows("mailing.json.unsaved")) else panic("one has it")
    expect windows[1 - at].shows("mailing.json.unsaved-2")
    windows[at].press("71\r")
    expect open("mailing.json.unsaved").shows("43004 71")
    expect open("mailing.json.unsaved-2").shows("43004 70")
  })
}

test "the labels never replace the spare" with scenarios {
  with_example(() => {
    window = open("mailing.json --labels ./mailing.json.unsaved")
    edit_around_a_change(window)
    window.press("ly")
    expect window.shows("that file is the sheet's spare.") and has_my_edits("mailing.json.unsaved")
  })
}
