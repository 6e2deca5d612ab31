// What becomes of a sheet that can't be saved.
import server/scenarios { becomes_true, read_file, remove_file, write_file }
import ./ohio { changed_example, open, with_example }

// The file opens as a sheet, with both edits and without the other program's.
fn has_my_edits(path: Str) -> Bool {
  window = open(path)
  window.shows("43215 1,284") and window.shows("Total 3,796 14 $1,461.102") and window.quit() == 0
}

test "closing the window leaves my work in the spare" with scenarios {
  with_example(() => {
    window = open()
    window.edit_around_a_change()
    expect window.shows("NOT SAVED:")
    window.process.signal(:hup)
    expect window.process.wait_for_exit(1s) is not none
    expect read_file("mailing.json") == changed_example()
    expect read_file("mailing.json.unsaved") is not none and has_my_edits("mailing.json.unsaved")
  })
}

test "a spare that was there is left alone, and mine outlasts a kill" with scenarios {
  with_example(() => {
    write_file("mailing.json.unsaved", "yesterday's")
    window = open()
    window.edit_around_a_change()
    expect window.shows("NOT SAVED:") and window.shows("mailing.json.unsaved-2")
    window.process.signal(:kill)
    expect read_file("mailing.json.unsaved") == "yesterday's"
    expect has_my_edits("mailing.json.unsaved-2")
  })
}

test "the spare goes once the sheet's own file is saved" with scenarios {
  with_example(() => {
    window = open()
    window.edit_around_a_change()
    expect window.shows("mailing.json.unsaved")
    remove_file("mailing.json")
    expect becomes_true(2100ms, () => not window.shows("NOT SAVED:"))
    expect read_file("mailing.json.unsaved") is none and has_my_edits("mailing.json")
    expect window.quit() == 0
  })
}

test "a run with no edit makes no spare" with scenarios {
  with_example(() => {
    window = open()
    write_file("mailing.json", changed_example())
    expect becomes_true(2100ms, () => window.shows("NOT SAVED:"))
    expect window.quit() == 1 and window.process.terminal_output().contains(`"pieces": 1284`)
    expect read_file("mailing.json.unsaved") is none
  })
}
