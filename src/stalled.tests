// Another run stalls in the middle of writing a file.
import unix
import server/scenarios { becomes_true, read_file, set_disk_fault, wait }
import ./ohio { Window, down, open, with_example }

// Sets the thickness to 0.05, and stops the run before that's in its file.
fn stall_in_save(window: Window) {
  set_disk_fault(:slow(1s))
  window.press("t0.05\r")
  window.process.signal(:stop)
  set_disk_fault(:ok)
}

fn let_go_on(window: Window) {
  window.process.signal(:cont)
  expect becomes_true(2s, () => window.shows("thickness 0.05 in,"))
}

test "a save that another run holds up fails, and my edit goes to a spare" with scenarios {
  ending = each("q", "SIGTERM", "a hangup")
  with_example(() => {
    (mine, theirs) = (open(), open())
    stall_in_save(theirs)
    mine.press("70\r")
    expect becomes_true(2s, () => mine.shows("NOT SAVED: another run is holding up the save"))
    expect mine.shows("kept in mailing.json.unsaved")
    mine.press(down)
    expect mine.shows("+5 to 43016")
    match ending {
      "q" => mine.process.type_text("q")
      "SIGTERM" => mine.process.signal(:term)
      else => mine.process.signal(:hup)
    }

    expect mine.process.wait_for_exit(1s) is not none
    expect open("mailing.json.unsaved").shows("Total 3,794 14 $1,460.288")
    let_go_on(theirs)
    after = open()
    expect after.shows("thickness 0.05 in,") and after.shows("43004 62")
  })
}

test "so it does if I'm stopped while it's held up" with scenarios {
  signal = each(unix.SignalKind.term, unix.SignalKind.hup)
  with_example(() => {
    (mine, theirs) = (open(), open())
    stall_in_save(theirs)
    mine.press("70\r")
    mine.process.signal(signal)
    expect mine.process.wait_for_exit(3s) is not none
    expect read_file("mailing.json.unsaved") is not none
    expect open("mailing.json.unsaved").shows("43004 70")
  })
}

test "a save that's held up only briefly gives no warning" with scenarios {
  with_example(() => {
    (mine, theirs) = (open(), open())
    stall_in_save(theirs)
    mine.press("70\r")
    wait(1s)
    theirs.process.signal(:kill)
    expect becomes_true(500ms, () => mine.shows("Total 3,794")) and open().shows("43004 70")
    expect not mine.process.terminal_output().contains("NOT SAVED")
  })
}

test "the sheet is saved after all if the stalled run is killed" with scenarios {
  with_example(() => {
    (mine, theirs) = (open(), open())
    stall_in_save(theirs)
    mine.press("70\r")
    expect becomes_true(2s, () => mine.shows("NOT SAVED:"))
    theirs.process.signal(:kill)
    expect becomes_true(2500ms, () => not mine.shows("NOT SAVED:")) and open().shows("43004 70")
    expect read_file("mailing.json.unsaved") is none and mine.quit() == 0
  })
}
