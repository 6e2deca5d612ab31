// Another run stalls in the middle of writing a file.
import sim
import unix
import server/scenarios { becomes_true, read_file, set_disk_fault, wait, write_file }
import /test/examples
import /test/keyboard { down }
import ./machine { Window, sheet_saved_in }
import ./ohio { edit_around_a_change, open, with_example }
import ./screen_text { spare_named_in }

// Sets the thickness to 0.05, and stops the run before that's in its file.
fn stall_in_save(window: Window) {
  set_disk_fault(:slow(1s))
  window.press("t0.05\r")
  window.process.signal(:stop)
  set_disk_fault(:ok)
}

fn let_go_on(window: Window) {
  window.process.signal(:cont)
  expect becomes_true(2s, () => window.shows("thickness 0.05 in,"))
}

test "a save that another run holds up fails, and my edit goes to a spare" with scenarios {
  ending = each("q", "SIGTERM", "a hangup")
  with_example(() => {
    (mine, theirs) = (open(), open())
    stall_in_save(theirs)
    mine.press("70\r")
    expect becomes_true(2s, () => mine.shows("NOT SAVED: another run is holding up the save"))
    expect mine.shows("kept in mailing.json.unsaved")
    mine.press(down)
    expect mine.shows("+112 to 43016")
    match ending {
      "q" => mine.process.type_text("q")
      "SIGTERM" => mine.process.signal(:term)
      else => mine.process.signal(:hup)
    }

    expect mine.process.wait_for_exit(1s) is not none
    expect open("mailing.json.unsaved").shows("Total 3,794 14 $1,460.288")
    let_go_on(theirs)
    after = open()
    expect after.shows("thickness 0.05 in,") and after.shows("43004 62")
  })
}

test "my edit goes to a spare if I'm stopped while its save is held up" with scenarios {
  signal = each(unix.SignalKind.term, unix.SignalKind.hup)
  with_example(() => {
    (mine, theirs) = (open(), open())
    stall_in_save(theirs)
    mine.press("70\r")
    mine.process.signal(signal)
    expect mine.process.wait_for_exit(3s) is not none
    expect read_file("mailing.json.unsaved") is not none
    expect open("mailing.json.unsaved").shows("43004 70")
  })
}

test "a save that's held up only briefly gives no warning" with scenarios {
  with_example(() => {
    (mine, theirs) = (open(), open())
    stall_in_save(theirs)
    mine.press("70\r")
    wait(1s)
    theirs.process.signal(:kill)
    expect becomes_true(500ms, () => mine.shows("Total 3,794")) and open().shows("43004 70")
    expect not mine.process.terminal_output().contains("NOT SAVED")
  })
}

test "the sheet is saved after all if the stalled run is killed" with scenarios {
  with_example(() => {
    (mine, theirs) = (open(), open())
    stall_in_save(theirs)
    mine.press("70\r")
    expect becomes_true(2s, () => mine.shows("NOT SAVED:"))
    theirs.process.signal(:kill)
    expect becomes_true(2500ms, () => not mine.shows("NOT SAVED:")) and open().shows("43004 70")
    expect read_file("mailing.json.unsaved") is none and mine.quit() == 0
  })
}

// The screen shows this count for 43004, and so does the sheet's file or the spare that it names.
fn has_kept(window: Window, count: Int) -> Bool {
  file = spare_named_in(window.text()) else "mailing.json"
  window.shows("43004 {count}") and sheet_saved_in(file).mailing.count_for(43004) == count
}

// One edit may take about 2 s. The rest, over several of the timer's checks, take the usual time.
fn work_and_quit(window: Window) {
  window.press("80\r")
  expect becomes_true(2s, () => has_kept(window, 80))
  for count in 81..=84 {
    wait(900ms)
    window.press("{count}\r")
    expect has_kept(window, count)
  }

  expect window.quit() is not none
}

type Job = save_sheet | start_spare | replace_spare | remove_spare | write_labels

// Takes the run to just before the job, and returns the keys that start it.
fn prepare(window: Window, job: Job) -> Text {
  if job is :replace_spare | :remove_spare { edit_around_a_change(window) }
  if job is :start_spare { write_file("mailing.json", ohio.changed_example()) }
  window.press(if job is :write_labels { "l" } else { "5" })
  if job is :remove_spare { scenarios.remove_file("mailing.json") }
  if job is :write_labels { "y" } else { "\r" }
}

const most_operations = 50

test "no job has more file operations than a run is stalled at" with scenarios {
  job = each(Job.all)
  with_example(() => {
    window = open()
    keys = prepare(window, job)
    before = sim.file_operations()
    window.press(keys)
    expect 0 < sim.file_operations() - before <= most_operations
  })
}

// The other run's pause ends when this returns, so it has to outlast my work.
fn press_and_linger(window: Window, keys: Str) {
  window.press(keys)
  wait(20s)
}

fn work_beside(theirs: Window, job: Job) {
  drawn = theirs.process.terminal_output()
  if read_file("mailing.json") is none { write_file("mailing.json", examples.example) }
  mine = open()  // A run that was already open would be paused too.
  if job is :start_spare | :replace_spare | :remove_spare { write_file("mailing.json", "") }
  mine.press("ly")
  work_and_quit(mine)
  expect theirs.process.terminal_output() == drawn  // So it did stay stalled.
}

test "wherever another run stalls, I can work and quit, and my edits are kept" with scenarios {
  (job, operation) = (each(Job.all), each(1..=most_operations))
  with_example(() => {
    theirs = open()
    keys = prepare(theirs, job)
    _ = sim.pause_at_file_operation(
      operation,
      1m,
      () => press_and_linger(theirs, keys),
      _ => work_beside(theirs, job),
    )
  })
}

test "I can work and quit while another run stalls in saving over my spare" with scenarios {
  is_sheet_freed = each(false, true)
  with_example(() => {
    mine = open()
    mine.press("63\r")
    write_file("mailing.json", ohio.changed_example())
    expect becomes_true(2100ms, () => mine.shows("kept in mailing.json.unsaved"))
    theirs = open("mailing.json.unsaved")
    stall_in_save(theirs)
    if is_sheet_freed { scenarios.remove_file("mailing.json") }
    work_and_quit(mine)
    let_go_on(theirs)
    expect open("mailing.json.unsaved").shows("thickness 0.05 in,")
  })
}
