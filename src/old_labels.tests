// When the screen warns that the labels file doesn't match the sheet.
import server/scenarios { becomes_true, read_file, remove_file }
import /test/keyboard { clear_field, down, end, escape, setup_keys }
import ./machine { Window }
import ./ohio { edit_around_a_change, open, with_example }
import ./screen_text { lines_of }

const warning = "OLD LABELS: labels.txt doesn't match this sheet"

fn warns(window: Window) -> Bool {
  expect window.shows("OLD LABELS:") == window.shows(warning)
  window.shows(warning)
}

fn open_and_write_labels(rows: Size = 24) -> Window {
  window = open(rows: rows)
  expect not warns(window)
  window.press("ly")
  expect window.shows("Wrote 13 labels") and not warns(window)
  window
}

test "the warning follows a near miss, an undo and new labels" with scenarios {
  with_example(() => {
    window = open_and_write_labels()
    written = read_file("labels.txt")
    window.press("{down.repeat(10)}+")
    expect window.shows("saved $4.029.") and window.shows("Trays (14)") and warns(window)
    expect read_file("labels.txt") == written
    window.press("u")
    expect not warns(window)
    window.press("+ly")
    expect read_file("labels.txt")?.count("TRAY") == 14 and not warns(window)
    expect window.quit() == 0 and window.process.stderr() == ""
  })
}

test "old labels are reported at the end, and on the next run's first screen" with scenarios {
  with_example(() => {
    first = open_and_write_labels()
    first.press("t0.05\r")
    expect warns(first)
    expect first.quit() == 0 and first.process.stderr() == "{warning}\n"
    second = open()
    expect warns(second)
    remove_file("labels.txt")
    expect becomes_true(2100ms, () => not warns(second))
  })
}

test "an edit gets the warning only if it changes a label" with scenarios {
  with_example(() => {
    window = open_and_write_labels()
    window.press("a45999\r0\r{escape}")
    expect window.shows("45999 0") and not warns(window)
    window.press("r\t\t\t\t{clear_field}0.434\r")
    expect window.shows("Total 3,786 13 $1,460.987") and warns(window)
  })
}

test "in 18 rows, both warnings are in sight with the selected row and its saving" with scenarios {
  with_example(() => {
    window = open_and_write_labels(rows: 18)
    edit_around_a_change(window)
    window.press(down.repeat(7))
    expect window.shows("NOT SAVED:") and window.shows("mailing.json.unsaved") and warns(window)
    expect window.shows("43604 148") and window.shows("saves $3.864")
    expect window.shows("which is $3.864 less. Press + to add them.")
  })
}

test "labels are old for a sheet with no trays, or with no rates yet" with scenarios {
  with_example(() => {
    expect open_and_write_labels().quit() == 0
    window = open("new.json")
    expect window.shows("5-digit rate") and warns(window)
    window.press(setup_keys)
    expect window.shows("Trays (0)") and warns(window)
  })
}

test "the warning has the file's real name, or the end of a long one" with scenarios {
  (path, shown) = each(
    ("out/trays.txt", "out/trays.txt"),
    ("{"a".repeat(80)}/trays.txt", "…{"a".repeat(32)}/trays.txt"),
  )
  with_example(() => {
    scenarios.write_file(path, "last week's")
    window = open("mailing.json --labels {path}")
    expect window.shows("OLD LABELS: {shown} doesn't match this sheet") and window.quit() == 0
    expect window.process.stderr() == "OLD LABELS: {path} doesn't match this sheet\n"
  })
}

test "a labels file that can't be read, or is a folder, gives no warning" with scenarios {
  is_folder = each(false, true)
  with_example(() => {
    scenarios.write_file(if is_folder { "labels.txt/inside" } else { "labels.txt" }, "last week's")
    if not is_folder {
      scenarios.main_host().edit_disk(disk => disk.denied = ["labels.txt"])
    }

    window = open()
    expect not warns(window) and window.quit() == 0 and window.process.stderr() == ""
  })
}

test "warnings that come with no key pressed don't push the selected row out of sight"
    with scenarios {
  with_example(() => {
    window = open(rows: each(18, 19, 20, 24))
    window.press("70\r{end}")
    scenarios.write_file("labels.txt", "last week's")
    scenarios.write_file("mailing.json", ohio.changed_example())
    expect becomes_true(2100ms, () => warns(window) and window.shows("mailing.json.unsaved"))
    expect window.shows("45701 9 Mixed")
  })
}

test "in three rows or fewer, NOT SAVED comes first, then the spare, then OLD LABELS"
    with scenarios {
  rows = each(1..=3)
  starts = ["NOT SAVED:", "Your work is kept in mailing.json.unsaved", warning]
  with_example(() => {
    var window = ohio.open_with_three_warnings(down)
    window.resize(80, rows)
    scenarios.wait(machine.time_to_answer)
    lines = lines_of(window.screen())
    expect lines.size == rows and lines[rows - 1].ends_with("…") == (rows < 3)
    for at, line in lines { expect line.starts_with(starts[at]) }
  })
}
