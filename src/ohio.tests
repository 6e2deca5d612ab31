// Helpers for the tests that run the real main with the example as mailing.json.
import server/scenarios { read_file_bytes, write_file }
import /test/examples { example }
import /test/keyboard { down }
import ./machine { Window, sheet_saved_in }
import ./samples { counts_in }

pub fn with_example(scene: fn()) { machine.with_file("mailing.json", example, scene) }

pub fn open(arguments: Str = "mailing.json", rows: Size = 24) -> Window {
  Window.open(arguments, rows: rows)
}

pub fn saved_counts() -> List<(Int, Int)> { counts_in(sheet_saved_in("mailing.json").mailing.lots) }

pub fn is_unchanged(window: Window) -> Bool {
  window.shows("Total 3,786 13 $1,460.802") and read_file_bytes("mailing.json") == example
}

// What another program leaves in the sheet's file.
pub fn changed_example() -> Text { example.utf8_lossy().replace("1284", "1300") }

// Sets 43004 to 70, lets another program change the file, and sets 43016 to 40.
pub fn edit_around_a_change(window: Window, path: Str = "mailing.json") {
  window.press("70\r")
  write_file(path, changed_example())
  window.press("{down}40\r")
}

// In 18 rows, writes the labels, sets 43004 to 70, lets another program change the file, and
// presses the keys.
pub fn open_with_three_warnings(keys: Str, arguments: Str = "mailing.json") -> Window {
  window = open(arguments, rows: 18)
  window.press("ly70\r")
  write_file("mailing.json", changed_example())
  window.press(keys)
  expect has_three_warnings(window)
  window
}

pub fn has_three_warnings(window: Window) -> Bool {
  ["NOT SAVED:", "kept in mailing.json.unsaved", "OLD LABELS:"].all(words => window.shows(words))
}
