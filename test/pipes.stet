// Named pipes where the built program expects files. Reading one would wait for ever.
import file_details
import io
import ./clerk
import ./examples { example }
import ./keyboard { escape }

fn pipe_replaces_the_sheet() {
  io.save("sheet.json", example)
  var user = clerk.start("43004")
  user.press("70\r", "3,794")
  file_details.make_pipe("pipe", 0o600)
  io.rename("pipe", "sheet.json")
  user.press("", "kept in sheet.json.unsaved")
}

fn pipe_replaces_the_labels() {
  io.save("sheet.json", example)
  file_details.make_pipe("labels.txt", 0o600)
  var user = clerk.start("43004")
  user.press("70\r", "3,794")
  if user.shows("OLD LABELS") { panic("a pipe got the warning") }
  user.quit()
}

fn pipe_is_named_as_a_list() {
  io.save("sheet.json", example)
  file_details.make_pipe("list.csv", 0o600)
  var user = clerk.start("43004")
  user.press("ilist.csv\r\r\r", "Can't read the list")
  user.press(escape, "")
  user.wait_until_gone("Import a list")
  user.quit()
  if io.read("sheet.json") != example { panic("the sheet has changed") }
}

fn main() {
  pipe_is_named_as_a_list()
  pipe_replaces_the_labels()
  pipe_replaces_the_sheet()
}
