// Named pipes where the built program expects files. Reading one would wait for ever.
import file_details
import io
import ./clerk

const example: [u8] = embed "../examples/ohio.json"

fn pipe_replaces_the_sheet() {
  io.save("sheet.json", example)
  var user = clerk.start("43004")
  user.press("70\r", "3,794")
  file_details.make_pipe("pipe", 0o600)
  io.rename("pipe", "sheet.json")
  user.press("", "kept in sheet.json.unsaved")
}

fn main() { pipe_replaces_the_sheet() }
