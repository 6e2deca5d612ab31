// A clerk's whole job, on the built program: rates, counts, a top-up, and labels in a second run.
import io
import ./clerk
import ./keyboard { escape, setup_keys }

fn main() {
  var first = clerk.start("5-digit rate")
  first.press(setup_keys, "Press a to add")
  first.press("a43215\r148\r", "Added 43215")
  first.press(escape, "d del")
  first.press("+", "saved $8.284")
  first.quit()

  var second = clerk.start("$55.800")
  second.press("ly", "Wrote 2 labels")
  second.quit()
  if not io.read_text("labels.txt").contains("TRAY 2 OF 2") { panic("the last label is missing") }
}
