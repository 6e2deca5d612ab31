// A clerk's whole job, on the built program: rates, counts, a top-up, and labels in a second run.
import io
import ./clerk

fn main() {
  var first = clerk.start("5-digit rate")
  first.press(".372\r150\r.407\r150\r.433\r21\r.21\r", "Press a to add")
  first.press("a43215\r148\r", "Added 43215")
  first.press("\x1b", "d del")
  first.press("+", "saved $8.284")
  first.quit()

  var second = clerk.start("$55.800")
  second.press("ly", "Wrote 2 labels")
  second.quit()
  if not io.read_text("labels.txt").contains("TRAY 2 OF 2") { panic("the last label is missing") }
}
