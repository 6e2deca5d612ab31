// README.md's first mailing, on the built program.
import io
import ./clerk
import ./examples { example, example_list }
import ./keyboard { right }

const last_label = """
  +----------------------------------------------+
  | TRAY 16 OF 16                                |
  | MIXED                                        |
  | 63 pieces at $0.433, 2.52 in                 |
  +----------------------------------------------+
  | 43606: 22  45402: 31  45701: 9   45750: 1    |
  +----------------------------------------------+
  """

fn main() {
  io.save("sheet.json", example)
  io.save("list.csv", example_list)
  var user = clerk.start("$1,460.802")
  user.press("ilist.csv\r\r\r", "4 rows counted")
  user.press("a{right}", "All 3: +23 saves $9.587.")
  user.press("*", "3,813      16   $1,447.619")
  user.press("ly", "Wrote 16 labels")
  user.quit()
  if not io.read_text("labels.txt").trim_end().ends_with(last_label) {
    panic("the last label is wrong")
  }
}
