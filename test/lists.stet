// Imports lists into the built program: README.md's example, and the largest.
import io
import random
import ./clerk
import ./examples { example, example_list }
import ./keyboard { end }

const million = 1_000_000

// A preview should take a few seconds at most. This leaves room for a busy machine.
const time_for_a_million = 15s

fn example_is_imported_and_only_read() {
  io.save("sheet.json", example)
  io.make_folders("examples")
  io.save("examples/list.csv", example_list)
  before = io.list("examples")
  var user = clerk.start("43004")
  user.press("iexamples/list.csv\r\r\r", "2 rows left out")
  user.press("a", "Imported 4 pieces, and left out 2 rows.")
  user.press("", "$1,457.206")
  user.quit()
  if io.list("examples") != before { panic("the list's folder has changed") }
  if io.list_names(".") != ["examples", "sheet.json"] { panic("another file was written") }
}

// Each code gets as many addresses as any other, in no order.
fn write_addresses(first_code: Int, codes: Int) {
  var order = List.filled_by(million, at => first_code + at % codes), rng = random.new(1)
  rng.shuffle(edit order)
  var list = "Name,Company,Address,City,State,ZIP\r\n"
  for at, code in order {
    list.add("Ann Smith,\"Acme, Inc.\",{at} Elm St,Columbus,OH,{code.zero_pad(5)}-1234\r\n")
  }

  io.save("list.csv", list)
}

fn preview(text: Str) -> clerk.Clerk {
  io.save("sheet.json", example)
  var user = clerk.start("43004")
  started = Clock.monotonic()
  user.press("ilist.csv\r\r\r", text)
  if Clock.monotonic() - started > time_for_a_million { panic("the preview took too long") }
  user
}

fn million_addresses_replace_the_sheet() {
  write_addresses(43_000, 1000)
  var user = preview("1,000,000 rows counted, with 1,000,000 pieces and 1,000 codes")
  user.press("r", "Trays (2,000)")
  user.press("", "$372,000.000")
  user.quit()
}

fn million_addresses_add_every_code() {
  write_addresses(0, 100_000)
  var user = preview("100,000 codes")
  user.press("a", "Codes (100,000)")
  user.press("ilist.csv\r\r\r", "2,003,786")
  user.press("a", "Imported 1,000,000 pieces")
  user.quit()
}

fn million_rows_are_left_out() {
  io.save("list.csv", "ZIP\n43215\n" + "none\n".repeat(million))
  var user = preview("1,000,000 rows left out")
  user.press(end, "Line 1,000,002:")
  user.press("a", "left out 1,000,000 rows")
  user.quit()
}

fn million_rows_take_several_lines() {
  io.save("list.csv", "City,ZIP\n" + "\",43215\n\",43220\nnone\n".repeat(million))
  var user = preview("1,000,000 rows take several lines")
  user.press("", "1,000,000 rows left out")
  user.press(end, "Lines 2,999,999 to 3,000,000 were counted as one row")
  user.press("a", "Imported 1,000,000 pieces")
  user.quit()
}

fn main() {
  example_is_imported_and_only_read()
  million_addresses_replace_the_sheet()
  million_addresses_add_every_code()
  million_rows_are_left_out()
  million_rows_take_several_lines()
}
