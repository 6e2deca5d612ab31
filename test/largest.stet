// Runs the built program on sheets that list every postal code there is.
import io
import ./clerk
import ./keyboard { end, right }

const codes = 100_000
const letter_rates = `"code_rate": 0.372, "region_rate": 0.407, "mixed_rate": 0.433`
const highest_rates = `"code_rate": 99.999, "region_rate": 99.999, "mixed_rate": 99.999`

fn write_sheet(pieces: Int, minimums: (Int, Int), rates: Str, thickness: Str) {
  counts = List.filled_by(
    codes,
    at => "\{\"code\": \"{(codes - 1 - at).zero_pad(5)}\", \"pieces\": {pieces}}",
  )
  io.save(
    "sheet.json",
    """
      \{
        "tariff": \{{rates}, "code_minimum": {minimums.0}, "region_minimum": {minimums.1}},
        "sizes": \{"tray_depth": 21, "piece_thickness": {thickness}},
        "counts": [{counts.join(",")}]
      }
      """,
  )
}

fn pieces_on_labels() -> Int {
  text = io.read_text("labels.txt")
  words = text.words().list()
  var total = 0
  for at, word in words {
    if word.ends_with(":") {
      total += (words[at + 1].to_int() else panic("a count follows a code"))
    }
  }

  total
}

fn every_code_is_a_near_miss() {
  write_sheet(149, (150, 150), letter_rates, "0.04")
  var user = clerk.start("Near misses (100,000)")
  user.press("+", "Near misses (99,999)")
  user.press("ly", "Wrote 29,001 labels")
  user.quit()
  if pieces_on_labels() != 149 * codes + 1 { panic("the labels don't list every piece") }
}

fn every_near_miss_is_taken_at_once() {
  write_sheet(149, (150, 150), letter_rates, "0.04")
  var user = clerk.start("Near misses (100,000)")
  user.press(right, "All 100,000: +100,000 saves $484,300.000.")
  user.press(end, "+1 to 99999 would form")
  user.press("*", "Added 100,000 pieces, and saved $484,300.000.")
  for figure in ["15,000,000", "Trays (100,000)", "$5,580,000.000"] { user.press("", figure) }
  user.press("u", "Near misses (100,000)")
  user.quit()
}

// This is the slowest search. Any code that leaves breaks its region, which takes 98 codes to
// refill.
fn every_code_breaks_its_region() {
  write_sheet(98, (100, 9800), letter_rates, "0.04")
  var user = clerk.start("Near misses (1,000)")
  user.press("+", "Added 200 pieces")
  user.press("{right}*", "Added 199,800 pieces")
  user.quit()
}

fn every_figure_is_at_its_limit() {
  write_sheet(9_999_999, (150, 150), highest_rates, "21")
  var user = clerk.start("$99,998,990,000,100.000")
  user.press("{right}{right}{end}", "Tray 999,999,900,000 holds 99999: 1")
  user.quit()
}

// The edit changes only the last of the labels, so it's the slowest to find by reading them.
fn every_code_has_labels_and_the_sheet_is_unsaved() {
  write_sheet(600, (150, 150), letter_rates, "0.04")
  io.save("labels.txt", "last week's")
  var user = clerk.start("OLD LABELS")
  user.press("ly", "Wrote 200,000 labels")
  user.wait_until_gone("OLD LABELS")
  user.press("{end}601\r", "OLD LABELS")
  io.save("sheet.json", "")
  user.press("u", "kept in sheet.json.unsaved")
  user.wait_until_gone("OLD LABELS")
}

fn main() {
  every_code_is_a_near_miss()
  every_near_miss_is_taken_at_once()
  every_code_breaks_its_region()
  every_figure_is_at_its_limit()
  every_code_has_labels_and_the_sheet_is_unsaved()
}
