// The text of the tray labels.
import ./plan { Label, Plan }
import ./trays { Tray }
import ./words

// Wide enough for the longest line that any sheet can give.
const width = 44

// One entry for each code in the tray, such as "43215: 80".
pub fn contents(tray: Tray) -> List<Text> {
  tray.lots.map(lot => "{lot.code.zero_pad(5)}: {lot.count.with_commas()}")
}

pub fn label(plan: Plan, number: Int) -> Text {
  Label { tray, rate, pieces, depth_used } = plan.label(number)
  heading = [
    "TRAY {number.with_commas()} OF {plan.tray_count().with_commas()}",
    words.group(tray.destination).upper_ascii(),
    "{words.pieces(pieces)} at {words.dollars(rate)}, {words.inches(depth_used)}",
  ]

  edge = "+{"-".repeat(width + 2)}+\n"
  edge + boxed(heading) + edge + boxed(in_columns(contents(tray))) + edge
}

fn boxed(lines: [Text]) -> Text { lines.map(line => "| {line.pad_end(width)} |\n").join("") }

fn in_columns(entries: [Text]) -> List<Text> {
  gap = 2
  widest = entries.map(entry => entry.size).max() else panic("no tray is empty")
  entries.chunks((width + gap) / (widest + gap))
    .map(row => row.map(entry => entry.pad_end(widest)).join(" ".repeat(gap)))
}

// In the file, each label has a blank line after it to cut along.
pub fn as_written(plan: Plan, number: Int) -> Text { label(plan, number) + "\n" }

// Returns how many labels, from the first on, read the same for both plans.
pub fn in_common(plan: Plan, other: Plan) -> Int {
  // Each label gives the number of trays, and all of its own figures.
  if plan.tray_count() == other.tray_count() { plan.labels_in_common(other) } else { 0 }
}

// Passes on the labels one at a time.
pub fn write_all<E>(plan: Plan, add: fn([u8]) fails E) {
  for number in 1..=plan.tray_count() { add(as_written(plan, number)) }
}
