// Tells whether the labels file holds the labels for a plan.
import file_details
import ./labels
import ./plan { Plan }

// Returns false if the file is missing, can't be read or isn't an ordinary file. A sheet that
// hasn't been set up has no plan, and no labels.
pub fn is_old(path: Path, plan: Frozen<Plan>?) -> Bool {
  differs(path, plan) catch _ { false }
}

fn differs(path: Path, plan: Frozen<Plan>?) -> Bool {
  var reader = file_details.open_regular_file(path).into_reader()
  if plan is some(current) {
    for number in 1..=current.tray_count() {
      expected = labels.as_written(current, number)
      _ = reader.fill(expected.size)
      if not reader.buffered().starts_with(expected) { return true }
      reader.skip(expected.size)
    }
  }

  reader.fill(1) > 0
}
