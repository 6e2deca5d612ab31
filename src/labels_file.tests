import system { FakeDisk, FakeStdin }
import ./mailing { Lot }
import ./plan { Sheet }
import ./samples { Digit, Quarter, Sample, sheet_of }
import ./tariff { Usd }
import ./trays { Inches, Sizes }

with Fs, Disk, FileInfo, FileControl = FakeDisk.new(), Stdin = FakeStdin { input: [] }

fn all_labels(plan: Plan) -> List<u8> {
  var bytes = List<u8>()
  labels.write_all(plan, part => bytes.extend(part))
  bytes
}

// Small edits, many of which leave the first labels as they were, or all of them.
type Step =
  | count(Digit, Digit)
  | mixed_rate(Quarter)
  | code_minimum(Digit)
  | depth(Quarter)
  | halve_the_sizes
  | undo
  | write
  | damage(Digit)
  | cut(Digit)

type Steps = List<Step> where it.size <= 30

fn Step.applied_to(self, take sheet: Sheet) -> Sheet {
  Sizes { tray_depth, piece_thickness } = sheet.sizes
  match self {
    :count(at, count) => {
      code = sheet.mailing.lots.get(at)?.code else 99_999
      sheet.mailing.set(Lot { code, count })
    }
    :mixed_rate(above) => sheet.tariff.mixed_rate = sheet.tariff.region_rate + Usd.units(above)
    :code_minimum(spare) => sheet.tariff.code_minimum = spare + 1
    :depth(spare) => sheet.sizes = Sizes {
      tray_depth: piece_thickness * (spare + 1),
      piece_thickness,
    }
    :halve_the_sizes => sheet.sizes = Sizes {
      tray_depth: Inches.units(tray_depth.units.ceil_div(2)),
      piece_thickness: Inches.units(piece_thickness.units.ceil_div(2)),
    }
    else => {}
  }

  sheet
}

test "what's remembered of the labels file never changes whether it's found to be old" (
  sample: Sample,
  steps: Steps,
) {
  run_as_written()
  var file = LabelsFile.new(), sheets: List<Sheet> = [sample.sheet()], revision = 0
  var bytes = List<u8>()
  for step in [Step.write] + steps {
    before = sheets[sheets.size - 1]
    match step {
      :write => bytes = all_labels(Plan.of(before))
      :damage(tenths) => if not bytes.is_empty() { bytes[bytes.size * tenths / 10] ^= 1 }
      :cut(tenths) => bytes.truncate(bytes.size * tenths / 9)
      :undo => if sheets.size > 1 { _ = sheets.pop() }
      else => sheets.push(step.applied_to(before))
    }

    if step is :write | :damage(_) | :cut(_) { io.save("labels.txt", bytes) } else { revision += 1 }
    plan = Frozen.of(Plan.of(sheets[sheets.size - 1]))
    file.compare("labels.txt", plan, revision)
    expect file.is_old == (bytes != all_labels(plan))
  }
}

test "the labels in common are just those before the first that reads differently" (
  sample: Sample,
  step: Step,
) {
  (before, after) = (Plan.of(sample.sheet()), Plan.of(step.applied_to(sample.sheet())))
  var same = 0
  while same < min(before.tray_count(), after.tray_count())
      and labels.label(before, same + 1) == labels.label(after, same + 1) {
    same += 1
  }

  expect labels.in_common(before, after) == same
}

test "a change is seen even if it keeps the file's size and time" {
  run_as_written()
  plan = Frozen.of(Plan.of(sheet_of([(43215, 148)])))
  var file = LabelsFile.new()
  io.save("labels.txt", all_labels(plan))
  file.compare("labels.txt", plan, 0)
  expect not file.is_old
  before = file_details.metadata("labels.txt", follow: true) else panic("it was saved")
  Fs.time += 1_000_000_000
  io.open_to_write("labels.txt").write_at(0, "x")
  file_details.set_times("labels.txt", before.modified, before.accessed)
  file.compare("labels.txt", plan, 0)
  expect file.is_old
}

test "an edit, an undo or a look at the same file reads none of it again" {
  run_as_written()
  plans = [148, 149].map(last => Frozen.of(Plan.of(sheet_of([(43215, 5000), (44101, last)]))))
  var file = LabelsFile.new()
  io.save("labels.txt", all_labels(plans[0]))
  file.compare("labels.txt", plans[0], 0)
  reads = Disk.read_at_yielding.calls.size
  for revision in [0, 1, 1, 2] {
    file.compare("labels.txt", plans[revision % 2], revision)
    expect file.is_old == (revision == 1)
  }

  expect reads > 0 and Disk.read_at_yielding.calls.size == reads
}
