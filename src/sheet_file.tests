import sim
import system { FakeDisk }
import /test/examples { example }
import ./samples { Quarter, Sample, sheet_of }

with Fs, Disk, FileInfo, FileControl = FakeDisk.new()

fn problem_with(text: Str) -> Text {
  _ = decode(text) catch e { return e.message }
  ""
}

test "a sheet reads back as it was saved" (sample: Sample, sizes: Sizes) {
  sheet = Sheet { tariff: sample.tariff(), sizes, mailing: sample.mailing() }
  expect decode(encode(sheet)) == sheet
}

test "the example sheet can be read" { expect decode(example).mailing.lots.size == 20 }

test "a file that was edited by hand is held to the same rules as typing" {
  text = encode(sheet_of([(501, 7), (43215, 9)]))
  expect problem_with(text.replace("00501", "99999")) == ""
  expect problem_with(text.replace("00501", "43215")) == "43215 is listed twice"
  expect problem_with(text.replace("00501", "501")).contains("five digits")
  expect problem_with(text.replace(": 7", ": -7")).contains("pieces")
  expect problem_with(text.replace("0.372", "0.5")).contains("above a wider one's")
  expect problem_with(text.replace("0.372", "0.3725")).contains("code_rate")
  expect problem_with(text.replace("0.2100", "22")).contains("thicker")
  expect problem_with(text.replace("0.2100", "0")).contains("piece_thickness")
  expect problem_with(text.replace(`"counts"`, `"job": 1, "counts"`)).contains("isn't known")
}

test "a save doesn't replace what another run has saved" {
  run_as_written()
  var first = open("sheet.json").0, second = open("sheet.json").0
  first.save("sheet.json", sheet_of([(43215, 1)]))
  first.save("sheet.json", sheet_of([(43215, 2)]))
  expect second.save("sheet.json", sheet_of([(43215, 3)])) fails Problem { .. }
  expect open("sheet.json").1 == sheet_of([(43215, 2)])
}

test "whatever fails, the file holds a whole sheet, and no acknowledged save is lost" {
  var file = open("sheet.json").0, acknowledged = 1
  file.save("sheet.json", sheet_of([(43215, 1)]))
  simulate(
    () => for count in 2..=4 {
      file.save("sheet.json", sheet_of([(43215, count)])) catch _ { continue }
      acknowledged = count
    }
  )

  found = open("sheet.json").1
  expect [1, 2, 3, 4].any(count => count >= acknowledged and found == sheet_of([(43215, count)]))

  // A failed save of its own isn't mistaken for someone else's.
  file.save("sheet.json", sheet_of([(43215, 5)]))
  Disk.restart(Sim.below(9))
  expect open("sheet.json").1 == sheet_of([(43215, 5)])
}

test "a sheet that was refused isn't taken for this run's when another run saves it" {
  run_as_written()
  var first = open("sheet.json").0, second = open("sheet.json").0
  first.save("sheet.json", sheet_of([(43215, 1)]))
  expect second.save("sheet.json", sheet_of([(43215, 2)])) fails Problem { .. }
  first.save("sheet.json", sheet_of([(43215, 2)]))
  expect second.save("sheet.json", sheet_of([(43215, 3)])) fails Problem { .. }
}

test "of two runs' saves, just those that lose no one's work succeed" (
  saves: List<(Bool, Quarter)>,
) {
  run_as_written()
  var runs = [open("sheet.json").0, open("sheet.json").0]
  var last_saved: [Int?; 2] = [none, none], in_file: Int? = none
  for (is_second, count) in saves {
    by = if is_second { 1 } else { 0 }
    var is_saved = true
    runs[by].save("sheet.json", sheet_of([(43215, count)])) catch _ { is_saved = false }
    expect is_saved == (in_file == last_saved[by] or in_file == count)
    if is_saved { (in_file, last_saved[by]) = (count, count) }
  }
}
