import ./model { group_name, in_dollars, in_inches }
import ./plan { Sheet }
import ./samples { Digit, Sample, sheet_of }
import ./tariff
import ./trays { Inches, Sizes }

fn all_text(sheet: Sheet) -> Text {
  var bytes = List<u8>()
  write_all(Plan.of(sheet), part => bytes.extend(part))
  bytes.into_text() else panic("labels are text")
}

test "a label has the tray's number, its group and what goes in it" {
  planned =
    Plan.of(sheet_of([(43201, 30), (43202, 9), (43203, 40), (43204, 5), (43205, 90), (43215, 150)]))
  expect label(planned, 3) == """
    +----------------------------------------------+
    | TRAY 3 OF 4                                  |
    | 3-DIGIT 432XX                                |
    | 100 pieces at $0.407, 21 in                  |
    +----------------------------------------------+
    | 43201: 30  43202: 9   43203: 40  43204: 5    |
    | 43205: 16                                    |
    +----------------------------------------------+

    """
}

test "the largest figures fit in the box" {
  largest = sheet_of(List.filled_by(100_000, code => (code, 9_999_999)))
  prices = tariff.Tariff {
    ..samples.letters,
    code_rate: 99.999,
    region_rate: 99.999,
    mixed_rate: 99.999,
  }

  sizes = Sizes { tray_depth: each(999.9999, 0.0001), piece_thickness: 0.0001 }
  planned = Plan.of(Sheet { ..largest, tariff: prices, sizes })
  expect label(planned, planned.tray_count()).lines().all(line => line.size == 48)
}

test "the labels count up from 1, and list every piece once" (sample: Sample, spare: Digit) {
  sizes = Sizes { tray_depth: Inches.units(spare + 1), piece_thickness: 0.0001 }
  text = all_text(Sheet { tariff: sample.tariff(), sizes, mailing: sample.mailing() })
  headings = text.lines().filter(line => line.contains("TRAY"))
  for at, heading in headings {
    expect heading.starts_with("| TRAY {at + 1} OF {headings.size} ")
  }

  var listed = Map<Text, Int>()
  all_words = text.words().list()
  for at, word in all_words {
    code = word.strip_suffix(":") else continue
    listed.get_or_insert(code, 0) += (all_words[at + 1].to_int() else panic("a count follows"))
  }

  sent = sample.mailing().lots.filter(lot => lot.count > 0)
  expect listed == Map.of(sent, lot => (lot.code.zero_pad(5), Int(lot.count)))
}

test "each label says what packing by hand puts in its tray" (sample: Sample) {
  sheet = sample.sheet()
  packed = model.pack_by_hand(sheet)
  var expected = List<Text>()
  for at, pieces in packed {
    group = pieces[0].group
    expected.push("TRAY {at + 1} OF {packed.size} {group_name(group).upper_ascii()}")
    expected.push(
      "{pieces.size.with_noun("piece", "pieces")} at {in_dollars(model.rate_for(group, sheet.tariff))},"
    )
    expected.push(in_inches(sheet.sizes.piece_thickness * pieces.size))
    for run in pieces.chunks_by(piece => piece.code) { expected.push("{run[0].code}: {run.size}") }
  }

  inside_boxes =
    all_text(sheet).words().filter(word => word != "|" and not word.starts_with("+-")).join(" ")
  expect inside_boxes == expected.join(" ")
}
