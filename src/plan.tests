import ./model
import ./samples { Digit, Sample, sheet_of }

test "an empty sheet has no trays and costs nothing" {
  empty = Plan.of(sheet_of([]))
  expect empty.tray_count() == 0 and empty.postage == 0 and empty.near_misses.is_empty()
}

test "a code is shown its best near miss" {
  planned = Plan.of(sheet_of([(43215, 148), (44101, 20)]))
  expect planned.best_near_miss(43215)?.extra_pieces == 2
  expect planned.best_near_miss(44101) is none
}

test "billions of trays can be numbered" {
  counts = List.filled_by(1000, i => (i * 100, 9_999_999))
  planned =
    Plan.of(Sheet { ..sheet_of(counts), sizes: Sizes { tray_depth: 1, piece_thickness: 1 } })
  expect planned.tray_count() == 9_999_999_000
  expect planned.tray(9_999_999).destination == :code(0)
    and planned.tray(10_000_000).destination == :code(100)
}

test "the numbered trays, the subtotals and the total all agree" (sample: Sample, spare: Digit) {
  sizes = Sizes { tray_depth: trays.Inches.units(spare + 1), piece_thickness: 0.0001 }
  planned = Plan.of(Sheet { tariff: sample.tariff(), sizes, mailing: sample.mailing() })
  numbered = List.filled_by(planned.tray_count(), at => planned.tray(at + 1))
  for lot in sample.mailing().lots {
    packed = numbered.flat_map(tray => tray.lots.filter(part => part.code == lot.code))
    expect packed.sum(part => Int(part.count)) == lot.count
  }

  pieces = model.sort_by_hand(sample.mailing().lots, sample.tariff())
  for (level, digits) in [(Level.code, 5), (Level.region, 3), (Level.mixed, 0)] {
    expect planned.subtotal(level).pieces == pieces.count(piece => piece.group.size == digits)
    expect planned.subtotal(level).trays
      == numbered.count(tray => tray.destination.level() == level)
  }

  expect Level.all.sum(level => planned.subtotal(level).postage) == planned.postage
}
