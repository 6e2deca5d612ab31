import ./model { Piece }
import ./samples { Digit, Sample, counts_in, letters, mailing_of }

fn each_tray(batches: [Batch]) -> List<Tray> {
  batches.flat_map(batch => List.filled(batch.copies, batch.tray))
}

test "a piece that would stick out doesn't go in" {
  expect Sizes { tray_depth: 21, piece_thickness: 0.04 }.capacity() == 525
  expect Sizes { tray_depth: 20.9999, piece_thickness: 0.04 }.capacity() == 524
  expect Sizes { tray_depth: 0.3, piece_thickness: 0.1 }.capacity() == 3
  expect Sizes { tray_depth: 2, piece_thickness: 2 }.capacity() == 1
}

test "trays are filled in order, narrowest groups first" {
  lots = mailing_of([(43004, 7), (43201, 80), (43202, 0), (43203, 90), (43215, 310)]).lots
  trays = each_tray(pack(lots, letters, Sizes { tray_depth: 10, piece_thickness: 0.1 }))
  expect trays.map(tray => (tray.destination, counts_in(tray.lots))) == [
    (:code(43215), [(43215, 100)]),
    (:code(43215), [(43215, 100)]),
    (:code(43215), [(43215, 100)]),
    (:code(43215), [(43215, 10)]),
    (:region(432), [(43201, 80), (43203, 20)]),
    (:region(432), [(43203, 70)]),
    (:mixed, [(43004, 7)]),
  ]
}

test "a mailing with no pieces has no trays" {
  expect pack(mailing_of([(43215, 0)]).lots, letters, Sizes { tray_depth: 1, piece_thickness: 1 })
    .is_empty()
}

test "the trays hold the pieces as they'd be sorted by hand" (sample: Sample, spare: Digit) {
  sizes = Sizes { tray_depth: Inches.units(3 * spare + 5), piece_thickness: 0.0003 }
  lots = sample.mailing().lots
  trays = each_tray(pack(lots, sample.tariff(), sizes))
  var pieces = List<Piece>()
  for at, tray in trays {
    group = match tray.destination {
      :code(code) => code.zero_pad(5)
      :region(region) => region.zero_pad(3)
      :mixed => ""
    }

    for lot in tray.lots {
      pieces.grow_by(lot.count, Piece { code: lot.code.zero_pad(5), group })
    }

    is_groups_last = trays.get(at + 1)?.destination != tray.destination
    expect tray.pieces() == spare + 1 or (is_groups_last and 1 <= tray.pieces() <= spare)
  }

  expect pieces == model.sort_by_hand(lots, sample.tariff())
}
