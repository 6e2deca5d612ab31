import ./model { Sample, letters, mailing_of }

// Returns each near miss's new counts, and its saving as text.
fn found(counts: [(Int, Int)], prices: Tariff = letters) -> List<(List<(Int, Int)>, Text)> {
  find(mailing_of(counts), prices)
    .map(miss => (miss.targets.map(lot => (Int(lot.code), Int(lot.count))), miss.saving.text()))
}

test "near misses are ranked by what they save" {
  expect found([(43215, 140), (44101, 149), (45202, 20)])
    == [([(44101, 150)], "8.717"), ([(43215, 150)], "4.820")]
}

test "a region that's just short is filled through its smallest code" {
  expect found([(43215, 100), (43220, 46)]) == [([(43220, 50)], "2.168")]
}

test "filling a region doesn't push a code out of it" {
  prices = Tariff { ..letters, code_rate: 0.407, code_minimum: 50 }
  expect found([(43201, 46), (43202, 46), (43203, 46), (43204, 46)], Tariff {
    ..prices,
    region_minimum: 190,
  }) == [([(43201, 49), (43202, 49)], "2.342")]
}

test "a saving that the wider group's loss would wipe out isn't claimed" {
  expect found([(43215, 140), (43220, 60), (43221, 60)]).is_empty()
}

test "the wider group is filled again, if that's cheaper than losing it" {
  expect found([(43215, 148), (43220, 75), (43221, 74)]) == [([(43215, 150), (43221, 75)], "4.029")]
}

test "two codes that only pay together are listed together, once" {
  expect found([(43215, 142), (43220, 142)]) == [([(43215, 150), (43220, 150)], "3.988")]
}

test "breaking even isn't a saving" {
  expect found([(43215, 100)], Tariff {
    ..letters,
    code_rate: 0.2,
    region_rate: 0.3,
    mixed_rate: 0.3,
  }).is_empty()
}

test "taking a near miss saves what it says, and only adds pieces" (sample: Sample) {
  (before, prices) = (sample.mailing(), sample.tariff())
  for miss in find(before, prices) {
    var after = copy before
    for target in miss.targets {
      expect before.count_for(target.code) is some(count) and count < target.count
      after.set(target)
    }

    expect miss.saving
      == model.postage_by_hand(before.lots, prices) - model.postage_by_hand(after.lots, prices)
  }
}

test "no addition to one code saves more than the best near miss in its region" (sample: Sample) {
  (before, prices) = (sample.mailing(), sample.tariff())
  misses = find(before, prices)
  postage = model.postage_by_hand(before.lots, prices)
  for lot in before.lots {
    best = misses.first_where(miss => miss.region == lot.code / 100)?.saving else 0
    for extra in 1..=12 {
      var after = copy before
      after.set(Lot { code: lot.code, count: lot.count + extra })
      expect postage - model.postage_by_hand(after.lots, prices) <= best
    }
  }
}
