import ./model
import ./samples { Sample, counts_in, letters, mailing_of }
import ./tariff { Usd }

// Returns each near miss's new counts, and its saving as text.
fn found(counts: [(Int, Int)], prices: Tariff = letters) -> List<(List<(Int, Int)>, Text)> {
  find(mailing_of(counts), prices).map(miss => (counts_in(miss.targets), miss.saving.text()))
}

test "near misses are ranked by what they save" {
  expect found([(43215, 140), (44101, 149), (45202, 20)])
    == [([(44101, 150)], "8.717"), ([(43215, 150)], "4.820")]
}

test "a region that's just short is filled through its smallest code" {
  expect found([(43215, 100), (43220, 46)]) == [([(43220, 50)], "2.168")]
}

test "filling a region doesn't push a code out of it" {
  prices = Tariff { ..letters, code_rate: 0.407, code_minimum: 50 }
  expect found([(43201, 46), (43202, 46), (43203, 46), (43204, 46)], Tariff {
    ..prices,
    region_minimum: 190,
  }) == [([(43201, 49), (43202, 49)], "2.342")]
}

test "a saving that the wider group's loss would wipe out isn't claimed" {
  expect found([(43215, 140), (43220, 60), (43221, 60)]).is_empty()
}

test "the wider group is filled again, if that's cheaper than losing it" {
  expect found([(43215, 148), (43220, 75), (43221, 74)]) == [([(43215, 150), (43221, 75)], "4.029")]
}

test "two codes that only pay together are listed together, once" {
  expect found([(43215, 142), (43220, 142)]) == [([(43215, 150), (43220, 150)], "3.988")]
}

test "breaking even isn't a saving" {
  expect found([(43215, 100)], Tariff {
    ..letters,
    code_rate: 0.2,
    region_rate: 0.3,
    mixed_rate: 0.3,
  }).is_empty()
}

test "taking a near miss saves what it says, and only adds pieces" (sample: Sample) {
  (before, prices) = (sample.mailing(), sample.tariff())
  for miss in find(before, prices) {
    var after = copy before
    for target in miss.targets {
      expect before.count_for(target.code) is some(count) and count < target.count
      after.set(target)
    }

    expect miss.saving
      == model.postage_by_hand(before.lots, prices) - model.postage_by_hand(after.lots, prices)
  }
}

test "no addition to one code saves more than the best near miss in its region" (sample: Sample) {
  (before, prices) = (sample.mailing(), sample.tariff())
  misses = find(before, prices)
  postage = model.postage_by_hand(before.lots, prices)
  for lot in before.lots {
    best = misses.first_where(miss => miss.region == lot.code / 100)?.saving else 0
    for extra in 1..=12 {
      var after = copy before
      after.set(Lot { code: lot.code, count: lot.count + extra })
      expect postage - model.postage_by_hand(after.lots, prices) <= best
    }
  }
}

// Every way to give that many codes of one region 0 to `most` pieces each.
fn all_regions(codes: Int, most: Int) -> List<List<(Int, Int)>> {
  var regions: List<List<(Int, Int)>> = [[]]
  for at in 0..codes {
    regions = regions.flat_map(
      start => List.filled_by(most + 1, count => start + [(43200 + at, Int(count))])
    )
  }

  regions
}

test "a region has a near miss just when some additions, to any of its codes, would pay" {
  (codes, code_minimum) = each((2, 7), (3, 4))
  (code_rate, region_rate, mixed_rate) =
    each((0, 1, 9), (2, 3, 4), (2, 3, 9), (3, 3, 4), (3, 5, 5), (3, 5, 7))
  prices = Tariff {
    code_rate: Usd.units(code_rate),
    code_minimum,
    region_rate: Usd.units(region_rate),
    region_minimum: each(1..=13),
    mixed_rate: Usd.units(mixed_rate),
  }

  regions = all_regions(codes, code_minimum + 1).map(counts => mailing_of(counts))
  costs = regions.map(region => model.postage_by_hand(region.lots, prices))
  for at, before in regions {
    var would_pay = false
    for other, after in regions {
      if costs[other] < costs[at]
          and before.lots.all(lot => after.lots[lot.code - 43200].count >= lot.count) {
        would_pay = true
      }
    }

    expect find(before, prices).is_empty() != would_pay
  }
}
