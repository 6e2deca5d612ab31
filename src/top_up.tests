import ./model
import ./samples { Digit, Sample, letters, mailing_of }

const up_to_150 = [Lot { code: 43215, count: 150 }]

test "the extra pieces' own postage comes off the saving" {
  counts = mailing_of([(43215, 148), (44101, 20)])
  priced = price(counts, letters, 432, up_to_150)
  expect priced.extra_pieces == 2 and priced.saving == 8.284  // 148 * 0.433 - 150 * 0.372
  expect priced.effect(counts, letters)
    == Effect { new_groups: [:code(43215)], stranded_pieces: 0, keeps_region: false }
}

test "the discount that the wider group loses comes off the saving" {
  // By itself, 43215 would go from $56.980 to $55.800. But its neighbors would pay $3.120 more.
  counts = mailing_of([(43215, 140), (43220, 60), (43221, 60)])
  priced = price(counts, letters, 432, up_to_150)
  expect priced.saving == -1.940
  expect priced.effect(counts, letters)
    == Effect { new_groups: [:code(43215)], stranded_pieces: 120, keeps_region: false }
}

test "a saving is what sorting the whole mailing by hand again gives" (
  sample: Sample,
  pick: u8,
  extra: Digit,
) {
  (counts, prices) = (sample.mailing(), sample.tariff())
  lot = counts.lots.get(Int(pick) % max(counts.lots.size, 1)) else return
  target = Lot { code: lot.code, count: lot.count + extra }
  var after = copy counts
  after.set(target)
  priced = price(counts, prices, region_of(lot.code), [target])
  expect priced.extra_pieces == extra
  expect priced.saving
    == model.postage_by_hand(counts.lots, prices) - model.postage_by_hand(after.lots, prices)
}
