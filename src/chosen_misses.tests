import ./model
import ./near_misses
import ./samples { CloseCall, Sample, letters, mailing_of }

// Returns the rows' savings, and then the counts, the extra pieces and the saving for those taken.
fn priced(counts: [(Int, Int)], prices: Tariff = letters) -> (List<Text>, List<Int>, Int, Text) {
  before = mailing_of(counts)
  misses = near_misses.find(before, prices)
  chosen = ChosenMisses.of(misses, before, prices)
  (
    misses.map(miss => miss.saving.text()),
    chosen.after.lots.map(lot => Int(lot.count)),
    chosen.extra_pieces,
    chosen.saving.text(),
  )
}

test "with no near misses, nothing is added" {
  expect priced([]) == ([], [], 0, "0.000")
  expect priced([(43215, 20)]) == ([], [20], 0, "0.000")
}

test "near misses add up if their region keeps its group" {
  expect priced([(43201, 148), (43202, 147), (43203, 100), (43204, 100)])
    == (["4.436", "4.029"], [150, 150, 100, 100], 5, "8.465")
}

test "what a region loses only when both codes leave comes off the saving" {
  // The 100 pieces that are left pay $2.600 more.
  expect priced([(43201, 148), (43202, 147), (43203, 100)])
    == (["4.436", "4.029"], [150, 150, 100], 5, "5.865")
}

test "a second near miss is left if its region would lose more than it saves" {
  expect priced([(43201, 138), (43202, 138), (43203, 100)])
    == (["0.366", "0.366"], [150, 138, 100], 12, "0.366")
}

test "a region isn't filled if a code is leaving it" {
  expect priced([(43201, 140), (43202, 5)]) == (["4.820", "1.735"], [150, 5], 10, "4.820")
}

test "a piece that two near misses share is counted once" {
  expect priced([(43201, 149), (43202, 148), (43203, 1)])
    == (["9.253", "4.436"], [150, 150, 1], 3, "9.253")
}

test "a code gets the highest count that's asked for, whichever row asks for it" {
  // Filling the region takes 43202 to less than 150. That's the first row here, and then the last.
  expect priced([(43201, 145), (43202, 144)], Tariff { ..letters, region_minimum: 290 })
    == (["7.107", "6.985", "6.552"], [150, 150], 11, "13.537")
  expect priced([(43201, 149), (43202, 146)], Tariff { ..letters, region_minimum: 298 })
    == (["8.717", "7.418", "6.449"], [150, 150], 5, "16.135")
}

fn additions(misses: [TopUp], before: Mailing) -> List<Map<Int, Int>> {
  misses.map(miss => Map.of(miss.additions(before), lot => (Int(lot.code), Int(lot.count))))
}

test "the figures for * are those of adding the pieces and sorting by hand" (
  sample: Sample,
  close: CloseCall,
) {
  for sheet in [sample.sheet(), close.sheet()] {
    (before, prices) = (sheet.mailing, sheet.tariff)
    misses = near_misses.find(before, prices)
    taken = model.taken_by_hand(sheet, additions(misses, before))
    added = model.most_for_each_code(taken)
    after = model.add_by_hand(before.lots, added)
    chosen = ChosenMisses.of(misses, before, prices)
    expect chosen.taken.size == taken.size
    expect chosen.after.lots == after and chosen.extra_pieces == added.values().sum()
    expect chosen.saving
      == model.postage_by_hand(before.lots, prices) - model.postage_by_hand(after, prices)
  }
}

test "in each region * saves as much as the first near miss alone, and as all of them" (
  sample: Sample,
  close: CloseCall,
) {
  for sheet in [sample.sheet(), close.sheet()] {
    (before, prices) = (sheet.mailing, sheet.tariff)
    misses = near_misses.find(before, prices)
    after = ChosenMisses.of(misses, before, prices).after
    for region, listed in misses.group_by(miss => miss.region) {
      lots = before.lots.filter(lot => lot.code / 100 == region)
      cost = model.postage_by_hand(after.lots.filter(lot => lot.code / 100 == region), prices)
      for instead in [listed[..1], listed[..]] {
        added = model.most_for_each_code(additions(instead, before))
        expect cost <= model.postage_by_hand(model.add_by_hand(lots, added), prices)
      }
    }
  }
}
