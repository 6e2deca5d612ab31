import ./model
import ./samples { Sample, letters, mailing_of }

fn group_sizes(counts: [(Int, Int)]) -> List<(Destination, Int)> {
  groups(mailing_of(counts).lots, letters)
    .map((bound_for, lots) => (bound_for, lots.sum(lot => Int(lot.count))))
}

test "a group needs exactly its minimum" {
  expect group_sizes([(43215, 150)]) == [(:code(43215), 150)]
  expect group_sizes([(43215, 149)]) == [(:mixed, 149)]
  expect group_sizes([(43200, 149), (43299, 1)]) == [(:region(432), 150)]
  expect group_sizes([(43199, 149), (43200, 1)]) == [(:mixed, 150)]
}

test "a code with its own trays doesn't count toward its region" {
  expect group_sizes([(43215, 500), (43220, 149)]) == [(:code(43215), 500), (:mixed, 149)]
}

test "each piece pays its group's rate" {
  lots = mailing_of([(43215, 200), (43220, 100), (43221, 60), (44101, 7)]).lots
  expect postage(lots, letters) == 142.551  // 74.400 + 65.120 + 3.031
  expect postage([], letters) == 0
}

test "the postage is what sorting by hand gives" (sample: Sample) {
  lots = sample.mailing().lots
  expect postage(lots, sample.tariff()) == model.postage_by_hand(lots, sample.tariff())
}
