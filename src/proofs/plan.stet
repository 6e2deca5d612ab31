// Why labels can be compared a batch at a time.
part of plan

spec fn Plan.trays_before(self, at: Int) -> Int {
  if at == 0 { 0 } else { @last_numbers[at - 1] }
}

// Each of a batch's numbers gets a label that's made from just its tray, its rate and the
// thickness.
proof fn label_in_batch(plan: Plan, at: Int, number: Int) {
  require 0 <= at < plan.batches.size, plan.trays_before(at) < number <= plan.last_numbers[at]

  spec tray = plan.batches[at].tray
  claim 1 <= number <= plan.tray_count()
  claim plan.label(number).tray == tray
  claim plan.label(number).pieces == tray.pieces() and tray.pieces() > 0
  claim plan.label(number).rate == plan.sheet.tariff.rate(tray.destination.level())
  claim plan.label(number).depth_used.units
    == tray.pieces() * plan.sheet.sizes.piece_thickness.units
}
