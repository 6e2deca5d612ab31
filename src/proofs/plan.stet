// Why labels can be compared a batch at a time.
part of plan

spec fn Plan.trays_before(self, at: Int) -> Int {
  if at == 0 { 0 } else { @last_numbers[at - 1] }
}

// Each of a batch's numbers gets a label that's made from just its tray, its rate and the
// thickness.
proof fn label_in_batch(plan: Plan, at: Int, number: Int) {
  require 0 <= at < plan.batches.size, plan.trays_before(at) < number <= plan.last_numbers[at]

  spec tray = plan.batches[at].tray
  claim 1 <= number <= plan.tray_count()
  claim plan.label(number).tray == tray
  claim plan.label(number).pieces == tray.pieces() and tray.pieces() > 0
  claim plan.label(number).rate == plan.sheet.tariff.rate(tray.destination.level())
  claim plan.label(number).depth_used.units
    == tray.pieces() * plan.sheet.sizes.piece_thickness.units
}

// Two batches that are alike have the same labels, from the one after `same` until either ends.
proof fn batches_agree(plan: Plan, mine: Int, other: Plan, theirs: Int, same: Int) {
  require same >= 0
  require 0 <= mine < plan.batches.size, plan.trays_before(mine) <= same < plan.last_numbers[mine]
  require 0 <= theirs < other.batches.size,
    other.trays_before(theirs) <= same < other.last_numbers[theirs]
  require plan.batches[mine].tray == other.batches[theirs].tray
  require plan.sheet.sizes.piece_thickness == other.sheet.sizes.piece_thickness

  spec level = plan.batches[mine].tray.destination.level()

  require plan.sheet.tariff.rate(level) == other.sheet.tariff.rate(level)

  spec last = min(plan.last_numbers[mine], other.last_numbers[theirs])
  claim last <= min(plan.tray_count(), other.tray_count())
  claim every number in same + 1..=last { plan.label(number) == other.label(number) } by {
    label_in_batch(plan, mine, number)
    label_in_batch(other, theirs, number)
  }

  label_in_batch(plan, mine, plan.last_numbers[mine])
  label_in_batch(other, theirs, other.last_numbers[theirs])
}
