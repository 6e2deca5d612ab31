// A sheet, with everything that's worked out from it. The screen and the labels read only this.
import ./chosen_misses { ChosenMisses }
import ./grouping { Destination }
import ./mailing { Code, Lot, Mailing, are_above }
import ./near_misses
import ./tariff { Level, Rate, Tariff, Usd }
import ./top_up { TopUp, adds_to }
import ./trays { Batch, Inches, Sizes, Tray }

part proofs/plan

// All that the clerk supplies.
pub data Sheet { tariff: Tariff, sizes: Sizes, mailing: Mailing }

// A plan is never changed. Each edit makes a new one, so no figure can be out of date.
pub type Plan {
  pub readonly sheet: Sheet,
  pub readonly postage: Usd,
  pub readonly near_misses: List<TopUp>,
  pub readonly chosen_misses: ChosenMisses,
  batches: List<Batch>,
  // The number of each batch's last tray.
  last_numbers: List<Int>,
  leftovers: [Int; 1000],
  // The position of the best near miss that adds to each code.
  best_miss: Map<Code, Size>,
  subtotals: List<Subtotal>,
}
  // Every piece lands in exactly one tray.
  claim trays.holds_every_piece(@batches, @sheet.mailing.lots)

  // No tray is filled past its depth.
  claim every batch in @batches { trays.fits(batch, @sheet.sizes) }

  // A piece gets the discount that its group has earned, and no other.
  claim every batch in @batches {
    trays.is_well_sorted(batch.tray, @sheet.mailing.lots, @sheet.tariff)
  }
  claim @postage.units == grouping.postage_due(@sheet.mailing.lots, @sheet.tariff)
  claim every region in 0..1000 {
    @leftovers[region] == grouping.leftover(@sheet.mailing.lots, @sheet.tariff, region)
  }

  // Every saving is real.
  claim every miss in @near_misses {
    miss.saving > 0 and top_up.is_exact(miss, @sheet.mailing.lots, @sheet.tariff)
  }

  // So is the figure for those that are taken together.
  claim chosen_misses.has_taken(
    @chosen_misses.after.lots, @sheet.mailing.lots, @chosen_misses.taken,
  )
  claim chosen_misses.is_exact(@chosen_misses, @sheet.mailing.lots, @sheet.tariff)

  // They're the first few in each region that save most, so no pieces are bought that raise the
  // postage.
  claim chosen_misses.are_best_runs(
    @chosen_misses.taken, @near_misses, @sheet.mailing.lots, @sheet.tariff,
  )
  claim every miss in @near_misses { @chosen_misses.saving >= miss.saving }
  claim chosen_misses.is_no_worse(
    @chosen_misses.after.lots, @sheet.mailing.lots, @near_misses, @sheet.tariff,
  )

  // No region that could save goes without a near miss, and nor does a code that could by itself.
  claim near_misses.covers_every_region(@near_misses, @sheet.mailing.lots, @sheet.tariff)
  claim near_misses.covers_every_code(@near_misses, @sheet.mailing.lots, @sheet.tariff)

  claim every miss in @near_misses { are_above(miss.targets, @sheet.mailing.lots) }
  claim near_misses.are_ranked(@near_misses)
  claim are_first_for_each_code(@best_miss, @near_misses)

  claim are_running_totals(@last_numbers, @batches)

spec fn trays_in(batches: [Batch]) -> Int { batches.sum(batch => batch.copies) }

spec fn are_running_totals(totals: [Int], batches: [Batch]) -> Bool {
  totals.size == batches.size
    and every i in 0..totals.size { totals[i] == trays_in(batches[..i + 1]) }
}

pub fn Plan.of(take sheet: Sheet) -> Plan {
  claim identical(result.sheet, old sheet)

  batches = trays.pack(sheet.mailing.lots, sheet.tariff, sheet.sizes)
  misses = near_misses.find(sheet.mailing, sheet.tariff)
  chosen = ChosenMisses.of(misses, sheet.mailing, sheet.tariff)
  proof chosen_misses.best_runs_are_no_worse(chosen, sheet.mailing.lots, misses, sheet.tariff)
  Plan {
    postage: grouping.postage(sheet.mailing.lots, sheet.tariff),
    leftovers: grouping.leftovers(sheet.mailing.lots, sheet.tariff),
    last_numbers: last_numbers(batches),
    best_miss: first_for_each_code(misses),
    subtotals: Level.all.map(level => add_up(batches, sheet.tariff, level)),
    chosen_misses: chosen,
    near_misses: misses,
    batches,
    sheet,
  }
}

fn last_numbers(batches: [Batch]) -> List<Int> {
  claim are_running_totals(result, batches)

  var numbers = List<Int>(), total = 0
  for batch in batches {
    total += batch.copies
    numbers.push(total)
  }

  numbers
}

spec fn are_first_for_each_code(first: Map<Code, Size>, misses: [TopUp]) -> Bool {
  (every code, at in first { at < misses.size and adds_to(misses[at], code) })
    and every at, miss in misses {
      every target in miss.targets { first.get(target.code) is some(found) and found <= at }
    }
}

fn first_for_each_code(misses: [TopUp]) -> Map<Code, Size> {
  claim are_first_for_each_code(result, misses)

  var first = Map<Code, Size>()
  for at, miss in misses {
    for target in miss.targets { _ = first.get_or_insert(target.code, at) }
  }

  first
}

// The figures that the table shows for one of the sheet's lots.
pub data Row { destination: Destination, rate: Rate, postage: Usd }

pub fn Plan.row(self, lot: Lot) -> Row {
  claim grouping.belongs(@sheet.mailing.lots, @sheet.tariff, lot, result.destination)
  claim result.rate.units == grouping.earned_rate(@sheet.mailing.lots, @sheet.tariff, lot)
  claim result.postage.units == lot.count * result.rate.units

  destination = grouping.destination(lot, @sheet.tariff, @leftovers)
  rate = @sheet.tariff.rate(destination.level())
  Row { destination, rate, postage: rate * lot.count }
}

pub proof fn rows_add_up_to_the_total(plan: Plan) {
  claim plan.sheet.mailing.lots.sum(lot => plan.row(lot).postage.units) == plan.postage.units
}

// Of the listed near misses that add to the code, returns the one that saves the most.
pub fn Plan.best_near_miss(self, code: Code) -> TopUp? {
  claim if result is some(best) { @near_misses.has(best) and adds_to(best, code) }
  claim every miss in @near_misses {
    if adds_to(miss, code) { result is some(best) and best.saving >= miss.saving }
  }

  @near_misses[try @best_miss.get(code)]
}

// Whatever the clerk adds to the codes of a region that has no near miss, the total doesn't fall.
pub proof fn no_saving_is_overlooked(plan: Plan, region: Int, after: Mailing) {
  spec lots = plan.sheet.mailing.lots

  require every miss in plan.near_misses { miss.region != region }
  require after.lots.size == lots.size
  require every i in 0..lots.size {
    after.lots[i].code == lots[i].code
      and if lots[i].code / 100 == region {
        after.lots[i].count >= lots[i].count
      } else {
        after.lots[i].count == lots[i].count
      }
  }

  claim grouping.postage_due(after.lots, plan.sheet.tariff) >= plan.postage.units

  targets = after.lots.filter(lot => lot.code / 100 == region)
  prove every i in 0..lots.size { mailing.raised(lots[i], targets) == after.lots[i] }
  prove top_up.topped_up(lots, targets) == after.lots
}

pub fn Plan.tray_count(self) -> Int {
  claim result == trays_in(@batches)

  @last_numbers.last() else 0
}

// The trays are numbered from 1.
pub fn Plan.tray(self, number: Int) -> Tray {
  require 1 <= number <= @tray_count()

  // Each batch gets as many numbers as it has trays.
  claim any i in 0..@batches.size {
    result == @batches[i].tray and trays_in(@batches[..i]) < number <= trays_in(@batches[..i + 1])
  }

  at = @last_numbers.partition_point(last => last < number)
  prove at < @batches.size and number <= @last_numbers[at]
  prove if at > 0 { @last_numbers[at - 1] < number }
  @batches[at].tray
}

// The figures on one tray's label, which the list of trays shows too.
pub data Label { tray: Tray, rate: Rate, pieces: Int, depth_used: Inches }

pub fn Plan.label(self, number: Int) -> Label {
  require 1 <= number <= @tray_count()

  claim result.tray == @tray(number)

  // Every code in the tray has earned the label's group and rate.
  claim every lot in result.tray.lots {
    any source in @sheet.mailing.lots {
      source.code == lot.code
        and grouping.belongs(@sheet.mailing.lots, @sheet.tariff, source, result.tray.destination)
        and result.rate.units == grouping.earned_rate(@sheet.mailing.lots, @sheet.tariff, source)
    }
  }

  claim result.pieces == result.tray.lots.sum(lot => lot.count)
  claim result.depth_used.units == result.pieces * @sheet.sizes.piece_thickness.units
  claim 0 < result.depth_used.units <= @sheet.sizes.tray_depth.units

  tray = @tray(number)
  pieces = tray.pieces()
  Label {
    rate: @sheet.tariff.rate(tray.destination.level()),
    pieces,
    depth_used: @sheet.sizes.piece_thickness * pieces,
    tray,
  }
}

// Returns how many labels, from the first on, have the same figures in both plans. It goes by
// batches, since it runs at each edit.
pub fn Plan.labels_in_common(self, other: Plan) -> Int {
  claim 0 <= result <= min(@tray_count(), other.tray_count())
  claim every number in 1..=result { @label(number) == other.label(number) }
  claim if result < min(@tray_count(), other.tray_count()) {
    @label(result + 1) != other.label(result + 1)
  }

  if @sheet.sizes.piece_thickness != other.sheet.sizes.piece_thickness { return 0 }

  var same = 0, mine: Size = 0, theirs: Size = 0
  while mine < @batches.size and theirs < other.batches.size {
    // The labels agree so far, and the next is in batch `mine` of one plan and `theirs` of the
    // other.
    invariant every number in 1..=same { @label(number) == other.label(number) }
    invariant if mine < @batches.size { same < @last_numbers[mine] }
    invariant if theirs < other.batches.size { same < other.last_numbers[theirs] }

    proof label_in_batch(self, mine, same + 1)
    proof label_in_batch(other, theirs, same + 1)
    tray = @batches[mine].tray
    level = tray.destination.level()
    if tray != other.batches[theirs].tray
        or @sheet.tariff.rate(level) != other.sheet.tariff.rate(level) {
      break
    }

    proof batches_agree(self, mine, other, theirs, same)
    same = min(@last_numbers[mine], other.last_numbers[theirs])
    if @last_numbers[mine] == same { mine += 1 }
    if other.last_numbers[theirs] == same { theirs += 1 }
  }

  same
}

pub data Subtotal { pieces: Int = 0, trays: Int = 0, postage: Usd = 0 }

pub fn Plan.subtotal(self, level: Level) -> Subtotal { @subtotals[Int(level)] }

// Adds up the trays at one level.
fn add_up(batches: [Batch], tariff: Tariff, level: Level) -> Subtotal {
  var subtotal = Subtotal {}
  for batch in batches {
    if batch.tray.destination.level() != level { continue }
    subtotal.pieces += batch.copies * batch.tray.pieces()
    subtotal.trays += batch.copies
  }

  Subtotal { ..subtotal, postage: tariff.rate(level) * subtotal.pieces }
}
