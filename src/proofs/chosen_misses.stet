// Why the best run of each region's near misses is no worse than one of them, or all.
part of chosen_misses

spec fn has_reached(after: Lot, before: Lot, targets: [Lot]) -> Bool {
  after.code == before.code
    and after.count >= before.count
    and (after == before or targets.has(after))
    and every target in targets { target.code != after.code or target.count <= after.count }
}

spec fn reaching(lot: Lot, targets: [Lot]) -> Lot {
  claim has_reached(result, lot, targets)

  last = targets.last() else return lot
  raised(reaching(lot, targets[..targets.size - 1]), [last])
}

spec fn taking(lot: Lot, misses: [TopUp]) -> Lot {
  claim is_taken(result, lot, misses)

  last = misses.last() else return lot
  reaching(taking(lot, misses[..misses.size - 1]), last.targets)
}

proof fn span_is_region(region: Int, lots: [Lot], start: Int, end: Int) {
  require 0 <= start <= end <= lots.size
  require every i in 0..lots.size { (start <= i < end) == (lots[i].code / 100 == region) }

  claim lots[start..end] == lots_in(region, lots)

  // The filter keeps all of the middle part, and nothing on either side of it.
  filter_none(lots[..start], lot => lot.code / 100 == region)
  filter_all(lots[start..end], lot => lot.code / 100 == region)
  filter_none(lots[end..], lot => lot.code / 100 == region)
}

// Only a region's own near misses change what it costs.
proof fn region_after(region: Int, after: [Lot], before: [Lot], misses: [TopUp], tariff: Tariff) {
  require has_taken(after, before, misses)

  spec own = misses_in(region, misses)
  claim due_in(region, after, tariff) == due_with(own, lots_in(region, before), tariff)

  same_in_region(region, after, before, lot => taking(lot, own))
}

proof fn same_in_region(region: Int, after: [Lot], before: [Lot], change: fn(Lot) -> Lot) {
  require after.size == before.size
  require every i in 0..before.size {
    after[i].code == before[i].code
      and if before[i].code / 100 == region { after[i] == change(before[i]) }
  }

  claim lots_in(region, after) == lots_in(region, before).map(change)

  if before.size > 0 {
    same_in_region(region, after[..after.size - 1], before[..before.size - 1], change)
  }
}

// What the regions below `end` cost.
spec fn due_below(end: Int, lots: [Lot], tariff: Tariff) -> Int {
  lots.sum(lot => if lot.code / 100 < end { lot.count * earned_rate(lots, tariff, lot) } else { 0 })
}

proof fn one_more_region(region: Int, lots: [Lot], tariff: Tariff) {
  claim due_below(region + 1, lots, tariff)
    == due_below(region, lots, tariff) + due_in(region, lots, tariff)

  here = lots_in(region, lots)
  prove grouping.leftover(here, tariff, region) == grouping.leftover(lots, tariff, region)
  prove due_in(region, lots, tariff) == here.sum(lot => lot.count * earned_rate(lots, tariff, lot))
}

// If no other region's postage changes, the mailing saves what this one does. If none rises, it
// saves at least that.
proof fn regions_add_up(region: Int, after: [Lot], before: [Lot], tariff: Tariff, end: Int) {
  require 0 <= end
  decreases end

  spec saved = due_below(end, before, tariff) - due_below(end, after, tariff)
  spec saved_here = if 0 <= region < end {
    due_in(region, before, tariff) - due_in(region, after, tariff)
  } else {
    0
  }

  claim if every other in 0..end {
    other == region or due_in(other, after, tariff) == due_in(other, before, tariff)
  } {
    saved == saved_here
  }

  claim if every other in 0..end {
    due_in(other, after, tariff) <= due_in(other, before, tariff)
  } {
    saved >= saved_here
  }

  if end > 0 {
    regions_add_up(region, after, before, tariff, end - 1)
    one_more_region(end - 1, before, tariff)
    one_more_region(end - 1, after, tariff)
  }
}

// A near miss's own figure is what its region saves by it.
proof fn taken_alone(miss: TopUp, before: [Lot], tariff: Tariff) {
  require top_up.is_exact(miss, before, tariff)

  claim due_in(miss.region, before, tariff) - due_with([miss], lots_in(miss.region, before), tariff)
    == miss.saving.units

  after = top_up.topped_up(before, miss.targets)
  region_after(miss.region, after, before, [miss], tariff)
  prove every other in 0..1000 {
    other == miss.region or due_in(other, after, tariff) == due_in(other, before, tariff)
  } by {
    if other != miss.region { same_in_region(other, after, before, lot => lot) }
  }

  regions_add_up(miss.region, after, before, tariff, 1000)
}

proof fn first_and_all(run: [TopUp], listed: [TopUp], lots: [Lot], tariff: Tariff) {
  require is_best_run(run, listed, lots, tariff)

  claim due_with(run, lots, tariff) <= due_with([listed[0]], lots, tariff)
  claim due_with(run, lots, tariff) <= due_with(listed, lots, tariff)

  prove listed[..1] == [listed[0]] and listed[..listed.size] == listed
}

proof fn first_is_best(miss: TopUp, misses: [TopUp]) {
  require near_misses.are_ranked(misses), misses.has(miss)

  spec listed = misses_in(miss.region, misses)
  claim listed.size > 0 and misses.has(listed[0]) and listed[0].region == miss.region
  claim listed[0].saving >= miss.saving
}

pub proof fn best_runs_are_no_worse(
  chosen: ChosenMisses,
  before: [Lot],
  misses: [TopUp],
  tariff: Tariff,
) {
  require near_misses.are_ranked(misses)
  require every miss in misses { miss.saving > 0 and top_up.is_exact(miss, before, tariff) }
  require are_best_runs(chosen.taken, misses, before, tariff)
  require has_taken(chosen.after.lots, before, chosen.taken), is_exact(chosen, before, tariff)

  claim is_no_worse(chosen.after.lots, before, misses, tariff)
  claim every miss in misses { chosen.saving >= miss.saving }

  after = chosen.after.lots
  prove every miss in misses {
    due_in(miss.region, before, tariff) - due_in(miss.region, after, tariff) >= miss.saving.units
  } by {
    listed = misses_in(miss.region, misses)
    first_is_best(miss, misses)
    taken_alone(listed[0], before, tariff)
    region_after(miss.region, after, before, chosen.taken, tariff)
    first_and_all(
      misses_in(miss.region, chosen.taken),
      listed,
      lots_in(miss.region, before),
      tariff,
    )
  }

  prove every miss in misses {
    every whole: List<Lot> {
      if has_taken(whole, before, misses) {
        due_in(miss.region, after, tariff) <= due_in(miss.region, whole, tariff)
      }
    }
  } by {
    first_and_all(
      misses_in(miss.region, chosen.taken),
      misses_in(miss.region, misses),
      lots_in(miss.region, before),
      tariff,
    )
  }

  prove every region in 0..1000 {
    due_in(region, after, tariff) <= due_in(region, before, tariff)
  } by {
    if every miss in misses { miss.region != region } {
      same_in_region(region, after, before, lot => lot)
    }
  }

  prove every miss in misses { chosen.saving >= miss.saving } by {
    regions_add_up(miss.region, after, before, tariff, 1000)
  }
}
