// Why the search finds a near miss for each of the openings in region_cost.stet.
part of near_misses

spec fn are_small_and_in_order(lots: [Lot], tariff: Tariff) -> Bool {
  is_in_order(lots) and are_small(lots, tariff)
}

spec fn are_small(lots: [Lot], tariff: Tariff) -> Bool {
  every lot in lots { lot.count < tariff.code_minimum }
}

// The targets bring the lots to just the 3-digit minimum, and none of them leaves the region's
// group.
spec fn fills(targets: [Lot], small: [Lot], tariff: Tariff) -> Bool {
  are_distinct(targets)
    and are_small(targets, tariff)
    and small.sum(lot => raised(lot, targets).count) == tariff.region_minimum
}

proof fn one_more_target(lots: [Lot], at: Int, targets: [Lot], target: Lot) {
  require 0 <= at < lots.size, lots[at].code == target.code, lots[at].count < target.count
  require every i in 0..lots.size { i == at or lots[i].code != target.code }
  require every earlier in targets { earlier.code != target.code }
  require targets.size < 1 << 48

  claim lots.sum(lot => raised(lot, targets + [target]).count)
    == lots.sum(lot => raised(lot, targets).count) + target.count - lots[at].count
}

proof fn filling_gains(small: [Lot], tariff: Tariff, targets: [Lot]) {
  require fills(targets, small, tariff), are_small_and_in_order(small, tariff)

  claim if fill_pays(small, tariff) { gain(small, tariff, targets) > 0 }

  prove own_after(small, tariff, targets) == 0
}

// The lot is the only one with its code, so leaving out the code leaves out just its term.
proof fn without_code(lot: Lot, small: [Lot], term: fn(Lot) -> Int) {
  require is_in_order(small), small.has(lot)

  claim small.filter(each => each.code != lot.code).sum(term) == small.sum(term) - term(lot)
}

proof fn leaving_alone(lot: Lot, small: [Lot], tariff: Tariff) {
  require are_small_and_in_order(small, tariff), small.has(lot)

  spec target = at_code_minimum(lot, tariff)
  claim own_after(small, tariff, [target]) == tariff.code_minimum
  claim leftover_after(small, tariff, [target]) == pieces(small) - lot.count

  // The other lots stay as they are, and hold all the pieces but this one's.
  without_code(lot, small, each => each.count)
}

// The totals after `way`, which gives the lot its own trays and brings the others up to `refill`.
proof fn leaving(lot: Lot, small: [Lot], tariff: Tariff, refill: [Lot], way: [Lot]) {
  require are_small_and_in_order(small, tariff), small.has(lot), are_small(refill, tariff)
  require raised(lot, way).count == tariff.code_minimum
  require every each in small {
    each.code == lot.code or raised(each, way) == raised(each, refill)
  }

  spec others = small.filter(each => each.code != lot.code)
  claim own_after(small, tariff, way) == tariff.code_minimum
  claim leftover_after(small, tariff, way) == others.sum(each => raised(each, refill).count)

  without_code(lot, small, each => if raised(each, way).count >= tariff.code_minimum {
    raised(each, way).count
  } else {
    0
  })

  without_code(lot, small, each => if raised(each, way).count < tariff.code_minimum {
    raised(each, way).count
  } else {
    0
  })

  prove own_after(others, tariff, way) == 0
  prove leftover_after(others, tariff, way) == others.sum(each => raised(each, refill).count)
}

proof fn emptying(small: [Lot], tariff: Tariff, way: [Lot]) {
  require are_small(small, tariff)
  require every lot in small {
    raised(lot, way) == if could_pay(lot, tariff) { at_code_minimum(lot, tariff) } else { lot }
  }

  claim own_after(small, tariff, way) * tariff.code_rate.units
      + leftover_after(small, tariff, way) * tariff.mixed_rate.units
    == cheapest_each(small, tariff, tariff.mixed_rate.units)

  if small.size > 0 { emptying(small[..small.size - 1], tariff, way) }
}

spec fn one_pays(ways: [List<Lot>], small: [Lot], tariff: Tariff) -> Bool {
  any targets in ways { gain(small, tariff, targets) > 0 }
}

// If own trays would pay for the lot, then so does one of a set of ways that all include it.
spec fn is_covered(lot: Lot, all_ways: [List<List<Lot>>], small: [Lot], tariff: Tariff) -> Bool {
  not own_trays_pay(lot, small, tariff) or any ways in all_ways {
    one_pays(ways, small, tariff)
      and every targets in ways { targets.has(at_code_minimum(lot, tariff)) }
  }
}

// `run` is all of one region's lots.
spec fn is_a_region(run: [Lot], lots: [Lot]) -> Bool {
  run.size > 0 and run == lots.filter(lot => lot.code / 100 == run[0].code / 100)
}

proof fn runs_are_regions(lots: [Lot]) {
  require is_in_order(lots)
  decreases lots.size

  spec runs = lots.chunks_by(lot => region_of(lot.code))
  claim every run in runs { is_a_region(run, lots) }
  claim every lot in lots {
    any run in runs { run[0].code / 100 == lot.code / 100 }
  }

  if lots.size > 0 {
    (first, rest) = (lots[..runs[0].size], lots[runs[0].size..])
    runs_are_regions(rest)
    prove runs == [first] + rest.chunks_by(lot => region_of(lot.code))
    prove lots == first + rest
    prove is_a_region(first, lots) by {
      filter_all(first, lot => lot.code / 100 == first[0].code / 100)
      filter_none(rest, lot => lot.code / 100 == first[0].code / 100)
    }

    prove every run in rest.chunks_by(lot => region_of(lot.code)) { is_a_region(run, lots) } by {
      prove rest.has(run[0])
    }
  }
}

proof fn small_of_region(run: [Lot], lots: [Lot], tariff: Tariff) {
  require is_in_order(lots), is_a_region(run, lots)

  spec small = run.filter(lot => lot.count < tariff.code_minimum)
  claim small == small_in(lots, tariff, run[0].code / 100)
  claim are_small_and_in_order(small, tariff) and every lot in small { lots.has(lot) }

  filters_combine(lots, tariff, run[0].code / 100)
}

proof fn filters_combine(lots: [Lot], tariff: Tariff, region: Int) {
  claim lots.filter(lot => lot.code / 100 == region).filter(lot => lot.count < tariff.code_minimum)
    == small_in(lots, tariff, region)

  if lots.size > 0 { filters_combine(lots[..lots.size - 1], tariff, region) }
}

proof fn above_in_whole(targets: [Lot], part: [Lot], whole: [Lot]) {
  require are_above(targets, part), every lot in part { whole.has(lot) }

  claim are_above(targets, whole)
}

// The near misses include one for each opening in the region.
spec fn was_searched(region: Int, misses: [TopUp], lots: [Lot], tariff: Tariff) -> Bool {
  small = small_in(lots, tariff, region)
  (not has_opening(small, tariff) or any miss in misses { miss.region == region })
    and every lot in small {
      if own_trays_pay(lot, small, tariff) {
        any miss in misses { adds_to(miss, lot.code) }
      }
    }
}

proof fn search_is_complete(misses: [TopUp], lots: [Lot], tariff: Tariff) {
  require is_in_order(lots)
  require every lot in lots { was_searched(lot.code / 100, misses, lots, tariff) }

  claim covers_every_region(misses, lots, tariff)
  claim covers_every_code(misses, lots, tariff)

  prove every region: Int {
    every targets: List<Lot> {
      if targets.all(target => target.code / 100 == region) and saving(lots, tariff, targets) > 0 {
        any miss in misses { miss.region == region }
      }
    }
  } by {
    saving_is_gain(lots, tariff, region, targets)
    if not has_opening(small_in(lots, tariff, region), tariff) {
      only_openings_pay(small_in(lots, tariff, region), tariff, targets)
    }
  }

  prove every lot in lots {
    if saving(lots, tariff, [at_code_minimum(lot, tariff)]) > 0 {
      any miss in misses { adds_to(miss, lot.code) }
    }
  } by {
    saving_alone(lot, lots, tariff)
  }
}

// What comes of bringing just this lot up to the 5-digit minimum.
pub proof fn saving_alone(lot: Lot, lots: [Lot], tariff: Tariff) {
  require is_in_order(lots), lots.has(lot)

  spec target = at_code_minimum(lot, tariff)
  spec small = small_in(lots, tariff, lot.code / 100)
  claim if saving(lots, tariff, [target]) > 0 {
    small.has(lot) and own_trays_pay(lot, small, tariff)
  }

  // If the lot gains and the mailing doesn't, the region has lost its group, and still has pieces.
  claim if saving(lots, tariff, [target]) <= 0
      and lot.count < tariff.code_minimum
      and least_for_code(tariff) < lot.count * grouping.earned_rate(lots, tariff, lot) {
    0
      < grouping.leftover(top_up.topped_up(lots, [target]), tariff, lot.code / 100)
      < tariff.region_minimum
      <= grouping.leftover(lots, tariff, lot.code / 100)
  }

  if lot.count < tariff.code_minimum {
    saving_is_gain(lots, tariff, lot.code / 100, [target])
    leaving_alone(lot, small, tariff)
    prove pieces(small) >= lot.count
    costs_at_least(small, tariff, [target], tariff.mixed_rate.units)
  }
}
