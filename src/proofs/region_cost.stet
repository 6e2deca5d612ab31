// A top-up's saving as a formula over just its region's small lots, and which top-ups can pay.
part of near_misses

// The region's lots that are short of the 5-digit minimum.
spec fn small_in(lots: [Lot], tariff: Tariff, region: Int) -> [Lot] {
  lots.filter(lot => lot.code / 100 == region and lot.count < tariff.code_minimum)
}

spec fn pieces(lots: [Lot]) -> Int { lots.sum(lot => lot.count) }

// The pieces that would be in 5-digit groups after the top-up.
spec fn own_after(small: [Lot], tariff: Tariff, targets: [Lot]) -> Int {
  small.sum(lot => if raised(lot, targets).count >= tariff.code_minimum {
    raised(lot, targets).count
  } else {
    0
  })
}

spec fn leftover_after(small: [Lot], tariff: Tariff, targets: [Lot]) -> Int {
  small.sum(lot => if raised(lot, targets).count < tariff.code_minimum {
    raised(lot, targets).count
  } else {
    0
  })
}

spec fn leftover_rate(count: Int, tariff: Tariff) -> Int {
  if count >= tariff.region_minimum { tariff.region_rate.units } else { tariff.mixed_rate.units }
}

spec fn gain(small: [Lot], tariff: Tariff, targets: [Lot]) -> Int {
  left = leftover_after(small, tariff, targets)
  pieces(small) * leftover_rate(pieces(small), tariff)
    - own_after(small, tariff, targets) * tariff.code_rate.units
    - left * leftover_rate(left, tariff)
}

// Pieces for a code that has its own trays already can only cost more.
pub proof fn saving_is_gain(lots: [Lot], tariff: Tariff, region: Int, targets: [Lot]) {
  require every target in targets { target.code / 100 == region }

  spec small = small_in(lots, tariff, region)
  claim saving(lots, tariff, targets) <= gain(small, tariff, targets)
  claim if every lot in lots {
    lot.count < tariff.code_minimum or raised(lot, targets) == lot
  } {
    saving(lots, tariff, targets) == gain(small, tariff, targets)
  }

  claim leftover(lots, tariff, region) == pieces(small)
  claim leftover(topped_up(lots, targets), tariff, region) == leftover_after(small, tariff, targets)

  after = topped_up(lots, targets)
  left = leftover_after(small, tariff, targets)
  prove leftover(lots, tariff, region) == pieces(small)
  prove leftover(after, tariff, region) == left

  prove saving(lots, tariff, targets) == lots.sum(lot => saving_on(lot, lots, tariff, targets))
  prove every lot in lots {
    if lot.code / 100 != region { saving_on(lot, lots, tariff, targets) == 0 }
  }

  prove every lot in lots {
    if lot.count >= tariff.code_minimum { saving_on(lot, lots, tariff, targets) <= 0 }
  }

  prove lots.sum(lot => saving_on(lot, lots, tariff, targets))
    <= small.sum(lot => saving_on(lot, lots, tariff, targets))
  prove if every lot in lots {
    lot.count < tariff.code_minimum or raised(lot, targets) == lot
  } {
    lots.sum(lot => saving_on(lot, lots, tariff, targets))
      == small.sum(lot => saving_on(lot, lots, tariff, targets))
  }

  (from, to) = (leftover_rate(pieces(small), tariff), leftover_rate(left, tariff))
  prove every lot in small {
    saving_on(lot, lots, tariff, targets) == saving_at(lot, tariff, targets, from, to)
  }

  savings_add_up(small, tariff, targets, from, to)
}

spec fn saving_on(lot: Lot, lots: [Lot], tariff: Tariff, targets: [Lot]) -> Int {
  lot.count * earned_rate(lots, tariff, lot)
    - raised(lot, targets).count * earned_rate(
      topped_up(lots, targets),
      tariff,
      raised(lot, targets),
    )
}

// A small lot's saving, if the leftover's rate goes from `from` to `to`.
spec fn saving_at(lot: Lot, tariff: Tariff, targets: [Lot], from: Int, to: Int) -> Int {
  count = raised(lot, targets).count
  lot.count * from
    - count * (if count >= tariff.code_minimum { tariff.code_rate.units } else { to })
}

proof fn savings_add_up(small: [Lot], tariff: Tariff, targets: [Lot], from: Int, to: Int) {
  claim small.sum(lot => saving_at(lot, tariff, targets, from, to))
    == pieces(small) * from
      - own_after(small, tariff, targets) * tariff.code_rate.units
      - leftover_after(small, tariff, targets) * to

  if small.size > 0 {
    savings_add_up(small[..small.size - 1], tariff, targets, from, to)
  }
}

// Some top-up would pay. Each case is a kind that the search for near misses proposes.
spec fn has_opening(small: [Lot], tariff: Tariff) -> Bool {
  fill_pays(small, tariff) or any lot in small { own_trays_pay(lot, small, tariff) }
}

spec fn can_reach_region(codes: Int, tariff: Tariff) -> Bool {
  codes * (tariff.code_minimum - 1) >= tariff.region_minimum
}

spec fn least_for_code(tariff: Tariff) -> Int { tariff.code_minimum * tariff.code_rate.units }

spec fn least_for_region(tariff: Tariff) -> Int { tariff.region_minimum * tariff.region_rate.units }

spec fn fill_pays(small: [Lot], tariff: Tariff) -> Bool {
  pieces(small) < tariff.region_minimum
    and can_reach_region(small.size, tariff)
    and least_for_region(tariff) < pieces(small) * tariff.mixed_rate.units
}

spec fn own_trays_pay(lot: Lot, small: [Lot], tariff: Tariff) -> Bool {
  rate = leftover_rate(pieces(small), tariff)
  breaks_region = pieces(small) - lot.count < tariff.region_minimum <= pieces(small)
  refill_pays = can_reach_region(small.size - 1, tariff)
    and least_for_code(tariff) + least_for_region(tariff) < pieces(small) * rate
  emptying_pays = cheapest_each(small, tariff, tariff.mixed_rate.units) < pieces(small) * rate
  least_for_code(tariff) < lot.count * rate and (not breaks_region or refill_pays or emptying_pays)
}

// What the lots cost if each pays `rate` or is brought up to the 5-digit minimum, whichever is
// less.
spec fn cheapest_each(small: [Lot], tariff: Tariff, rate: Int) -> Int {
  small.sum(lot => min(least_for_code(tariff), lot.count * rate))
}

// No other combination of codes can pay where those kinds don't.
pub proof fn only_openings_pay(small: [Lot], tariff: Tariff, targets: [Lot]) {
  require not has_opening(small, tariff)

  claim gain(small, tariff, targets) <= 0

  (own, left) = (own_after(small, tariff, targets), leftover_after(small, tariff, targets))
  (from, to) = (leftover_rate(pieces(small), tariff), leftover_rate(left, tariff))
  costs_at_least(small, tariff, targets, from)
  costs_at_least(small, tariff, targets, to)
  leftover_has_a_limit(small, tariff, targets)
  prove own * tariff.code_rate.units >= 0
  prove if left >= tariff.region_minimum { left * to >= least_for_region(tariff) }
  if small.first_where(lot => least_for_code(tariff) < lot.count * from) is some(tempted) {
    // Its leaving would break the region, and neither refilling nor emptying that would pay.
    prove not own_trays_pay(tempted, small, tariff)
    prove if own > 0 { own * tariff.code_rate.units >= least_for_code(tariff) }
  } else {
    // No code gains by leaving, so only a lower rate for the rest could pay, and filling doesn't.
    prove cheapest_each(small, tariff, from) == pieces(small) * from by {
      sum_scaled(
        small,
        from,
        lot => lot.count,
        lot => min(least_for_code(tariff), lot.count * from),
      )
    }
  }
}

pub proof fn costs_at_least(small: [Lot], tariff: Tariff, targets: [Lot], rate: Int) {
  require rate >= 0

  claim own_after(small, tariff, targets) * tariff.code_rate.units
      + leftover_after(small, tariff, targets) * rate
    >= cheapest_each(small, tariff, rate)

  if small.size > 0 {
    costs_at_least(small[..small.size - 1], tariff, targets, rate)
  }
}

proof fn leftover_has_a_limit(small: [Lot], tariff: Tariff, targets: [Lot]) {
  spec own = own_after(small, tariff, targets)
  spec left = leftover_after(small, tariff, targets)
  claim 0 <= left <= small.size * (tariff.code_minimum - 1)
  claim if own == 0 {
    left >= pieces(small)
  } else {
    own >= tariff.code_minimum and left <= (small.size - 1) * (tariff.code_minimum - 1)
  }

  if small.size > 0 {
    leftover_has_a_limit(small[..small.size - 1], tariff, targets)
  }
}
