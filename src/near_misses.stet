// Looks for the top-ups that would lower the postage.
//
// The search only proposes counts. Each proposal is priced by `top_up.price`, and is kept only if
// that finds a saving.
import ./grouping { Region, earned_rate, leftover, postage_due, region_of }
import ./mailing { Lot, Mailing, are_above, are_distinct, is_in_order, raised }
import ./tariff { Tariff }
import ./top_up { TopUp, adds_to, topped_up }

part proofs/near_misses, proofs/region_cost

// What the whole mailing's postage would fall by, in tenths of a cent.
pub spec fn saving(lots: [Lot], tariff: Tariff, targets: [Lot]) -> Int {
  postage_due(lots, tariff) - postage_due(topped_up(lots, targets), tariff)
}

pub spec fn are_ranked(misses: [TopUp]) -> Bool {
  every i in 0..misses.size {
    every j in i..misses.size { misses[i].saving >= misses[j].saving }
  }
}

// If any additions to a region's codes would lower the postage, then that region has a near miss.
pub spec fn covers_every_region(misses: [TopUp], lots: [Lot], tariff: Tariff) -> Bool {
  every region: Int {
    every targets: List<Lot> {
      if targets.all(target => target.code / 100 == region) and saving(lots, tariff, targets) > 0 {
        any miss in misses { miss.region == region }
      }
    }
  }
}

// If bringing just one code up to the 5-digit minimum would, then a near miss adds to that code.
pub spec fn covers_every_code(misses: [TopUp], lots: [Lot], tariff: Tariff) -> Bool {
  every lot in lots {
    if saving(lots, tariff, [at_code_minimum(lot, tariff)]) > 0 {
      any miss in misses { adds_to(miss, lot.code) }
    }
  }
}

// Returns the largest saving first. Each is priced by itself, so two in one region may not add up.
pub fn find(mailing: Mailing, tariff: Tariff) -> List<TopUp> {
  claim every miss in result {
    miss.saving > 0 and top_up.is_exact(miss, mailing.lots, tariff)
  }

  claim every miss in result { are_above(miss.targets, mailing.lots) }
  claim are_ranked(result)
  claim covers_every_region(result, mailing.lots, tariff)
  claim covers_every_code(result, mailing.lots, tariff)

  var misses = List<TopUp>()
  regions = mailing.lots.chunks_by(lot => region_of(lot.code))
  proof runs_are_regions(mailing.lots)
  for at, lots in regions {
    invariant every i in 0..at {
      was_searched(regions[i][0].code / 100, misses, mailing.lots, tariff)
    }

    misses.append(find_in_region(mailing, tariff, lots))
  }

  prove every lot in mailing.lots { was_searched(lot.code / 100, misses, mailing.lots, tariff) }
  misses.sort_by(miss => (-miss.saving.units, miss.extra_pieces))
  proof search_is_complete(misses, mailing.lots, tariff)
  misses
}

fn find_in_region(mailing: Mailing, tariff: Tariff, lots: [Lot]) -> List<TopUp> {
  proved require is_a_region(lots, mailing.lots)

  claim every miss in result {
    miss.saving > 0 and top_up.is_exact(miss, mailing.lots, tariff)
  }

  claim every miss in result { are_above(miss.targets, mailing.lots) }
  claim was_searched(lots[0].code / 100, result, mailing.lots, tariff)

  region = region_of(lots[0].code)
  small = lots.filter(lot => lot.count < tariff.code_minimum)
  proof small_of_region(lots, mailing.lots, tariff)
  all_ways = proposals(small, tariff)
  var misses = List<TopUp>()
  for at, ways in all_ways {
    invariant every miss in misses { miss.region == region and are_above(miss.targets, small) }
    invariant every done in all_ways[..at] {
      if one_pays(done, small, tariff) {
        any miss in misses { done.has(miss.targets) }
      }
    }

    best = best_of(ways, mailing, tariff, region) else continue
    if best.saving > 0 { misses.push_unique(best) }
  }

  prove every miss in misses { are_above(miss.targets, mailing.lots) } by {
    above_in_whole(miss.targets, small, mailing.lots)
  }

  prove every ways in all_ways {
    every lot in small {
      if one_pays(ways, small, tariff)
          and every targets in ways { targets.has(at_code_minimum(lot, tariff)) } {
        any miss in misses { adds_to(miss, lot.code) }
      }
    }
  }

  misses
}

// Returns the way that saves the most, and of those the one with the fewest pieces.
fn best_of(ways: [List<Lot>], mailing: Mailing, tariff: Tariff, region: Region) -> TopUp? {
  spec small = small_in(mailing.lots, tariff, region)
  proved require every targets in ways { are_above(targets, small) and are_distinct(targets) }

  claim if result is some(best) {
    best.region == region and ways.has(best.targets) and top_up.is_exact(best, mailing.lots, tariff)
  }

  claim every targets in ways {
    result is some(best) and best.saving.units >= gain(small, tariff, targets)
  }

  priced = ways.map(targets => top_up.price(mailing, tariff, region, targets))
  prove every i in 0..ways.size { priced[i].saving.units == gain(small, tariff, ways[i]) } by {
    saving_is_gain(mailing.lots, tariff, region, ways[i])
  }

  priced.min_by(way => (-way.saving.units, way.extra_pieces))
}

// For each group that could form, returns the ways to form it. `small` is the lots in one region
// that are short of the 5-digit minimum.
fn proposals(small: [Lot], tariff: Tariff) -> List<List<List<Lot>>> {
  proved require are_small_and_in_order(small, tariff)

  claim every ways in result {
    every targets in ways { are_above(targets, small) and are_distinct(targets) }
  }

  claim if fill_pays(small, tariff) {
    any ways in result { one_pays(ways, small, tariff) }
  }

  claim every lot in small { is_covered(lot, result, small, tariff) }

  var all_ways = List<List<List<Lot>>>()
  if fill_region(small, tariff) is some(targets) {
    proof filling_gains(small, tariff, targets)
    all_ways.push([targets])
  }

  for lot in small {
    if could_pay(lot, tariff) { all_ways.push(ways_to_own_trays(lot, small, tariff)) }
  }

  all_ways
}

// Returns true if the 5-digit minimum would cost less than the lot does in the mixed group.
pub fn could_pay(lot: Lot, tariff: Tariff) -> Bool {
  tariff.code_rate * tariff.code_minimum < tariff.mixed_rate * lot.count
}

pub fn at_code_minimum(lot: Lot, tariff: Tariff) -> Lot {
  Lot { code: lot.code, count: tariff.code_minimum }
}

// A code that gets its own trays may leave its region short. Then it can pay to fill the region
// again, or to take the other codes out of it too.
fn ways_to_own_trays(lot: Lot, small: [Lot], tariff: Tariff) -> List<List<Lot>> {
  proved require are_small_and_in_order(small, tariff), small.has(lot)

  claim every targets in result { are_above(targets, small) and are_distinct(targets) }
  claim if could_pay(lot, tariff) {
    every targets in result { targets.has(at_code_minimum(lot, tariff)) }
  }

  claim if own_trays_pay(lot, small, tariff) {
    any targets in result { gain(small, tariff, targets) > 0 }
  }

  target = at_code_minimum(lot, tariff)
  var ways: List<List<Lot>> = [[target]]
  proof leaving_alone(lot, small, tariff)
  leftover = small.sum(each => Int(each.count))
  if leftover - lot.count < tariff.region_minimum <= leftover {
    if with_refill(lot, small, tariff) is some(refilled) { ways.push(refilled) }
    ways.push(all_that_could_pay(small, tariff))
  }

  ways
}

// Gives the lot its own trays, and fills its region again from the other codes, if they have room.
fn with_refill(lot: Lot, small: [Lot], tariff: Tariff) -> List<Lot>? {
  proved require are_small_and_in_order(small, tariff), small.has(lot)

  claim (result is not none)
    == (pieces(small) - lot.count < tariff.region_minimum
      and can_reach_region(small.size - 1, tariff))
  claim if result is some(targets) {
    are_above(targets, small)
      and are_distinct(targets)
      and targets.has(at_code_minimum(lot, tariff))
      and own_after(small, tariff, targets) == tariff.code_minimum
      and leftover_after(small, tariff, targets) == tariff.region_minimum
  }

  others = small.filter(each => each.code != lot.code)
  prove others.size == small.size - 1 by { without_code(lot, small, _ => 1) }
  proof without_code(lot, small, each => each.count)
  refill = try fill_region(others, tariff)
  spec for_others = refill
  refilled = (refill + [at_code_minimum(lot, tariff)]).sorted_by(each => each.code)
  proof leaving(lot, small, tariff, for_others, refilled)
  refilled
}

fn all_that_could_pay(small: [Lot], tariff: Tariff) -> List<Lot> {
  proved require are_small_and_in_order(small, tariff)

  claim are_above(result, small) and are_distinct(result)
  claim every lot in small {
    if could_pay(lot, tariff) { result.has(at_code_minimum(lot, tariff)) }
  }

  claim gain(small, tariff, result)
    >= pieces(small) * leftover_rate(pieces(small), tariff)
      - cheapest_each(small, tariff, tariff.mixed_rate.units)

  targets = small.filter(lot => could_pay(lot, tariff)).map(lot => at_code_minimum(lot, tariff))
  proof emptying(small, tariff, targets)
  targets
}

// Returns counts that bring these lots up to the 3-digit minimum, or none if they have it already
// or can't get there. Each has to stay short of the 5-digit minimum, or it would leave the region's
// group. The smallest have the most room, so starting with them changes the fewest codes.
fn fill_region(small: [Lot], tariff: Tariff) -> List<Lot>? {
  proved require are_small_and_in_order(small, tariff)

  claim (result is not none)
    == (pieces(small) < tariff.region_minimum and can_reach_region(small.size, tariff))
  claim if result is some(filled) { are_above(filled, small) and fills(filled, small, tariff) }

  var needed = tariff.region_minimum - small.sum(lot => Int(lot.count)), targets = List<Lot>()
  if needed <= 0 { return none }
  smallest_first = small.sorted_by(lot => lot.count)
  prove every i in 0..small.size {
    every j in 0..small.size { i == j or smallest_first[i].code != smallest_first[j].code }
  }

  for at, lot in smallest_first {
    invariant needed > 0
    invariant needed
      == tariff.region_minimum - at * (tariff.code_minimum - 1) - pieces(smallest_first[at..])
    invariant are_small(targets, tariff) and are_above(targets, smallest_first[..at])
    invariant are_distinct(targets)
    invariant smallest_first.sum(each => raised(each, targets).count) + needed
      == tariff.region_minimum

    extra = min(needed, tariff.code_minimum - 1 - lot.count)
    if extra == 0 { continue }
    target = Lot { code: lot.code, count: lot.count + extra }
    proof one_more_target(smallest_first, at, targets, target)
    targets.push(target)
    needed -= extra
    if needed == 0 {
      spec unsorted = targets
      targets.sort_by(each => each.code)
      prove every each in small { raised(each, targets) == raised(each, unsorted) }
      prove smallest_first.sum(each => raised(each, unsorted).count) == tariff.region_minimum
      proof permutation_sum(smallest_first, small, each => raised(each, unsorted).count)
      proof sum_bounds(small, each => raised(each, targets).count, 0, tariff.code_minimum - 1)
      return targets
    }
  }

  none
}
