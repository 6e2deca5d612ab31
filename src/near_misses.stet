// Looks for the top-ups that would lower the postage.
//
// The search only proposes counts. Each proposal is priced by `top_up.price`, and is kept only if
// that finds a saving.
import ./grouping { region_of }
import ./mailing { Lot, Mailing, are_above }
import ./tariff { Tariff }
import ./top_up { TopUp }

pub spec fn are_ranked(misses: [TopUp]) -> Bool {
  every i in 0..misses.size {
    every j in i..misses.size { misses[i].saving >= misses[j].saving }
  }
}

// Returns the largest saving first. Each is priced by itself, so two in one region may not add up.
pub fn find(mailing: Mailing, tariff: Tariff) -> List<TopUp> {
  claim every miss in result {
    miss.saving > 0 and top_up.is_exact(miss, mailing.lots, tariff)
  }

  claim every miss in result { are_above(miss.targets, mailing.lots) }
  claim are_ranked(result)

  var misses = List<TopUp>()
  for lots in mailing.lots.chunks_by(lot => region_of(lot.code)) {
    misses.append(find_in_region(mailing, tariff, lots))
  }

  misses.sort_by(miss => (-miss.saving.units, miss.extra_pieces))
  misses
}

fn find_in_region(mailing: Mailing, tariff: Tariff, lots: [Lot]) -> List<TopUp> {
  proved require every lot in lots { mailing.lots.has(lot) }

  claim every miss in result {
    miss.saving > 0 and top_up.is_exact(miss, mailing.lots, tariff)
  }

  claim every miss in result { are_above(miss.targets, mailing.lots) }

  var misses = List<TopUp>()
  for ways in proposals(lots.filter(lot => lot.count < tariff.code_minimum), tariff) {
    priced = ways.map(targets => top_up.price(mailing, tariff, region_of(lots[0].code), targets))
    best = priced.min_by(way => (-way.saving.units, way.extra_pieces)) else continue
    if best.saving > 0 { misses.push_unique(best) }
  }

  misses
}

spec fn are_small(lots: [Lot], tariff: Tariff) -> Bool {
  every lot in lots { lot.count < tariff.code_minimum }
}

// For each group that could form, returns the ways to form it. `small` is the lots in one region
// that are short of the 5-digit minimum.
fn proposals(small: [Lot], tariff: Tariff) -> List<List<List<Lot>>> {
  proved require are_small(small, tariff)

  claim every ways in result {
    every targets in ways { are_above(targets, small) }
  }

  var all_ways = List<List<List<Lot>>>()
  if fill_region(small, tariff) is some(targets) { all_ways.push([targets]) }
  for lot in small {
    if could_pay(lot, tariff) { all_ways.push(ways_to_own_trays(lot, small, tariff)) }
  }

  all_ways
}

// Returns true if the 5-digit minimum would cost less than the lot does in the mixed group.
pub fn could_pay(lot: Lot, tariff: Tariff) -> Bool {
  tariff.code_rate * tariff.code_minimum < tariff.mixed_rate * lot.count
}

pub fn at_code_minimum(lot: Lot, tariff: Tariff) -> Lot {
  Lot { code: lot.code, count: tariff.code_minimum }
}

// A code that gets its own trays may leave its region short. Then it can pay to fill the region
// again, or to take the other codes out of it too.
fn ways_to_own_trays(lot: Lot, small: [Lot], tariff: Tariff) -> List<List<Lot>> {
  proved require are_small(small, tariff), small.has(lot)

  claim every targets in result { are_above(targets, small) }

  target = at_code_minimum(lot, tariff)
  var ways: List<List<Lot>> = [[target]]
  leftover = small.sum(each => Int(each.count))
  if leftover - lot.count < tariff.region_minimum <= leftover {
    if fill_region(small.filter(each => each.code != lot.code), tariff) is some(refill) {
      ways.push((refill + [target]).sorted_by(each => each.code))
    }

    ways.push(
      small.filter(each => could_pay(each, tariff)).map(each => at_code_minimum(each, tariff))
    )
  }

  ways
}

// Returns counts that bring these lots up to the 3-digit minimum, or none if they have it already
// or can't get there. Each has to stay short of the 5-digit minimum, or it would leave the region's
// group. The smallest have the most room, so starting with them changes the fewest codes.
fn fill_region(small: [Lot], tariff: Tariff) -> List<Lot>? {
  proved require are_small(small, tariff)

  claim if result is some(filled) { are_above(filled, small) }

  var needed = tariff.region_minimum - small.sum(lot => Int(lot.count)), targets = List<Lot>()
  if needed <= 0 { return none }
  for lot in small.sorted_by(lot => lot.count) {
    extra = min(needed, tariff.code_minimum - 1 - lot.count)
    if extra == 0 { continue }
    targets.push(Lot { code: lot.code, count: lot.count + extra })
    needed -= extra
    if needed == 0 { return targets.sorted_by(target => target.code) }
  }

  none
}
