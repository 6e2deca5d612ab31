// Sorts a mailing into groups, and prices it.
//
// A code that has the 5-digit minimum is a group by itself. The other codes' pieces are their
// region's *leftover*, which is a group if it has the 3-digit minimum. The rest is mixed.
import ./mailing { Code, Lot, pieces_for }
import ./tariff { Level, Tariff, Usd }

// The first three digits of a code.
pub type Region = Int where 0 <= it <= 999

pub fn region_of(code: Code) -> Region { code / 100 }

pub type Destination = code(Code) | region(Region) | mixed

pub fn Destination.level(self) -> Level {
  match self {
    :code(_) => :code
    :region(_) => :region
    :mixed => :mixed
  }
}

// The rules, as the claims state them. They're slow, and never run.

pub spec fn leftover(lots: [Lot], tariff: Tariff, region: Int) -> Int {
  lots.sum(lot => if lot.code / 100 == region and lot.count < tariff.code_minimum {
    lot.count
  } else {
    0
  })
}

pub spec fn earned_level(lots: [Lot], tariff: Tariff, lot: Lot) -> Level {
  if lot.count >= tariff.code_minimum { return :code }
  if leftover(lots, tariff, lot.code / 100) >= tariff.region_minimum { :region } else { :mixed }
}

// The mailing has enough pieces for this group.
pub spec fn qualifies(lots: [Lot], tariff: Tariff, group: Destination) -> Bool {
  match group {
    :code(code) => any lot in lots { lot.code == code and lot.count >= tariff.code_minimum }
    :region(region) => leftover(lots, tariff, region) >= tariff.region_minimum
    :mixed => true
  }
}

// In tenths of a cent.
pub spec fn postage_due(lots: [Lot], tariff: Tariff) -> Int {
  lots.sum(lot => lot.count * earned_rate(lots, tariff, lot))
}

pub spec fn earned_rate(lots: [Lot], tariff: Tariff, lot: Lot) -> Int {
  match earned_level(lots, tariff, lot) {
    :code => tariff.code_rate.units
    :region => tariff.region_rate.units
    :mixed => tariff.mixed_rate.units
  }
}

// Returns each region's leftover, indexed by region.
pub fn leftovers(lots: [Lot], tariff: Tariff) -> [Int; 1000] {
  claim every region in 0..1000 { result[region] == leftover(lots, tariff, region) }

  var pieces = [0; 1000]
  for lot in lots {
    if lot.count < tariff.code_minimum { pieces[region_of(lot.code)] += lot.count }
  }

  pieces
}

// `leftovers` has to come from the mailing that the lot is in.
pub fn destination(lot: Lot, tariff: Tariff, leftovers: [Int; 1000]) -> Destination {
  region = region_of(lot.code)
  if lot.count >= tariff.code_minimum { return :code(lot.code) }
  if leftovers[region] >= tariff.region_minimum { :region(region) } else { :mixed }
}

pub fn postage(lots: [Lot], tariff: Tariff) -> Usd {
  claim result.units == postage_due(lots, tariff)

  // Grouping never costs more than sending it all mixed.
  claim result.units <= lots.sum(lot => lot.count * tariff.mixed_rate.units)

  pieces = leftovers(lots, tariff)
  lots.sum(lot => tariff.rate(destination(lot, tariff, pieces).level()) * lot.count)
}

// Returns the lots in each group, in the order of their codes.
pub fn groups(lots: [Lot], tariff: Tariff) -> Map<Destination, List<Lot>> {
  // No piece is left out, or put in two groups.
  claim every code: Int {
    result.entry_list().sum(group => pieces_for(group.value, code)) == pieces_for(lots, code)
  }

  // Each piece is in the group that it has earned, and is bound for that group's area.
  claim every bound_for, group in result {
    every lot in group { lots.has(lot) and belongs(lots, tariff, lot, bound_for) }
  }

  // No group gets a discount with fewer pieces than the clerk's minimum.
  claim every bound_for, group in result {
    match bound_for {
      :code(_) => group.sum(lot => lot.count) >= tariff.code_minimum
      :region(_) => group.sum(lot => lot.count) >= tariff.region_minimum
      :mixed => true
    }
  }

  pieces = leftovers(lots, tariff)
  grouped = lots.group_by(lot => destination(lot, tariff, pieces))
  prove every code: Int {
    grouped.entry_list().sum(group => pieces_for(group.value, code)) == pieces_for(lots, code)
  } by {
    sum_by_groups(
      lots,
      lot => destination(lot, tariff, pieces),
      grouped,
      lot => if lot.code == code { lot.count } else { 0 },
    )
  }

  grouped
}

pub spec fn belongs(lots: [Lot], tariff: Tariff, lot: Lot, bound_for: Destination) -> Bool {
  match bound_for {
    :code(code) => earned_level(lots, tariff, lot) is :code and code == lot.code
    :region(region) => earned_level(lots, tariff, lot) is :region and region == lot.code / 100
    :mixed => earned_level(lots, tariff, lot) is :mixed
  }
}
