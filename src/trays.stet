// Packs a mailing's groups into numbered trays.
import ./grouping { Destination }
import ./mailing { Lot, pieces_for }
import ./tariff { Tariff }

pub type Inches = Decimal(4)
pub type Length = Inches where 0 < it < 1000

pub data Sizes { tray_depth: Length, piece_thickness: Length }
  where piece_thickness <= tray_depth, "the piece is thicker than the tray is deep"

// Returns how many pieces fill a tray.
pub fn Sizes.capacity(self) -> Int {
  claim result >= 1
  claim result * @piece_thickness.units <= @tray_depth.units
  claim (result + 1) * @piece_thickness.units > @tray_depth.units

  @tray_depth.units / @piece_thickness.units
}

// What one tray holds.
pub data Tray { destination: Destination, lots: List<Lot> }

pub fn Tray.pieces(self) -> Int { @lots.sum(lot => Int(lot.count)) }

// Trays in a row that are all alike. They're counted and not listed, so that a mistyped thickness
// can't fill the memory with millions of them.
pub data Batch { tray: Tray, copies: Int }

pub spec fn packed_for(batches: [Batch], code: Int) -> Int {
  batches.sum(batch => batch.copies * pieces_for(batch.tray.lots, code))
}

spec fn holds_at_most(batch: Batch, capacity: Int) -> Bool {
  batch.copies >= 1 and 1 <= batch.tray.lots.sum(lot => lot.count) <= capacity
}

spec fn comes_from(part: [Lot], whole: [Lot]) -> Bool {
  every lot in part {
    any source in whole { source.code == lot.code }
  }
}

// Fills each tray before it starts the next, so only the group's last one can have room left.
fn pack_group(destination: Destination, lots: [Lot], capacity: Int) -> List<Batch> {
  require capacity >= 1

  claim every code: Int { packed_for(result, code) == pieces_for(lots, code) }
  claim every batch in result { holds_at_most(batch, capacity) }
  claim every batch in result {
    batch.tray.destination == destination and comes_from(batch.tray.lots, lots)
  }

  var batches = List<Batch>(), open = List<Lot>(), room = capacity
  for at, lot in lots {
    invariant every code: Int {
      packed_for(batches, code) + pieces_for(open, code) == pieces_for(lots[..at], code)
    }

    invariant 1 <= room <= capacity and room == capacity - open.sum(each => each.count)

    invariant comes_from(open, lots)

    var left: Int = lot.count
    if left >= room {
      open.push(Lot { code: lot.code, count: room })
      batches.push(Batch { tray: Tray { destination, lots: replace(edit open, []) }, copies: 1 })
      left -= room
      room = capacity
    }

    if left >= capacity {
      full = Tray { destination, lots: [Lot { code: lot.code, count: capacity }] }
      batches.push(Batch { tray: full, copies: left / capacity })
      left %= capacity
    }

    if left > 0 {
      open.push(Lot { code: lot.code, count: left })
      room -= left
    }
  }

  if room < capacity {
    batches.push(Batch { tray: Tray { destination, lots: open }, copies: 1 })
  }

  batches
}

// Each code has as many pieces in the trays as it has in the mailing.
pub spec fn holds_every_piece(batches: [Batch], lots: [Lot]) -> Bool {
  every code: Int { packed_for(batches, code) == pieces_for(lots, code) }
}

// No tray is empty, or filled past its depth.
pub spec fn fits(batch: Batch, sizes: Sizes) -> Bool {
  pieces = batch.tray.lots.sum(lot => lot.count)
  batch.copies >= 1
    and pieces >= 1
    and pieces * sizes.piece_thickness.units <= sizes.tray_depth.units
}

// The tray holds only codes that belong to the group that it's bound for.
pub spec fn is_well_sorted(tray: Tray, lots: [Lot], tariff: Tariff) -> Bool {
  every lot in tray.lots {
    any source in lots {
      source.code == lot.code and grouping.belongs(lots, tariff, source, tray.destination)
    }
  }
}

// The 5-digit trays come first, then the 3-digit ones and then the mixed, each in order of code.
pub fn pack(lots: [Lot], tariff: Tariff, sizes: Sizes) -> List<Batch> {
  claim holds_every_piece(result, lots)
  claim every batch in result { fits(batch, sizes) }
  claim every batch in result { is_well_sorted(batch.tray, lots, tariff) }

  var batches = List<Batch>()
  groups = grouping.groups(lots, tariff).entry_list()
  for at, group in groups {
    invariant every code: Int {
      packed_for(batches, code) == groups[..at].sum(done => pieces_for(done.value, code))
    }

    batches.append(pack_group(group.key, group.value, sizes.capacity()))
  }

  batches.sort_by_int(batch => Int(batch.tray.destination.level()))
  batches
}
