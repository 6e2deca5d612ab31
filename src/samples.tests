// Sheets for the tests to work on: the example, some to write by hand, and some to generate.
import /test/examples { example }
import ./mailing { Lot, Mailing }
import ./plan { Sheet }
import ./sheet_file
import ./tariff { Tariff, Usd }
import ./trays { Inches, Sizes }

pub fn example_sheet() -> Sheet { sheet_file.decode(example) }

pub const letters = Tariff {
  code_rate: 0.372,
  code_minimum: 150,
  region_rate: 0.407,
  region_minimum: 150,
  mixed_rate: 0.433,
}

pub fn mailing_of(counts: [(Int, Int)]) -> Mailing {
  var built = Mailing.new()
  for (code, count) in counts { built.set(Lot { code, count }) }
  built
}

// Returns each code and its count, as `mailing_of` takes them.
pub fn counts_in(lots: [Lot]) -> List<(Int, Int)> {
  lots.map(lot => (Int(lot.code), Int(lot.count)))
}

// A tray holds 100 of these pieces.
pub fn sheet_of(counts: [(Int, Int)]) -> Sheet {
  Sheet {
    tariff: letters,
    sizes: Sizes { tray_depth: 21, piece_thickness: 0.21 },
    mailing: mailing_of(counts),
  }
}

pub type Digit = Int where 0 <= it <= 9
pub type Quarter = Int where 0 <= it <= 3

// A generated mailing and tariff. The numbers are small, so groups are often near their minimums.
pub data Sample {
  counts: List<(Quarter, Quarter, Digit)>,
  minimums: (Digit, Digit),
  rate_steps: (Digit, Digit, Digit),
  sizes: (Digit, Quarter, Quarter),
}

pub fn Sample.mailing(self) -> Mailing {
  // These are the first and last regions, and codes on both sides of a boundary.
  regions = [0, 431, 432, 999]
  endings = [0, 1, 50, 99]
  mailing_of(
    @counts.map(((region, ending, count)) => (regions[region] * 100 + endings[ending], Int(count)))
  )
}

pub fn Sample.tariff(self) -> Tariff {
  (lowest, to_region, to_mixed) = @rate_steps
  Tariff {
    code_rate: Usd.units(lowest),
    code_minimum: @minimums.0 + 1,
    region_rate: Usd.units(lowest + to_region),
    region_minimum: @minimums.1 * 2 + 1,
    mixed_rate: Usd.units(lowest + to_region + to_mixed),
  }
}

// A tray holds 1 to 10 pieces, and may have a little room left over.
pub fn Sample.sheet(self) -> Sheet {
  (spare, thickness, slack) = @sizes
  piece = [4, 125, 2500, 10_001][thickness]
  sizes = Sizes {
    tray_depth: Inches.units((spare + 1) * piece + slack),
    piece_thickness: Inches.units(piece),
  }

  Sheet { tariff: @tariff(), sizes, mailing: @mailing() }
}

pub type FewCounts = List<Digit> where 1 <= it.size <= 5

// One region, whose minimum is just under what it has, and none of whose codes has its own trays.
// A code that leaves will often break it, which is rare in a Sample.
pub data CloseCall { counts: FewCounts, surplus: Digit, rate_steps: (Digit, Digit, Digit) }

pub fn CloseCall.sheet(self) -> Sheet {
  (lowest, to_region, to_mixed) = @rate_steps
  prices = Tariff {
    code_rate: Usd.units(lowest + 1),
    code_minimum: 10,
    region_rate: Usd.units(lowest + to_region + 2),
    region_minimum: max(@counts.sum(count => Int(count)) - @surplus, 1),
    mixed_rate: Usd.units(lowest + to_region + to_mixed * 3 + 3),
  }

  Sheet {
    ..sheet_of(List.filled_by(@counts.size, at => (43200 + at, Int(@counts[at])))),
    tariff: prices,
  }
}
