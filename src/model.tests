// Sample data, and a slow model of the spec that calls none of the code that it checks.
import ./mailing { Lot, Mailing }
import ./plan { Sheet }
import ./tariff { Tariff, Usd }
import ./trays { Inches, Sizes }

pub const letters = Tariff {
  code_rate: 0.372,
  code_minimum: 150,
  region_rate: 0.407,
  region_minimum: 150,
  mixed_rate: 0.433,
}

pub fn mailing_of(counts: [(Int, Int)]) -> Mailing {
  var built = Mailing.new()
  for (code, count) in counts { built.set(Lot { code, count }) }
  built
}

// A tray holds 100 of these pieces.
pub fn sheet_of(counts: [(Int, Int)]) -> Sheet {
  Sheet {
    tariff: letters,
    sizes: Sizes { tray_depth: 21, piece_thickness: 0.21 },
    mailing: mailing_of(counts),
  }
}

pub type Digit = Int where 0 <= it <= 9
pub type Quarter = Int where 0 <= it <= 3

// A generated mailing and tariff. The numbers are small, so groups are often near their minimums.
pub data Sample {
  counts: List<(Quarter, Quarter, Digit)>,
  minimums: (Digit, Digit),
  rate_steps: (Digit, Digit, Digit),
  sizes: (Digit, Quarter, Quarter),
}

pub fn Sample.mailing(self) -> Mailing {
  // These are the first and last regions, and codes on both sides of a boundary.
  regions = [0, 431, 432, 999]
  endings = [0, 1, 50, 99]
  mailing_of(
    @counts.map(((region, ending, count)) => (regions[region] * 100 + endings[ending], Int(count)))
  )
}

pub fn Sample.tariff(self) -> Tariff {
  (lowest, to_region, to_mixed) = @rate_steps
  Tariff {
    code_rate: Usd.units(lowest),
    code_minimum: @minimums.0 + 1,
    region_rate: Usd.units(lowest + to_region),
    region_minimum: @minimums.1 * 2 + 1,
    mixed_rate: Usd.units(lowest + to_region + to_mixed),
  }
}

// A tray holds 1 to 10 pieces, and may have a little room left over.
pub fn Sample.sheet(self) -> Sheet {
  (spare, thickness, slack) = @sizes
  piece = [4, 125, 2500, 10_001][thickness]
  sizes = Sizes {
    tray_depth: Inches.units((spare + 1) * piece + slack),
    piece_thickness: Inches.units(piece),
  }

  Sheet { tariff: @tariff(), sizes, mailing: @mailing() }
}

pub type FewCounts = List<Digit> where 1 <= it.size <= 5

// One region, whose minimum is just under what it has, and none of whose codes has its own trays.
// A code that leaves will often break it, which is rare in a Sample.
pub data CloseCall { counts: FewCounts, surplus: Digit, rate_steps: (Digit, Digit, Digit) }

pub fn CloseCall.sheet(self) -> Sheet {
  (lowest, to_region, to_mixed) = @rate_steps
  prices = Tariff {
    code_rate: Usd.units(lowest + 1),
    code_minimum: 10,
    region_rate: Usd.units(lowest + to_region + 2),
    region_minimum: max(@counts.sum(count => Int(count)) - @surplus, 1),
    mixed_rate: Usd.units(lowest + to_region + to_mixed * 3 + 3),
  }

  Sheet {
    ..sheet_of(List.filled_by(@counts.size, at => (43200 + at, Int(@counts[at])))),
    tariff: prices,
  }
}

// One piece of mail. `group` is the digits that its group shares, which is none for the mixed one.
pub data Piece { code: Text, group: Text }

// Sorts the pieces one at a time, as if by hand.
pub fn sort_by_hand(lots: [Lot], prices: Tariff) -> List<Piece> {
  var unsorted = lots.flat_map(lot => List.filled(lot.count, lot.code.zero_pad(5)))
  var sorted = List<Piece>()
  for (digits, minimum) in [
    (5, Int(prices.code_minimum)),
    (3, Int(prices.region_minimum)),
    (0, 0),
  ] {
    var too_few = List<Text>()
    for code in unsorted {
      group = code[..digits]
      if unsorted.count(other => other.starts_with(group)) >= minimum {
        sorted.push(Piece { code, group })
      } else {
        too_few.push(code)
      }
    }

    unsorted = too_few
  }

  sorted
}

pub fn rate_for(group: Str, prices: Tariff) -> Usd {
  match group.size {
    5 => prices.code_rate
    3 => prices.region_rate
    else => prices.mixed_rate
  }
}

pub fn postage_by_hand(lots: [Lot], prices: Tariff) -> Usd {
  sort_by_hand(lots, prices).sum(piece => rate_for(piece.group, prices))
}

// Puts the pieces in trays one at a time.
pub fn pack_by_hand(sheet: Sheet) -> List<List<Piece>> {
  var packed = List<List<Piece>>()
  for piece in sort_by_hand(sheet.mailing.lots, sheet.tariff) {
    fits = packed.last() is some(open)
      and open[0].group == piece.group
      and sheet.sizes.piece_thickness * (open.size + 1) <= sheet.sizes.tray_depth
    if fits { packed[packed.size - 1].push(piece) } else { packed.push([piece]) }
  }

  packed
}

pub fn add_by_hand(lots: [Lot], added: Map<Int, Int>) -> List<Lot> {
  lots.map(lot => Lot { code: lot.code, count: lot.count + (added.get(lot.code) else 0) })
}

// Returns the fewest pieces for each code that make all of these additions.
pub fn most_for_each_code(additions: [Map<Int, Int>]) -> Map<Int, Int> {
  by_size = additions.flat_map(added => added.map((code, count) => (code, count))).sorted()
  Map.of(by_size.chunks_by(pair => pair.0), pairs => pairs[pairs.size - 1])
}

// Returns those of the listed additions that * takes: in each region, the shortest run from its
// first that no other such run beats.
pub fn taken_by_hand(sheet: Sheet, listed: [Map<Int, Int>]) -> List<Map<Int, Int>> {
  var taken = List<Map<Int, Int>>()
  for region in Set.of(listed.map(added => added.keys()[0] / 100)) {
    here = listed.filter(added => added.keys()[0] / 100 == region)
    var number = 1
    for more in 2..=here.size {
      if postage_with(sheet, here[..more]) < postage_with(sheet, here[..number]) { number = more }
    }

    taken.extend(here[..number])
  }

  taken
}

fn postage_with(sheet: Sheet, additions: [Map<Int, Int>]) -> Usd {
  postage_by_hand(add_by_hand(sheet.mailing.lots, most_for_each_code(additions)), sheet.tariff)
}

// Returns the pieces for each code that a text such as "+2 to 43215, +1 to 43221" says to add.
pub fn additions_in(text: Str) -> Map<Int, Int> {
  all_words = text.words().list()
  var added = Map<Int, Int>()
  for at, word in all_words {
    count = word.strip_prefix("+")?.replace(",", "").to_int() else continue
    code = all_words[at + 2].trim_suffix(",").to_int() else panic("a code follows")
    added.get_or_insert(code, 0) += count
  }

  added
}

pub fn in_dollars(amount: Usd) -> Text {
  "${(amount.units / 1000).with_commas()}.{(amount.units % 1000).zero_pad(3)}"
}

pub fn in_inches(length: Inches) -> Text { "{F64(length.units) / 10_000.0} in" }

pub fn group_name(group: Str) -> Text {
  match group.size {
    5 => "5-digit {group}"
    3 => "3-digit {group}xx"
    else => "Mixed"
  }
}

// Returns the words with one space between them.
pub fn squeezed(text: Str) -> Text { text.words().list().join(" ") }
