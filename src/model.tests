// A slow model of the spec, which calls none of the code that it checks.
import ./mailing { Lot }
import ./plan { Sheet }
import ./tariff { Tariff, Usd }
import ./trays { Inches }

// One piece of mail. `group` is the digits that its group shares, which is none for the mixed one.
pub data Piece { code: Text, group: Text }

// Sorts the pieces one at a time, as if by hand.
pub fn sort_by_hand(lots: [Lot], prices: Tariff) -> List<Piece> {
  var unsorted = lots.flat_map(lot => List.filled(lot.count, lot.code.zero_pad(5)))
  var sorted = List<Piece>()
  for (digits, minimum) in [
    (5, Int(prices.code_minimum)),
    (3, Int(prices.region_minimum)),
    (0, 0),
  ] {
    var too_few = List<Text>()
    for code in unsorted {
      group = code[..digits]
      if unsorted.count(other => other.starts_with(group)) >= minimum {
        sorted.push(Piece { code, group })
      } else {
        too_few.push(code)
      }
    }

    unsorted = too_few
  }

  sorted
}

pub fn rate_for(group: Str, prices: Tariff) -> Usd {
  match group.size {
    5 => prices.code_rate
    3 => prices.region_rate
    else => prices.mixed_rate
  }
}

pub fn postage_by_hand(lots: [Lot], prices: Tariff) -> Usd {
  sort_by_hand(lots, prices).sum(piece => rate_for(piece.group, prices))
}

// Puts the pieces in trays one at a time.
pub fn pack_by_hand(sheet: Sheet) -> List<List<Piece>> {
  var packed = List<List<Piece>>()
  for piece in sort_by_hand(sheet.mailing.lots, sheet.tariff) {
    fits = packed.last() is some(open)
      and open[0].group == piece.group
      and sheet.sizes.piece_thickness * (open.size + 1) <= sheet.sizes.tray_depth
    if fits { packed[packed.size - 1].push(piece) } else { packed.push([piece]) }
  }

  packed
}

pub fn add_by_hand(lots: [Lot], added: Map<Int, Int>) -> List<Lot> {
  lots.map(lot => Lot { code: lot.code, count: lot.count + (added.get(lot.code) else 0) })
}

// Returns the fewest pieces for each code that make all of these additions.
pub fn most_for_each_code(additions: [Map<Int, Int>]) -> Map<Int, Int> {
  by_size = additions.flat_map(added => added.map((code, count) => (code, count))).sorted()
  Map.of(by_size.chunks_by(pair => pair.0), pairs => pairs[pairs.size - 1])
}

// Returns those of the listed additions that * takes: in each region, the shortest run from its
// first that no other such run beats.
pub fn taken_by_hand(sheet: Sheet, listed: [Map<Int, Int>]) -> List<Map<Int, Int>> {
  var taken = List<Map<Int, Int>>()
  for region in Set.of(listed.map(added => added.keys()[0] / 100)) {
    here = listed.filter(added => added.keys()[0] / 100 == region)
    var number = 1
    for more in 2..=here.size {
      if postage_with(sheet, here[..more]) < postage_with(sheet, here[..number]) { number = more }
    }

    taken.extend(here[..number])
  }

  taken
}

fn postage_with(sheet: Sheet, additions: [Map<Int, Int>]) -> Usd {
  postage_by_hand(add_by_hand(sheet.mailing.lots, most_for_each_code(additions)), sheet.tariff)
}

// How the model writes its figures and groups, to compare them with the program's text.

pub fn in_dollars(amount: Usd) -> Text {
  "${(amount.units / 1000).with_commas()}.{(amount.units % 1000).zero_pad(3)}"
}

pub fn in_inches(length: Inches) -> Text { "{F64(length.units) / 10_000.0} in" }

pub fn group_name(group: Str) -> Text {
  match group.size {
    5 => "5-digit {group}"
    3 => "3-digit {group}xx"
    else => "Mixed"
  }
}
