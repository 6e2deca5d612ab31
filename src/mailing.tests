type Few = Int where 0 <= it <= 5
type Step = set(Few, Count) | remove(Few)

test "a mailing holds the last count that each code was given, in order" (steps: List<Step>) {
  var mailing = Mailing.new(), counts = Map<Int, Count>()
  for step in steps {
    match step {
      :set(code, count) => {
        mailing.set(Lot { code, count })
        counts[code] = count
      }
      :remove(code) => {
        mailing.remove(code)
        _ = counts.swap_remove(code)
      }
    }
  }

  expect mailing.lots.map(lot => Int(lot.code)) == counts.keys().sorted()
  for code in 0..=5 { expect mailing.count_for(code) == counts.get(code) }
}

fn lots_of(counts: [(Int, Int)]) -> List<Lot> { counts.map(((code, count)) => Lot { code, count }) }

test "lots with one code add up, and a code with no pieces is still listed" {
  total = Mailing.of(lots_of([(99_999, 9_999_998), (0, 0), (99_999, 1), (501, 7)]))
  expect total.lots == lots_of([(0, 0), (501, 7), (99_999, 9_999_999)])
  expect total.pieces() == 10_000_006
}

test "lots add up to each code's total, or the lowest code with too many is named" (
  counts: List<(Few, Count)>,
) {
  var totals = Map<Int, Int>()
  for (code, count) in counts { totals.get_or_insert(code, 0) += count }
  total = Mailing.of(counts.map(((code, count)) => Lot { code, count })) catch too_many {
    expect totals.keys().filter(code => totals[code] > 9_999_999).min() == Int(too_many.code)
    return
  }

  expect Map.of(total.lots, lot => (Int(lot.code), Int(lot.count))) == totals
}
