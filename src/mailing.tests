type Few = Int where 0 <= it <= 5
type Step = set(Few, Count) | remove(Few)

test "a mailing holds the last count that each code was given, in order" (steps: List<Step>) {
  var mailing = Mailing.new(), counts = Map<Int, Count>()
  for step in steps {
    match step {
      :set(code, count) => {
        mailing.set(Lot { code, count })
        counts[code] = count
      }
      :remove(code) => {
        mailing.remove(code)
        _ = counts.swap_remove(code)
      }
    }
  }

  expect mailing.lots.map(lot => Int(lot.code)) == counts.keys().sorted()
  for code in 0..=5 { expect mailing.count_for(code) == counts.get(code) }
}
