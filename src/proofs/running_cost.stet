// Why two totals are enough to price a region.
part of running_cost

// What a lot costs if the leftover goes at `rate`.
spec fn due_on(lot: Lot, tariff: Tariff, rate: Int) -> Int {
  lot.count * (if lot.count < tariff.code_minimum { rate } else { tariff.code_rate.units })
}

proof fn totals_price_it(lots: [Lot], tariff: Tariff, rate: Int) {
  spec leftover = lots.sum(lot => left_over(lot, tariff))
  claim lots.sum(lot => due_on(lot, tariff, rate))
    == tariff.code_rate.units * (lots.sum(lot => lot.count) - leftover) + rate * leftover

  if lots.size > 0 { totals_price_it(lots[..lots.size - 1], tariff, rate) }
}
