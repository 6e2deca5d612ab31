// One region's postage, as its counts are raised one after another. Regrouping it for each of
// 100,000 near misses would slow every edit, so this keeps just the two totals that price it.
import ./grouping { Region, postage_due }
import ./mailing { Lot, is_in_order, raised }
import ./tariff { Tariff, Usd }

part proofs/running_cost

pub type RunningCost {
  pub readonly lots: List<Lot>,
  pub readonly tariff: Tariff,
  region: Region,
  pieces: Int,
  leftover: Int,
}
  claim is_in_order(@lots) and every lot in @lots { lot.code / 100 == @region }
  claim @pieces == @lots.sum(lot => lot.count)
  claim @leftover == @lots.sum(lot => left_over(lot, @tariff))

fn left_over(lot: Lot, tariff: Tariff) -> Int {
  if lot.count < tariff.code_minimum { lot.count } else { 0 }
}

pub fn RunningCost.new(region: Region, lots: [Lot], tariff: Tariff) -> RunningCost {
  proved require is_in_order(lots) and every lot in lots { lot.code / 100 == region }

  claim result.lots == lots and result.tariff == tariff

  RunningCost {
    lots,
    tariff,
    region,
    pieces: lots.sum(lot => Int(lot.count)),
    leftover: lots.sum(lot => left_over(lot, tariff)),
  }
}

pub fn RunningCost.raise_to(edit self, target: Lot) {
  claim @lots == (old @lots).map(lot => raised(lot, [target])) and @tariff == old @tariff

  at = @lots.partition_point(lot => lot.code < target.code)
  before = copy @lots.get(at) else return
  after = raised(before, [target])
  @lots[at] = after
  @pieces += after.count - before.count
  @leftover += left_over(after, @tariff) - left_over(before, @tariff)
}

pub fn RunningCost.postage(self) -> Usd {
  claim result.units == postage_due(@lots, @tariff)

  rate = @tariff.rate(if @leftover >= @tariff.region_minimum { :region } else { :mixed })
  prove grouping.leftover(@lots, @tariff, @region) == @leftover
  prove postage_due(@lots, @tariff) == @lots.sum(lot => due_on(lot, @tariff, rate.units))
  proof totals_price_it(@lots, @tariff, rate.units)
  @tariff.code_rate * (@pieces - @leftover) + rate * @leftover
}
