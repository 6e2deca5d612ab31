// Works out which of the listed near misses to take at once, and what that would do.
//
// The rows' own figures can't just be added. Two in one region may ask for the same pieces, or
// leave it short together where neither would alone. So a region may do better without its later
// ones, and the mailing is topped up and priced whole.
import ./grouping { earned_rate, postage_due }
import ./mailing { Code, Count, Lot, Mailing, raised }
import ./near_misses
import ./running_cost { RunningCost }
import ./tariff { Tariff, Usd }
import ./top_up { TopUp }

part proofs/chosen_misses

// The near misses that * takes, and the counts and figures that come of taking them together.
pub data ChosenMisses { taken: List<TopUp>, after: Mailing, extra_pieces: Int, saving: Usd }

// Every code has reached each count that a near miss asks of it, and has gone no further.
pub spec fn has_taken(after: [Lot], before: [Lot], misses: [TopUp]) -> Bool {
  after.size == before.size and every i in 0..before.size { is_taken(after[i], before[i], misses) }
}

spec fn is_taken(after: Lot, before: Lot, misses: [TopUp]) -> Bool {
  after.code == before.code
    and after.count >= before.count
    and (after == before or any miss in misses { miss.targets.has(after) })
    and every miss in misses {
      every target in miss.targets { target.code != after.code or target.count <= after.count }
    }
}

// The figures are what comes of changing the counts and regrouping the whole mailing.
pub spec fn is_exact(chosen: ChosenMisses, before: [Lot], tariff: Tariff) -> Bool {
  chosen.saving.units == postage_due(before, tariff) - postage_due(chosen.after.lots, tariff)
    and chosen.extra_pieces
      == chosen.after.lots.sum(lot => lot.count) - before.sum(lot => lot.count)
}

spec fn lots_in(region: Int, lots: [Lot]) -> [Lot] { lots.filter(lot => lot.code / 100 == region) }

spec fn misses_in(region: Int, misses: [TopUp]) -> [TopUp] {
  misses.filter(miss => miss.region == region)
}

// What the lots would cost once these near misses were taken.
spec fn due_with(misses: [TopUp], lots: [Lot], tariff: Tariff) -> Int {
  postage_due(lots.map(lot => taking(lot, misses)), tariff)
}

// No other number of the listed near misses, from the first on, saves more. Nor do fewer save as
// much.
spec fn is_best_number(number: Int, listed: [TopUp], lots: [Lot], tariff: Tariff) -> Bool {
  1 <= number <= listed.size and every other in 1..=listed.size {
    due_with(listed[..number], lots, tariff) <= due_with(listed[..other], lots, tariff)
      and (other >= number
        or due_with(listed[..number], lots, tariff) < due_with(listed[..other], lots, tariff))
  }
}

spec fn is_best_run(run: [TopUp], listed: [TopUp], lots: [Lot], tariff: Tariff) -> Bool {
  is_best_number(run.size, listed, lots, tariff) and run == listed[..run.size]
}

// `taken` has that many from each region that has any listed, and nothing else.
pub spec fn are_best_runs(taken: [TopUp], misses: [TopUp], lots: [Lot], tariff: Tariff) -> Bool {
  (every miss in taken { misses.has(miss) }) and every miss in misses {
    region = miss.region
    is_best_run(misses_in(region, taken), misses_in(region, misses), lots_in(region, lots), tariff)
  }
}

// What one region's pieces cost, in tenths of a cent.
pub spec fn due_in(region: Int, lots: [Lot], tariff: Tariff) -> Int {
  postage_due(lots_in(region, lots), tariff)
}

// In no region would the clerk have done better to take any one near miss alone, or all of them.
pub spec fn is_no_worse(after: [Lot], before: [Lot], misses: [TopUp], tariff: Tariff) -> Bool {
  every miss in misses {
    cost = due_in(miss.region, after, tariff)
    due_in(miss.region, before, tariff) - cost >= miss.saving.units and every all: List<Lot> {
      if has_taken(all, before, misses) { cost <= due_in(miss.region, all, tariff) }
    }
  }
}

pub fn ChosenMisses.of(misses: [TopUp], before: Mailing, tariff: Tariff) -> ChosenMisses {
  claim are_best_runs(result.taken, misses, before.lots, tariff)
  claim has_taken(result.after.lots, before.lots, result.taken)
  claim is_exact(result, before.lots, tariff)

  taken = worth_taking(misses, before, tariff)
  var after = copy before
  after.raise_each(highest_targets(taken))
  ChosenMisses {
    extra_pieces: after.pieces() - before.pieces(),
    saving: grouping.postage(before.lots, tariff) - grouping.postage(after.lots, tariff),
    taken,
    after,
  }
}

fn worth_taking(misses: [TopUp], mailing: Mailing, tariff: Tariff) -> List<TopUp> {
  claim are_best_runs(result, misses, mailing.lots, tariff)

  var taken = List<TopUp>()
  by_region = misses.group_by(miss => miss.region)
  for region, listed in by_region {
    invariant every miss in taken { misses.has(miss) and not _rest.has(miss.region) }
    invariant every done, _ in by_region {
      _rest.has(done)
        or is_best_run(
          misses_in(done, taken),
          misses_in(done, misses),
          lots_in(done, mailing.lots),
          tariff,
        )
    }

    (start, end) = top_up.span(mailing, region)
    lots = mailing.lots[start..end]
    proof span_is_region(region, mailing.lots, start, end)
    prove listed == misses_in(region, misses)
    run = listed[..best_number(listed, RunningCost.new(region, lots, tariff))]
    prove misses_in(region, taken + run) == run
    prove every other: Int {
      other == region or misses_in(other, taken + run) == misses_in(other, taken)
    }

    taken.extend(run)
  }

  taken
}

// Returns how many of one region's near misses to take, from the first on. A later one may win back
// what an earlier one lost, so every number is tried.
fn best_number(listed: [TopUp], take cost: RunningCost) -> Size {
  require listed.size > 0

  claim is_best_number(result, listed, old cost.lots, old cost.tariff)

  spec lots = cost.lots
  spec tariff = cost.tariff
  var best: Size = 0, lowest: Usd = 0
  for at, miss in listed {
    invariant cost.tariff == tariff and cost.lots == lots.map(lot => taking(lot, listed[..at]))
    invariant at == 0
      or (1 <= best <= at and lowest.units == due_with(listed[..best], lots, tariff))
    invariant every other in 1..=at {
      lowest.units <= due_with(listed[..other], lots, tariff)
        and (other >= best or lowest.units < due_with(listed[..other], lots, tariff))
    }

    spec so_far = cost.lots
    for done, target in miss.targets {
      invariant cost.lots == so_far.map(lot => reaching(lot, miss.targets[..done]))

      cost.raise_to(target)
    }

    prove cost.lots == lots.map(lot => taking(lot, listed[..at + 1]))
    postage = cost.postage()
    if at == 0 or postage < lowest { (best, lowest) = (at + 1, postage) }
  }

  best
}

fn highest_targets(misses: [TopUp]) -> Map<Code, Count> {
  claim every code, count in result {
    any miss in misses { miss.targets.has(Lot { code, count }) }
  }

  claim every miss in misses {
    every target in miss.targets {
      result.get(target.code) is some(count) and count >= target.count
    }
  }

  var highest = Map<Code, Count>()
  for miss in misses {
    for target in miss.targets {
      edit count = highest.get_or_insert(target.code, target.count)
      count = max(count, target.count)
    }
  }

  highest
}
