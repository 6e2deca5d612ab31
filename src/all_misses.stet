// Works out what taking all of the listed near misses at once would do.
//
// The rows' own figures can't just be added. Two in one region may ask for the same pieces, or
// leave it short together where neither would alone. So the mailing is topped up and priced whole.
import ./grouping { postage_due }
import ./mailing { Code, Count, Lot, Mailing }
import ./tariff { Tariff, Usd }
import ./top_up { TopUp }

// `after` is the counts once they're all taken. `saving` is negative if the postage would rise.
pub data AllMisses { after: Mailing, extra_pieces: Int, saving: Usd }

// Every code has reached each count that a near miss asks of it, and has gone no further.
pub spec fn has_taken(after: [Lot], before: [Lot], misses: [TopUp]) -> Bool {
  after.size == before.size and every i in 0..before.size {
    after[i].code == before[i].code
      and after[i].count >= before[i].count
      and (after[i] == before[i] or any miss in misses { miss.targets.has(after[i]) })
      and every miss in misses {
        every target in miss.targets {
          target.code != after[i].code or target.count <= after[i].count
        }
      }
  }
}

// The figures are what comes of changing the counts and regrouping the whole mailing.
pub spec fn is_exact(all: AllMisses, before: [Lot], tariff: Tariff) -> Bool {
  all.saving.units == postage_due(before, tariff) - postage_due(all.after.lots, tariff)
    and all.extra_pieces == all.after.lots.sum(lot => lot.count) - before.sum(lot => lot.count)
}

// What one region's pieces cost, in tenths of a cent.
pub spec fn due_in(region: Int, lots: [Lot], tariff: Tariff) -> Int {
  postage_due(lots.filter(lot => lot.code / 100 == region), tariff)
}

// In no region would the clerk have done better to take any one near miss alone, or all of them.
pub spec fn is_no_worse(after: [Lot], before: [Lot], misses: [TopUp], tariff: Tariff) -> Bool {
  every miss in misses {
    cost = due_in(miss.region, after, tariff)
    due_in(miss.region, before, tariff) - cost >= miss.saving.units and every all: List<Lot> {
      if has_taken(all, before, misses) { cost <= due_in(miss.region, all, tariff) }
    }
  }
}

pub fn AllMisses.of(misses: [TopUp], before: Mailing, tariff: Tariff) -> AllMisses {
  claim has_taken(result.after.lots, before.lots, misses)
  claim is_exact(result, before.lots, tariff)

  var after = copy before
  after.raise_each(highest_targets(misses))
  AllMisses {
    extra_pieces: after.pieces() - before.pieces(),
    saving: grouping.postage(before.lots, tariff) - grouping.postage(after.lots, tariff),
    after,
  }
}

fn highest_targets(misses: [TopUp]) -> Map<Code, Count> {
  claim every code, count in result {
    any miss in misses { miss.targets.has(Lot { code, count }) }
  }

  claim every miss in misses {
    every target in miss.targets {
      result.get(target.code) is some(count) and count >= target.count
    }
  }

  var highest = Map<Code, Count>()
  for miss in misses {
    for target in miss.targets {
      edit count = highest.get_or_insert(target.code, target.count)
      count = max(count, target.count)
    }
  }

  highest
}
