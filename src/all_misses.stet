// Works out what taking all of the listed near misses at once would do.
//
// The rows' own figures can't just be added. Two in one region may ask for the same pieces, or
// leave it short together where neither would alone. So the mailing is topped up and priced whole.
import ./grouping
import ./mailing { Code, Count, Mailing }
import ./tariff { Tariff, Usd }
import ./top_up { TopUp }

// `after` is the counts once they're all taken. `saving` is negative if the postage would rise.
pub data AllMisses { after: Mailing, extra_pieces: Int, saving: Usd }

pub fn AllMisses.of(misses: [TopUp], before: Mailing, tariff: Tariff) -> AllMisses {
  var after = copy before
  after.raise_each(highest_targets(misses))
  AllMisses {
    extra_pieces: after.pieces() - before.pieces(),
    saving: grouping.postage(before.lots, tariff) - grouping.postage(after.lots, tariff),
    after,
  }
}

fn highest_targets(misses: [TopUp]) -> Map<Code, Count> {
  var highest = Map<Code, Count>()
  for miss in misses {
    for target in miss.targets {
      edit count = highest.get_or_insert(target.code, target.count)
      count = max(count, target.count)
    }
  }

  highest
}
