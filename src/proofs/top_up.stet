// Why a top-up can be worked out from its own region alone.
part of top_up

proof fn leftover_is_local(lots: [Lot], tariff: Tariff, region: Int, start: Int, end: Int) {
  require 0 <= start <= end <= lots.size
  require every i in 0..lots.size { (start <= i < end) == (lots[i].code / 100 == region) }

  claim leftover(lots, tariff, region) == leftover(lots[start..end], tariff, region)
}

proof fn only_the_region_changes(
  lots: [Lot],
  tariff: Tariff,
  region: Int,
  start: Int,
  end: Int,
  targets: [Lot],
) {
  require 0 <= start <= end <= lots.size
  require every i in 0..lots.size {
    (i < start) == (lots[i].code / 100 < region) and (i < end) == (lots[i].code / 100 <= region)
  }

  require every target in targets { target.code / 100 == region }

  claim postage_due(lots, tariff) - postage_due(lots.map(lot => raised(lot, targets)), tariff)
    == postage_due(lots[start..end], tariff)
      - postage_due(lots[start..end].map(lot => raised(lot, targets)), tariff)
  claim lots.map(lot => raised(lot, targets)).sum(lot => lot.count) - lots.sum(lot => lot.count)
    == lots[start..end].map(lot => raised(lot, targets)).sum(lot => lot.count)
      - lots[start..end].sum(lot => lot.count)

  (lower, before, higher) = (lots[..start], lots[start..end], lots[end..])
  after = before.map(lot => raised(lot, targets))
  prove lots == lower + before + higher
  prove lots.map(lot => raised(lot, targets)) == lower + after + higher
  postage_adds_up(lower, before, tariff)
  postage_adds_up(lower + before, higher, tariff)
  postage_adds_up(lower, after, tariff)
  postage_adds_up(lower + after, higher, tariff)
}

// Two mailings that share no region cost the same together as apart.
proof fn postage_adds_up(a: [Lot], b: [Lot], tariff: Tariff) {
  require every x in a {
    every y in b { x.code / 100 != y.code / 100 }
  }

  claim postage_due(a + b, tariff) == postage_due(a, tariff) + postage_due(b, tariff)

  // Neither adds to the leftover of any of the other's regions, so no rate changes.
  prove every x in a { leftover(b, tariff, x.code / 100) == 0 }
  prove every y in b { leftover(a, tariff, y.code / 100) == 0 }  // The same, the other way around.
  prove every x in a { earned_rate(a + b, tariff, x) == earned_rate(a, tariff, x) }
  prove every y in b { earned_rate(a + b, tariff, y) == earned_rate(b, tariff, y) }
}

// The region's gains, without those of no pieces, account for all that the whole mailing gains.
proof fn region_has_every_gain(top_up: TopUp, lots: [Lot], start: Int, end: Int, gains: [Lot]) {
  require 0 <= start <= end <= lots.size
  require every i in 0..lots.size { (start <= i < end) == (lots[i].code / 100 == top_up.region) }
  require is_in_order(lots), gains == lots[start..end].map(lot => top_up.addition_to(lot))

  spec listed = gains.filter(gain => gain.count > 0)
  claim is_in_order(gains)
  claim every lot in lots {
    pieces_for(listed, lot.code) == top_up.addition_to(lot).count
  }

  claim listed.sum(gain => gain.count) == lots.sum(lot => top_up.addition_to(lot).count)

  // Each of the region's codes has just its own gain, and no other code has any.
  prove every i in start..end {
    pieces_for(gains, lots[i].code) == top_up.addition_to(lots[i]).count
  } by {
    listed_once(gains, i - start)
  }

  prove every lot in lots {
    if lot.code / 100 != top_up.region { pieces_for(gains, lot.code) == 0 }
  }

  prove lots[..start].sum(lot => top_up.addition_to(lot).count) == 0
  prove lots[end..].sum(lot => top_up.addition_to(lot).count) == 0
  prove gains.sum(gain => gain.count) == lots[start..end].sum(lot => top_up.addition_to(lot).count)
}

proof fn other_regions_are_untouched(
  top_up: TopUp,
  lots: [Lot],
  tariff: Tariff,
  start: Int,
  end: Int,
) {
  require 0 <= start <= end <= lots.size
  require every i in 0..lots.size { (start <= i < end) == (lots[i].code / 100 == top_up.region) }

  spec whole = topped_up(lots, top_up.targets)
  claim every other: Int {
    other == top_up.region or leftover(whole, tariff, other) == leftover(lots, tariff, other)
  }

  claim lots[..start].sum(lot => stranded(lots, tariff, top_up.targets, lot)) == 0
  claim lots[end..].sum(lot => stranded(lots, tariff, top_up.targets, lot)) == 0
  claim lots[..start].sum(lot => staying(top_up, tariff, lot)) == 0
  claim lots[end..].sum(lot => staying(top_up, tariff, lot)) == 0
}
