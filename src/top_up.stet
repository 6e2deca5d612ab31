// Works out what adding some pieces would do to a mailing's postage.
import ./grouping {
  Destination, Region, earned_level, earned_rate, leftover, postage_due, qualifies, region_of,
}
import ./mailing {
  Lot, Mailing, are_distinct, has_added, is_in_order, listed_once, pieces_for, raised,
}
import ./tariff { Tariff, Usd }

part proofs/top_up

// Extra pieces for some codes in one region. `targets` has the counts that those codes would reach.
// `saving` is negative if the postage would rise.
pub type TopUp {
  pub readonly region: Region,
  pub readonly targets: List<Lot>,
  pub readonly extra_pieces: Int,
  pub readonly saving: Usd,
}
  claim every target in @targets { target.code / 100 == @region }
  claim are_distinct(@targets)

pub spec fn adds_to(top_up: TopUp, code: Int) -> Bool {
  any target in top_up.targets { target.code == code }
}

pub spec fn topped_up(lots: [Lot], targets: [Lot]) -> [Lot] {
  lots.map(lot => raised(lot, targets))
}

// The figures are what comes of adding the pieces and regrouping the whole mailing.
pub spec fn is_exact(top_up: TopUp, lots: [Lot], tariff: Tariff) -> Bool {
  after = topped_up(lots, top_up.targets)
  top_up.saving.units == postage_due(lots, tariff) - postage_due(after, tariff)
    and top_up.extra_pieces == after.sum(lot => lot.count) - lots.sum(lot => lot.count)
}

// Returns where the region's lots start and end.
pub fn span(mailing: Mailing, region: Region) -> (Size, Size) {
  claim result.0 <= result.1 <= mailing.lots.size
  claim every i in 0..mailing.lots.size {
    (i < result.0) == (mailing.lots[i].code / 100 < region)
      and (i < result.1) == (mailing.lots[i].code / 100 <= region)
  }

  (mailing.position(region * 100), mailing.position(region * 100 + 100))
}

// Only the region has to be regrouped, since no other piece's rate can change. The claim is about
// the whole mailing, so a rule that made one region depend on another would break it.
pub fn price(mailing: Mailing, tariff: Tariff, region: Region, take targets: List<Lot>) -> TopUp {
  require targets.all(target => region_of(target.code) == region)
  proved require are_distinct(targets)

  claim result.region == region and result.targets == old targets
  claim is_exact(result, mailing.lots, tariff)

  (start, end) = span(mailing, region)
  before = mailing.lots[start..end]
  after = before.map(lot => raised(lot, targets))
  proof only_the_region_changes(mailing.lots, tariff, region, start, end, targets)
  extra_pieces = after.sum(lot => Int(lot.count)) - before.sum(lot => Int(lot.count))
  saving = grouping.postage(before, tariff) - grouping.postage(after, tariff)
  TopUp { region, targets, extra_pieces, saving }
}

// Returns the pieces that one of the mailing's lots would gain.
pub fn TopUp.addition_to(self, lot: Lot) -> Lot {
  Lot { code: lot.code, count: raised(lot, @targets).count - lot.count }
}

// Returns the pieces that the clerk is told to add.
pub fn TopUp.additions(self, mailing: Mailing) -> List<Lot> {
  claim is_in_order(result) and every added in result { added.count > 0 }
  claim every added in result {
    any lot in mailing.lots { lot.code == added.code }
  }

  claim every lot in mailing.lots { pieces_for(result, lot.code) == @addition_to(lot).count }
  claim result.sum(added => added.count) == mailing.lots.sum(lot => @addition_to(lot).count)

  (start, end) = span(mailing, @region)
  gains = mailing.lots[start..end].map(lot => @addition_to(lot))
  proof region_has_every_gain(self, mailing.lots, start, end, gains)
  gains.filter(gain => gain.count > 0)
}

// If the clerk adds just the pieces that are listed, by hand or with a key, the postage falls by
// the saving that's shown. This doesn't mention `raised`, so a slip there can't go unnoticed.
pub proof fn what_is_listed_was_priced(
  top_up: TopUp,
  mailing: Mailing,
  tariff: Tariff,
  after: [Lot],
) {
  require is_exact(top_up, mailing.lots, tariff)

  claim top_up.additions(mailing).sum(added => added.count) == top_up.extra_pieces
  claim if has_added(after, mailing.lots, top_up.additions(mailing)) {
    postage_due(mailing.lots, tariff) - postage_due(after, tariff) == top_up.saving.units
  } by {
    prove after == mailing.lots.map(lot => raised(lot, top_up.targets))
  }
}

// How a top-up changes the groups.
pub data Effect {
  new_groups: List<Destination>,
  // These would fall from the region's group to the mixed one.
  stranded_pieces: Int,
  // The region would lose its group, but for the pieces that are added to it.
  keeps_region: Bool,
}

pub fn TopUp.effect(self, mailing: Mailing, tariff: Tariff) -> Effect {
  spec whole = topped_up(mailing.lots, @targets)
  claim every group: Destination {
    result.new_groups.has(group)
      == (qualifies(whole, tariff, group) and not qualifies(mailing.lots, tariff, group))
  }

  claim result.stranded_pieces
    == mailing.lots.sum(lot => stranded(mailing.lots, tariff, @targets, lot))
  claim result.keeps_region
    == (qualifies(mailing.lots, tariff, :region(@region))
      and qualifies(whole, tariff, :region(@region))
      and mailing.lots.sum(lot => staying(self, tariff, lot)) < tariff.region_minimum)

  (start, end) = span(mailing, @region)
  before = mailing.lots[start..end]
  after = before.map(lot => raised(lot, @targets))
  leftovers_before = grouping.leftovers(before, tariff)
  leftovers_after = grouping.leftovers(after, tariff)
  prove after == whole[start..end]
  proof leftover_is_local(mailing.lots, tariff, @region, start, end)
  proof leftover_is_local(whole, tariff, @region, start, end)
  var new_groups = List<Destination>(), stranded_pieces = 0, staying_pieces = 0
  for at, lot in before {
    invariant stranded_pieces
      == before[..at].sum(done => stranded(mailing.lots, tariff, @targets, done))
    invariant staying_pieces == before[..at].sum(done => staying(self, tariff, done))
    invariant every group in new_groups {
      qualifies(whole, tariff, group) and not qualifies(mailing.lots, tariff, group)
    }

    invariant every i in 0..at {
      moved_to = grouping.destination(after[i], tariff, leftovers_after)
      moved_to is :mixed
        or moved_to == grouping.destination(before[i], tariff, leftovers_before)
        or new_groups.has(moved_to)
    }

    from = grouping.destination(lot, tariff, leftovers_before)
    to = grouping.destination(after[at], tariff, leftovers_after)
    if to is not :code(_) { staying_pieces += lot.count }
    if to == from { continue }
    if to is :mixed { stranded_pieces += lot.count } else { new_groups.push_unique(to) }
  }

  proof other_regions_are_untouched(self, mailing.lots, tariff, start, end)
  prove if leftovers_after[@region] > 0 {
    any lot in after { lot.count < tariff.code_minimum }
  }

  keeps_region = staying_pieces
    < tariff.region_minimum
    <= min(leftovers_before[@region], leftovers_after[@region])
  Effect { new_groups, stranded_pieces, keeps_region }
}

// How many of the lot's pieces the targets would take from a discount to the mixed rate.
spec fn stranded(lots: [Lot], tariff: Tariff, targets: [Lot], lot: Lot) -> Int {
  falls = earned_level(lots, tariff, lot) is not :mixed
    and earned_level(topped_up(lots, targets), tariff, raised(lot, targets)) is :mixed
  if falls { lot.count } else { 0 }
}

// How many of the pieces that the lot has now would stay in the leftover of the top-up's region.
spec fn staying(top_up: TopUp, tariff: Tariff, lot: Lot) -> Int {
  stays =
    lot.code / 100 == top_up.region and raised(lot, top_up.targets).count < tariff.code_minimum
  if stays { lot.count } else { 0 }
}
