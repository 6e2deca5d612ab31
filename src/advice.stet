// Tells the clerk what a few more pieces would do.
import ./grouping { Destination, region_of }
import ./mailing { Lot }
import ./near_misses
import ./plan { Plan }
import ./tariff { Tariff }
import ./top_up { TopUp }
import ./words

pub type Advice =
  | has_own_trays
  | near_miss(TopUp)
  // Topping the code up looks like a saving, until its region's loss is counted.
  | false_saving(TopUp)
  | no_saving(TopUp)

// The region has its minimum now, and would be left with some pieces, but too few.
spec fn breaks_region(priced: TopUp, lots: [Lot], prices: Tariff) -> Bool {
  left = grouping.leftover(top_up.topped_up(lots, priced.targets), prices, priced.region)
  0 < left < prices.region_minimum <= grouping.leftover(lots, prices, priced.region)
}

pub fn for_code(plan: Plan, lot: Lot) -> Advice {
  // The row shows the near miss that + takes.
  claim if result is :near_miss(shown) {
    plan.best_near_miss(lot.code) == shown
  } else {
    plan.best_near_miss(lot.code) is none
  }

  claim if result is :near_miss(shown) | :false_saving(shown) | :no_saving(shown) {
    top_up.adds_to(shown, lot.code)
      and top_up.is_exact(shown, plan.sheet.mailing.lots, plan.sheet.tariff)
  }

  spec lots = plan.sheet.mailing.lots
  claim if lots.has(lot) {
    match result {
      :has_own_trays => lot.count >= plan.sheet.tariff.code_minimum
      :near_miss(shown) => shown.saving > 0 and shown.addition_to(lot).count > 0
      :false_saving(shown) => shown.saving <= 0 and breaks_region(shown, lots, plan.sheet.tariff)
      :no_saving(shown) => shown.saving <= 0
    }
  }

  if plan.best_near_miss(lot.code) is some(miss) { return :near_miss(miss) }
  row = plan.row(lot)
  if row.destination is :code(_) { return :has_own_trays }

  tariff = plan.sheet.tariff
  target = near_misses.at_code_minimum(lot, tariff)
  priced = top_up.price(plan.sheet.mailing, tariff, region_of(lot.code), [target])
  prove if lots.has(lot) { priced.saving <= 0 }
  looks_cheaper = tariff.code_rate * target.count < row.postage
  prove if lots.has(lot) and looks_cheaper { breaks_region(priced, lots, tariff) } by {
    near_misses.saving_alone(lot, lots, tariff)
  }

  if looks_cheaper { :false_saving(priced) } else { :no_saving(priced) }
}

// A few words, for the code's row in the table.
pub fn Advice.note(self, lot: Lot) -> Text {
  match self {
    :has_own_trays | :no_saving(_) => ""
    :false_saving(priced) =>
      "+{priced.extra_pieces.with_commas()} breaks {words.area(:region(priced.region))}"
    :near_miss(miss) => {
      here = miss.addition_to(lot).count
      share = if here == miss.extra_pieces { "" } else { " of {miss.extra_pieces.with_commas()}" }
      "+{here.with_commas()}{share} saves {words.dollars(miss.saving)}"
    }
  }
}

// What's said of a table's selected row. Its list of codes is apart, since that may be cut short.
pub data Explanation { list: Text = "", result: Text = "" }

pub fn Explanation.text(self) -> Text { "{@list} {@result}".trim() }

pub fn Advice.explanation(self, plan: Plan) -> Explanation {
  match self {
    :has_own_trays => Explanation { result: "This code has trays of its own, at the lowest rate." }
    :near_miss(miss) => Explanation {
      list: additions(plan, miss),
      result: "{consequences(plan, miss)} Press + to add them.",
    }
    :false_saving(priced) | :no_saving(priced) => Explanation {
      list: additions(plan, priced),
      result: consequences(plan, priced),
    }
  }
}

// Finishes the sentence that the list of additions begins, and gives the new total.
fn consequences(plan: Plan, priced: TopUp) -> Text {
  effect = priced.effect(plan.sheet.mailing, plan.sheet.tariff)
  region = Destination.region(priced.region)
  side_effect = if effect.stranded_pieces > 0 {
    ", but drop {words.pieces(effect.stranded_pieces)} from {words.area(region)} to mixed"
  } else if effect.keeps_region {
    " and keep {words.group(region)}"
  } else {
    ""
  }

  "would form {new_groups(plan, priced)}{side_effect}. {outcome(plan, priced)}"
}

fn outcome(plan: Plan, priced: TopUp) -> Text {
  if priced.saving == 0 { return "The whole mailing would cost the same." }
  direction = if priced.saving > 0 { "less" } else { "more" }
  "The whole mailing would cost {words.dollars(plan.postage - priced.saving)}, which is {words.dollars(priced.saving.abs())} {direction}."
}

// The line for the near misses that * takes.
pub fn for_chosen_misses(plan: Plan) -> Text {
  chosen = plan.chosen_misses
  (taken, listed) = (chosen.taken.size.with_commas(), plan.near_misses.size.with_commas())
  which = if taken == listed { "All {listed}" } else { "{taken} of {listed}" }
  "{which}: +{chosen.extra_pieces.with_commas()} saves {words.dollars(chosen.saving)}. Press * to add them."
}

pub fn additions(plan: Plan, priced: TopUp) -> Text {
  priced.additions(plan.sheet.mailing)
    .map(added => "+{added.count.with_commas()} to {added.code.zero_pad(5)}")
    .join(", ")
}

const most_groups_named = 5

pub fn new_groups(plan: Plan, priced: TopUp) -> Text {
  groups = priced.effect(plan.sheet.mailing, plan.sheet.tariff).new_groups
  if groups.size > most_groups_named { return words.counted(groups.size, "group") }
  groups.map(group => words.group(group)).join(", ")
}
