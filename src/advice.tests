import ./model { add_by_hand, in_dollars, postage_by_hand, sort_by_hand }
import ./plan { Sheet }
import ./samples { CloseCall, Sample, sheet_of }
import ./screen_text { additions_in }

// Returns the note and the explanation for the lowest code.
fn told(counts: [(Int, Int)]) -> (Text, Text) {
  planned = Plan.of(sheet_of(counts))
  lot = planned.sheet.mailing.lots[0]
  advice = for_code(planned, lot)
  (advice.note(lot), advice.explanation(planned).text())
}

test "a near miss says what to add, and what the whole mailing would cost" {
  expect told([(43215, 148), (44101, 20)])
    == (
      "+2 saves $8.284",
      "+2 to 43215 would form 5-digit 43215. The whole mailing would cost $64.460, which is $8.284 less. Press + to add them.",
    )
}

test "a near miss can be the region's" {
  (note, explanation) = told([(43215, 46), (43220, 100)])
  expect note == "+4 saves $2.168"
    and explanation.starts_with("+4 to 43215 would form 3-digit 432xx.")
}

test "a near miss that needs two codes says so" {
  (note, explanation) = told([(43215, 148), (43220, 75), (43221, 74)])
  expect note == "+2 of 3 saves $4.029"
    and explanation.starts_with(
      "+2 to 43215, +1 to 43221 would form 5-digit 43215 and keep 3-digit 432xx."
    )
}

test "a false saving is flagged, with the pieces that would pay for it" {
  expect told([(43215, 140), (43220, 60), (43221, 60)])
    == (
      "+10 breaks 432xx",
      "+10 to 43215 would form 5-digit 43215, but drop 120 pieces from 432xx to mixed. The whole mailing would cost $107.760, which is $1.940 more.",
    )
}

test "a code that has its own trays, or is far from a saving, gets no note" {
  expect told([(43215, 150)]).0 == ""
  (note, explanation) = told([(43215, 20)])
  expect note == "" and explanation.ends_with("$47.140 more.")
}

test "adding by hand what a row says to add gives the total that it quotes" (sample: Sample) {
  planned = Plan.of(sample.sheet())
  (lots, prices) = (sample.mailing().lots, sample.tariff())
  before = postage_by_hand(lots, prices)
  for lot in lots.filter(each => each.count < prices.code_minimum) {
    explanation = for_code(planned, lot).explanation(planned).text()
    added = additions_in(explanation)
    expect added.has(lot.code)
    expect added.all((code, count) => count > 0 and lots.any(each => each.code == code))

    after = postage_by_hand(add_by_hand(lots, added), prices)
    expect explanation.contains(
      if after < before {
        "cost {in_dollars(after)}, which is {in_dollars(before - after)} less."
      } else if after > before {
        "cost {in_dollars(after)}, which is {in_dollars(after - before)} more."
      } else {
        "cost the same."
      }
    )
    expect explanation.contains("Press +") == (after < before)
  }
}

fn groups_by_hand(lots: [Lot], sheet: Sheet) -> List<Text> {
  Set.of(sort_by_hand(lots, sheet.tariff).map(piece => model.group_name(piece.group))).keys()
}

fn is_mixed_by_hand(lots: [Lot], sheet: Sheet, code: Int) -> Bool {
  sort_by_hand(lots, sheet.tariff).has(model.Piece { code: code.zero_pad(5), group: "" })
}

// Adds what the row says to add, sorts by hand before and after, and compares that with its words.
fn check_words_about_groups(sheet: Sheet, lot: Lot) {
  planned = Plan.of(sheet)
  advice = for_code(planned, lot)
  sentence = advice.explanation(planned).text().cut('.').0
  added = additions_in(sentence)
  before = sheet.mailing.lots
  after = add_by_hand(before, added)
  (old_groups, all_groups) = (groups_by_hand(before, sheet), groups_by_hand(after, sheet))
  area = "{(lot.code / 100).zero_pad(3)}xx"
  region = "3-digit {area}"

  dropped = before
    .filter(
      each => is_mixed_by_hand(after, sheet, each.code)
        and not is_mixed_by_hand(before, sheet, each.code)
    )
    .sum(each => Int(each.count))
  var to_own_trays = copy added
  to_own_trays.retain((code, _) => all_groups.has("5-digit {code.zero_pad(5)}"))
  is_kept = old_groups.has(region)
    and all_groups.has(region)
    and not groups_by_hand(add_by_hand(before, to_own_trays), sheet).has(region)

  var named = sentence.cut_text(" would form ").1 else panic("it names no group")
  if dropped > 0 {
    ending = ", but drop {dropped.with_noun("piece", "pieces")} from {area} to mixed"
    expect named.ends_with(ending)
    named = named.trim_suffix(ending)
  } else if is_kept {
    ending = " and keep {region}"
    expect named.ends_with(ending)
    named = named.trim_suffix(ending)
  }

  formed = all_groups.filter(group => group != "Mixed" and not old_groups.has(group))
  expect named.split_text(", ").map(group => "{group}").sorted() == formed.sorted()

  prices = sheet.tariff
  saving = postage_by_hand(before, prices) - postage_by_hand(after, prices)
  paid = (if old_groups.has(region) { prices.region_rate } else { prices.mixed_rate }) * lot.count
  (here, in_all) = (added[lot.code], added.values().sum())
  if saving > 0 {
    expect advice.note(lot)
      == if here == in_all {
        "+{here} saves {in_dollars(saving)}"
      } else {
        "+{here} of {in_all} saves {in_dollars(saving)}"
      }
  } else if prices.code_rate * prices.code_minimum < paid {
    expect advice.note(lot) == "+{in_all} breaks {area}"
    expect dropped > 0 and old_groups.has(region) and not all_groups.has(region)
  } else {
    expect advice.note(lot) == ""
  }
}

fn check_each_row(sheet: Sheet) {
  for lot in sheet.mailing.lots {
    if lot.count < sheet.tariff.code_minimum { check_words_about_groups(sheet, lot) }
  }
}

test "the groups that a row says would form are those that do" (sample: Sample) {
  check_each_row(sample.sheet())
}

test "a row says breaks, drop or keep just when that's what happens to its region" (
  close: CloseCall,
) {
  check_each_row(close.sheet())
}

// Generated sheets seldom reach "keep", so these are all tried, and have to reach each wording.
test "the words are right for every close call among three codes" {
  var seen = Map<Text, Int>()
  for choice in 0..20 {
    (lowest, surplus) = (choice / 10, choice % 10)
    for first in 0..=9 {
      for second in first..=9 {
        sheet = CloseCall {
          counts: [first, 9, second],
          surplus,
          rate_steps: (lowest, 1 - lowest, 1),
        }.sheet()

        check_each_row(sheet)
        (planned, lot) = (Plan.of(sheet), sheet.mailing.lots[1])
        advice = for_code(planned, lot)
        said = "{advice.note(lot)} {advice.explanation(planned).text()}"
        for word in said.words() { seen.increment(word) }
      }
    }
  }

  for word in ["saves", "of", "breaks", "drop", "keep"] { expect seen.has(word) }
}
