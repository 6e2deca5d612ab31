import ./model { Sample, add_by_hand, additions_in, in_dollars, postage_by_hand, sheet_of }

// Returns the note and the explanation for the lowest code.
fn told(counts: [(Int, Int)]) -> (Text, Text) {
  planned = Plan.of(sheet_of(counts))
  lot = planned.sheet.mailing.lots[0]
  advice = for_code(planned, lot)
  (advice.note(lot), advice.explanation(planned))
}

test "a near miss says what to add, and what the whole mailing would cost" {
  expect told([(43215, 148), (44101, 20)])
    == (
      "+2 saves $8.284",
      "+2 to 43215 would form 5-digit 43215. The whole mailing would cost $64.460, which is $8.284 less. Press + to add them.",
    )
}

test "a near miss can be the region's" {
  (note, explanation) = told([(43215, 46), (43220, 100)])
  expect note == "+4 saves $2.168"
    and explanation.starts_with("+4 to 43215 would form 3-digit 432xx.")
}

test "a near miss that needs two codes says so" {
  (note, explanation) = told([(43215, 148), (43220, 75), (43221, 74)])
  expect note == "+2 of 3 saves $4.029"
    and explanation.starts_with(
      "+2 to 43215, +1 to 43221 would form 5-digit 43215 and keep 3-digit 432xx."
    )
}

test "a false saving is flagged, with the pieces that would pay for it" {
  expect told([(43215, 140), (43220, 60), (43221, 60)])
    == (
      "+10 breaks 432xx",
      "+10 to 43215 would form 5-digit 43215, but drop 120 pieces from 432xx to mixed. The whole mailing would cost $107.760, which is $1.940 more.",
    )
}

test "other codes get no note" {
  expect told([(43215, 150)]).0 == ""
  (note, explanation) = told([(43215, 20)])
  expect note == "" and explanation.ends_with("$47.140 more.")
}

test "adding by hand what a row says to add gives the total that it quotes" (sample: Sample) {
  planned = Plan.of(sample.sheet())
  (lots, prices) = (sample.mailing().lots, sample.tariff())
  before = postage_by_hand(lots, prices)
  for lot in lots.filter(each => each.count < prices.code_minimum) {
    explanation = for_code(planned, lot).explanation(planned)
    added = additions_in(explanation)
    expect added.has(lot.code)
    expect added.all((code, count) => count > 0 and lots.any(each => each.code == code))

    after = postage_by_hand(add_by_hand(lots, added), prices)
    expect explanation.contains(
      if after < before {
        "cost {in_dollars(after)}, which is {in_dollars(before - after)} less."
      } else if after > before {
        "cost {in_dollars(after)}, which is {in_dollars(after - before)} more."
      } else {
        "cost the same."
      }
    )
    expect explanation.contains("Press +") == (after < before)
  }
}
