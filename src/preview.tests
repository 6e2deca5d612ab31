import ./model
import ./rows { Lines }
import ./samples { Sample, sheet_of }

fn preview_of(sheet: Sheet, list: Mailing) -> Preview {
  Preview.of(sheet, Tally {
    mailing: list,
    rows_counted: list.lots.size,
    left_out: [],
    heading_lines: Lines { first: 1, last: 1 },
    joined: [],
  })
}

fn sheet_after(preview: Preview, choice: Choice) -> Sheet? {
  if preview.outcome(choice) is :plan(after) { after.sheet } else { none }
}

test "adding lists the new codes, and replacing drops the old ones" {
  preview =
    preview_of(sheet_of([(501, 0), (43215, 148)]), samples.mailing_of([(2134, 0), (43215, 2)]))
  expect sheet_after(preview, :add) == sheet_of([(501, 0), (2134, 0), (43215, 150)])
  expect sheet_after(preview, :replace) == sheet_of([(2134, 0), (43215, 2)])
}

test "a code can be filled to its limit, and past that only replacing works" {
  list = samples.mailing_of([(43215, 9_999_000)])
  expect sheet_after(preview_of(sheet_of([(43215, 999)]), list), :add)
    == sheet_of([(43215, 9_999_999)])
  preview = preview_of(sheet_of([(43215, 1000)]), list)
  expect preview.outcome(:add) is :too_many(43215)
  expect sheet_after(preview, :replace) == sheet_of([(43215, 9_999_000)])
}

test "each choice has the postage and trays that sorting its pieces by hand gives" (
  mine: Sample,
  theirs: Sample,
  choice: Choice,
) {
  (sheet, list) = (mine.sheet(), theirs.mailing())
  :plan(after) = preview_of(sheet, list).outcome(choice) else panic("the counts are small")
  lots = if choice is :add { sheet.mailing.lots + list.lots } else { list.lots }
  expect after.postage == model.postage_by_hand(lots, sheet.tariff)
  expect after.sheet.mailing.pieces() == model.sort_by_hand(lots, sheet.tariff).size
  expect after.tray_count() == model.pack_by_hand(after.sheet).size
  expect after.sheet.tariff == sheet.tariff and after.sheet.sizes == sheet.sizes
}
