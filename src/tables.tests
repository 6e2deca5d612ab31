// Each table, as it's drawn, against the slow model.
import /test/keyboard { down }
import ./app { Tab }
import ./headless { Screen }
import ./model { add_by_hand, group_name, in_dollars, in_inches, rate_for }
import ./plan { Sheet }
import ./samples { CloseCall, Sample }
import ./screen_text { additions_in, lines_of }
import ./tariff { Usd }

// Returns the lines on a screen that has room for all of any sample's rows.
fn press(edit state: App, keys: Str) -> List<Text> {
  var screen = Screen.new(columns: 200, rows: 160)
  lines_of(screen.press(edit state, keys))
}

fn lines_on(tab: Tab, sheet: Sheet) -> List<Text> {
  var state = App { ..App.new(sheet), tab }
  press(edit state, "")
}

fn rows_under(titles: Str, lines: [Text]) -> List<Text> {
  below = lines[(lines.find_where(line => line == titles) else panic("the table is missing")) + 1..]
  copy below[..below.find_where(line => line.is_empty()) else panic("the table has no end")]
}

test "each code's row has the group, rate and postage that sorting by hand gives" (sample: Sample) {
  sheet = sample.sheet()
  pieces = model.sort_by_hand(sheet.mailing.lots, sheet.tariff)
  rows = rows_under("Code Pieces Group Rate Postage Near miss", lines_on(:codes, sheet))
  expect rows.size == sheet.mailing.lots.size
  for at, lot in sheet.mailing.lots {
    code = lot.code.zero_pad(5)
    if pieces.first_where(piece => piece.code == code) is some(piece) {
      rate = rate_for(piece.group, sheet.tariff)
      expect rows[at].starts_with(
        "{code} {lot.count} {group_name(piece.group)} {in_dollars(rate)} {in_dollars(rate * lot.count)}"
      )
    } else {
      expect rows[at].starts_with("{code} 0 ") and rows[at].contains(" $0.000")
    }
  }
}

test "the trays are listed as they'd be packed by hand" (sample: Sample) {
  sheet = sample.sheet()
  var expected = List<Text>()
  for at, pieces in model.pack_by_hand(sheet) {
    depth = in_inches(sheet.sizes.piece_thickness * pieces.size)
    (first, last) = (pieces[0].code, pieces[pieces.size - 1].code)
    held = if first == last {
      first
    } else {
      "{pieces.chunks_by(piece => piece.code).size} from {first} to {last}"
    }

    expected.push("{at + 1} {group_name(pieces[0].group)} {pieces.size} {depth} {held}")
  }

  expect rows_under("Tray Group Pieces Depth used Codes", lines_on(:trays, sheet)) == expected
}

test "the totals at the top are those of the trays packed by hand" (sample: Sample) {
  sheet = sample.sheet()
  (prices, packed) = (sheet.tariff, model.pack_by_hand(sheet))
  lines = lines_on(:codes, sheet)
  for (digits, heading, rate) in [
    (5, "5-digit {prices.code_minimum}", prices.code_rate),
    (3, "3-digit {prices.region_minimum}", prices.region_rate),
    (0, "Mixed -", prices.mixed_rate),
  ] {
    at_level = packed.filter(tray => tray[0].group.size == digits)
    pieces = at_level.sum(tray => Int(tray.size))
    expect lines.has(
      "{heading} {in_dollars(rate)} {pieces} {at_level.size} {in_dollars(rate * pieces)}"
    )
  }

  total = model.postage_by_hand(sheet.mailing.lots, prices)
  expect lines.has("Total {packed.sum(tray => Int(tray.size))} {packed.size} {in_dollars(total)}")
}

fn near_miss_rows(sheet: Sheet) -> List<Text> {
  rows_under("Saving Add To form", lines_on(:near_misses, sheet))
}

fn saving_by_hand(sheet: Sheet, added: Map<Int, Int>) -> Usd {
  model.postage_by_hand(sheet.mailing.lots, sheet.tariff)
    - model.postage_by_hand(add_by_hand(sheet.mailing.lots, added), sheet.tariff)
}

// Selects a row and presses +, which has to add these pieces, as the lines under the table said.
fn check_plus(sheet: Sheet, tab: Tab, row: Int, added: Map<Int, Int>) {
  var state = App { ..App.new(sheet), tab }
  explained = press(edit state, down.repeat(row)).first_where(line => line.starts_with("+")) else ""
  lines = press(edit state, "+")
  expect state.plan?.sheet.mailing.lots == add_by_hand(sheet.mailing.lots, added)
  if added.is_empty() { return }
  expect additions_in(explained) == added
  expect lines.has(
    "Added {added.values().sum().with_noun("piece", "pieces")}, and saved {in_dollars(saving_by_hand(sheet, added))}."
  )
}

test "each listed near miss saves what it says, the largest first, and + takes it" (
  sample: Sample,
  close: CloseCall,
) {
  for sheet in [sample.sheet(), close.sheet()] {
    var savings = List<Usd>()
    for at, row in near_miss_rows(sheet) {
      saving = saving_by_hand(sheet, additions_in(row))
      expect saving > 0 and row.starts_with("{in_dollars(saving)} +")
      savings.push(saving)
      check_plus(sheet, :near_misses, at, additions_in(row))
    }

    expect savings.reversed().is_sorted()
  }
}

test "the line for * has what it adds and saves, and one u takes that back" (
  sample: Sample,
  close: CloseCall,
) {
  for sheet in [sample.sheet(), close.sheet()] {
    listed = near_miss_rows(sheet).map(row => additions_in(row))
    taken = model.taken_by_hand(sheet, listed)
    added = model.most_for_each_code(taken)
    (pieces, saving) = (added.values().sum(), saving_by_hand(sheet, added))
    which = if taken.size == listed.size { "All" } else { "{taken.size} of" }
    expected: Text? = if listed.is_empty() {
      none
    } else {
      "{which} {listed.size}: +{pieces} saves {in_dollars(saving)}. Press * to add them."
    }

    expect (saving > 0) == (listed.size > 0)
    var state = App { ..App.new(sheet), tab: :near_misses }
    for keys in ["", down.repeat(listed.size)] {
      expect press(edit state, keys).first_where(line => line.contains("*")) == expected
    }

    lines = press(edit state, "*")
    expect state.earlier.size == if saving > 0 { 1 } else { 0 }
    if saving > 0 {
      expect state.plan?.sheet.mailing.lots == add_by_hand(sheet.mailing.lots, added)
      expect lines.has(
        "Added {pieces.with_noun("piece", "pieces")}, and saved {in_dollars(saving)}."
      )
      _ = press(edit state, "u")
    }

    expect state.plan?.sheet == sheet
  }
}

test "a code's row shows the first listed near miss that adds to it, and + takes that" (
  sample: Sample,
  close: CloseCall,
) {
  for sheet in [sample.sheet(), close.sheet()] {
    listed = near_miss_rows(sheet).map(row => additions_in(row))
    rows = rows_under("Code Pieces Group Rate Postage Near miss", lines_on(:codes, sheet))
    for at, lot in sheet.mailing.lots {
      best = listed.first_where(added => added.has(lot.code)) else Map()
      if best.is_empty() {
        expect not rows[at].contains("saves")
      } else {
        expect rows[at].ends_with(" saves {in_dollars(saving_by_hand(sheet, best))}")
      }

      check_plus(sheet, :codes, at, best)
    }
  }
}
