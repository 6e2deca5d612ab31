// What each key does to the sheet and the screen, with no terminal and no files.
import /test/keyboard { clear_field, down, end, escape, left, right, setup_keys, up }
import ./headless { Screen }
import ./keys_model { Desk, Key, Paper }
import ./samples { counts_in, sheet_of }
import ./screen_text { has_line }
import ./tariff { Tariff }

// Types each group of keys in turn, and returns the text on the screen.
fn type_into(edit app: App, groups: [Str], rows: Size = 24) -> Text {
  var screen = Screen.new(rows: rows), text = ""
  for keys in groups { text = screen.press(edit app, keys) }
  text
}

fn app_with(counts: [(Int, Int)]) -> App { App.new(sheet_of(counts)) }

fn sheet(app: App) -> plan.Sheet { app.plan?.sheet else panic("it has no sheet") }

fn counts(app: App) -> List<(Int, Int)> { counts_in(sheet(app).mailing.lots) }

test "codes are added one after another, and listed in order" {
  var app = app_with([])
  screen = type_into(edit app, ["a43215\r1200\r00501\r7\r", escape])
  expect counts(app) == [(501, 7), (43215, 1200)]
  expect has_line(screen, "00501 7") and has_line(screen, "43215 1,200")
}

test "adding a code again doesn't replace its count" {
  var app = app_with([])
  expect type_into(edit app, ["a43215\r12\r43215\r7\r"]).contains("already listed")
  expect counts(app) == [(43215, 12)]
}

test "a mistake is explained, and changes nothing" {
  var app = app_with([])
  expect type_into(edit app, ["a4321\r12\r"]).contains("five digits.")
  expect counts(app).is_empty()
}

test "Enter or a digit changes the selected count, and Esc leaves it" {
  var app = app_with([])
  _ = type_into(edit app, ["a43215\r1\r43220\r2\r", escape, "\r30\r", up, "45\r", "99", escape])
  expect counts(app) == [(43215, 45), (43220, 30)]
}

test "d removes the selected code" {
  var app = app_with([])
  _ = type_into(edit app, ["a43215\r1\r43220\r2\r", escape, "d"])
  expect counts(app) == [(43215, 1)]
  _ = type_into(edit app, ["dd"])
  expect counts(app).is_empty()
}

test "a new sheet starts by asking for the rates" {
  var app = App.new(none)
  expect type_into(edit app, [".372\r150\r.407\r150\r.433\r21\r"]).contains("Rates, minimums")
  expect app.plan is none
  app = App.new(none)
  _ = type_into(edit app, [setup_keys])
  expect sheet(app) == sheet_of([]) and app.form is none
}

test "each setting goes where it belongs, and is shown there again" {
  var app = App.new(none)
  _ = type_into(edit app, [".1\r10\r.2\r20\r.3\r30\r.5\r", "r\r"])
  expect "{sheet(app).tariff}"
    == "Tariff \{ code_rate: 0.100, code_minimum: 10, region_rate: 0.200, region_minimum: 20, mixed_rate: 0.300 }"
  expect "{sheet(app).sizes}" == "Sizes \{ tray_depth: 30.0000, piece_thickness: 0.5000 }"
}

test "changing a rate keeps the counts" {
  var app = app_with([(43215, 200)])
  _ = type_into(edit app, ["r", clear_field, "0.35\r"])
  expect sheet(app).tariff.code_rate == 0.35 and counts(app) == [(43215, 200)]
}

test "a discount that costs more is refused, and the cursor goes to it" {
  var app = app_with([])
  expect type_into(edit app, ["r\t\t", clear_field, "0.5\r"]).contains("can't be above the mixed")
  expect sheet(app) == sheet_of([])
  _ = type_into(edit app, [escape, "r", clear_field, "0.41\t\t\r", clear_field, "0.4\r"])
  expect sheet(app).tariff.code_rate == 0.4 and sheet(app).tariff.region_rate == 0.407
}

test "t changes the thickness, unless no piece would fit" {
  var app = app_with([])
  expect type_into(edit app, ["t0.04\rt21.0001\r"]).contains("can't be thicker")
  expect sheet(app).sizes.piece_thickness == 0.04
}

test "the table shows each code's group and postage, under the totals" {
  var app = app_with([(43215, 1200), (43220, 100), (43221, 60), (44101, 7)])
  screen = type_into(edit app, [""])
  expect has_line(screen, "5-digit 150 $0.372 1,200 12 $446.400")
  expect has_line(screen, "3-digit 150 $0.407 160 2 $65.120")
  expect has_line(screen, "Mixed - $0.433 7 1 $3.031")
  expect has_line(screen, "Total 1,367 15 $514.551")
  expect has_line(screen, "43215 1,200 5-digit 43215 $0.372 $446.400")
  expect has_line(screen, "43220 100 3-digit 432xx $0.407 $40.700")
  expect has_line(screen, "44101 7 Mixed $0.433 $3.031")
}

test "an edit regroups the other codes too" {
  var app = app_with([(43220, 100), (43221, 60)])
  expect has_line(type_into(edit app, ["89\r"]), "43221 60 Mixed $0.433 $25.980")
  expect has_line(type_into(edit app, ["t1\r"]), "Total 149 8 $64.517")
}

test "near misses are marked in the table, and the selected code is explained" {
  var app = app_with([(43215, 140), (43220, 60), (43221, 60), (44101, 149)])
  screen = type_into(edit app, [""])
  expect has_line(screen, "43215 140 3-digit 432xx $0.407 $56.980 +10 breaks 432xx")
  expect has_line(screen, "44101 149 Mixed $0.433 $64.517 +1 saves $8.717")
  expect screen.contains("drop 120 pieces")
}

test "the near misses are listed best first, and + adds the selected one's pieces" {
  var app = app_with([(43215, 140), (44101, 149)])
  screen = type_into(edit app, [right])
  expect has_line(screen, "$8.717 +1 to 44101 5-digit 44101") and screen.contains("Near misses (2)")
  expect type_into(edit app, [down, "+"]).contains("Added 10 pieces, and saved $4.820.")
  expect counts(app) == [(43215, 150), (44101, 149)]
  expect type_into(edit app, ["++"]).contains("No group is close enough")
  expect counts(app) == [(43215, 150), (44101, 150)]
}

test "the line for * has what its near misses save together, and * saves just that" {
  var app = app_with([(43201, 148), (43202, 147), (43203, 100), (43204, 45)])
  screen = type_into(edit app, [right])
  expect has_line(screen, "$4.436 +2 to 43201") and has_line(screen, "$4.029 +3 to 43202")
  expect has_line(screen, "All 2: +5 saves $4.695. Press * to add them.")
    and has_line(screen, "Total 440 5 $179.080")
  after = type_into(edit app, ["*"])
  expect has_line(after, "Added 5 pieces, and saved $4.695.")
    and has_line(after, "Total 445 6 $174.385")

  // The region is now a near miss itself, but it wasn't listed.
  expect counts(app) == [(43201, 150), (43202, 150), (43203, 100), (43204, 45)]
  expect has_line(after, "All 1: +5 saves $1.735.")
}

test "if the near misses save nothing together, the line and * have just the first" {
  (count, rest, mixed_rate, line) = each(
    (138, 100, tariff.Usd.units(433), "1 of 2: +12 saves $0.366."),
    (140, 118, tariff.Usd.units(427), "1 of 2: +10 saves $1.180."),
  )
  var app = App.new(plan.Sheet {
    ..sheet_of([(43201, count), (43202, count), (43203, rest)]),
    tariff: Tariff { ..samples.letters, mixed_rate },
  })

  expect has_line(type_into(edit app, [right]), "{line} Press * to add them.")
  _ = type_into(edit app, ["*"])
  expect counts(app) == [(43201, 150), (43202, count), (43203, rest)]
}

test "on a tie, * takes the fewest" {
  var app = app_with([(43201, 149), (43202, 148), (43203, 1)])
  expect has_line(type_into(edit app, [right]), "1 of 2: +3 saves $9.253.")
}

test "+ on a code adds its near miss, but never a false saving" {
  var app = app_with([(43215, 140), (43220, 60), (43221, 60), (44101, 149)])
  _ = type_into(edit app, ["+", down, down, down, "+"])
  expect counts(app) == [(43215, 140), (43220, 60), (43221, 60), (44101, 150)]
}

test "u undoes each change in turn" {
  var app = app_with([(43215, 149)])
  _ = type_into(edit app, ["+t1\rr\rd", "u"])
  expect counts(app) == [(43215, 150)] and sheet(app).sizes.piece_thickness == 1
  _ = type_into(edit app, ["uu"])
  expect sheet(app) == sheet_of([(43215, 149)]) and app.earlier.is_empty()
}

test "the trays are listed by number" {
  var app = app_with([(43201, 80), (43203, 90), (43215, 150)])
  screen = type_into(edit app, [right, right, down, down])
  expect has_line(screen, "2 5-digit 43215 50 10.5 in 43215")
  expect has_line(screen, "3 3-digit 432xx 100 21 in 2 from 43201 to 43203")
  expect has_line(screen, "Tray 3 holds 43201: 80, 43203: 20")
}

test "labels are written only after y" {
  var app = app_with([(43215, 150)])
  expect type_into(edit app, ["l"]).contains("Write 2 labels to labels.txt?")
  _ = type_into(edit app, [escape, "y"])
  expect app.labels is :idle
  _ = type_into(edit app, ["ly"])
  expect app.labels is :confirmed
  app = app_with([(43215, 0)])
  expect type_into(edit app, ["l"]).contains("no trays to label") and app.labels is :idle
}

// Whole edits as well as single keys, since random letters seldom get through a dialog.
table Keys | text: Str {
  add_near | "a43216\r149\r{escape}"
  add_far  | "a99999\r9999999\r{escape}"
  open_add | "a"
  count    | "75\r"
  zero     | "0\r"
  thinnest | "t.0001\r"
  thickest | "t21\r"
  rates    | "r"
  top_up   | "+"
  star     | "*"
  delete   | "d"
  undo     | "u"
  labels   | "l"
  enter    | "\r"
  tab      | "\t"
  escape   | escape
  up       | up
  down     | down
  right    | right
  left     | left
  end      | end
}

test "after any keys, on any screen, undoing gets back to the start" (
  steps: List<Keys>,
  columns: u8,
  rows: samples.Digit,
) {
  start = sheet_of([(43215, 140), (43220, 60), (43221, 60), (44101, 149)])
  var app = App.new(start), screen = Screen.new(columns, rows * 4)
  for step in steps.first_items(40) { _ = screen.press(edit app, step.text) }
  while not app.earlier.is_empty() { app.undo() }
  expect sheet(app) == start
}

test "every key's help fits in 80 columns" {
  var app = app_with([(43215, 100)])
  screen = type_into(edit app, ["149\r"])
  expect has_line(screen, "a add enter count d del t thick r rates i import l labels u undo q quit")
  expect screen.contains("u undo  q quit") and screen.contains("Press + to add them.")
}

test "a large mailing's totals aren't cut short in 80 columns" {
  var app = app_with([(43215, 9_999_999), (43220, 9_999_999)])
  screen = type_into(edit app, ["t0.0125\r"])
  expect has_line(screen, "Total 19,999,998 11,906 $7,439,999.256")
  expect screen.contains("Depth 21 in, thickness 0.0125 in, 1,680 to a tray")
}

// Bringing all of these codes up to the minimum pays, and drops the 5 pieces of one more to mixed.
fn app_with_long_near_miss(codes: Int) -> App {
  base = sheet_of(List.filled_by(codes, at => (43200 + at, 138)) + [(43299, 5)])
  App.new(plan.Sheet {
    ..base,
    tariff: Tariff { ..samples.letters, region_minimum: codes * 138 - 10 },
  })
}

test "a near miss with many codes still shows what its region loses, and the new total" {
  codes = each(24, 99)
  var app = app_with_long_near_miss(codes)
  screen = screen_text.squeezed(type_into(edit app, [each("", right)]))
  expect screen.contains("+12 to 43223")
  expect screen.contains("drop 5 pieces from 432xx to mixed. The whole mailing would cost")
  expect screen.contains("would form {codes} groups")
    and screen.contains("less. Press + to add them.")
}

test "in 20 rows, a long list of additions leaves room for the table and the saving" {
  var app = app_with_long_near_miss(60)
  screen = type_into(edit app, [""], rows: 20)
  expect has_line(screen, "43200 138") and screen.contains("less. Press + to add them.")
}

test "however much there is to say of a row, the row and the result stay in sight" {
  // At six to a line, these give a list of each height, and one that's too long to show. Five
  // groups are named, which makes the longest result. The warnings can take three of a window's 18
  // rows.
  (codes, rows) = (each(2, 5, 8, 14, 20, 26, 32, 99), each(15..=25))
  var app = app_with_long_near_miss(codes)
  on_codes = type_into(edit app, [""], rows)
  on_near_misses = type_into(edit app, [right], rows)
  expect has_line(on_codes, "43200 138")
  expect on_near_misses.lines().any(line => line.trim().starts_with("$") and line.contains("+12"))
  expect on_near_misses.contains("Press * to add them.")
  for screen in [on_codes, on_near_misses] {
    expect screen_text.squeezed(screen).contains("less. Press + to add them.")
      and screen.contains("q quit")
  }

  var one_tray = app_with(List.filled_by(codes, at => (43200 + at, 1)))
  on_trays = type_into(edit one_tray, [right, right], rows)
  expect has_line(on_trays, "1 Mixed {codes}") and has_line(on_trays, "Tray 1 holds 43200: 1,")
}

const keys_in_dialog: List<Key> = [
  :tab,
  :up,
  :down,
  :enter,
  :escape,
  :char('1'),
  :char('9'),
  :char('.'),
  :paste(".4"),
  :backspace,
  :clear,
  :left,
  :right,
  :end,
  :f5,
]

type DialogKey = Int where 0 <= it <= 14
type DialogKeys = List<DialogKey> where it.size <= 40

test "however the rates dialog is moved about in, each field holds what was meant" (
  choices: DialogKeys,
) {
  var app = app_with([]), screen = Screen.new()
  var desk = Desk.new(Paper {
    settings: Map.of_pairs([
      (:code_rate, 372),
      (:code_minimum, 150),
      (:region_rate, 407),
      (:region_minimum, 150),
      (:mixed_rate, 433),
      (:tray_depth, 210_000),
      (:piece_thickness, 2100),
    ]),
    counts: Map(),
  })

  for choice in choices {
    opening: List<Key> = if desk.has_dialog() { [] } else { [:char('r')] }
    for key in opening + [keys_in_dialog[choice]] {
      desk.press(key, Map())
      _ = screen.press(edit app, key.sequence())
      expect (app.form?.texts.values() else []) == desk.input_texts()
    }
  }
}
