// The tables, and the keys that act on their rows. Each table shares `height` lines with the text
// about its selected row.
import extra/term_ui as ui
import extra/tui { Color, Style }
import ./advice { Advice, Explanation }
import ./app { App }
import ./form
import ./labels
import ./mailing { Lot }
import ./plan { Plan }
import ./top_up { TopUp }
import ./under_table
import ./words

const code_columns = [
  ui.TableColumn { title: "Code", width: :fixed(5) },
  ui.TableColumn { title: "Pieces", width: :fixed(9), align: :right },
  ui.TableColumn { title: "Group", width: :fixed(13) },
  ui.TableColumn { title: "Rate", width: :fit, align: :right },
  ui.TableColumn { title: "Postage", width: :fit, align: :right },
  ui.TableColumn { title: "Near miss" },
]

const near_miss_columns = [
  ui.TableColumn { title: "Saving", width: :fit, align: :right },
  ui.TableColumn { title: "Add" },
  ui.TableColumn { title: "To form" },
]

const tray_columns = [
  ui.TableColumn { title: "Tray", width: :fit, align: :right },
  ui.TableColumn { title: "Group", width: :fixed(13) },
  ui.TableColumn { title: "Pieces", width: :fixed(9), align: :right },
  ui.TableColumn { title: "Depth used", width: :fixed(11), align: :right },
  ui.TableColumn { title: "Codes" },
]

const no_codes = Explanation { result: "Press a to add the first postal code." }
const no_trays = Explanation { result: "There are no pieces to put in trays." }

const no_near_misses = Explanation {
  result: "No group is close enough to a minimum for extra pieces to pay.",
}

pub fn codes(edit app: App, plan: Plan, height: Size) {
  lots = plan.sheet.mailing.lots
  app.selected_code = ui.table_list(
    "codes",
    code_columns,
    lots.size,
    app.selected_code,
    (row, column) => code_cell(plan, lots[row], column),
  )

  selected = lots.get(app.selected_code)
  explanation = if selected is some(lot) {
    advice.for_code(plan, lot).explanation(plan)
  } else {
    no_codes
  }

  under_table.show(explanation, height)
  if ui.is_pressed(:char('a'), help: "add") { app.form = form.for_new_code() }
  lot = selected else return
  if ui.is_pressed(:enter, help: "count") { app.form = form.for_count(lot, "") }

  // As in a spreadsheet, typing a number replaces the selected one.
  for digit in "0123456789".chars {
    if ui.is_pressed(:char(digit)) { app.form = form.for_count(lot, "{digit}") }
  }

  if ui.is_pressed(:char('d'), help: "del") or ui.is_pressed(:delete) { app.remove(lot) }
  if plan.best_near_miss(lot.code) is some(miss) { offer_top_up(edit app, miss) }
}

fn code_cell(plan: Plan, lot: Lot, column: Size) {
  row = plan.row(lot)
  match column {
    0 => ui.label(lot.code.zero_pad(5))
    1 => ui.label(lot.count.with_commas(), align: :right)
    2 => ui.label(words.group(row.destination))
    3 => ui.label(words.dollars(row.rate), align: :right)
    4 => ui.label(words.dollars(row.postage), align: :right)
    else => {
      given = advice.for_code(plan, lot)
      ui.label(given.note(lot), style: Style { color: note_color(given) })
    }
  }
}

table note_color(given: Advice) -> Color {
  :near_miss(_)    => :green
  :false_saving(_) => :yellow
  else             => :usual
}

pub fn near_misses(edit app: App, plan: Plan, height: Size) {
  misses = plan.near_misses
  app.selected_miss = ui.table_list(
    "near misses",
    near_miss_columns,
    misses.size,
    app.selected_miss,
    (row, column) => {
      miss = misses[row]
      match column {
        0 => ui.label(words.dollars(miss.saving), align: :right)
        1 => ui.label(advice.additions(plan, miss))
        else => ui.label(advice.new_groups(plan, miss))
      }
    },
  )

  miss = misses.get(app.selected_miss) else return under_table.show(no_near_misses, height)
  explanation = Advice.near_miss(miss).explanation(plan)
  under_table.show(explanation, height, star_line: advice.for_chosen_misses(plan))
  offer_top_up(edit app, miss)
  if ui.is_pressed(:char('*')) { app.take_chosen_misses() }
}

// The explanation mentions this key, since the line of help has no room for it.
fn offer_top_up(edit app: App, miss: TopUp) {
  if ui.is_pressed(:char('+')) { app.add_pieces(miss) }
}

pub fn trays(edit app: App, plan: Plan, height: Size) {
  count = plan.tray_count()
  app.selected_tray = ui.table_list(
    "trays",
    tray_columns,
    count,
    app.selected_tray,
    (row, column) => tray_cell(plan, row + 1, column),
  )
  if count == 0 { return under_table.show(no_trays, height) }
  number = app.selected_tray + 1
  list = "Tray {number.with_commas()} holds {labels.contents(plan.tray(number)).join(", ")}"
  under_table.show(Explanation { list }, height)
}

fn tray_cell(plan: Plan, number: Int, column: Size) {
  label = plan.label(number)
  match column {
    0 => ui.label(number.with_commas(), align: :right)
    1 => ui.label(words.group(label.tray.destination))
    2 => ui.label(label.pieces.with_commas(), align: :right)
    3 => ui.label(words.inches(label.depth_used), align: :right)
    else => ui.label(code_range(label.tray.lots))
  }
}

fn code_range(lots: [Lot]) -> Text {
  first = lots[0].code.zero_pad(5)
  if lots.size == 1 { return first }
  "{lots.size.with_commas()} from {first} to {lots[lots.size - 1].code.zero_pad(5)}"
}
