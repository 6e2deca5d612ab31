// What the screen shows, and what each key does.
import extra/term_ui as ui
import extra/tui { Style }
import ./advice
import ./app { App, Notice }
import ./form { Field, Purpose }
import ./mailing { Lot }
import ./plan { Plan }
import ./summary
import ./words

const code_columns = [
  ui.TableColumn { title: "Code", width: :fixed(5) },
  ui.TableColumn { title: "Pieces", width: :fixed(9), align: :right },
  ui.TableColumn { title: "Group", width: :fixed(13) },
  ui.TableColumn { title: "Rate", width: :fit, align: :right },
  ui.TableColumn { title: "Postage", width: :fit, align: :right },
  ui.TableColumn { title: "Near miss" },
]

// This runs again after every key, so the state changes only inside a handler.
pub fn show(edit app: App) {
  // A notice lasts until the next key.
  ui.intercept_keys(_ => {
    app.notice = :nothing
    false
  })

  shown = copy app.plan
  if shown is some(current) { sheet_screen(edit app, current) }
  if app.form?.purpose is some(purpose) { form_dialog(edit app, purpose) }
}

fn sheet_screen(edit app: App, plan: Plan) {
  summary.show(plan)
  ui.separator()
  code_table(edit app, plan)
  notice_line(if app.form is none { app.notice } else { :nothing })
  if ui.is_pressed(:char('t'), help: "thickness") {
    app.form = form.for_thickness(plan.sheet.sizes.piece_thickness)
  }

  if ui.is_pressed(:char('r'), help: "rates") { app.form = form.for_setup(plan.sheet) }
  if ui.is_pressed(:char('q'), help: "quit") { ui.quit() }
  ui.key_help()
}

fn code_table(edit app: App, plan: Plan) {
  lots = plan.sheet.mailing.lots
  app.selected_code = ui.table_list(
    "codes",
    code_columns,
    lots.size,
    app.selected_code,
    (row, column) => code_cell(plan, lots[row], column),
  )

  selected = lots.get(app.selected_code)
  detail(
    if selected is some(lot) {
      advice.for_code(plan, lot).explanation(plan)
    } else {
      "Press a to add the first postal code."
    }
  )
  if ui.is_pressed(:char('a'), help: "add") { app.form = form.for_new_code() }
  lot = selected else return
  if ui.is_pressed(:enter, help: "count") { app.form = form.for_count(lot, "") }

  // As in a spreadsheet, typing a number replaces the selected one.
  for digit in "0123456789".chars {
    if ui.is_pressed(:char(digit)) { app.form = form.for_count(lot, "{digit}") }
  }

  if ui.is_pressed(:char('d'), help: "delete") or ui.is_pressed(:delete) { app.remove(lot) }
}

fn code_cell(plan: Plan, lot: Lot, column: Size) {
  destination = plan.destination(lot)
  rate = plan.sheet.tariff.rate(destination.level())
  match column {
    0 => ui.label(lot.code.zero_pad(5))
    1 => ui.label(lot.count.with_commas(), align: :right)
    2 => ui.label(words.group(destination))
    3 => ui.label(words.dollars(rate), align: :right)
    4 => ui.label(words.dollars(rate * lot.count), align: :right)
    else => {
      given = advice.for_code(plan, lot)
      ui.label(given.note(lot), style: Style {
        color: if given is :near_miss(_) { :green } else { :yellow },
      })
    }
  }
}

// Says more about the selected row. Its height is fixed, so that the table doesn't jump.
fn detail(text: Str) {
  ui.separator()
  ui.column(height: :fixed(3), () => ui.text(text))
}

fn notice_line(notice: Notice) {
  match notice {
    :nothing => ui.label("")
    :done(text) => ui.text(text, style: Style { color: :green })
    :problem(text) => ui.text(text, style: Style { color: :red, bold: true })
  }
}

fn form_dialog(edit app: App, purpose: Purpose) {
  title = match purpose {
    :add_codes => "Add postal codes"
    :set_count(lot) => "Pieces for {lot.code.zero_pad(5)} (now {lot.count.with_commas()})"
    :set_thickness(current) => "Piece thickness (now {words.inches(current)})"
    :set_up => "Rates, minimums and sizes"
  }

  ui.dialog(title, title, width: :fixed(60), () => {
    entered = form_fields(edit app)
    notice_line(app.notice)
    escape_action = if app.plan is none { "quits" } else { "closes" }
    ui.label("Enter accepts, Tab moves, Esc {escape_action}", style: ui.theme().muted)
    if entered is some(field) and app.enter(field) is some(next) { ui.focus(next.name) }
    if ui.is_pressed(:escape) {
      if app.plan is none { ui.quit() } else { app.form = none }
    }
  })
}

// Returns the field in which Enter was pressed.
fn form_fields(edit app: App) -> Field? {
  edit typed = app.form else return none
  var entered: Field? = none
  for field in typed.texts.keys() {
    ui.row(gap: 1, () => {
      style = if ui.has_focus(field.name) { ui.theme().focus } else { Style {} }
      ui.label(field.title, style: style, width: :fixed(17))
      if ui.text_input(field.name, edit typed.texts[field], placeholder: field.hint) {
        entered = field
      }
    })
  }

  entered
}
