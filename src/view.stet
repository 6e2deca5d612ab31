// What the screen shows, and what each key does.
import extra/term_ui as ui
import extra/tui { Style }
import ./app { Adding, App, Counting, Notice }

const code_columns = [
  ui.TableColumn { title: "Code", width: :fixed(5) },
  ui.TableColumn { title: "Pieces", width: :fixed(9), align: :right },
]

// This runs again after every key, so the state changes only inside a handler.
pub fn show(edit app: App) {
  // A notice lasts until the next key.
  ui.intercept_keys(_ => {
    app.notice = :nothing
    false
  })

  code_table(edit app)
  if app.dialog is :closed { notice_line(app.notice) }
  if ui.is_pressed(:char('q'), help: "quit") { ui.quit() }
  ui.key_help()
  open_dialog(edit app)
}

fn code_table(edit app: App) {
  lots = app.mailing.lots
  app.selected_code = ui.table_list(
    "codes",
    code_columns,
    lots.size,
    app.selected_code,
    (row, column) => {
      lot = lots[row]
      if column == 0 {
        ui.label(lot.code.zero_pad(5))
      } else {
        ui.label(lot.count.with_commas(), align: :right)
      }
    },
  )

  if ui.is_pressed(:char('a'), help: "add") { app.dialog = :adding(Adding {}) }
  lot = app.selected_lot() else return
  if ui.is_pressed(:enter, help: "count") { app.dialog = :counting(Counting { lot }) }

  // As in a spreadsheet, typing a number replaces the selected one.
  for digit in "0123456789".chars {
    if ui.is_pressed(:char(digit)) { app.dialog = :counting(Counting { lot, count: "{digit}" }) }
  }

  if ui.is_pressed(:char('d'), help: "delete") or ui.is_pressed(:delete) { app.remove_selected() }
}

fn notice_line(notice: Notice) {
  match notice {
    :nothing => ui.label("")
    :done(text) => ui.text(text, style: Style { color: :green })
    :problem(text) => ui.text(text, style: Style { color: :red, bold: true })
  }
}

fn open_dialog(edit app: App) {
  title = match app.dialog {
    :closed => return
    :adding(_) => "Add postal codes"
    :counting(form) => "Pieces for {form.lot.code.zero_pad(5)}"
  }

  ui.dialog(title, title, width: :fixed(60), () => {
    is_submitted = match edit app.dialog {
      :closed => false
      :adding(form) => adding_fields(edit form)
      :counting(form) => field("Pieces", edit form.count, "now {form.lot.count.with_commas()}")
    }

    notice_line(app.notice)
    ui.label("Enter accepts, Esc closes", style: ui.theme().muted)
    if is_submitted {
      app.submit()
      if app.notice is :done(_) { ui.focus("Postal code") }
    }

    if ui.is_pressed(:escape) { app.dialog = :closed }
  })
}

fn adding_fields(edit form: Adding) -> Bool {
  if field("Postal code", edit form.code, "five digits") { ui.focus("Pieces") }
  field("Pieces", edit form.count, "")
}

// Returns true at Enter.
fn field(title: Str, edit value: Text, hint: Str) -> Bool {
  var is_entered = false
  ui.row(gap: 1, () => {
    ui.label(title, style: Style { bold: ui.has_focus(title) }, width: :fixed(26))
    is_entered = ui.text_input(title, edit value, placeholder: hint)
  })

  is_entered
}
