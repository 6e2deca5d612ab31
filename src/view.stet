// What the screen shows, and what each key does.
import extra/term_ui as ui
import ./app { App, Tab }
import ./dialogs
import ./form
import ./plan { Plan }
import ./preview_screen
import ./summary
import ./tables

// This runs again after every key, so the state changes only inside a handler.
pub fn show(edit app: App, labels_name: Str) {
  // A notice lasts until the next key.
  ui.intercept_keys(_ => {
    app.notice = :nothing
    false
  })

  if copy app.list is :previewing(preview) { return preview_screen.show(edit app, preview) }
  shown = copy app.plan
  if shown is some(current) {
    ui.with_size((_, rows) => sheet_screen(edit app, current, rows))
    if app.labels is :asking {
      dialogs.confirm_labels(edit app, current.tray_count(), labels_name)
    }
  }

  if app.form?.purpose is some(purpose) { dialogs.show_form(edit app, purpose) }
}

// With fewer rows than this, as when warnings take three of 18, the table needs the separators'.
const rows_with_separators = 17

fn sheet_screen(edit app: App, plan: Plan, height: Size) {
  summary.show(plan)
  if height >= rows_with_separators { ui.separator() }
  tab_bar(edit app, plan)
  ui.with_size((_, rows) => match app.tab {
    :codes => tables.codes(edit app, plan, rows)
    :near_misses => tables.near_misses(edit app, plan, rows)
    :trays => tables.trays(edit app, plan, rows)
  })

  dialogs.notice_line(if app.form is none { app.notice } else { :nothing })
  if ui.is_pressed(:char('t'), help: "thick") {
    app.form = form.for_thickness(plan.sheet.sizes.piece_thickness)
  }

  if ui.is_pressed(:char('r'), help: "rates") { app.form = form.for_setup(plan.sheet) }
  if ui.is_pressed(:char('i'), help: "import") { app.form = form.for_list() }
  if ui.is_pressed(:char('l'), help: "labels") { app.ask_for_labels() }
  if not app.earlier.is_empty() and ui.is_pressed(:char('u'), help: "undo") { app.undo() }
  if ui.is_pressed(:char('q'), help: "quit") { ui.quit() }
  ui.key_help()
}

fn tab_bar(edit app: App, plan: Plan) {
  codes = "Codes ({plan.sheet.mailing.lots.size.with_commas()})"
  near_misses = "Near misses ({plan.near_misses.size.with_commas()})"
  trays = "Trays ({plan.tray_count().with_commas()})"
  var at: Size = Int(app.tab)
  ui.row(() => {
    ui.tabs("tabs", [codes, near_misses, trays], edit at, takes_focus: false)
    ui.spacer()
    ui.label("Left and Right switch", style: ui.theme().muted)
  })

  app.tab = Tab.all[at]
}
