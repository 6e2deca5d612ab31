// What the screen shows, and what each key does.
import extra/term_ui as ui
import ./app { App }
import ./dialogs
import ./form
import ./plan { Plan }
import ./summary
import ./tables

// This runs again after every key, so the state changes only inside a handler.
pub fn show(edit app: App) {
  // A notice lasts until the next key.
  ui.intercept_keys(_ => {
    app.notice = :nothing
    false
  })

  shown = copy app.plan
  if shown is some(current) { sheet_screen(edit app, current) }
  if app.form?.purpose is some(purpose) { dialogs.show_form(edit app, purpose) }
}

fn sheet_screen(edit app: App, plan: Plan) {
  summary.show(plan)
  ui.separator()
  tables.codes(edit app, plan)
  dialogs.notice_line(if app.form is none { app.notice } else { :nothing })
  if ui.is_pressed(:char('t'), help: "thickness") {
    app.form = form.for_thickness(plan.sheet.sizes.piece_thickness)
  }

  if ui.is_pressed(:char('r'), help: "rates") { app.form = form.for_setup(plan.sheet) }
  if ui.is_pressed(:char('q'), help: "quit") { ui.quit() }
  ui.key_help()
}
