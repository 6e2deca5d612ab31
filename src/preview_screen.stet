// The preview of an import. It takes the place of the tables, since a dialog couldn't make room for
// the warnings.
import extra/term_ui as ui
import extra/tui { Style }
import ./app { App }
import ./mailing { max_count }
import ./plan { Plan }
import ./preview { Choice, Preview }
import ./words

pub fn show(edit app: App, preview: Preview) {
  tally = preview.tally
  ui.label("Import preview", style: ui.theme().focus)
  ui.label(
    "{words.counted(tally.rows_counted, "row")} counted, with {words.pieces(tally.mailing.pieces())} and {words.counted(tally.mailing.lots.size, "code")}"
  )
  ui.separator()
  figures_line("The sheet", ["Pieces", "Trays", "Postage"], Style { dim: true })
  if app.plan is some(current) { plan_line("As it is", current) }
  for choice in Choice.all { outcome_line(preview, choice) }
  ui.separator()
  left_out = tally.left_out
  ui.row(() => {
    style = if left_out.is_empty() { Style {} } else { Style { color: :yellow, bold: true } }
    ui.label("{words.counted(left_out.size, "row")} left out", style: style)
    ui.spacer()
    if left_out.size > 1 { ui.label("Up and Down scroll", style: ui.theme().muted) }
  })

  ui.scroll_list("left out", left_out.size, at => ui.label(left_out[at].text()))
  if preview.added is :plan(_) and ui.is_pressed(:char('a'), help: "add to the counts") {
    app.import_list(preview, :add)
  }

  if ui.is_pressed(:char('r'), help: "replace them all") { app.import_list(preview, :replace) }
  if ui.is_pressed(:escape, help: "cancel") { app.list = :idle }
  ui.key_help()
}

table title(choice: Choice) -> Str {
  :add     => "After adding"
  :replace => "After replacing"
}

const title_width = 16

fn outcome_line(preview: Preview, choice: Choice) {
  match preview.outcome(choice) {
    :plan(after) => plan_line(title(choice), after)
    :too_many(code) => ui.label(
      "{title(choice).pad_end(title_width)}{code.zero_pad(5)} would have more than {words.pieces(max_count)}",
      style: Style { color: :red, bold: true },
    )
  }
}

fn plan_line(name: Str, plan: Plan) {
  figures_line(name, [
    plan.sheet.mailing.pieces().with_commas(),
    plan.tray_count().with_commas(),
    words.dollars(plan.postage),
  ])
}

// The widths suit the largest figures that any sheet can have.
fn figures_line(name: Str, figures: [Text; 3], style: Style = Style {}) {
  [pieces, trays, postage] = figures
  ui.label(
    name.pad_end(title_width) + pieces.pad_start(15) + trays.pad_start(17) + postage.pad_start(25),
    style: style,
  )
}
