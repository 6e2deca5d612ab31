// The preview of an import. It takes the place of the tables, since a dialog couldn't make room for
// the warnings.
import extra/term_ui as ui
import extra/tui { Style }
import ./app { App }
import ./mailing { max_count }
import ./plan { Plan }
import ./preview { Choice, Preview }
import ./tally { Tally }
import ./words

pub fn show(edit app: App, preview: Preview) {
  tally = preview.tally
  ui.label("Import preview", style: ui.theme().focus)
  ui.label(
    "{words.counted(tally.rows_counted, "row")} counted, with {words.pieces(tally.mailing.pieces())} and {words.counted(tally.mailing.lots.size, "code")}"
  )
  ui.separator()
  figures_line("The sheet", ["Pieces", "Trays", "Postage"], Style { dim: true })
  if app.plan is some(current) { plan_line("As it is", current) }
  for choice in Choice.all { outcome_line(preview, choice) }
  ui.separator()
  lines_to_check(tally)
  if preview.added is :plan(_) and ui.is_pressed(:char('a'), help: "add to the counts") {
    app.import_list(preview, :add)
  }

  if ui.is_pressed(:char('r'), help: "replace them all") { app.import_list(preview, :replace) }
  if ui.is_pressed(:escape, help: "cancel") { app.list = :idle }
  ui.key_help()
}

const attention = Style { color: :yellow, bold: true }

// Lists the rows that were left out, and then the lines that a quote has joined.
fn lines_to_check(tally: Tally) {
  (left_out, joined) = (tally.left_out, tally.joined)
  first_joined = left_out.size + if tally.heading_lines.are_several() { 1 } else { 0 }
  listed = first_joined + joined.size
  ui.row(() => {
    style = if left_out.is_empty() { Style {} } else { attention }
    ui.label("{words.counted(left_out.size, "row")} left out", style: style)
    if not joined.is_empty() {
      verb = if joined.size == 1 { "takes" } else { "take" }
      ui.label("   {words.counted(joined.size, "row")} {verb} several lines", style: attention)
    }

    ui.spacer()
    if listed > 1 { ui.label("Up and Down scroll", style: ui.theme().muted) }
  })

  ui.scroll_list(
    "lines",
    listed,
    at => ui.label(
      if at < left_out.size {
        left_out[at].text()
      } else if at < first_joined {
        "{tally.heading_lines.text()} were read as the headings"
      } else {
        "{joined[at - first_joined].text()} were counted as one row"
      }
    ),
  )
}

table title(choice: Choice) -> Str {
  :add     => "After adding"
  :replace => "After replacing"
}

const title_width = 16

fn outcome_line(preview: Preview, choice: Choice) {
  match preview.outcome(choice) {
    :plan(after) => plan_line(title(choice), after)
    :too_many(code) => ui.label(
      "{title(choice).pad_end(title_width)}{code.zero_pad(5)} would have more than {words.pieces(max_count)}",
      style: Style { color: :red, bold: true },
    )
  }
}

fn plan_line(name: Str, plan: Plan) {
  figures_line(name, [
    plan.sheet.mailing.pieces().with_commas(),
    plan.tray_count().with_commas(),
    words.dollars(plan.postage),
  ])
}

// The widths suit the largest figures that any sheet can have.
fn figures_line(name: Str, figures: [Text; 3], style: Style = Style {}) {
  [pieces, trays, postage] = figures
  ui.label(
    name.pad_end(title_width) + pieces.pad_start(15) + trays.pad_start(17) + postage.pad_start(25),
    style: style,
  )
}
