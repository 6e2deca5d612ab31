// The top of the screen: the clerk's settings, and what the mailing comes to at each level.
import extra/term_ui as ui
import extra/tui { Style }
import ./plan { Plan, Subtotal }
import ./tariff { Level }
import ./words

const titles: List<Text> = ["Group", "Minimum", "Rate", "Pieces", "Trays", "Postage"]

pub fn show(plan: Plan) {
  var rows: List<List<Text>> = [titles]
  var pieces = 0
  for level in Level.all {
    subtotal = plan.subtotal(level)
    pieces += subtotal.pieces
    rows.push(
      [level.title, minimum(plan, level), words.dollars(plan.sheet.tariff.rate(level))]
        + figures(subtotal)
    )
  }

  total = Subtotal { pieces, trays: plan.tray_count(), postage: plan.postage }
  rows.push(["Total", "", ""] + figures(total))
  title_line(plan)
  ui.row(gap: 3, () => for column in 0..titles.size { show_column(rows, column) })
}

fn minimum(plan: Plan, level: Level) -> Text {
  match level {
    :code => plan.sheet.tariff.code_minimum.with_commas()
    :region => plan.sheet.tariff.region_minimum.with_commas()
    :mixed => "-"
  }
}

fn figures(subtotal: Subtotal) -> List<Text> {
  [subtotal.pieces.with_commas(), subtotal.trays.with_commas(), words.dollars(subtotal.postage)]
}

fn show_column(rows: [List<Text>], column: Size) {
  ui.column(
    width: :fit,
    () => for at, row in rows {
      style = Style { dim: at == 0, bold: at == rows.size - 1 }
      ui.label(row[column], style: style, align: if column == 0 { :left } else { :right })
    },
  )
}

fn title_line(plan: Plan) {
  sizes = plan.sheet.sizes
  ui.row(gap: 2, () => {
    ui.label("Tray Sheet", style: ui.theme().focus)
    ui.label(
      "Depth {words.inches(sizes.tray_depth)}, thickness {words.inches(sizes.piece_thickness)}, {sizes.capacity().with_commas()} to a tray"
    )
  })
}
