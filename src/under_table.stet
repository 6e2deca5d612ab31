// Lays out the text under a table, which shares the table's lines. As they get fewer, this is what
// gives way, in order:
// 1. The table's rows, down to three.
// 2. The end of a long list of codes, until the text is down to its usual three lines.
// 3. The table's other rows, down to the selected one, and the separating line.
// 4. Under the near misses, all that's left of a long list, since the selected row has it too.
//
// In 18 rows with three warnings, the table and the text share six lines. Those go to the titles,
// the selected row, three lines of text, and one more row or the line for *. With fewer still, the
// near misses keep their row and lose the end of the text, and the other tables lose their row.
import extra/term_ui as ui
import extra/tui { Style }
import ./advice { Explanation }

// A table's titles with one row, and with three.
const smallest_table = 2
const usual_table = 4

// A text of up to this many bytes always gets the usual lines, so that the table doesn't jump.
const short_text = 200
const usual_lines = 3

// A longer one gets up to this many, of which two are set aside for its result.
const most_lines = 8
const lines_for_result = 2

// The separating line is drawn only if the text has a line to spare, since a result can run over.
const lines_for_separator = 1
const room_for_separator = lines_for_separator + usual_lines + 1

type Shape = paragraph | result_alone | list_then_result(list_lines: Size)

// `room` is the lines that the smallest table leaves.
data Layout { room: Size, has_separator: Bool, shape: Shape }

fn layout_for(explanation: Explanation, height: Size, has_star_line: Bool) -> Layout {
  lines = if has_star_line { height - 1 } else { height }
  room = max(lines - smallest_table, 0)
  shape: Shape = if explanation.text().size <= short_text {
    :paragraph
  } else if has_star_line and room <= usual_lines {
    :result_alone
  } else {
    for_text = (lines - usual_table - lines_for_separator).clamp(usual_lines, most_lines)
    :list_then_result(
      if explanation.result.is_empty() { for_text } else { for_text - lines_for_result }
    )
  }

  Layout { room, has_separator: room >= room_for_separator, shape }
}

// `height` is the lines for this and its table together. Only the near misses have a `star_line`.
pub fn show(explanation: Explanation, height: Size, star_line: Text? = none) {
  layout = layout_for(explanation, height, star_line is not none)
  line = star_line else return draw(explanation, layout)
  ui.label(line, style: Style { color: :green })
  ui.column(height: :at_most(layout.room), () => draw(explanation, layout))
}

fn draw(explanation: Explanation, layout: Layout) {
  if layout.has_separator { ui.separator() }
  match layout.shape {
    :paragraph => text_in(:fixed(usual_lines), explanation.text())
    :result_alone => text_in(:fixed(usual_lines), explanation.result)
    :list_then_result(list_lines) => {
      text_in(:at_most(list_lines), explanation.list)
      if not explanation.result.is_empty() { ui.text(explanation.result) }
    }
  }
}

fn text_in(height: ui.Length, text: Str) { ui.column(height: height, () => ui.text(text)) }
