// The warnings about files, which stay at the bottom of the screen for as long as they apply.
import unicode
import extra/term_ui as ui
import extra/tui { Style }
import ./labeling { Labeler }
import ./autosave { Fallback, Status }

// One line. The path is kept apart, so that it can be shortened to fit.
pub type Warning { before: Text, path: Text = "", after: Text = "" }

pub fn Warning.text(self) -> Text { "{@before}{@path}{@after}" }

// The most urgent comes first.
pub fn current(status: Status, labeler: Labeler) -> List<Warning> {
  var warnings = List<Warning>()
  if status is :unsaved(problem, fallback) {
    warnings.push(Warning { before: "NOT SAVED: {problem}" })
    if about_spare(fallback) is some(warning) { warnings.push(warning) }
  }

  if about_labels(labeler) is some(warning) { warnings.push(warning) }
  warnings
}

pub fn about_spare(fallback: Fallback) -> Warning? {
  match fallback {
    :no_edits => none
    :kept(name) => Warning { before: "Your work is kept in ", path: name }
    :failed(reason) => Warning { before: "A spare can't be written either: {reason}" }
  }
}

pub fn about_labels(labeler: Labeler) -> Warning? {
  if not labeler.has_old_labels() { return none }
  Warning { before: "OLD LABELS: ", path: labeler.file_name(), after: " doesn't match this sheet" }
}

// In a narrower window, a warning just ends in an ellipsis.
const columns_needed = 80

// A path that's too long loses its start, since it's the end that tells files apart.
fn Warning.fitted(self, columns: Size) -> Text {
  room = max(columns, columns_needed) - unicode.display_width(@before + @after)
  "{@before}{unicode.truncate_start(@path, max(room, 0))}{@after}"
}

// They float, so that a short window can't cut them off and a dialog can't cover them. If there
// isn't room for them all, the first are shown.
pub fn show(warnings: [Warning]) {
  if warnings.is_empty() { return }
  for _ in warnings { ui.label("") }  // This keeps a row free for each, where there's room.
  style = Style { color: :red, bold: true, reverse: true }
  ui.overlay(:bottom_left, width: :fill, () => ui.with_size(height: :fit, (columns, _) => {
    for warning in warnings { ui.label(warning.fitted(columns), style: style) }
  }))
}
