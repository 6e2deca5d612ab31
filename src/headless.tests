// Runs the view alone, with no terminal and no files.
import extra/term_ui as ui
import ./app { App }
import ./screen_text { lines_of }
import ./view

pub type Screen { session: ui.Session }

pub fn Screen.new(columns: Int = 80, rows: Int = 24) -> Screen {
  Screen { session: ui.Session.new((columns, rows)) }
}

// Types the keys, and returns the text that's then on the screen.
pub fn Screen.press(edit self, edit app: App, keys: Str) -> Text {
  @session.send_keys(keys)
  frame = @session.render((edit provider) => with ui.View = edit provider {
    view.show(edit app, "labels.txt")
  })

  frame.text()
}

// Returns the lines that are on the screen before any key is pressed.
pub fn lines_drawn(take app: App, columns: Int, rows: Int) -> List<Text> {
  var screen = Screen.new(columns, rows)
  lines_of(screen.press(edit app, ""))
}
