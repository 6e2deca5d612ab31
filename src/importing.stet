// Takes an import from its dialog to its preview.
import io
import extra/term_ui as ui
import ./app { App }
import ./list_file
import ./tally { Tally }

// Shows the preview of the list that the clerk has named, and returns the Stat of its file. If the
// list is refused, it goes back to the field that's at fault, and returns none.
pub fn preview_list(edit app: App) -> io.Stat? {
  typed = copy app.form else panic("the dialog is open until its list is read")
  {
    (list, stat) = list_file.read(typed.list_name())
    app.show_preview(Tally.of(list, typed.text(:code_heading), typed.text(:count_heading)))
    stat
  } catch mistake {
    app.refuse_list(mistake.message)
    ui.focus(mistake.field.name)
    none
  }
}
