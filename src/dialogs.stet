// The dialogs, and the line that reports what a key did.
import extra/term_ui as ui
import extra/tui { Event, Style }
import ./app { App, Notice }
import ./form { Field, Form, Purpose }
import ./words

pub fn notice_line(notice: Notice) {
  match notice {
    :nothing => ui.label("")
    :done(text) => ui.text(text, style: Style { color: :green })
    :problem(text) => ui.text(text, style: Style { color: :red, bold: true })
  }
}

pub fn show_form(edit app: App, purpose: Purpose) {
  title = match purpose {
    :add_codes => "Add postal codes"
    :set_count(lot) => "Pieces for {lot.code.zero_pad(5)} (now {lot.count.with_commas()})"
    :set_thickness(current) => "Piece thickness (now {words.inches(current)})"
    :set_up => "Rates, minimums and sizes"
    :choose_list => "Import a list"
  }

  ui.dialog(title, title, width: :fixed(if purpose is :choose_list { 76 } else { 60 }), () => {
    entered = form_fields(edit app)
    if app.form?.refusal is some(why) { refusal(why) } else { notice_line(app.notice) }

    escape_action = if app.plan is none { "quits" } else { "closes" }
    ui.label("Enter accepts, Tab moves, Esc {escape_action}", style: ui.theme().muted)
    if entered is some(field) and app.enter(field) is some(next) { ui.focus(next.name) }
    if ui.is_pressed(:escape) {
      if app.plan is none { ui.quit() } else { app.form = none }
    }
  })
}

// With any more, the warnings would cover the end of the dialog in a window of 18 rows.
const rows_for_refusal = 6

// Each message has its own scroll position, so a new one is shown from its start.
fn refusal(why: Str) {
  ui.scroll(
    why,
    takes_focus: false,
    height: :at_most(rows_for_refusal),
    () => notice_line(:problem(why)),
  )
}

// Returns the field in which Enter was pressed.
fn form_fields(edit app: App) -> Field? {
  edit typed = app.form else return none
  if typed.purpose is :set_up { replace_on_arrival(edit typed) }
  var entered: Field? = none
  for field in typed.texts.keys() {
    ui.row(gap: 1, () => {
      style = if ui.has_focus(field.name) { ui.theme().focus } else { Style {} }
      ui.label(field.title, style: style, width: :fixed(17))
      if ui.text_input(field.name, edit typed.texts[field], placeholder: field.hint) {
        entered = field
      }
    })
  }

  entered
}

// The first thing that's typed in a field replaces its value, unless an editing key comes before.
fn replace_on_arrival(edit typed: Form) {
  field = typed.texts.keys().first_where(each => ui.has_focus(each.name)) else return
  if typed.being_edited != field { typed.being_edited = none }
  ui.intercept_keys(event => {
    if is_typing(event) and typed.being_edited is none { typed.texts[field] = "" }
    if is_typing(event) or is_editing(event) { typed.being_edited = field }
    false
  })
}

fn is_typing(event: Event) -> Bool {
  event is :key(:char(_), :plain) or (event is :paste(text) and not text.is_blank())
}

// These are the other keys that a `text_input` takes, apart from Enter.
fn is_editing(event: Event) -> Bool {
  match event {
    :key(:left | :right | :home | :end | :backspace | :delete, _) => true
    :key(:char('a' | 'e'), :ctrl) => true         // to the start, to the end
    :key(:char('b' | 'f'), :ctrl | :alt) => true  // back, forward: a character, or with Alt a word
    :key(:char('h' | 'w'), :ctrl) => true         // delete the character before, the word before
    :key(:char('d'), :alt) => true                // delete the word after
    :key(:char('u' | 'k'), :ctrl) => true         // delete to the start, to the end
    :key(:char('y' | '_'), :ctrl) => true         // put back what was deleted, undo
    else => false
  }
}

pub fn confirm_labels(edit app: App, count: Int, file_name: Str) {
  ui.dialog("labels", "Tray labels", width: :fixed(60), gap: 1, () => {
    ui.text(
      "Write {words.counted(count, "label")} to {file_name}? That replaces whatever is in it."
    )
    if ui.is_pressed(:char('y'), help: "write them") { app.labels = :confirmed }
    if ui.is_pressed(:escape, help: "cancel") or ui.is_pressed(:char('n')) { app.labels = :idle }
    ui.key_help()
  })
}
