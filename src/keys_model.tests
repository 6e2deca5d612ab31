// A model of what each key does to the sheet, written from README.md and NOTES.md. It calls none of
// the code that reads or applies what's typed.
import /test/keyboard

pub type Key =
  | char(Char)
  | paste(Text)
  | enter
  | tab
  | escape
  | backspace
  | clear
  | up
  | down
  | left
  | right
  | end
  | f5

pub fn Key.sequence(self) -> Text {
  match self {
    :char(typed) => "{typed}"
    :paste(text) => keyboard.paste(text)
    :enter => "\r"
    :tab => "\t"
    :escape => keyboard.escape
    :backspace => keyboard.backspace
    :clear => keyboard.clear_field
    :up => keyboard.up
    :down => keyboard.down
    :right => keyboard.right
    :left => keyboard.left
    :end => keyboard.end
    :f5 => keyboard.f5
  }
}

// What a dialog can ask for. Each number is kept in units of its last decimal place, and
// `list_text` is a list's name or a heading.
pub table Question | places: Int | least: Int | most: Int {
  code             | 0           | 0          | 99_999
  count            | 0           | 0          | 9_999_999
  code_rate        | 3           | 0          | 99_999
  code_minimum     | 0           | 1          | 9_999_999
  region_rate      | 3           | 0          | 99_999
  region_minimum   | 0           | 1          | 9_999_999
  mixed_rate       | 3           | 0          | 99_999
  tray_depth       | 4           | 1          | 9_999_999
  piece_thickness  | 4           | 1          | 9_999_999
  list_text        | 0           | 0          | 0
}

fn Question.read(self, text: Str) -> Int? {
  // A rate or a length may have a plus sign.
  (whole, after_point) = (if @places > 0 { text.trim_prefix("+") } else { text }).cut('.')
  digits = "{whole}{after_point else ""}"
  if digits == "" or not digits.bytes.all(digit => digit.is_digit()) { return none }
  if (@places == 0 and after_point is not none) or (self is :code and text.size != 5) {
    return none
  }

  fraction = (after_point else "").pad_end(@places, '0')
  if fraction[@places..].bytes.any(digit => digit != '0') { return none }
  value = try "{whole}{fraction[..@places]}".to_int()
  if @least <= value <= @most { value } else { none }
}

pub fn Question.written(self, value: Int) -> Text {
  match @places {
    3 => "{value / 1000}.{(value % 1000).zero_pad(3)}"
    4 => "{F64(value) / 10_000.0}"
    else => "{value}"
  }
}

pub data Paper { settings: Map<Question, Int>, counts: Map<Int, Int> }

// The lists' file names are short because each key of one is checked.
pub const small_list = "x"
pub const huge_list = "z"

// The code and count in each good row of the lists on the disk, whose headings are ZIP and N.
pub const lists: Map<Text, List<(Int, Int)>> = Map.of_pairs([
  (small_list, [(43215, 1), (501, 0), (43215, 1), (44102, 149)]),
  (huge_list, [(43215, 9_999_851)]),
])

data Input { question: Question, text: Text = "", cursor: Int = 0 }

// `code` is set if the dialog is for that code's count.
data Dialog {
  inputs: List<Input>,
  focus: Int = 0,
  code: Int? = none,
  // Nothing has been typed or edited since the focus came to this input.
  has_just_arrived: Bool = true,
}

pub type Desk {
  pub readonly paper: Paper,
  // 0 is the codes, 1 the near misses and 2 the trays.
  pub readonly tab: Int = 0,
  pub readonly has_edited: Bool = false,
  pub readonly has_just_confirmed_labels: Bool = false,
  // The counts in the list that's being previewed.
  pub readonly preview: Map<Int, Int>? = none,
  earlier: List<Paper> = [],
  row: Int = 0,
  dialog: Dialog? = none,
  is_asked_about_labels: Bool = false,
}

pub fn Desk.new(take paper: Paper) -> Desk { Desk { paper } }

pub fn Desk.has_dialog(self) -> Bool { @dialog is not none or @is_asked_about_labels }

// What's in each of the open dialog's inputs.
pub fn Desk.input_texts(self) -> List<Text> {
  dialog = @dialog else return []
  dialog.inputs.map(input => input.text)
}

// `offered` is the pieces that the screen says this key would add, if it's + or *.
pub fn Desk.press(edit self, key: Key, offered: Map<Int, Int>) {
  @has_just_confirmed_labels = @is_asked_about_labels and key is :char('y')
  if @is_asked_about_labels {
    @is_asked_about_labels = key is not :escape | :char('y' | 'n')
  } else if @preview.take() is some(list) {
    @preview = @press_in_preview(key, list)
  } else if @dialog.take() is some(open) {
    focus = open.focus
    @dialog = @press_in_dialog(key, open)
    if edit @dialog is some(next) and next.focus != focus { next.has_just_arrived = true }
  } else {
    @press_on_table(key, offered)
  }

  if @tab == 0 { @row = @row.clamp(0, max(@paper.counts.size - 1, 0)) }
}

fn asking(questions: [Question]) -> Dialog {
  Dialog { inputs: questions.map(question => Input { question }) }
}

fn Desk.press_on_table(edit self, key: Key, offered: Map<Int, Int>) {
  selected = if @tab == 0 { @paper.counts.keys().sorted().get(@row) } else { none }
  var next = copy @paper
  match key {
    :left => @tab = max(@tab - 1, 0)
    :right => @tab = min(@tab + 1, 2)
    :up if @tab == 0 => @row -= 1
    :down if @tab == 0 => @row += 1
    :end if @tab == 0 => @row = next.counts.size - 1
    :char('a') if @tab == 0 => @dialog = asking([:code, :count])
    :char('t') => @dialog = asking([:piece_thickness])
    :char('r') => @dialog = Dialog {
      inputs: next.settings.map((question, value) => filled(question, question.written(value))),
    }
    :char('i') => @dialog = asking([:list_text, :list_text, :list_text])
    :char('l') => @is_asked_about_labels = next.counts.any((_, count) => count > 0)
    :char('u') => {
      if @earlier.pop() is some(previous) { @paper = previous }
      return
    }
    :char('+' | '*') => for code, count in offered { next.counts[code] += count }
    :char('d') => if selected is some(code) { _ = next.counts.swap_remove(code) }
    :enter if selected is not none => @dialog = Dialog {
      inputs: [filled(:count, "")],
      code: selected,
    }
    :char(digit) if digit.is_digit() and selected is not none => @dialog = Dialog {
      inputs: [filled(:count, "{digit}")],
      code: selected,
    }
    else => {}
  }

  @change_to(next)
}

fn filled(question: Question, text: Str) -> Input { Input { question, text, cursor: text.size } }

fn Desk.change_to(edit self, take next: Paper) {
  if next != @paper { @step_to(next) }
}

fn Desk.step_to(edit self, take next: Paper) {
  @earlier.push(replace(edit @paper, next))
  @has_edited = true
}

// Returns the dialog that's open afterward.
fn Desk.press_in_dialog(edit self, key: Key, take dialog: Dialog) -> Dialog? {
  size = dialog.inputs.size
  match key {
    :escape => return none
    :enter => return @enter(dialog)
    :tab | :down => dialog.focus = (dialog.focus + 1) % size
    :up => dialog.focus = (dialog.focus + size - 1) % size
    :f5 => {}
    else => {
      is_for_rates = dialog.inputs[0].question is :code_rate
      edit input = dialog.inputs[dialog.focus]
      if is_for_rates and dialog.has_just_arrived and key is :char(_) | :paste(_) {
        input = filled(input.question, "")
      }

      input.press(key)
      dialog.has_just_arrived = false
    }
  }

  dialog
}

fn Input.press(edit self, key: Key) {
  (before, after) = ("{@text[..@cursor]}", "{@text[@cursor..]}")
  back = max(@cursor - 1, 0)
  match key {
    :char(typed) => (@text, @cursor) = ("{before}{typed}{after}", @cursor + 1)
    :paste(text) => (@text, @cursor) = ("{before}{text}{after}", @cursor + text.size)
    :backspace => (@text, @cursor) = ("{before[..back]}{after}", back)
    :clear => (@text, @cursor) = (after, 0)
    :left => @cursor = back
    :right => @cursor = min(@cursor + 1, @text.size)
    :end => @cursor = @text.size
    else => {}
  }
}

// Enter moves on to a blank input or back to a mistake, and otherwise accepts the dialog.
fn Desk.enter(edit self, take dialog: Dialog) -> Dialog? {
  for at, input in dialog.inputs {
    if at > dialog.focus and input.text == "" { return Dialog { ..dialog, focus: at } }
  }

  if dialog.inputs[0].question is :list_text { return @choose_list(dialog) }
  var next = copy @paper, code = dialog.code else 0
  for at, input in dialog.inputs {
    value = input.question.read(input.text) else return Dialog { ..dialog, focus: at }
    match input.question {
      :code => code = value
      :count => next.counts[code] = value
      else => next.settings[input.question] = value
    }

    if input.question is :mixed_rate {
      if next.settings[:code_rate] > next.settings[:region_rate] {
        return Dialog { ..dialog, focus: 0 }
      }

      if next.settings[:region_rate] > value { return Dialog { ..dialog, focus: 2 } }
    }

    if input.question is :piece_thickness and value > next.settings[:tray_depth] {
      return Dialog { ..dialog, focus: at }
    }
  }

  is_adding = dialog.inputs[0].question is :code
  if is_adding and @paper.counts.has(code) { return Dialog { ..dialog, focus: 0 } }
  @change_to(next)
  if not is_adding { return none }
  @row = @paper.counts.count((other, _) => other < code)
  asking([:code, :count])
}

fn Desk.choose_list(edit self, take dialog: Dialog) -> Dialog? {
  [name, code_heading, count_heading] =
    dialog.inputs.map(input => input.text) else panic("it has three inputs")
  rows = lists.get(name) else return Dialog { ..dialog, focus: 0 }
  if code_heading is not "" | "n" { return Dialog { ..dialog, focus: 1 } }
  if count_heading is not "" | "n" or code_heading + count_heading == "nn" {
    return Dialog { ..dialog, focus: 2 }
  }

  if code_heading == "n" { return Dialog { ..dialog, focus: 0 } }  // No count looks like a code.
  var counts = Map<Int, Int>()
  for (code, count) in rows {
    counts.get_or_insert(code, 0) += if count_heading == "n" { count } else { 1 }
  }

  @preview = counts
  none
}

// Returns the list that's previewed afterward.
fn Desk.press_in_preview(edit self, key: Key, take list: Map<Int, Int>) -> Map<Int, Int>? {
  if key is :escape { return none }
  if key is not :char('a' | 'r') { return list }
  var next = copy @paper
  if key is :char('r') { next.counts = Map() }
  for code, count in list { next.counts.get_or_insert(code, 0) += count }
  if next.counts.any((_, count) => count > 9_999_999) { return list }
  @step_to(next)
  none
}
