// The keys for each kind of edit, and the steps that keys.tests generates from them.
import ./keys_model { Key, huge_list, small_list }
import ./samples { Digit }

pub fn typing(text: Str) -> List<Key> {
  text.char_list().map(letter => match letter {
    '\r' => Key.enter
    '\t' => Key.tab
    else => Key.char(letter)
  })
}

// Its dialog stays open for another code, so this closes it.
pub fn add_code(code: Str, count: Str) -> List<Key> { typing("a{code}\r{count}\r") + [:escape] }

pub fn set_count(count: Str) -> List<Key> { typing("{count}\r") }

pub fn set_thickness(inches: Str) -> List<Key> { typing("t{inches}\r") }

// `tabs` is how many fields to move down in the rates dialog.
pub fn change_setting(tabs: Size, value: Str) -> List<Key> {
  typing("r" + "\t".repeat(tabs)) + [:clear] + typing("{value}\r")
}

// `then` is the keys for the preview.
pub fn import_list(name: Str, count_heading: Str, then: Str) -> List<Key> {
  typing("i{name}\r\r{count_heading}\r{then}")
}

pub const star_on_near_misses: List<Key> = [:right, :char('*'), :left]

// Whole edits as well as single keys, since random letters seldom get through a dialog.
pub type Step =
  | add(CodeChoice, CountChoice)
  | count(CountChoice)
  | thickness(ThicknessChoice)
  | setting(tabs: Digit, SettingChoice)
  | import_list(ListChoice, PreviewChoice)
  | top_up
  | star
  | undo
  | next_row
  | close
  | key(KeyChoice)

pub fn Step.keys(self) -> List<Key> {
  match self {
    :add(code, count) => add_code(code.text, count.text)
    :count(count) => set_count(count.text)
    :thickness(inches) => set_thickness(inches.text)
    :setting(tabs, value) => change_setting(tabs, value.text)
    :import_list(list, choice) => import_list(list.file, list.count_heading, choice.text)
    :top_up => typing("+")
    :star => star_on_near_misses
    :undo => typing("u")
    :next_row => [:down]
    :close => [:escape]
    :key(choice) => [choice.key]
  }
}

// Each edit's last choice is one that's usually refused, or left unfinished. That leaves its dialog
// or its preview open for the keys that follow.

pub table CodeChoice | text: Str {
  beside_others      | "43216"
  first              | "00501"
  last               | "99999"
  too_short          | "4321"
}

pub table CountChoice | text: Str {
  near_miss           | "149"
  zero                | "0"
  most                | "9999999"
  too_many            | "10000000"
}

pub table ThicknessChoice | text: Str {
  thinnest                | ".0001"
  whole_tray              | "21"
  half_inch               | "0.5"
  too_thick               | "21.0001"
}

pub table SettingChoice | text: Str {
  like_a_rate           | ".4"
  like_a_minimum        | "80"
  one                   | "1"
  too_many_places       | "0.37251"
}

pub table ListChoice | file: Str  | count_heading: Str {
  small_by_rows      | small_list | ""
  small_by_counts    | small_list | "n"
  huge               | huge_list  | "n"
  wrong_heading      | small_list | "7"
}

pub table PreviewChoice | text: Str {
  add                   | "a"
  replace               | "r"
  both                  | "ar"
  neither               | ""
}

// `d` and Enter are listed twice, so that they're drawn more often.
pub table KeyChoice | key: Key {
  a                 | :char('a')
  d                 | :char('d')
  d_again           | :char('d')
  i                 | :char('i')
  l                 | :char('l')
  n                 | :char('n')
  r                 | :char('r')
  t                 | :char('t')
  y                 | :char('y')
  zero              | :char('0')
  one               | :char('1')
  seven             | :char('7')
  point             | :char('.')
  star              | :char('*')
  enter             | :enter
  enter_again       | :enter
  tab               | :tab
  backspace         | :backspace
  clear             | :clear
  up                | :up
  down              | :down
  left              | :left
  right             | :right
  end               | :end
}
