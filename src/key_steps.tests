// The keys for the edits that keys.tests makes.
import ./keys_model { Key }
import ./samples { Quarter }

pub type Loose = Int where 0 <= it <= 23

// Whole edits as well as single keys, since random letters seldom get through a dialog. Each edit's
// last choice is one that's usually refused, which leaves its dialog open for the keys that follow.
pub type Step =
  | add(Quarter, Quarter)
  | count(Quarter)
  | thickness(Quarter)
  | setting(samples.Digit, Quarter)
  | import_list(list: Quarter, choice: Quarter)
  | top_up
  | take_all
  | undo
  | next_row
  | close
  | key(Loose)

pub fn typing(text: Str) -> List<Key> {
  text.char_list().map(typed => match typed {
    '\r' => Key.enter
    '\t' => Key.tab
    else => Key.char(typed)
  })
}

pub fn Step.keys(self) -> List<Key> {
  counts = ["149", "0", "9999999", "10000000"]
  match self {
    :add(code, count) =>
      typing("a{["43216", "00501", "99999", "4321"][code]}\r{counts[count]}\r") + [:escape]
    :count(count) => typing("{counts[count]}\r")
    :thickness(choice) => typing("t{[".0001", "21", "0.5", "21.0001"][choice]}\r")
    :setting(field, choice) => typing("r" + "\t".repeat(field))
      + [:clear]
      + typing("{[".4", "80", "1", "0.37251"][choice]}\r")
    :import_list(list, choice) =>
      typing("i{["x\r\r", "x\r\rn", "z\r\rn", "x\r\r7"][list]}\r{["a", "r", "ar", ""][choice]}")
    :top_up => [:char('+')]
    :take_all => [:right, :char('*'), :left]
    :undo => [:char('u')]
    :next_row => [:down]
    :close => [:escape]
    :key(choice) => [
      (
        typing("adlrtyn170.\r\t") + [
          :backspace,
          :clear,
          :up,
          :down,
          :left,
          :right,
          :end,
          :char('d'),
          :enter,
          :char('i'),
          :char('*'),
        ]
      )[choice],
    ]
  }
}
