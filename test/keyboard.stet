// What a terminal sends for the keys that the tests and the scripts press. They write Enter and Tab
// as "\r" and "\t".

pub const up = "\x1b[A"
pub const down = "\x1b[B"
pub const right = "\x1b[C"
pub const left = "\x1b[D"
pub const home = "\x1b[H"
pub const end = "\x1b[F"
pub const page_down = "\x1b[6~"
pub const escape = "\x1b"
pub const backspace = "\x7f"
pub const shift_tab = "\x1b[Z"
pub const f5 = "\x1b[15~"
pub const alt_b = "\x1bb"
pub const ctrl_a = "\x01"
pub const ctrl_c = "\x03"
pub const ctrl_e = "\x05"

// Ctrl-U, which deletes all that's before the cursor.
pub const clear_field = "\x15"

pub fn paste(text: Str) -> Text { "\x1b[200~{text}\x1b[201~" }

pub fn click(column: Int, row: Int) -> Text { "\x1b[<0;{column};{row}M\x1b[<0;{column};{row}m" }

// Fills in a new sheet's first dialog with the example's rates and minimums, and 100 pieces to a
// tray.
pub const setup_keys = ".372\r150\r.407\r150\r.433\r21\r.21\r"
