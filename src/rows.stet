// Splits a customer's list into rows and fields. The csv library isn't used, since it rejects a row
// for a stray quote or CR in any column, and the columns that aren't counted may hold any bytes.

pub data Lines { first: Int, last: Int }

pub fn Lines.are_several(self) -> Bool { @first != @last }

pub fn Lines.text(self) -> Text {
  first = @first.with_commas()
  if @are_several() { "Lines {first} to {@last.with_commas()}" } else { "Line {first}" }
}

pub data Row {
  // A row takes several lines if a quoted field has a line break.
  lines: Lines,
  // These have no quotes or spaces around them.
  fields: List<Text> = [],
  // A quote was closed on a later line and in the middle of a field, so it may have been a stray
  // one that has swallowed the rows in between.
  has_stray_quote: Bool = false,
}

pub data UnclosedQuote { line: Int }

// To a Reader, such a list is all one line.
pub fn has_cr_line_ends(list: [u8]) -> Bool { list.cut('\n').0.trim_end().has('\r') }

pub type Reader { rest: [u8], separator: u8, line: Int = 1 }

pub fn Reader.new(list: [u8]) -> Reader {
  rest = list.strip_prefix("\u{feff}") else list
  Reader { rest, separator: if rest.cut('\n').0.has('\t') { '\t' } else { ',' } }
}

// Returns none at the end of the list.
pub fn Reader.next_row(edit self) -> Row? {
  if @rest.is_empty() { return none }
  var row = Row { lines: Lines { first: @line, last: @line } }
  loop {
    @read_field(edit row)
    ending = @rest.first() else return row
    @rest = @rest[1..]
    if ending == '\n' {
      @line += 1
      return row
    }
  }
}

// Stops at the separator or line break that follows the field.
fn Reader.read_field(edit self, edit row: Row) {
  start = @rest[@rest.skip(0, " ")..]
  quoted_size = if start.starts_with(`"`) {
    size_with_quotes(start) else fail UnclosedQuote { line: @line }
  } else {
    0
  }

  (quoted, after) = (start[..quoted_size], start[quoted_size..])
  plain_size = after.find_where(byte => byte == @separator or byte == '\n') else after.size
  line_breaks = quoted.count(byte => byte == '\n')
  if quoted_size > 0 and after[..plain_size].trim().is_empty() {
    row.fields.push(quoted[1..quoted_size - 1].trim().utf8_lossy().replace(`""`, `"`))
  } else {
    row.fields.push(start[..quoted_size + plain_size].trim().utf8_lossy())
    if line_breaks > 0 { row.has_stray_quote = true }
  }

  @rest = after[plain_size..]
  @line += line_breaks
  row.lines.last = @line
}

// `start` begins with an opening quote. Returns none if that's never closed.
fn size_with_quotes(start: [u8]) -> Size? {
  var size: Size = 0

  // A doubled quote closes one part and opens the next.
  while start[size..].starts_with(`"`) { size += (try start[size + 1..].find('"')) + 2 }
  size
}
