// Counts the pieces in a customer's list, and keeps track of each line that isn't counted alone.
import unicode
import ./columns { Columns }
import ./form { Mistake }
import ./mailing { Code, Count, Lot, Mailing, is_total_of, max_count }
import ./rows { Lines, Row }
import ./numbers
import ./words

pub data Tally {
  mailing: Mailing,
  rows_counted: Size,
  left_out: List<LeftOut>,
  // A ditto mark can look like real quoting, so the clerk is shown where a quote has joined lines:
  // in the headings, and in the rows that were counted.
  heading_lines: Lines,
  joined: List<Lines>,
}

pub data LeftOut { lines: Lines, reason: Reason }

pub type Reason =
  | stray_quote
  | field_count(found: Size, expected: Size)
  | bad_code(Text)
  | bad_count(Text)

pub fn LeftOut.text(self) -> Text { "{@lines.text()}: {@reason.text()}" }

fn Reason.text(self) -> Text {
  match self {
    :stray_quote => "a stray quote may have run several rows together"
    :field_count(found, expected) =>
      "it has {words.counted(found, "field")}, for {words.counted(expected, "heading")}"
    :bad_code(value) => "the code isn't five digits or a ZIP+4: {quoted(value)}"
    :bad_count(value) => "the count isn't a whole number up to 9,999,999: {quoted(value)}"
  }
}

// A value may be most of the file, and would be laid out again at every key.
fn quoted(value: Str) -> Text { "\"{unicode.truncate(value, 40)}\"" }

// A ZIP+4 counts for its first five digits.
fn code_in(text: Str) -> Code? {
  code = text.first_bytes(5)
  rest = text[code.size..]
  plus_four = rest.trim_prefix("-")
  is_plus_four = plus_four.size == 4 and plus_four.bytes.all(digit => digit.is_digit())
  if rest.is_empty() or is_plus_four { numbers.code(code) } else { none }
}

fn lot_in(row: Row, layout: Columns) -> Lot {
  // A row is counted only if its fields line up with the headings, and then as they say.
  claim if succeeds {
    row.fields.size == layout.size
      and code_in(row.fields[layout.code]) == result.code
      and if layout.count is some(at) {
        numbers.count(row.fields[at]) == result.count
      } else {
        result.count == 1
      }
  }

  if row.has_stray_quote { fail Reason.stray_quote }
  if row.fields.size != layout.size { fail Reason.field_count(row.fields.size, layout.size) }
  code = code_in(row.fields[layout.code]) else fail Reason.bad_code(row.fields[layout.code])
  at = layout.count else return Lot { code, count: 1 }
  Lot { code, count: numbers.count(row.fields[at]) else fail Reason.bad_count(row.fields[at]) }
}

// The rows that have been read so far.
type Piles {
  heading_lines: Lines,
  counted: List<Lot> = [],
  left_out: List<LeftOut> = [],
  joined: List<Lines> = [],
}

fn Piles.add(edit self, row: Row, layout: Columns) {
  // A row that has anything in it is counted or left out, and the earlier ones stay where they are.
  // If it takes several lines, then either way they're named.
  spec is_one_line = row.lines.first == row.lines.last
  claim @heading_lines == old @heading_lines
  claim if is_one_line and every field in row.fields { field.is_empty() } {
    self == old self
  } else if lot_in(row, layout) succeeds {
    @counted == old @counted + [lot_in(row, layout)]
      and @left_out == old @left_out
      and @joined == if is_one_line { old @joined } else { old @joined + [row.lines] }
  } else {
    @counted == old @counted
      and @joined == old @joined
      and @left_out.last() is some(added)
      and @left_out == old @left_out + [added]
      and added.lines == row.lines
  }

  // Two ditto marks with nothing beside them read as one empty field.
  if not row.lines.are_several() and row.fields.all(field => field.is_empty()) { return }
  lot = lot_in(row, layout) catch reason {
    return @left_out.push(LeftOut { lines: row.lines, reason })
  }

  @counted.push(lot)
  if row.lines.are_several() { @joined.push(row.lines) }
}

fn read_into_piles(list: [u8], code_heading: Str, count_heading: Str) -> Piles {
  if rows.has_cr_line_ends(list) {
    fail refusal("The list's lines end in CR alone.\nSave it with Windows or Unix line ends.")
  }

  var reader = rows.Reader.new(list)
  headings = reader.next_row() else fail refusal("The file is empty.")
  if headings.has_stray_quote {
    fail refusal(
      "A stray quote in {headings.lines.text().lower_ascii()} may have run rows into the headings."
    )
  }

  layout = columns.find(headings.fields, code_heading, count_heading)
  var piles = Piles { heading_lines: headings.lines }
  while reader.next_row() is some(row) { piles.add(row, layout) }
  piles
}

pub fn Tally.of(list: [u8], code_heading: Str, count_heading: Str) -> Tally {
  // Nothing is lost from any pile.
  claim if succeeds {
    read_into_piles(list, code_heading, count_heading) returns piles
      and is_total_of(result.mailing.lots, piles.counted)
      and result.rows_counted == piles.counted.size
      and result.left_out == piles.left_out
      and result.heading_lines == piles.heading_lines
      and result.joined == piles.joined
  }

  piles = read_into_piles(list, code_heading, count_heading) catch rows.UnclosedQuote(quote) {
    fail refusal("The quote on line {quote.line.with_commas()} is never closed.")
  }

  total = Mailing.of(piles.counted) catch too_many {
    fail refusal(
      "The list has more than {words.pieces(max_count)} for {too_many.code.zero_pad(5)}."
    )
  }

  if total.pieces() == 0 { fail no_pieces(piles.left_out) }
  Tally {
    mailing: total,
    rows_counted: piles.counted.size,
    left_out: piles.left_out,
    heading_lines: piles.heading_lines,
    joined: piles.joined,
  }
}

fn refusal(message: Str) -> Mistake { Mistake { field: :list_name, message } }

// There will be no preview, so this gives a clue to a wrong heading.
fn no_pieces(left_out: [LeftOut]) -> Mistake {
  first = left_out.first() else return refusal("The list has no pieces.")
  how_many = words.counted(left_out.size, "row")
  refusal("The list has no pieces, with {how_many} left out.\n{first.text()}")
}
