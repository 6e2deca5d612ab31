// What the clerk has typed in a dialog, and what it means.
import ./mailing { Code, Count, Lot }
import ./plan { Sheet }
import ./tariff { Tariff }
import ./trays { Length, Sizes }
import ./numbers

const a_count = "a whole number from 0 to 9,999,999"
const a_minimum = "a whole number from 1 to 9,999,999"
const a_rate = "dollars under 100, to 3 places at most"
const a_length = "inches above 0 and under 1,000, to 4 places at most"

pub table Field   | title: Str        | hint: Str                                | expected: Str {
  code            | "Postal code"     | "five digits"                            | "five digits"
  count           | "Pieces"          | ""                                       | a_count
  code_rate       | "5-digit rate"    | "dollars a piece"                        | a_rate
  code_minimum    | "5-digit minimum" | "pieces to one code"                     | a_minimum
  region_rate     | "3-digit rate"    | "dollars a piece"                        | a_rate
  region_minimum  | "3-digit minimum" | "pieces to one region"                   | a_minimum
  mixed_rate      | "Mixed rate"      | "dollars a piece"                        | a_rate
  tray_depth      | "Tray depth"      | "inches"                                 | a_length
  piece_thickness | "Piece thickness" | "inches"                                 | a_length
  list_name       | "File"            | ""                                       | "the list's name"
  code_heading    | "Code heading"    | "blank for ZIP, ZIP Code or Postal Code" | "a heading"
  count_heading   | "Count heading"   | "blank for one piece a row"              | "a heading"
}

pub type Purpose = add_codes | set_count(Lot) | set_thickness(Length) | set_up | choose_list

pub data Form {
  purpose: Purpose,
  texts: Map<Field, Text>,
  // Why the list was refused. It outlasts a notice, so that a heading can be copied from it.
  refusal: Text? = none,
  // The setting that has been typed in or edited since the cursor came to it.
  being_edited: Field? = none,
}

pub data Mistake { field: Field, message: Text }

fn blank(purpose: Purpose, fields: [Field]) -> Form {
  Form { purpose, texts: Map.of(fields, field => (field, Text())) }
}

pub fn for_new_code() -> Form { blank(:add_codes, [:code, :count]) }

pub fn for_count(lot: Lot, start: Str) -> Form {
  var form = blank(:set_count(lot), [:count])
  form.texts[:count] = start
  form
}

pub fn for_thickness(current: Length) -> Form { blank(:set_thickness(current), [:piece_thickness]) }

pub fn for_list() -> Form {
  blank(:choose_list, [:list_name, :code_heading, :count_heading])
}

// Nothing is filled in, so no postage is ever worked out from rates that the clerk didn't give.
pub fn for_new_sheet() -> Form {
  blank(:set_up, [
    :code_rate,
    :code_minimum,
    :region_rate,
    :region_minimum,
    :mixed_rate,
    :tray_depth,
    :piece_thickness,
  ])
}

pub fn for_setup(sheet: Sheet) -> Form {
  var form = for_new_sheet()
  form.texts[:code_rate] = sheet.tariff.code_rate.text()
  form.texts[:code_minimum] = "{sheet.tariff.code_minimum}"
  form.texts[:region_rate] = sheet.tariff.region_rate.text()
  form.texts[:region_minimum] = "{sheet.tariff.region_minimum}"
  form.texts[:mixed_rate] = sheet.tariff.mixed_rate.text()
  form.texts[:tray_depth] = sheet.sizes.tray_depth.text().without_trailing_zeros()
  form.texts[:piece_thickness] = sheet.sizes.piece_thickness.text().without_trailing_zeros()
  form
}

// Returns the first field below this one that hasn't been filled in.
pub fn Form.next_blank(self, after: Field) -> Field? {
  @texts.keys().first_where(field => Int(field) > Int(after) and @text(field).is_blank())
}

pub fn Form.text(self, field: Field) -> Str {
  @texts.get(field) else panic("a form is only asked for the fields that it has")
}

fn Form.read<T: Owned>(self, field: Field, parse: fn(Str) -> T?) -> T {
  parse(@text(field)) else fail Mistake { field, message: "{field.title}: type {field.expected}." }
}

pub fn Form.code(self) -> Code { @read(:code, text => numbers.code(text)) }

pub fn Form.count(self) -> Count { @read(:count, text => numbers.count(text)) }

pub fn Form.list_name(self) -> Text {
  @read(:list_name, text => if text.is_blank() { none } else { Text(text.trim()) })
}

pub fn Form.tray_depth(self) -> Length { @read(:tray_depth, text => numbers.length(text)) }

pub fn Form.sizes(self, tray_depth: Length) -> Sizes {
  piece_thickness = @read(:piece_thickness, text => numbers.length(text))
  if piece_thickness > tray_depth {
    fail Mistake {
      field: :piece_thickness,
      message: "A piece can't be thicker than the tray is deep.",
    }
  }

  Sizes { tray_depth, piece_thickness }
}

pub fn Form.tariff(self) -> Tariff {
  code_rate = @read(:code_rate, text => numbers.rate(text))
  code_minimum = @read(:code_minimum, text => numbers.minimum(text))
  region_rate = @read(:region_rate, text => numbers.rate(text))
  region_minimum = @read(:region_minimum, text => numbers.minimum(text))
  mixed_rate = @read(:mixed_rate, text => numbers.rate(text))
  if code_rate > region_rate {
    fail Mistake { field: :code_rate, message: "The 5-digit rate can't be above the 3-digit rate." }
  }

  if region_rate > mixed_rate {
    fail Mistake { field: :region_rate, message: "The 3-digit rate can't be above the mixed rate." }
  }

  Tariff { code_rate, code_minimum, region_rate, region_minimum, mixed_rate }
}
