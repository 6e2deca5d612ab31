// Finds the columns of a list that the clerk has named.
import unicode
import ./form { Field, Mistake }

// Each row should have `size` fields. With no count column, a row is one piece.
pub data Columns { size: Size, code: Size, count: Size? }

const usual_code_headings: List<Text> = ["ZIP", "ZIP Code", "Postal Code"]

pub fn find(headings: [Text], code_heading: Str, count_heading: Str) -> Columns {
  code_names: List<Text> = if code_heading.is_blank() {
    usual_code_headings
  } else {
    [code_heading]
  }

  code = only_match(headings, code_names, :code_heading)
  if count_heading.is_blank() { return Columns { size: headings.size, code, count: none } }
  count = only_match(headings, [count_heading], :count_heading)
  if count == code {
    fail Mistake { field: :count_heading, message: "Both headings name the same column." }
  }

  Columns { size: headings.size, code, count }
}

fn only_match(headings: [Text], names: [Text], field: Field) -> Size {
  wanted = names.map(name => key(name))
  matches = headings.map(heading => wanted.has(key(heading)))
  at = matches.find(true) else fail mismatch("No column", headings, names, field)
  if matches[at + 1..].has(true) {
    fail mismatch("More than one column", headings, names, field)
  }

  at
}

fn key(heading: Str) -> Text {
  var letters = ""
  for letter in unicode.name_key(heading).chars {
    if not letter.is_space() { letters.push_char(letter) }
  }

  letters
}

// A file that isn't a list may be one enormous line, which would be laid out again at every key.
const most_shown = 10_000

fn mismatch(how_many: Str, headings: [Text], names: [Text], field: Field) -> Mistake {
  shown = unicode.truncate(quoted(headings).join(", "), most_shown)
  Mistake {
    field,
    message: "{how_many} is headed {quoted(names).join(" or ")}.\nThe file's headings are {shown}.",
  }
}

fn quoted(names: [Text]) -> List<Text> { names.map(name => "\"{name.trim()}\"") }
