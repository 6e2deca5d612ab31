import csv

fn rows_in(list: [u8]) -> List<Row> {
  var reader = Reader.new(list), found = List<Row>()
  while reader.next_row() is some(row) { found.push(row) }
  found
}

// Each row's fields, with a bar between them.
fn fields_in(list: [u8]) -> List<Text> { rows_in(list).map(row => row.fields.join("|")) }

test "tabs separate the fields only if the first line has one" {
  expect fields_in("a,b\tc\n1,000\t\t2") == ["a,b|c", "1,000||2"]
  expect fields_in("a,b\n1\t2,3,\n") == ["a|b", "1\t2|3|"]
}

test "a quoted field may hold separators, line breaks and doubled quotes" {
  list = "\"a, b\",\"say \"\"hi\"\"\"\n\"two\nlines\",\"\"\n\nlast"
  expect fields_in(list) == [`a, b|say "hi"`, "two\nlines|", "", "last"]
  expect rows_in(list).map(row => (row.lines.first, row.lines.last))
    == [(1, 1), (2, 3), (4, 4), (5, 5)]
}

test "a byte order mark, Windows line ends and spaces around a value are dropped" {
  expect fields_in("\u{feff}\"a\", b \r\n \"c, d\" ,\" e \"\r\n") == ["a|b", "c, d|e"]
  expect fields_in(each("", "\u{feff}")).is_empty()
}

test "a field may hold any bytes" {
  expect fields_in(concat([[0xC9], ",5\" pipe,a\rb,\0,", [0xF0, 0x9F], "\nnext"]))
    == ["\u{fffd}|5\" pipe|a\rb|\0|\u{fffd}", "next"]
}

test "a field with text after its closing quote is taken as it's written" {
  expect rows_in(`"Bud, Jr." Lee,"432"15`)
    == [Row { lines: Lines { first: 1, last: 1 }, fields: [`"Bud, Jr." Lee`, `"432"15`] }]
}

test "rows that a stray quote may have run together are marked" {
  [joined, next] = rows_in("\"Elm,44101\nMain,44102\n\"Oak\",44103\nHigh,44104") else panic("two")
  expect joined.has_stray_quote and (joined.lines.first, joined.lines.last) == (1, 3)
  expect not next.has_stray_quote and next.lines.first == 4
}

test "a quote that's never closed is reported with its own line" {
  expect rows_in("a\n\"b\nc\",\"d\ne\"\"\n") fails UnclosedQuote { line: 3 }
  expect rows_in(each(`"`, `"""`, `a, "b`)) fails UnclosedQuote { line: 1 }
}

table Symbol | text: Str {
  letter     | "a"
  accent     | "é"
  space      | " "
  comma      | ","
  tab        | "\t"
  quote      | "\""
  line_feed  | "\n"
  cr         | "\r"
}

fn spelled(symbols: [Symbol]) -> Text { symbols.map(symbol => Text(symbol.text)).join("") }

test "what the csv library writes is read back" (
  cells: List<(List<Symbol>, List<Symbol>)>,
  has_tabs: Bool,
  ending: csv.LineEnding,
) {
  var writer = csv.Writer.for_programs(if has_tabs { '\t' } else { ',' }, ending)
  written = [("a", "b")].map(((left, right)) => (Text(left), Text(right)))
    + cells.map(((left, right)) => (spelled(left), spelled(right)))
  for (left, right) in written { writer.write_row([left, right]) }
  found = rows_in(writer.take_text())
  expect found.size == written.size
  for at, (left, right) in written {
    expect found[at].fields == [left.trim(), right.trim()] and not found[at].has_stray_quote
    expect found[at].lines.last - found[at].lines.first == (left + right).count("\n")
  }
}

test "whatever a list holds, each of its lines is in just one row" (symbols: List<Symbol>) {
  list = spelled(symbols)
  found = rows_in(list) catch unclosed {
    expect list.lines()[unclosed.line - 1].has('"')
    return
  }

  var line = 0
  for row in found {
    expect row.lines.first == line + 1 and row.lines.last >= row.lines.first
    line = row.lines.last
  }

  expect line == list.lines().size
}
