import ./samples { Digit, Quarter, counts_in }

fn counts(tally: Tally) -> List<(Int, Int)> { counts_in(tally.mailing.lots) }

fn reasons(tally: Tally) -> List<Text> { tally.left_out.map(row => row.text()) }

fn refusal_of(list: Str, count_heading: Str = "") -> Text? {
  _ = Tally.of(list, "", count_heading) catch e { return e.message }
  none
}

test "a code is five digits or a ZIP+4, and nothing is guessed" {
  expect code_in(each("02134", "02134-0001", "021340001")) == 2134
  bad = each(
    "",
    "2134",
    "21340001",
    "2134-0001",
    "021345",
    "02134-",
    "02134-001",
    "02134-00011",
    "02134 0001",
    "02134--0001",
    "02134-000x",
    "02134-+001",
    "+2134",
    "2134 0001",
    "2134.",
    "0213é",
    "0213é0001",
  )
  expect code_in(bad) is none
}

test "each row is one piece unless a count column is named" {
  list = "ZIP,Qty\n43215,\"1,000\"\n02134,0\n43215-1234, 51 \n"
  expect counts(Tally.of(list, "", "")) == [(2134, 1), (43215, 2)]
  expect counts(Tally.of(list, "", "qty")) == [(2134, 0), (43215, 1051)]
}

test "a row that's left out has its lines and its reason, and an empty one is ignored" {
  list = """
    Name,ZIP,Qty
    a,43215,7

     , ,"",,
    "b
    c",2134,1
    d,43220,
    e,43220,10000000
    f
    g,43220,1,
    "h,43220,1
    "i",43220,1
    """
  tally = Tally.of(list, "", "Qty")
  expect counts(tally) == [(43215, 7)] and tally.rows_counted == 1
  expect reasons(tally) == [
    `Lines 5 to 6: the code isn't five digits or a ZIP+4: "2134"`,
    `Line 7: the count isn't a whole number up to 9,999,999: ""`,
    `Line 8: the count isn't a whole number up to 9,999,999: "10000000"`,
    "Line 9: it has 1 field, for 3 headings",
    "Line 10: it has 4 fields, for 3 headings",
    "Lines 11 to 12: a stray quote may have run several rows together",
  ]
}

test "only the start of a long value is shown" {
  expect reasons(Tally.of("ZIP\n43215\n{"x".repeat(1000)}", "", ""))
    == [`Line 3: the code isn't five digits or a ZIP+4: "` + "x".repeat(39) + `…"`]
}

test "a list with no pieces is refused" {
  expect refusal_of("") == "The file is empty."
  expect refusal_of(each("ZIP,Qty", "ZIP,Qty\n,\n", "ZIP,Qty\n43215,0"), "Qty")
    == "The list has no pieces."
  expect refusal_of("ZIP\n1,2\nnone")
    == "The list has no pieces, with 2 rows left out.\nLine 2: it has 2 fields, for 1 heading"
}

test "a list with too many for a code, or with a quote that's never closed, is refused" {
  expect refusal_of("ZIP,Qty\n00501,9999000\n00501,999", "Qty") is none
  expect refusal_of("ZIP,Qty\n00501,9999000\n00501,1000", "Qty")
    == "The list has more than 9,999,999 pieces for 00501."
  expect refusal_of("ZIP\n43215\n\"43220\n43201") == "The quote on line 3 is never closed."
}

test "a list with a stray quote in its headings is refused, even if that hides the code's" {
  expect refusal_of("\"Name,ZIP\nAl,44101\n\"Bob\" Lee,44102\nDi,44104")
    == "A stray quote in lines 1 to 3 may have run rows into the headings."
  expect refusal_of("\"Full\" name,ZIP\nAl,44101") is none
}

test "a list whose first line has text after a CR is refused, even if the rest could be read" {
  expect refusal_of(each("ZIP,Name\r44101\n44102,Bo", "ZIP,Name\r44101,\"Al\r"))
    == "The list's lines end in CR alone.\nSave it with Windows or Unix line ends."
  expect refusal_of("ZIP,Name\r \n44101,Al") is none
}

// A list is generated from what each row means, so the right answer needs no reading.
type Entry =
  | good(code: Quarter, ending: Quarter, count: Digit, name: Digit)
  | bad_code(Quarter, name: Digit)
  | bad_count(Quarter, name: Digit)
  | short(name: Digit)
  | long(name: Digit)
  | empty(Quarter)

const codes = [0, 2134, 43215, 99_999]

const names: List<List<u8>> = [
  [],
  [0xC9, 0, 0xFF],
  copy "43215".bytes,
  copy `5" pipe`.bytes,
  copy "a\rb".bytes,
  copy `"Bud" Lee`.bytes,
  copy "\"a,\tb\"".bytes,
  copy `"""a"",43215,1"`.bytes,
  copy "\"a,43215,1\nb\"".bytes,
  copy " \"\r\n\n\" ".bytes,
]

fn Entry.written(self, separator: Str) -> List<u8> {
  (name, rest) = match self {
    :good(code, ending, count, name) => {
      pieces = if count > 4 { `"` + (count * 500).with_commas() + `"` } else { " {count * 500}" }
      (name, "|{codes[code].zero_pad(5)}{["", " ", "-0001", "4321"][ending]}|{pieces}")
    }
    :bad_code(which, name) => (name, "|{["", "2134", "43215-1", `"432"15`][which]}|1")
    :bad_count(which, name) => (name, "|43215|{["", "-1", "12.5", `"1,5"`][which]}")
    :short(name) => (name, "|43215")
    :long(name) => (name, "|43215|1|")
    :empty(which) => (0, Text(["", " ", "||", `""| |||`][which]))
  }

  concat([names[name], rest.replace("|", separator)])
}

test "every row with anything in it is counted once under its own code, or shown as left out" (
  entries: List<Entry>,
  has_tabs: Bool,
  is_from_windows: Bool,
  ends_its_last_line: Bool,
) {
  separator = if has_tabs { "\t" } else { "," }
  (start, line_end) = if is_from_windows { ("\u{feff}", "\r\n") } else { ("", "\n") }
  var list = concat([start, "Name|ZIP|Qty".replace("|", separator)])
  var totals = Map<Int, Int>(), counted = 0, lines_left_out = List<Int>()
  var joined = List<Lines>()
  for entry in entries + [:good(2, 0, 1, 0)] + entries.first_items(1) {
    list.extend(line_end)
    first = list.count(byte => byte == '\n') + 1
    match entry {
      :good(code, _, count, name) => {
        last = first + names[name].count(byte => byte == '\n')
        if last > first { joined.push(Lines { first, last }) }
        totals.get_or_insert(codes[code], 0) += count * 500
        counted += 1
      }
      :empty(_) => {}
      else => lines_left_out.push(first)
    }

    list.append(entry.written(separator))
  }

  if ends_its_last_line { list.extend(line_end) }
  tally = Tally.of(list, "", "qty")
  expect Map.of_pairs(counts(tally)) == totals and tally.rows_counted == counted
  expect tally.left_out.map(row => row.lines.first) == lines_left_out
  expect tally.joined == joined and tally.heading_lines == Lines { first: 1, last: 1 }
}

test "a good list is counted whatever its line ends, or else is refused for just those" (
  rows_of_list: List<(Quarter, Digit)>,
  ending: Quarter,
  is_code_first: Bool,
  has_tabs: Bool,
  ends_its_last_line: Bool,
) {
  line_end = ["\n", "\r\n", "\r\r\n", "\r"][ending]
  separator = if has_tabs { "\t" } else { "," }
  var list = concat([if is_code_first { "ZIP|Name" } else { "Name|ZIP" }]).replace("|", separator)
  for (code, name) in rows_of_list + [(2, 0)] {
    cells = [copy codes[code].zero_pad(5).bytes, names[name]]
    list.extend(line_end)
    list.append((if is_code_first { copy cells[..] } else { cells.reversed() }).join(separator))
  }

  if ends_its_last_line { list.extend(line_end) }
  tally = Tally.of(list, "", "") catch e {
    expect line_end == "\r" and e.message.contains("CR alone")
    return
  }

  expect tally.rows_counted == rows_of_list.size + 1 and tally.left_out.is_empty()
}
