// Importing a customer's list into the example, through the real main.
import server/scenarios { read_file, read_file_bytes, write_file }
import /test/examples { example }
import /test/keyboard { down, escape, home, page_down, right }
import ./machine { Window }
import ./ohio {
  has_three_warnings, is_unchanged, open, open_with_three_warnings, saved_counts, with_example,
}

const addresses = """
  Address,City,ZIP
  "12 Elm St, Rear",Cleveland,44101
  "40 Oak Ave
  Apt 2",Cleveland,44101-2210
  7 Main St,Cleveland,441021234

  9 High St,Boston,2134
  Route 4,Box,10250,Dayton,45402
  3 Mill Rd,Marietta,45750

  """

fn choose(window: Window, name: Str, code_heading: Str = "", count_heading: Str = "") {
  window.press("i{name}\r{code_heading}\r{count_heading}\r")
}

test "the preview has the list's figures and each row that's left out, and Esc cancels"
    with scenarios {
  from_windows = concat(["\u{feff}", addresses.replace("\n", "\r\n").bytes.replace("Elm", [0xC9])])
  list = each(copy addresses.bytes, from_windows)
  with_example(() => {
    write_file("list.csv", list)
    window = open()
    choose(window, "list.csv")
    expect window.shows("4 rows counted, with 4 pieces and 3 codes")
      and window.shows("2 rows left out")
    expect window.shows(`Line 7: the code isn't five digits or a ZIP+4: "2134"`)
    expect window.shows(
      "Line 8: it has 5 fields, for 3 headings Lines 3 to 4 were counted as one row"
    )
    expect window.shows("After adding 3,790 14 $1,457.206")
    expect window.shows("After replacing 4 1 $1.732")
    window.press(escape)
    expect is_unchanged(window) and window.quit() == 0
  })
}

test "i works from any table, and for a list in any folder" with scenarios {
  (tab, name) = (each(0..3), each("jobs/may list.csv", "/tmp/list.csv"))
  with_example(() => {
    write_file(name, addresses)
    window = open()
    window.press(right.repeat(tab))
    choose(window, " {name} ")
    expect window.shows("4 rows counted,")
  })
}

test "a refusal shows the headings, and keeps what was typed" with scenarios {
  with_example(() => {
    write_file("list.csv", "Site Zip,Mail Zip\n43004,45701\n43016,45701\n")
    window = open()
    choose(window, "list.csv")
    expect window.shows(`headings are "Site Zip", "Mail Zip".`) and window.shows("File list.csv")
    window.press("mail zip")
    expect window.shows(`"Mail Zip".`) and window.shows("Code heading mail zip")
    window.press("\r\r")
    expect window.shows("After adding 3,788 13 $1,461.668")
  })
}

test "a list that's refused changes nothing" with scenarios {
  (name, list, why) = each(
    ("", "", "File: type the list's name."),
    ("missing.csv", "", "Can't read the list: no such file or folder."),
    ("jobs", "", "Can't read the list: it's a folder."),
    ("jobs/private.csv", "", "Can't read the list: access is denied."),
    ("list.csv", "", "The file is empty."),
    ("list.csv", "ZIP\n", "The list has no pieces."),
    ("list.csv", "ZIP,Postal Code\n43215,43215\n", `headings are "ZIP", "Postal Code".`),
    ("list.csv", "ZIP\n43215\n\"43220\n43201\n", "The quote on line 3 is never closed."),
  )
  with_example(() => {
    write_file("list.csv", list)
    write_file("jobs/private.csv", addresses)
    scenarios.main_host().edit_disk(disk => disk.denied = ["jobs/private.csv"])
    window = open()
    choose(window, name)
    expect window.shows(why) and window.shows("File {name}".trim())
    window.press(escape)
    expect is_unchanged(window) and not window.shows("u undo")
  })
}

test "a stray quote in the headings gets the list refused, with their lines" with scenarios {
  list = "ZIP,\"Name\n44101,Al\n44102,Bo\n44103,Robert \"Bob\" Lee\n44104,Di\n"
  separator = each(",", "\t")
  with_example(() => {
    write_file("list.csv", list.replace(",", separator))
    window = open()
    choose(window, "list.csv")
    expect window.shows("A stray quote in lines 1 to 4") and window.shows("File list.csv")
    window.press(escape)
    expect is_unchanged(window) and not window.shows("u undo")
  })
}

test "a list whose lines end in CR alone is refused for that" with scenarios {
  list = each(
    "ZIP,Name\r44101,Al\r44102,Bo\r",
    "Name,ZIP\rAl,44101\rBo,44102\r",
    "ZIP,\"Full\rname\"\n44101,Al\n",
  )
  with_example(() => {
    write_file("list.csv", list)
    window = open()
    choose(window, "list.csv")
    expect window.shows("lines end in CR alone.") and window.shows("Windows or Unix line ends.")
    window.press(escape)
    expect is_unchanged(window) and not window.shows("u undo")
  })
}

test "a CR at the end of the first line, or in a later one, does no harm" with scenarios {
  list = each("ZIP,Name\r\r\n44101,Al\r\r\n44102,Bo\r\r\n", "ZIP,Name\n44101,A\rl\n44102,Bo\n")
  with_example(() => {
    write_file("list.csv", list)
    window = open()
    choose(window, "list.csv")
    expect window.shows("2 rows counted,") and window.shows("0 rows left out")
  })
}

test "headings that take several lines are listed" with scenarios {
  with_example(() => {
    write_file("list.csv", "ZIP,\"Name\n44101,Al\n44102,Bo\"\n44104,Di\n")
    window = open()
    choose(window, "list.csv")
    expect window.shows("1 row counted,") and window.shows("0 rows left out")
    expect window.shows("Lines 1 to 3 were read as the headings")
  })
}

test "the left-out rows are listed first, then the headings, and then the joined rows"
    with scenarios {
  list = """
    "Full
    name",ZIP
    "Al
    Lee",44101
    "Bo
    Li",4410
    Cy,44102

    """
  listed = [
    `Lines 5 to 6: the code isn't five digits or a ZIP+4: "4410"`,
    "Lines 1 to 2 were read as the headings",
    "Lines 3 to 4 were counted as one row",
  ]
  with_example(() => {
    write_file("list.csv", list)
    window = open()
    choose(window, "list.csv")
    expect window.shows("2 rows counted,")
      and window.shows("1 row left out 1 row takes several lines")
    expect window.shows(listed.join(" "))
    window.press("a")
    expect window.shows("Total 3,788 13 $1,461.616")
    expect window.shows("Imported 2 pieces, and left out 1 row.")
  })
}

test "two ditto marks are counted as one row, and the preview says so" with scenarios {
  with_example(() => {
    write_file("list.csv", "City,ZIP\nCleveland,44101\n\",44102\n\",44103\n")
    window = open()
    choose(window, "list.csv")
    expect window.shows("2 rows counted,") and window.shows("0 rows left out")
    expect window.shows("1 row takes several lines")
    expect window.shows("Lines 3 to 4 were counted as one row")
    expect window.shows("After adding 3,788 13 $1,461.616")
  })
}

test "adding is saved, makes the labels old, and is undone by one u" with scenarios {
  with_example(() => {
    write_file("list.csv", addresses)
    before = saved_counts()
    window = open()
    window.press("ly")
    choose(window, "list.csv")
    expect read_file_bytes("mailing.json") == example and not window.shows("OLD LABELS:")
    window.press("a")
    expect window.shows("Codes (21)") and window.shows("Total 3,790 14 $1,457.206")
    expect window.shows("Imported 4 pieces, and left out 2 rows.") and window.shows("OLD LABELS:")
    expect saved_counts().filter(count => not before.has(count))
      == [(44101, 150), (44102, 76), (45750, 1)]
    window.press("u")
    expect window.shows("Codes (20)") and window.shows("Total 3,786 13 $1,460.802")
    expect saved_counts() == before and not window.shows("OLD LABELS:")
  })
}

test "a count report replaces the sheet's codes and counts" with scenarios {
  report = "Zip Code\tQty\n43215\t1,000\n43215\t51\n43201\t149\n43202\t1\n02134\t0\n"
    + "44101\t12.5\nTotal\t1,201\n"
  with_example(() => {
    write_file("report.txt", report)
    window = open()
    choose(window, "report.txt", count_heading: "qty")
    expect window.shows("5 rows counted, with 1,201 pieces and 4 codes")
    expect window.shows("2 rows left out")
    expect window.shows("Line 7: the count") and window.shows("Line 8: the code")
    expect window.shows("After adding 4,987 15 $1,905.777")
    window.press("r")
    expect saved_counts() == [(2134, 0), (43201, 149), (43202, 1), (43215, 1051)]
    expect window.shows("Total 1,201 4 $452.022") and window.shows("02134 0")
  })
}

test "if only adding would give a code too many, a does nothing and r works" with scenarios {
  with_example(() => {
    write_file("list.csv", "ZIP,Qty\n43215,9999000\n")
    window = open()
    choose(window, "list.csv", count_heading: "Qty")
    shown = window.text()
    expect window.shows("After adding 43215 would have more than 9,999,999 pieces")
    window.press("a")
    expect window.text() == shown and read_file_bytes("mailing.json") == example
    window.press("r")
    expect window.shows("Total 9,999,000 19,046 $3,719,628.000")
    write_file("list.csv", "ZIP,Qty\n43215,9999000\n43215,1000\n")
    choose(window, "list.csv", count_heading: "Qty")
    expect window.shows("The list has more than 9,999,999 pieces for 43215.")
  })
}

test "an import that changes no count is still what u undoes" with scenarios {
  with_example(() => {
    write_file("list.csv", addresses)
    window = open()
    window.press("ilist.csv\r\r\rr".repeat(2) + "u")
    expect window.shows("Total 4 1 $1.732")
    window.press("u")
    expect window.shows("Total 3,786 13 $1,460.802")
  })
}

test "in 18 rows with the warnings, the figures stay in sight as each left-out row scrolls by"
    with scenarios {
  with_example(() => {
    write_file("list.csv", "ZIP\n{"none\n".repeat(500)}43004\n")
    window = open_with_three_warnings(down)
    expect window.shows("r rates i import l labels u undo q quit")
    choose(window, "list.csv")
    var seen = Set<Text>()
    for _ in 0..200 {
      text = window.text()
      expect text.contains("After adding 3,795 14 $1,460.695 After replacing 1 1 $0.433")
      expect text.contains("escape cancel NOT SAVED:")
      for part in text.split_text("Line ") { seen.add(part.cut(':').0) }
      if seen.has("501") { break }
      window.press(page_down)
    }

    expect every line in 2..=501 { seen.has("{line}") }
    window.press("{home}{down}")
    expect window.shows("Line 3:") and not window.shows("Line 2:") and has_three_warnings(window)
    scenarios.remove_file("list.csv")
    window.press("a")
    expect window.shows("43004 71") and window.shows("Imported 1 piece, and left out 500 rows.")
    expect open("mailing.json.unsaved").shows("Total 3,795 14 $1,460.695")
    expect read_file("mailing.json") == ohio.changed_example()
  })
}

test "in 18 rows with the warnings, both numbers of rows stay in sight as joined rows scroll by"
    with scenarios {
  rows = "a,none\n\"b\nc\",43004\n".repeat(20)
  with_example(() => {
    write_file("list.csv", "\"Full\nname\",ZIP\n{rows}")
    window = open_with_three_warnings(down)
    choose(window, "list.csv")
    var seen = ""
    for _ in 0..41 {
      text = window.text()
      expect text.contains("20 rows counted,") and text.contains("20 rows left out")
      expect text.contains("20 rows take several lines")
      expect text.contains("escape cancel NOT SAVED:")
      seen.add(text)
      window.press(down)
    }

    expect seen.contains("Lines 1 to 2 were read as the headings") and has_three_warnings(window)
    for line in 3..63 by 3 {
      expect seen.contains("Line {line}: the code")
      expect seen.contains("Lines {line + 1} to {line + 2} were counted as one row")
    }
  })
}

test "in 18 rows with the warnings, the dialog fits, and a long list of headings can be read"
    with scenarios {
  with_example(() => {
    write_file("list.csv", List.filled_by(90, at => "Column {at + 1}").join(","))
    window = open_with_three_warnings(down)
    choose(window, "list.csv")
    expect window.shows(`headings are "Column 1",`) and not window.text().contains(`90".`)
    window.press(page_down.repeat(5))
    expect window.shows(`90".`) and window.shows("File list.csv") and window.shows("Esc closes")
    expect has_three_warnings(window)
  })
}

test "a new refusal is shown from its start, however far the last was scrolled" with scenarios {
  with_example(() => {
    write_file("list.csv", List.filled_by(90, at => "Column {at + 1}").join(","))
    window = open()
    choose(window, "list.csv")
    window.press(page_down.repeat(5))
    window.press("Column 91\r\r")
    expect window.shows(`No column is headed "Column 91".`)
  })
}

test "the labels never replace a list, but can take its name once it has gone" with scenarios {
  choice = each("a", escape)
  with_example(() => {
    write_file("labels.txt", addresses)
    window = open()
    choose(window, "./labels.txt")
    window.press(choice)
    window.press("ly")
    expect window.shows("that file is a customer's list.") and read_file("labels.txt") == addresses
    scenarios.remove_file("labels.txt")
    window.press("lyly")
    expect window.shows("labels to labels.txt.") and not window.shows("OLD LABELS:")
  })
}
