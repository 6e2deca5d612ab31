// Importing a customer's list into the example, through the real main.
import server/scenarios { read_file, read_file_bytes, write_file }
import ./ohio { Window, example, open, with_example }

const addresses = """
  Address,City,ZIP
  "12 Elm St, Rear",Cleveland,44101
  "40 Oak Ave
  Apt 2",Cleveland,44101-2210
  7 Main St,Cleveland,441021234

  9 High St,Boston,2134
  Route 4,Box,10250,Dayton,45402
  3 Mill Rd,Marietta,45750

  """

const escape = "\x1b"

fn choose(window: Window, name: Str, code_heading: Str = "", count_heading: Str = "") {
  window.press("i{name}\r{code_heading}\r{count_heading}\r")
}

fn is_unchanged(window: Window) -> Bool {
  window.shows("Total 3,786 13 $1,460.802") and read_file_bytes("mailing.json") == example
}

test "the preview has the list's figures and each row that's left out, and Esc cancels"
    with scenarios {
  from_windows = concat(["\u{feff}", addresses.replace("\n", "\r\n").bytes.replace("Elm", [0xC9])])
  list = each(copy addresses.bytes, from_windows)
  with_example(() => {
    write_file("list.csv", list)
    window = open()
    choose(window, "list.csv")
    expect window.shows("4 rows counted, with 4 pieces and 3 codes")
      and window.shows("2 rows left out")
    expect window.shows(`Line 7: the code isn't five digits or a ZIP+4: "2134"`)
    expect window.shows("Line 8: it has 5 fields, for 3 headings")
    expect window.shows("After adding 3,790 14 $1,457.206")
    expect window.shows("After replacing 4 1 $1.732")
    window.press(escape)
    expect is_unchanged(window) and window.quit() == 0
  })
}

test "i works from any table, and for a list in any folder" with scenarios {
  (tab, name) = (each(0..3), each("jobs/may list.csv", "/tmp/list.csv"))
  with_example(() => {
    write_file(name, addresses)
    window = open()
    window.press("\x1b[C".repeat(tab))
    choose(window, " {name} ")
    expect window.shows("4 rows counted,")
  })
}

test "a refusal shows the headings, and keeps what was typed" with scenarios {
  with_example(() => {
    write_file("list.csv", "Site Zip,Mail Zip\n43004,45701\n43016,45701\n")
    window = open()
    choose(window, "list.csv")
    expect window.shows(`headings are "Site Zip", "Mail Zip".`) and window.shows("File list.csv")
    window.press("mail zip")
    expect window.shows(`"Mail Zip".`) and window.shows("Code heading mail zip")
    window.press("\r\r")
    expect window.shows("After adding 3,788 13 $1,461.668")
  })
}

test "a list that's refused changes nothing" with scenarios {
  (name, list, why) = each(
    ("", "", "File: type the list's name."),
    ("missing.csv", "", "Can't read the list: no such file or folder."),
    ("jobs", "", "Can't read the list: it's a folder."),
    ("jobs/private.csv", "", "Can't read the list: access is denied."),
    ("list.csv", "", "The file is empty."),
    ("list.csv", "ZIP\n", "The list has no pieces."),
    ("list.csv", "ZIP,Postal Code\n43215,43215\n", `headings are "ZIP", "Postal Code".`),
    ("list.csv", "ZIP\n43215\n\"43220\n43201\n", "The quote on line 3 is never closed."),
  )
  with_example(() => {
    write_file("list.csv", list)
    write_file("jobs/private.csv", addresses)
    scenarios.main_host().edit_disk(disk => disk.denied = ["jobs/private.csv"])
    window = open()
    choose(window, name)
    expect window.shows(why) and window.shows("File {name}".trim())
    window.press(escape)
    expect is_unchanged(window) and not window.shows("u undo")
  })
}
