// Taking several near misses with *, through the real main.
import server/scenarios { write_file }
import /test/examples { example_list }
import /test/keyboard { end, escape, right }
import ./machine { Window, sheet_saved_in }
import ./mailing
import ./ohio { is_unchanged, open, open_with_three_warnings, saved_counts, with_example }
import ./plan { Sheet }
import ./samples { example_sheet, mailing_of }
import ./sheet_file

// Opens the near misses of a sheet that has the example's rates, minimums and sizes.
fn open_with(counts: [(Int, Int)]) -> Window {
  sheet = Sheet { ..example_sheet(), mailing: mailing_of(counts) }
  write_file("mailing.json", sheet_file.encode(sheet))
  window = open()
  window.press(right)
  window
}

test "* takes the example's four near misses, as one edit that's saved" with scenarios {
  var expected = example_sheet()
  for (code, count) in [
    (43016, 43),
    (44106, 75),
    (43604, 150),
    (44101, 150),
    (45202, 150),
    (45219, 150),
  ] {
    expected.mailing.set(mailing.Lot { code, count })
  }

  line = "All 4: +26 saves $13.616. Press * to add them."
  with_example(() => {
    window = open()
    window.press(right)
    expect window.shows(line)
    window.press(end)
    expect window.shows("which is $1.735 less.") and window.shows(line)
    window.press("*")
    expect window.shows("Added 26 pieces, and saved $13.616.")
    expect window.shows("Total 3,812 16 $1,447.186") and sheet_saved_in("mailing.json") == expected
    expect window.shows("Near misses (0)") and not window.shows("All")
    window.press("*")
    expect not window.shows("Added") and sheet_saved_in("mailing.json") == expected
    window.press("u")
    expect sheet_saved_in("mailing.json") == example_sheet() and window.shows(line)
  })
}

test "the line for * follows +, and each of + and * is a step to undo" with scenarios {
  with_example(() => {
    window = open()
    window.press("{right}+")
    expect window.shows("All 3: +23 saves $9.587.")
    window.press("*")
    expect window.shows("Total 3,812 16 $1,447.186")
    window.press("u")
    expect window.shows("$1,456.773") and window.shows("All 3: +23 saves $9.587.")
    window.press("u")
    expect window.shows("Total 3,786 13 $1,460.802")
  })
}

test "* does nothing on the other tables or in a preview, and is only text in a dialog"
    with scenarios {
  (keys, shown) = each(
    ("", "Near miss 43004"),
    ("{right}{right}", "Tray 1 holds"),
    ("{right}ilist.csv\r\r\r", "Import preview"),
    ("{right}t", "Piece thickness *"),
    ("{right}l", "Write 13 labels"),
  )
  with_example(() => {
    write_file("list.csv", example_list)
    window = open()
    window.press("{keys}*")
    expect window.shows(shown)
    window.press(escape)
    expect is_unchanged(window)
  })
}

test "two near misses in one region are taken together" with scenarios {
  with_example(() => {
    window = open_with([(43201, 148), (43202, 147), (43203, 100), (43204, 100)])
    expect window.shows("Total 495 1 $201.465") and window.shows("All 2: +5 saves $8.465.")
    window.press("*")
    expect window.shows("Total 500 3 $193.000")
  })
}

test "* doesn't buy pieces that would raise the postage" with scenarios {
  with_example(() => {
    window = open_with([(43201, 140), (43202, 5)])
    expect window.shows("1 of 2: +10 saves $4.820. Press * to add them.")
    window.press("*")
    expect window.shows("Total 155 2 $57.965") and saved_counts() == [(43201, 150), (43202, 5)]
    window.press("u")
    expect window.shows("$62.785") and saved_counts() == [(43201, 140), (43202, 5)]
  })
}

test "of two that would cost more together, * takes the first" with scenarios {
  with_example(() => {
    window = open_with([(43201, 138), (43202, 138), (43203, 100)])
    expect window.shows("1 of 2: +12 saves $0.366.")
    window.press("*")
    expect window.shows("$152.666") and saved_counts() == [(43201, 150), (43202, 138), (43203, 100)]
  })
}

test "* chooses in each region by itself" with scenarios {
  with_example(() => {
    window = open_with([(43201, 138), (43202, 138), (43203, 130), (44101, 140)])
    expect window.shows("2 of 3: +22 saves $5.186.")
    window.press("*")
    expect window.shows("Total 568 3 $220.676")
      and saved_counts() == [(43201, 150), (43202, 138), (43203, 130), (44101, 150)]
  })
}

test "* looks past a second near miss that loses, to a third that gains" with scenarios {
  with_example(() => {
    window = open_with([(43201, 146), (43202, 147), (43203, 141)])
    expect window.shows("All 3: +16 saves $9.238.")
    window.press("*")
    expect window.shows("Total 450 3 $167.400")
  })
}

test "a single near miss has a line for *, and the labels are old until * is undone"
    with scenarios {
  with_example(() => {
    window = open_with([(43201, 140)])
    expect window.shows("All 1: +10 saves $4.820.")
    window.press("ly*")
    expect window.shows("Total 150 1 $55.800") and window.shows("OLD LABELS:")
    window.press("u")
    expect not window.shows("OLD LABELS:")
  })
}

const to_last_near_miss = right + end

test "in 18 rows, the line for * is in sight with the warnings and the row, and * goes to the spare"
    with scenarios {
  with_example(() => {
    window = open_with_three_warnings(to_last_near_miss)
    expect window.shows("$3.864 +2 to 43604 5-digit 43604")
      and window.shows("All 3: +21 saves $11.881.")
    expect window.shows("which is $3.864 less. Press + to add them.")
    window.press("*")
    expect window.quit() == 1
    expect open("mailing.json.unsaved").shows("Total 3,815 16 $1,448.407")
  })
}

test "in 18 rows, the line for * and the row stay in sight when a notice takes several lines"
    with scenarios {
  path = "{"a".repeat(70)}.txt"
  with_example(() => {
    window = open_with_three_warnings(to_last_near_miss, "mailing.json --labels {path}")
    scenarios.set_disk_fault(:full)
    window.press("ly")
    expect window.shows("Can't write the labels:") and window.shows("OLD LABELS:")
    expect window.shows("$3.864 +2 to 43604") and window.shows("All 3: +21 saves $11.881.")
  })
}
