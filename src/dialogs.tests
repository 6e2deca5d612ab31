// Changing the example in the dialogs, through the real main.
import server/scenarios
import /test/keyboard {
  alt_b, backspace, click, ctrl_a, ctrl_e, end, escape, left, paste, shift_tab,
}
import ./machine { sheet_saved_in }
import ./ohio { open, with_example }
import ./plan { Sheet }
import ./samples { example_sheet }

// Types the keys all at once or one at a time, and passes `check` the sheet that's saved.
fn after_typing(keys: [Str], total: Str, check: fn(Sheet)) {
  are_typed_ahead = each(false, true)
  with_example(() => {
    window = open()
    if are_typed_ahead {
      window.press(keys.join(""))
    } else {
      for key in keys { window.press(key) }
    }

    expect window.shows("Total 3,786 {total}") and not window.shows("Esc closes")
    check(sheet_saved_in("mailing.json"))
  })
}

test "a new depth replaces the old one, and the fields on the way keep theirs" with scenarios {
  var expected = example_sheet()
  expected.sizes.tray_depth = 9
  after_typing(["r", "\t\t\t\t\t", "9", "\r"], "21 $1,460.802", saved => expect saved == expected)
}

test "a new minimum replaces the old one, whether it's typed or pasted" with scenarios {
  entry = each(Text("200"), paste("200"), paste("20") + "0")
  after_typing(["r", "\t", entry, "\r"], "13 $1,460.802", saved => {
    expect saved.tariff.code_minimum == 200
  })
}

test "a new rate replaces the old one, in the field where the dialog opens" with scenarios {
  after_typing(["r", "0", ".38", "\r"], "13 $1,480.210", saved => {
    expect saved.tariff.code_rate == 0.38
  })
}

test "after an editing key, it's the old value that's edited" with scenarios {
  (key, minimum) = each((backspace, 155), (left, 1550), (end, 1505), (ctrl_e, 1505))
  with_example(() => {
    window = open()
    window.press("r\t{key}5\r")
    expect window.shows("5-digit {minimum.with_commas()} $0.372")
  })
}

test "a field is replaced again after a click on it, or a mistake that sends the cursor back"
    with scenarios {
  click_on_first = click(column: 40, row: 8)
  way_back = each(shift_tab, "\r", click_on_first)
  after_typing(["r", "0.5", "\t", way_back, "0.38", "\r"], "13 $1,480.210", saved => {
    expect saved.tariff.code_rate == 0.38
  })
}

test "an empty paste replaces nothing" with scenarios {
  after_typing(["r", paste(""), "\r"], "13 $1,460.802", saved => {
    expect saved == example_sheet()
  })
}

test "in the other dialogs, typing goes on from what's there" with scenarios {
  with_example(() => {
    window = open()
    window.press("a432\t7\t99\r")
    expect window.shows("Added 43299.")
  })
}

test "Ctrl-A and Alt-B are editing keys, so what's typed next goes before the old value"
    with scenarios {
  with_example(() => {
    window = open()
    window.press("r\t{ctrl_a}1\r")
    expect window.shows("5-digit 1,150") and window.shows("Total 3,786 11 $1,500.772")
    window.press("ur\t{alt_b}2\r")
    expect window.shows("5-digit 2,150") and window.shows("Total 3,786 11 $1,545.712")
  })
}

test "a count, rates or a thickness that's entered unchanged isn't a step to undo" with scenarios {
  with_example(() => {
    window = open()
    window.press("70\r")
    expect window.shows("Total 3,794 14 $1,460.288") and window.shows("u undo")
    for keys in ["70\r", "r\r", "t0.04\r", "u"] { window.press(keys) }
    expect window.shows("Total 3,786 13 $1,460.802") and not window.shows("u undo")
  })
}

test "after a mistake in a rate, typing goes on from what's there, and the message goes"
    with scenarios {
  with_example(() => {
    window = open()
    window.press("r$\r")
    expect window.dialog_text()
      .contains("5-digit rate: type dollars under 100, to 3 places at most.")
    window.press(".38")
    expect window.shows("5-digit rate $.38") and not window.shows("type dollars")
    window.press("\r")
    expect window.shows("Total 3,786 13 $1,480.210")
  })
}

test "a new code's count can be finished after it's refused, and the message goes" with scenarios {
  message = "Pieces: type a whole number from 0 to 9,999,999."
  with_example(() => {
    window = open()
    window.press("a45999\r1,5\r")
    expect window.shows(message)
    window.press("00")
    expect not window.shows(message)
    for key in ["\r", escape] { window.press(key) }
    expect window.shows("Total 5,286 16 $2,018.802")
  })
}
