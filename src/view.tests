// A Session runs the view with no terminal.
const up = "\x1b[A"
const escape = "\x1b"

// Types each group of keys in turn, and returns the text on the screen.
fn type_into(edit app: App, groups: [Str]) -> Text {
  var session = ui.Session.new((80, 24)), screen = ""
  for keys in groups {
    session.send_keys(keys)
    screen =
      session.render((edit provider) => with ui.View = edit provider { show(edit app) }).text()
  }

  screen
}

fn counts(app: App) -> List<(Int, Int)> {
  app.mailing.lots.map(lot => (Int(lot.code), Int(lot.count)))
}

// Returns true if a line of the screen starts with these words, however they're spaced.
fn has_line(screen: Str, words: Str) -> Bool {
  screen.lines().any(line => "{line.words().list().join(" ")} ".starts_with("{words} "))
}

test "codes are added one after another, and listed in order" {
  var app = App {}
  screen = type_into(edit app, ["a43215\r1200\r00501\r7\r", escape])
  expect counts(app) == [(501, 7), (43215, 1200)]
  expect has_line(screen, "00501 7") and has_line(screen, "43215 1,200")
}

test "adding a code again doesn't replace its count" {
  var app = App {}
  expect type_into(edit app, ["a43215\r12\r43215\r7\r"]).contains("already listed")
  expect counts(app) == [(43215, 12)]
}

test "a mistake is explained, and changes nothing" {
  var app = App {}
  expect type_into(edit app, ["a4321\r12\r"]).contains("five digits.")
  expect counts(app).is_empty()
}

test "Enter or a digit changes the selected count, and Esc leaves it" {
  var app = App {}
  _ = type_into(edit app, ["a43215\r1\r43220\r2\r", escape, "\r30\r", up, "45\r", "99", escape])
  expect counts(app) == [(43215, 45), (43220, 30)]
}

test "d removes the selected code" {
  var app = App {}
  _ = type_into(edit app, ["a43215\r1\r43220\r2\r", escape, "d"])
  expect counts(app) == [(43215, 1)]
  _ = type_into(edit app, ["dd"])
  expect counts(app).is_empty()
}
