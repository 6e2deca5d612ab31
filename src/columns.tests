fn refusal(headings: [Text], code_heading: Str, count_heading: Str) -> (Field, Text)? {
  _ = find(headings, code_heading, count_heading) catch e { return (e.field, e.message) }
  none
}

test "a blank code heading means any of the usual three" {
  heading = each("ZIP", "zip code", "ZipCode", "POSTAL  CODE", "Postal\u{a0}Code", "Zip\nCode")
  expect find(["Zip4", heading, ""], each("", " "), each("", " "))
    == Columns { size: 3, code: 1, count: none }
}

test "headings match whatever their case and spaces" {
  expect find(["QUANTITÉ", "ZIP", "Mail Zip"], " mailzip", "quan tité ")
    == Columns { size: 3, code: 2, count: 0 }
}

test "a heading that matches no column is refused, with the file's headings" {
  shown = `The file's headings are "Site Zip", "Mail Zip".`
  expect refusal(["Site Zip", "Mail Zip"], "", "")
    == (:code_heading, `No column is headed "ZIP" or "ZIP Code" or "Postal Code".` + "\n{shown}")
  expect refusal(["Site Zip", "Mail Zip"], "mail zip", "Qty")
    == (:count_heading, "No column is headed \"Qty\".\n{shown}")
}

test "a heading that matches more than one column is refused" {
  expect refusal(["ZIP", "Postal Code"], "", "") is some((:code_heading, message))
    and message.starts_with("More than one column")
    and message.ends_with(`"ZIP", "Postal Code".`)
  expect refusal(["Qty", "ZIP", "QTY"], "", "qty") is some((:count_heading, _))
  expect refusal(["ZIP", "Postal Code", "Name", "Name"], "zip", "") is none
}

test "both headings can't name the same column" {
  expect refusal(["ZIP", "Qty"], each("", "Zip"), "zip")
    == (:count_heading, "Both headings name the same column.")
}

test "an enormous first line is cut short" {
  expect refusal(["x".repeat(20_000)], "", "") is some((_, message))
    and message.size < 11_000
    and message.ends_with("x….")
}
