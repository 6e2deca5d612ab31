// What the preview says of each line of a list, wherever its quotes fall.
import ./headless { lines_drawn }
import ./samples { Quarter, sheet_of }

// What's in the column that isn't counted. A stray quote may open a field, close one, or do both.
table Name | text: Str          | is_stray: Bool {
  plain    | "Al"               | false
  quoted   | `"Lee, Al"`        | false
  ditto    | `"`                | true
  opened   | `"Al`              | true
  closed   | `Al"`              | true
  nickname | `Robert "Bob" Lee` | true
}

type ListLine = address(Name) | only_a_name(Name) | blank

// Every line has a code of its own, so the counts tell which lines were counted.
fn code_on(line: Int) -> Int { 43_000 + line }

type ListLines = List<ListLine> where it.size <= 12

fn lines_on_screen(take tally: Tally) -> List<Text> {
  preview = Preview.of(sheet_of([]), tally)
  state = App { ..App.new(sheet_of([])), list: :previewing(Frozen.of(preview)) }
  lines_drawn(state, columns: 100, rows: 40)
}

// Returns the first and last of the list's lines that a line of the screen names.
fn range_named(shown: Str) -> (Int, Int)? {
  parts = shown.split_in(ascii_set(" :")).list()
  match parts {
    ["Line", only, ..] => (try only.to_int(), try only.to_int())
    ["Lines", first, "to", last, ..] => (try first.to_int(), try last.to_int())
    else => none
  }
}

test "each line with anything in it is the first, is counted by itself, or is named" (
  heading: Name,
  body: ListLines,
  layout: Quarter,
  is_from_windows: Bool,
) {
  (has_tabs, is_code_first) = (layout % 2 == 1, layout >= 2)
  lines = [ListLine.address(heading)] + body + [:address(:plain)]
  var list = ""
  for at, line in lines {
    code = if at == 0 { Text("ZIP") } else { "{code_on(at + 1)}" }
    cells: List<Text> = match line {
      :address(name) => if is_code_first { [code, name.text] } else { [name.text, code] }
      :only_a_name(name) => [name.text]
      :blank => []
    }

    list.add(cells.join(if has_tabs { "\t" } else { "," }))
    list.add(if is_from_windows { "\r\n" } else { "\n" })
  }

  tally = Tally.of(list, "", "") catch _ {
    expect lines.any(line => line is :address(name) | :only_a_name(name) and name.is_stray)
    return
  }

  ranges = lines_on_screen(tally).filter_map(shown => range_named(shown))
  for at, line in lines {
    number = at + 1
    if number == 1 or line is :blank { continue }
    times_named = ranges.count(((first, last)) => first <= number <= last)
    expect times_named == 1 or (times_named == 0 and tally.mailing.count_for(code_on(number)) == 1)
  }
}

test "two lines that hold only a ditto mark are both named" {
  gap = each("", "\n")
  shown = lines_on_screen(Tally.of("ZIP\n43215\n\"\n{gap}\"\n43220\n", "", ""))
  expect shown.filter_map(line => range_named(line)) == [(3, 4 + gap.size)]
}
