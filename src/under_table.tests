const long_list = "+12 to 43200, ".repeat(40)
const near_miss = Explanation { list: long_list, result: "would form 40 groups." }

test "a short text is one paragraph, whatever the height" {
  short = Explanation { list: "+2 to 43215", result: "would form 5-digit 43215." }
  expect layout_for(short, each(0..30), each(false, true)).shape == :paragraph
}

test "a long list of additions gets one to six lines, and a tray's contents three to eight" {
  (height, for_additions, for_tray) = each((6, 1, 3), (8, 1, 3), (9, 2, 4), (13, 6, 8), (30, 6, 8))
  expect layout_for(near_miss, height, false).shape == :list_then_result(for_additions)
  expect layout_for(Explanation { list: long_list }, height, false).shape
    == :list_then_result(for_tray)
}

test "under the near misses, the separating line goes, and then a long list" {
  expect layout_for(near_miss, 8, true)
    == Layout { room: 5, has_separator: true, shape: :list_then_result(1) }
  expect layout_for(near_miss, 7, true)
    == Layout { room: 4, has_separator: false, shape: :list_then_result(1) }
  expect layout_for(near_miss, 6, true)
    == Layout { room: 3, has_separator: false, shape: :result_alone }
}
