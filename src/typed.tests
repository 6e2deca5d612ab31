test "a code is exactly five digits" {
  expect code("43215") == 43215 and code(" 00501 ") == 501
  expect code(each("", "4321", "432150", "4321x", "+4321", "-4321", "43215-1234")) fails Mistake {
    ..,
  }
}

test "a count is a whole number in range" {
  expect count("0") == 0 and count(" 1,500") == 1500 and count("9999999") == 9_999_999
  expect count(
    each("", "-1", "1.5", "1,5", ",", "10000000", "99999999999999999999")
  ) fails Mistake { .. }
}
