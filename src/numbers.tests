test "a code is exactly five digits" {
  expect code("43215") == 43215 and code(" 00501 ") == 501
  expect code(each("", "4321", "432150", "4321x", "+4321", "-4321", "43215-1234")) is none
}

test "a count is a whole number in range" {
  expect count("0") == 0 and count(" 1,500") == 1500 and count("9999999") == 9_999_999
  expect count(each("", "-1", "1.5", "1,5", ",", "10000000", "99999999999999999999")) is none
}

test "a minimum is at least one piece" { expect minimum("1") == 1 and minimum("0") is none }

test "a rate is in dollars, to a tenth of a cent" {
  expect rate(each("0.372", ".372", "$0.372 ")) is some(read) and read.units == 372
  expect rate(each("", "$", "-0.1", "0.3725", "100", "37c")) is none
}

test "a length is above zero, to four places" {
  expect length("0.0125") is some(read) and read.units == 125
  expect length(each("", "0", "-1", "0.00001", "1000", "1/4")) is none
}
