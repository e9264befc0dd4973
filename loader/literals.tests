test parse_bool {
  "true"  => true
  "FALSE" => false
  "1"     => none
}

test parse_int {
  "0"                    => 0
  "-0"                   => 0
  "-9223372036854775808" => Int.min_value()
  "9223372036854775808"  => none
  "007"                  => none
  "-07"                  => none
  "+44"                  => none
  " 5"                   => none
  "-"                    => none
  "1.0"                  => none
}

test "a decimal is read as the nearest float" {
  expect parse_float("0.1") == 0.1 and parse_float("-.5") == -0.5 and parse_float("5.") == 5.0
  expect parse_float("1E+3") == 1000.0 and parse_float("1e20") == 1e20
  expect parse_float("0.0e5") == 0.0
  expect parse_float("-9007199254740992") == -9007199254740992.0
}

test "what a float would lose isn't a float" {
  expect parse_float(each("9007199254740993", "12345678901234567890")) is none
  expect parse_float(each("1e999", "0.01e-999", "00.5", "+1.5", "nan", ".")) is none
}

test "a decimal that would round to 0 isn't a float, whatever its first digit" {
  digit = each(1..=9)
  expect parse_float(each("{digit}e-999", "-0.00{digit}e-999")) is none
}

// The plain version in tests/ also calls `to_float`, so it can't tell what that accepts.
test "other languages' spellings of numbers aren't floats" {
  expect parse_float(each("1_0.5", "1,000.5", "0x1p3", "1.5f", "1d5", "inf", "-Infinity")) is none
  expect parse_float(each("1e", "1e+", "e5", ".e5", "1..2", "--1.5", "1.5 ", "1.5\0")) is none
}

test "a decimal at the edge of a float's range" {
  expect parse_float("1.7976931348623158e308") == F64.max_value()
  expect parse_float("2.5e-324") == F64.from_bits(1)
  expect parse_float("0e99999999999999999999") == 0.0
  expect parse_float(each("1.7976931348623159e308", "2.4e-324", "1e18446744073709551617")) is none
}
