// How Bools and numbers are spelled. A spelling that a number would lose, such as the zeros of a
// postal code or the + of a phone number, isn't one.

import ./kinds { max_exact_int }

const zeros_and_point = ascii_set("0.")

pub fn parse_bool(field: [u8]) -> Bool? {
  if field.equals_no_case_ascii("true") { return true }
  if field.equals_no_case_ascii("false") { return false }
  none
}

pub fn parse_int(field: [u8]) -> Int? {
  if has_lossy_start(field) { none } else { field.to_int() }
}

// A decimal is rounded to the nearest float, unless that's infinite or makes it 0. An integer is
// never rounded.
pub fn parse_float(field: [u8]) -> F64? {
  if has_lossy_start(field) { return none }
  number = try field.to_float()
  digits = without_sign(field)
  if number == 0.0 and digits.get(digits.skip(0, zeros_and_point)) is some('1'..='9') {
    return none
  }

  if number.abs() >= F64(max_exact_int) and digits.all(byte => byte.is_digit()) {
    if digits.to_int() != max_exact_int { return none }
  }

  number
}

fn has_lossy_start(field: [u8]) -> Bool { without_sign(field) is ['+', ..] | ['0', '0'..='9', ..] }

fn without_sign(field: [u8]) -> [u8] { field.strip_prefix("-") else field }
