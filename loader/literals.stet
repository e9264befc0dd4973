// How Bools and numbers are spelled. A spelling that a number would lose, such as the zeros of a
// postal code or the + of a phone number, isn't one.

import ./kinds { Fits, Kind, max_exact_int }

const zeros_and_point = ascii_set("0.")

// What a field spells, if it's of that kind.
pub spec fn bool_of(field: [u8]) -> Bool? {
  if field.equals_no_case_ascii("true") { return true }
  if field.equals_no_case_ascii("false") { return false }
  none
}

pub spec fn int_of(field: [u8]) -> Int? {
  opaque

  claim if result is some(number) { -(1 << 63) <= number < 1 << 63 }

  number = parsed_int(field) else return none
  is_exact = field == signed_decimal(number) or field == "-0"
  if is_exact and -(1 << 63) <= number < 1 << 63 { number } else { none }
}

// `Bytes.to_float` has no claims, so this is just what the plain parser does.
pub spec fn float_of(field: [u8]) -> F64? {
  if field.size <= 1 << 48 { parse_float(field) } else { none }
}

pub fn parse_bool(field: [u8]) -> Bool? {
  claim result == bool_of(field)
  claim never panics

  if field.equals_no_case_ascii("true") { return true }
  if field.equals_no_case_ascii("false") { return false }
  none
}

pub fn parse_int(field: [u8]) -> Int? {
  claim result == int_of(field)
  claim never panics

  proof exact_unless_lossy(field)
  if has_lossy_start(field) { none } else { field.to_int() }
}

// A decimal is rounded to the nearest float, unless that's infinite or makes it 0. An integer is
// never rounded.
pub fn parse_float(field: [u8]) -> F64? {
  claim if int_of(field) is some(number) {
    (result is not none) == (-max_exact_int <= number <= max_exact_int)
      and (result is none or field == "-0" or identical(result, some(F64(number))))
  }

  claim if result is not none {
    bool_of(field) is none and every byte in field { byte < 128 }
  }

  claim never panics
  claim terminates

  digits = without_sign(field)
  if has_lossy_start(field) or digits is not ['0'..='9' | '.', ..] { return none }
  if digits.all(byte => byte.is_digit()) {
    whole = try field.to_int()
    if whole < -max_exact_int or whole > max_exact_int { return none }
    return if field is ['-', '0'] { -0.0 } else { F64(whole) }
  }

  if not field.is_ascii() { return none }
  number = try field.to_float()
  if number == 0.0 and digits.get(digits.skip(0, zeros_and_point)) is some('1'..='9') {
    return none
  }

  number
}

fn has_lossy_start(field: [u8]) -> Bool { without_sign(field) is ['+', ..] | ['0', '0'..='9', ..] }

fn without_sign(field: [u8]) -> [u8] { field.strip_prefix("-") else field }

// An integer is spelled as it would be printed, unless it has a + or a leading zero.
pub proof fn exact_unless_lossy(field: [u8]) {
  spec sign = Int(field.size > 0 and field[0] == '-')
  spec digits = field[sign..]
  spec is_plain = digits.size > 0
    and (every byte in digits { '0' <= byte <= '9' })
    and (digits.size == 1 or digits[0] != '0')
  spec number = if sign == 1 { -value_of_digits(digits, 10) } else { value_of_digits(digits, 10) }

  claim (int_of(field) is not none) == (is_plain and -(1 << 63) <= number < 1 << 63)
  claim if int_of(field) is some(found) {
    found == number and (field == signed_decimal(found) or field == "-0")
  }

  claim if is_plain { parsed_int(field) == number }

  one_decimal(digits)
}

// Whether a field fits a kind, as README.md has it. An empty one fits them all.
pub spec fn field_fits(field: [u8], kind: Kind) -> Bool {
  field.is_empty() or match kind {
    :empty => false
    :bool => bool_of(field) is not none
    :int8 | :int16 | :int32 | :int64 => int_of(field) is some(number) and is_in_range(number, kind)
    :float => float_of(field) is not none
    :text => true
  }
}

pub spec fn is_in_range(number: Int, kind: Kind) -> Bool {
  match kind {
    :int8 => -128 <= number <= 127
    :int16 => -32_768 <= number <= 32_767
    :int32 => -2_147_483_648 <= number <= 2_147_483_647
    :int64 | :text => true
    :float => -max_exact_int <= number <= max_exact_int
    :empty | :bool => false
  }
}

// Whether one field fits a kind. The readers are quicker, but only say so of a whole column.
pub fn fits_kind(field: [u8], kind: Kind) -> Bool {
  claim result == field_fits(field, kind)
  claim never panics

  field.is_empty() or match kind {
    :empty => false
    :bool => parse_bool(field) is not none
    :int8 | :int16 | :int32 | :int64 =>
      parse_int(field) is some(number) and Fits.integers(number, number).has(kind)
    :float => parse_float(field) is not none
    :text => true
  }
}
