// Parses the usual spellings eight bytes at a time, and leaves the rest to literals.stet.
//
// Each function parses `bytes[start..end]`, which isn't empty. It loads words that reach outside
// the field, so a field near either end of `bytes` takes the slow way too.

import ./kinds { max_exact_int }
import ./literals { parse_bool, parse_float, parse_int }

const each_byte: u64 = 0x0101_0101_0101_0101
const powers_of_ten: List<Int> = List.filled_by(17, n => 10.pow(n))

pub inline fn bool_at(bytes: [u8], start: Size, end: Size) -> Bool? {
  require start < end <= bytes.size
  tested claim result == parse_bool(bytes[start..end])

  if end - start > 5 or start + 8 > bytes.size { return parse_bool(bytes[start..end]) }
  lower_case = (bytes.load_le64(start) | (each_byte * 0x20)) <<% (64 - 8 * (end - start))
  is_true = lower_case == "\0\0\0\0true".bytes.load_le64(0)
  is_false = lower_case == "\0\0\0false".bytes.load_le64(0)
  if is_true | is_false { is_true } else { none }
}

pub inline fn int_at(bytes: [u8], start: Size, end: Size) -> Int? {
  require start < end <= bytes.size
  tested claim result == parse_int(bytes[start..end])

  minus = Int(bytes[start] == '-')
  count = end - start - minus
  if end >= 16 and 1 <= count <= 16 and digits_before(bytes, end, count) is some(magnitude) {
    if not has_leading_zero(bytes[end - count], count) { return (magnitude ^ -minus) + minus }
  }

  parse_int(bytes[start..end])
}

pub inline fn float_at(bytes: [u8], start: Size, end: Size) -> F64? {
  require start < end <= bytes.size
  tested claim identical(result, parse_float(bytes[start..end]))

  short_decimal(bytes, start, end) else parse_float(bytes[start..end])
}

// Takes up to 7 digits, and then perhaps a point and up to 16 more. If a float holds them all as an
// integer, it also holds the power of ten, so one division gives the nearest float.
inline fn short_decimal(bytes: [u8], start: Size, end: Size) -> F64? {
  require start < end <= bytes.size

  minus = Int(bytes[start] == '-')
  first = start + minus
  if first < 16 or first + 8 > bytes.size { return none }

  word = bytes.load_le64(first) ^ (each_byte * '0')
  whole_count = min(non_digits(word).trailing_zeros() / 8, end - first)
  if not (1 <= whole_count <= 7) or has_leading_zero(bytes[first], whole_count) { return none }

  var digits = value_of(word <<% (64 - 8 * whole_count)), scale = 1
  point = first + whole_count
  if point < end {
    count = end - point - 1
    if bytes[point] != '.' or not (1 <= count <= 16) or whole_count + count > 18 { return none }
    scale = powers_of_ten[count]
    digits = digits * scale + (try digits_before(bytes, end, count))
  }

  if digits > max_exact_int { return none }
  F64(digits) / F64(scale) * F64(1 - 2 * minus)
}

inline fn has_leading_zero(first: u8, count: Int) -> Bool { (first == '0') & (count > 1) }

// The number that the `count` bytes before `end` spell, if they're all digits.
inline fn digits_before(bytes: [u8], end: Size, count: Int) -> Int? {
  require 16 <= end <= bytes.size, 1 <= count <= 16

  low = bytes.load_le64(end - 8) ^ (each_byte * '0')
  if count <= 8 {
    word = last_bytes(low, count)
    return if non_digits(word) == 0 { value_of(word) } else { none }
  }

  high = last_bytes(bytes.load_le64(end - 16) ^ (each_byte * '0'), count - 8)
  if non_digits(high) | non_digits(low) != 0 { return none }
  value_of(high) * 100_000_000 + value_of(low)
}

inline fn last_bytes(word: u64, count: Int) -> u64 {
  require 1 <= count <= 8

  word & (u64.max_value() <<% (64 - 8 * count))
}

// Sets the top bit of each byte that's over 9.
inline fn non_digits(word: u64) -> u64 {
  (((word & (each_byte * 0x7f)) +% (each_byte * 0x76)) | word) & (each_byte * 0x80)
}

// Each byte is a digit from 0 to 9, and the lowest is the most significant. Neighbors are combined
// into pairs, then fours, then all eight.
inline fn value_of(word: u64) -> Int {
  pairs = ((word *% (10 * 0x100 + 1)) >> 8) & 0x00ff_00ff_00ff_00ff
  fours = ((pairs *% (100 * 0x1_0000 + 1)) >> 16) & 0x0000_ffff_0000_ffff
  Int((fours *% (10_000 * 0x1_0000_0000 + 1)) >> 32)
}
