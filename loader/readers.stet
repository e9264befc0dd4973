// Reads a whole column as Bools or numbers. Each reader returns none if a field doesn't fit, and
// gives an empty field false or 0.

import masks
import cpu/simd512
import ./fields { Fields, lanes }
import ./literals { parse_bool, parse_float, parse_int }
import ./offsets { Offset }
import ./quick_literals { lanes_at, quick_bools, quick_floats, quick_ints }

// -0 is the only spelling of an integer that its value doesn't give back.
pub data Integers { items: List<Int>, has_minus_zero: Bool }

pub simd fn read_bools<At: Offset>(fields: Fields<At>) -> List<Bool>? {
  proved require fields.are_valid()

  simd512.enable()
  read_all(fields, first => quick_bools(lanes_at<1, At>(fields, first)), parse_bool)
}

pub fn read_ints<At: Offset>(fields: Fields<At>) -> Integers? {
  proved require fields.are_valid()

  match fields.longest {
    0..=8 => ints_of<1, At>(fields)
    9..=16 => ints_of<2, At>(fields)
    17..=24 => ints_of<3, At>(fields)
    else => none
  }
}

pub fn read_floats<At: Offset>(fields: Fields<At>) -> List<F64>? {
  proved require fields.are_valid()

  match fields.longest {
    0..=8 => floats_of<1, At>(fields)
    9..=16 => floats_of<2, At>(fields)
    else => floats_of<3, At>(fields)
  }
}

simd fn ints_of<n, At: Offset>(fields: Fields<At>) -> Integers? {
  proved require fields.are_valid()

  simd512.enable()
  var has_minus_zero = false
  items = try read_all(
    fields,
    first => quick_ints<n>(lanes_at<n, At>(fields, first)),
    field => {
      if field is ['-', '0'] { has_minus_zero = true }
      parse_int(field)
    },
  )

  Integers { items, has_minus_zero }
}

simd fn floats_of<n, At: Offset>(fields: Fields<At>) -> List<F64>? {
  proved require fields.are_valid()

  simd512.enable()
  read_all(fields, first => quick_floats<n>(lanes_at<n, At>(fields, first)), parse_float)
}

inline fn read_all<T: Plain, At: Offset>(
  fields: Fields<At>,
  quick: fn(Size) -> ([T; lanes], u64),
  plain: fn([u8]) -> T?,
) -> List<T>? {
  var items = List<T>()
  items.reserve_exact(fields.count.round_up(lanes))
  for first in 0..fields.count by lanes {
    (values, doubts) = quick(first)
    items.extend(values)
    var left = doubts
    while left != 0 {
      row = first + masks.first_set_bit(left)
      items[row] = try plain(fields.at(row))
      left = masks.clear_first_set_bit(left)
    }
  }

  items.truncate(fields.count)
  items
}
