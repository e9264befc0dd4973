// Reads a whole column as Bools or numbers. Each reader returns none if a field doesn't fit, and
// gives an empty field false or 0.

import cpu/simd512
import ./fields { Fields, lanes }
import ./literals { bool_of, float_of, int_of, parse_bool, parse_float, parse_int }
import ./offsets { Offset }
import ./quick_literals {
  Lanes, floats_are_right, quick_floats_are_right, lanes_at, quick_bools, quick_floats, quick_ints,
}
import ./vectors { pop_bit }

// -0 is the only spelling of an integer that its value doesn't give back.
pub data Integers { items: List<Int>, has_minus_zero: Bool }

pub spec fn is_bool(field: [u8], item: Bool) -> Bool {
  if field.is_empty() { not item } else { bool_of(field) == item }
}

pub spec fn is_int(field: [u8], item: Int) -> Bool {
  if field.is_empty() { item == 0 } else { int_of(field) == item }
}

pub spec fn is_float(field: [u8], item: F64) -> Bool {
  if field.is_empty() { identical(item, 0.0) } else { identical(float_of(field), some(item)) }
}

pub simd fn read_bools<At: Offset>(fields: Fields<At>) -> List<Bool>? {
  proved require fields.are_valid()

  claim if result is some(items) {
    items.size == fields.count
      and every row in 0..fields.count { is_bool(fields.field(row), items[row]) }
  } else {
    any row in 0..fields.count { fields.size(row) > 0 and bool_of(fields.field(row)) is none }
  }

  claim never panics

  simd512.enable()
  var items = List<Bool>()
  items.reserve_exact(fields.count.round_up(lanes))
  for first in 0..fields.count by lanes {
    invariant items.size == first
      and every row in 0..first { is_bool(fields.field(row), items[row]) }

    group = lanes_at<1, At>(fields, first)
    prove every k in 0..lanes { has_field(group, k, fields, first + k) } by {
      lane_has_field(group, k, fields, first + k)
    }

    (values, doubts) = quick_bools(group)
    items.extend(values)
    if not settle_doubts(edit items, fields, first, doubts, parse_bool) { return none }
  }

  items.truncate(fields.count)
  items
}

pub fn read_ints<At: Offset>(fields: Fields<At>) -> Integers? {
  proved require fields.are_valid()

  claim are_ints(result, fields)
  claim never panics

  match fields.longest {
    0..=8 => ints_of<1, At>(fields)
    9..=16 => ints_of<2, At>(fields)
    17..=24 => ints_of<3, At>(fields)
    else => { none }
  }
}

pub spec fn are_ints<At: Offset>(found: Integers?, fields: Fields<At>) -> Bool {
  if found is some(integers) {
    integers.items.size == fields.count
      and (every row in 0..fields.count { is_int(fields.field(row), integers.items[row]) })
      and (integers.has_minus_zero or every row in 0..fields.count { fields.field(row) != "-0" })
  } else {
    any row in 0..fields.count { fields.size(row) > 0 and int_of(fields.field(row)) is none }
  }
}

pub spec fn are_floats<At: Offset>(found: List<F64>?, fields: Fields<At>) -> Bool {
  if found is some(items) {
    items.size == fields.count
      and every row in 0..fields.count { is_float(fields.field(row), items[row]) }
  } else {
    any row in 0..fields.count { fields.size(row) > 0 and float_of(fields.field(row)) is none }
  }
}

pub fn read_floats<At: Offset>(fields: Fields<At>) -> List<F64>? {
  proved require fields.are_valid()

  claim if result is some(items) { items.size == fields.count }
  claim if result is none or quick_floats_are_right() { are_floats(result, fields) }
  claim never panics

  match fields.longest {
    0..=8 => floats_of<1, At>(fields)
    9..=16 => floats_of<2, At>(fields)
    else => floats_of<3, At>(fields)
  }
}

simd fn ints_of<n, At: Offset>(fields: Fields<At>) -> Integers? {
  proved require fields.are_valid() and 1 <= n <= 3 and fields.longest <= 8 * n

  claim are_ints(result, fields)
  claim never panics

  simd512.enable()
  var items = List<Int>(), has_minus_zero = false
  items.reserve_exact(fields.count.round_up(lanes))
  for first in 0..fields.count by lanes {
    invariant items.size == first
      and every row in 0..first { is_int(fields.field(row), items[row]) }
    invariant has_minus_zero or every row in 0..first { fields.field(row) != "-0" }

    group = lanes_at<n, At>(fields, first)
    prove every k in 0..lanes { has_field(group, k, fields, first + k) } by {
      lane_has_field(group, k, fields, first + k)
    }

    (values, doubts) = quick_ints<n>(group)
    items.extend(values)
    if not settle_doubts(edit items, fields, first, doubts, parse_int) { return none }
    if doubts != 0 and not has_minus_zero { has_minus_zero = group_has_minus_zero(fields, first) }
  }

  items.truncate(fields.count)
  Integers { items, has_minus_zero }
}

fn group_has_minus_zero<At: Offset>(fields: Fields<At>, first: Size) -> Bool {
  proved require fields.are_laid_out() and fields.has_group(first)

  claim result == any row in first..first + lanes { fields.field(row) == "-0" }
  claim never panics

  for row in first..first + lanes {
    if fields.at(row) == "-0" { return true }
  }

  false
}

simd fn floats_of<n, At: Offset>(fields: Fields<At>) -> List<F64>? {
  proved require fields.are_valid() and 1 <= n <= 3

  claim if result is some(items) { items.size == fields.count }
  claim if result is none or floats_are_right<n>() { are_floats(result, fields) }
  claim never panics

  simd512.enable()
  var items = List<F64>()
  items.reserve_exact(fields.count.round_up(lanes))
  for first in 0..fields.count by lanes {
    invariant if floats_are_right<n>() {
      every row in 0..first { is_float(fields.field(row), items[row]) }
    }

    group = lanes_at<n, At>(fields, first)
    prove every k in 0..lanes { has_field(group, k, fields, first + k) } by {
      lane_has_field(group, k, fields, first + k)
    }

    (values, doubts) = quick_floats<n>(group)
    items.extend(values)
    if not settle_doubts(edit items, fields, first, doubts, float_item) { return none }
  }

  items.truncate(fields.count)
  items
}

// It's only tested that `quick_floats` never doubts an empty field. With this, it's proved that a
// column is refused only if a field doesn't fit.
fn float_item(field: [u8]) -> F64? {
  if field.is_empty() { 0.0 } else { parse_float(field) }
}

// Parses each doubted field of the last group the plain way. Returns false if one doesn't fit.
inline fn settle_doubts<T: Plain, At: Offset>(
  edit items: List<T>,
  fields: Fields<At>,
  first: Size,
  doubts: u64,
  parse: fn([u8]) -> T?,
) -> Bool {
  proved require fields.are_laid_out() and fields.has_group(first) and items.size == first + lanes
  proved require every k in lanes..64 { not has_bit(doubts, k) }

  claim items.size == old items.size
  claim if result {
    every row in 0..items.size {
      identical(
        some(items[row]),
        if has_bit(doubts, row - first) {
          parse(fields.field(row))
        } else {
          some((old items)[row])
        },
      )
    }
  } else {
    any row in first..min(first + lanes, fields.count) {
      parse(fields.field(row)) is none and any k in 0..lanes {
        has_bit(doubts, k) and fields.size(first + k) == fields.size(row)
      }
    }
  }

  claim never panics

  var left = doubts
  spec var done = 0
  while left != 0 {
    invariant every row in 0..items.size {
      identical(
        some(items[row]),
        if row - first < done and has_bit(doubts, row - first) {
          parse(fields.field(row))
        } else {
          some((old items)[row])
        },
      )
    }

    k = pop_bit(edit left, proof_only(doubts), proof_only(done))
    items[first + k] = parse(fields.at(first + k)) else return false
    spec done = k + 1
  }

  true
}

spec fn has_field<n, At: Offset>(group: Lanes<n>, k: Int, fields: Fields<At>, row: Int) -> Bool {
  require 0 <= k < lanes

  group.sizes[k] == fields.size(row)
    and fields.field(row).size == fields.size(row)
    and 0 <= fields.size(row) <= fields.longest
    and (fields.size(row) > 8 * n or group.field(k) == fields.field(row))
}

proof fn lane_has_field<n, At: Offset>(group: Lanes<n>, k: Int, fields: Fields<At>, row: Int) {
  require fields.are_valid(),
    0 <= row < fields.count.round_up(lanes),
    0 <= k < lanes,
    group.holds(k, fields.field(row))

  claim has_field(group, k, fields, row)
}
