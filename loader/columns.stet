// One column of a span's good rows, stored as its type.

import cpu/simd512
import ./fields { Fields }
import ./kinds { Fits, Kind }
import ./offsets { Offset }
import ./readers { Integers, read_bools, read_floats, read_ints }
import ./spelling { spell_integers }
import ./texts { Texts, read_texts }

// One field. An empty field is `missing`, whether or not it's quoted.
pub type Value = missing | bool(Bool) | int(Int) | float(F64) | text(Str)

Value is Shown {
  fn text(self) -> Text {
    match self {
      :missing => ""
      :bool(flag) => "{flag}"
      :int(number) => "{number}"
      :float(number) => "{number}"
      :text(text) => text
    }
  }
}

// Each list has an item for every row. A missing value's is false, 0 or "".
pub type Values =
  | empty
  | bool(List<Bool>)
  | int8(List<i8>)
  | int16(List<i16>)
  | int32(List<i32>)
  | int64(List<Int>)
  | float(List<F64>)
  | text(Texts)

// `missing` has a bit for each row, or is empty if no value is missing.
pub type Column { pub readonly values: Values, pub readonly size: Size, missing: List<u64> }

// Moves the column out, and leaves one with no rows.
pub fn take_column(edit column: Column) -> Column {
  replace(edit column, Column { values: :empty, size: 0, missing: [] })
}

pub fn Column.kind(self) -> Kind {
  match @values {
    :empty => :empty
    :bool(_) => :bool
    :int8(_) => :int8
    :int16(_) => :int16
    :int32(_) => :int32
    :int64(_) => :int64
    :float(_) => :float
    :text(_) => :text
  }
}

pub fn Column.is_missing(self, row: Size) -> Bool {
  require row < @size

  not @missing.is_empty() and (@missing[row / 64] >> (row % 64)) & 1 != 0
}

pub fn Column.at(self, row: Size) -> Value {
  require row < @size

  if @is_missing(row) { return :missing }
  match @values {
    :empty => :missing
    :bool(items) => :bool(items[row])
    :int8(items) => :int(items[row])
    :int16(items) => :int(items[row])
    :int32(items) => :int(items[row])
    :int64(items) => :int(items[row])
    :float(items) => :float(items[row])
    :text(texts) => :text(texts.at(row))
  }
}

// A column as the narrowest kind for its own rows. It `can_widen` if its values say how each was
// spelled, so that a wider kind can be had without reading the file again.
pub data Inferred { column: Column, fits: Fits, can_widen: Bool }

// A wrong guess usually costs one vector of fields. Returns none if a field isn't valid UTF-8.
pub fn infer_column<At: Offset>(fields: Fields<At>) -> Inferred? {
  proved require fields.are_valid()

  (values, fits, can_widen) = try infer_values(fields)
  column = Column { values, size: fields.count, missing: fields.missing() }
  Inferred { column, fits, can_widen }
}

fn infer_values<At: Offset>(fields: Fields<At>) -> (Values, Fits, Bool)? {
  proved require fields.are_valid()

  if fields.longest == 0 { return (:empty, Fits.no_values(), true) }
  if take read_ints(fields) is some(Integers { items, has_minus_zero }) {
    fits = fits_of(items)
    return (pack(items, fits.narrowest()), fits, not has_minus_zero)
  }

  if read_floats(fields) is some(floats) { return (:float(floats), Fits.text_and(:float), false) }
  if read_bools(fields) is some(bools) { return (:bool(bools), Fits.text_and(:bool), false) }
  (:text(try read_texts(fields)), Fits.text_and(:text), false)
}

// What `read_column` would give, for a column that `can_widen` and a kind that fits it.
pub simd fn widen_column(column: Column, kind: Kind) -> Column {
  simd512.enable()
  numbers: List<Int> = match column.values {
    :empty => List.filled(column.size, 0)
    :int8(items) => items.map(item => Int(item))
    :int16(items) => items.map(item => Int(item))
    :int32(items) => items.map(item => Int(item))
    :int64(items) => copy items
    :bool(_) | :float(_) | :text(_) => panic("only an empty column or integers can be widened")
  }

  values: Values = match kind {
    :empty => :empty
    :bool => :bool(List.filled(column.size, false))
    :int8 | :int16 | :int32 | :int64 => pack(numbers, kind)
    :float => :float(numbers.map(number => F64(number)))
    :text => :text(spell_integers(numbers, column.missing))
  }

  Column { values, size: column.size, missing: column.missing }
}

// Reads a column as `kind`, or returns none if that doesn't fit.
pub fn read_column<At: Offset>(fields: Fields<At>, kind: Kind) -> Column? {
  proved require fields.are_valid()

  values: Values = match kind {
    :empty => if fields.longest == 0 { :empty } else { return none }
    :bool => :bool(try read_bools(fields))
    :int8 | :int16 | :int32 | :int64 => {
      numbers = (try read_ints(fields)).items
      if not fits_of(numbers).has(kind) { return none }
      pack(numbers, kind)
    }
    :float => :float(try read_floats(fields))
    :text => :text(try read_texts(fields))
  }

  Column { values, size: fields.count, missing: fields.missing() }
}

// The range starts at 0, which stands for missing values and fits every kind of number.
simd fn fits_of(numbers: [Int]) -> Fits {
  simd512.enable()
  var low = 0, high = 0
  for number in numbers { (low, high) = (min(low, number), max(high, number)) }
  Fits.integers(low, high)
}

simd fn pack(take numbers: List<Int>, kind: Kind) -> Values {
  simd512.enable()
  match kind {
    :int8 => :int8(numbers.map(number => i8(number)))
    :int16 => :int16(numbers.map(number => i16(number)))
    :int32 => :int32(numbers.map(number => i32(number)))
    :int64 => :int64(numbers)
    :empty | :bool | :float | :text => panic("{kind} isn't a kind of integer")
  }
}
