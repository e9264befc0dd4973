// One column of a span's good rows, stored as its type.

part column_laws

import cpu/simd512
import ./fields { Fields, is_missing_in }
import ./kinds { Fits, Kind }
import ./literals { field_fits, is_in_range }
import ./offsets { Offset }
import ./quick_literals { quick_floats_are_right }
import ./readers { Integers, is_bool, is_float, is_int, read_bools, read_floats, read_ints }
import ./spelling { spell_integers }
import ./texts { Texts, are_utf8, read_texts }

// One field. An empty field is `missing`, whether or not it's quoted, and so is an unquoted marker.
pub type Value = missing | bool(Bool) | int(Int) | float(F64) | text(Str)

Value is Shown {
  fn text(self) -> Text {
    match self {
      :missing => ""
      :bool(flag) => "{flag}"
      :int(number) => "{number}"
      :float(number) => "{number}"
      :text(text) => text
    }
  }
}

// Each list has an item for every row. A missing value's is false, 0 or "".
pub type Values =
  | empty
  | bool(List<Bool>)
  | int8(List<i8>)
  | int16(List<i16>)
  | int32(List<i32>)
  | int64(List<Int>)
  | float(List<F64>)
  | text(Texts)

// `missing` has a bit for each row, or is empty if no value is missing.
pub type Column { pub readonly values: Values, pub readonly size: Size, missing: List<u64> }
  // Callers loop over a whole list, so an item too many would be taken for a value.
  claim @values.has_size(@size)

spec fn Values.has_size(self, size: Int) -> Bool {
  match self {
    :empty | :text(_) => true
    :bool(items) => items.size == size
    :int8(items) => items.size == size
    :int16(items) => items.size == size
    :int32(items) => items.size == size
    :int64(items) => items.size == size
    :float(items) => items.size == size
  }
}

pub spec fn all_fit<At: Offset>(fields: Fields<At>, kind: Kind) -> Bool {
  every row in 0..fields.count { field_fits(fields.field(row), kind) }
}

// Whether this is what the field spells, in a column of that kind. Just one value is.
pub spec fn Value.is_of(self, field: [u8], kind: Kind) -> Bool {
  match self {
    :missing => field.is_empty()
    :bool(flag) => kind is :bool and not field.is_empty() and is_bool(field, flag)
    :int(number) => is_integer(kind) and not field.is_empty() and is_int(field, number)
    :float(number) => kind is :float and not field.is_empty() and is_float(field, number)
    :text(text) => kind is :text and not field.is_empty() and text.bytes == field
  }
}

spec fn is_integer(kind: Kind) -> Bool { kind is :int8 | :int16 | :int32 | :int64 }

// Whether a row's item is what this field spells.
pub spec fn Values.has_field(self, row: Int, field: [u8]) -> Bool {
  0 <= row and match self {
    :empty => field.is_empty()
    :bool(items) => row < items.size and is_bool(field, items[row])
    :int8(items) => row < items.size and is_int(field, items[row])
    :int16(items) => row < items.size and is_int(field, items[row])
    :int32(items) => row < items.size and is_int(field, items[row])
    :int64(items) => row < items.size and is_int(field, items[row])
    :float(items) => row < items.size and is_float(field, items[row])
    :text(texts) => texts.bytes_at(row) == field
  }
}

pub spec fn Column.has_field(self, row: Int, field: [u8]) -> Bool {
  row < @size and @values.has_field(row, field) and is_missing_in(@missing, row) == field.is_empty()
}

spec fn Column.has_fields<At: Offset>(self, fields: Fields<At>) -> Bool {
  @size == fields.count and every row in 0..@size { @has_field(row, fields.field(row)) }
}

// Moves the column out, and leaves one with no rows.
pub fn take_column(edit column: Column) -> Column {
  replace(edit column, Column { values: :empty, size: 0, missing: [] })
}

pub fn Column.kind(self) -> Kind { @values.kind() }

fn Values.kind(self) -> Kind {
  match self {
    :empty => :empty
    :bool(_) => :bool
    :int8(_) => :int8
    :int16(_) => :int16
    :int32(_) => :int32
    :int64(_) => :int64
    :float(_) => :float
    :text(_) => :text
  }
}

pub fn Column.is_missing(self, row: Size) -> Bool {
  require row < @size

  claim result == is_missing_in(@missing, row)

  not @missing.is_empty() and (@missing[row / 64] >> (row % 64)) & 1 != 0
}

pub fn Column.at(self, row: Size) -> Value {
  require row < @size

  claim every field: List<u8> {
    if @has_field(row, field) { result.is_of(field, @kind()) }
  }

  if @is_missing(row) { return :missing }
  match @values {
    :empty => :missing
    :bool(items) => :bool(items[row])
    :int8(items) => :int(items[row])
    :int16(items) => :int(items[row])
    :int32(items) => :int(items[row])
    :int64(items) => :int(items[row])
    :float(items) => :float(items[row])
    :text(texts) => :text(texts.at(row))
  }
}

// What choosing a column's kind shows about its fields. It `can_widen` if its values say how each
// was spelled, so that a wider kind can be had without reading the file again.
pub data Inference { fits: Fits, can_widen: Bool = false }

// A column as the narrowest kind for its own rows.
pub data Inferred { column: Column, inference: Inference }

// A wrong guess usually costs one vector of fields. Returns none if a field isn't valid UTF-8.
pub fn infer_column<At: Offset>(fields: Fields<At>) -> Inferred? {
  proved require fields.are_valid()

  claim if result is none { not are_utf8(fields) }
  claim if result is not none and quick_floats_are_right() { are_utf8(fields) }
  claim if result is some(found) and (found.inference.can_widen or quick_floats_are_right()) {
    found.column.has_fields(fields)
      and found.column.kind() == found.inference.fits.narrowest()
      and every kind: Kind { found.inference.fits.has(kind) == all_fit(fields, kind) }
  }

  claim if result is some(found) and found.inference.can_widen {
    (found.column.kind() is :empty or is_integer(found.column.kind()))
      and every row in 0..fields.count { fields.field(row) != "-0" }
  }

  claim never panics

  proof fields_have_their_sizes(fields)
  prove every kind: Kind {
    if kind is not :text and all_fit(fields, kind) { are_utf8(fields) }
  } by {
    only_text_can_be_invalid(fields, kind)
  }

  if fields.longest == 0 {
    inference = Inference { fits: Fits.no_values(), can_widen: true }
    return Inferred { column: column_from(:empty, fields), inference }
  }

  if take read_ints(fields) is some(Integers { items, has_minus_zero }) {
    fits = fits_of(items)
    proof integers_fit_by_range(fields, items, fits)
    inference = Inference { fits, can_widen: not has_minus_zero }
    return Inferred { column: column_from(pack(items, fits.narrowest()), fields), inference }
  }

  values: Values = if read_floats(fields) is some(floats) {
    prove if quick_floats_are_right() { all_fit(fields, :float) and not all_fit(fields, :bool) }

    :float(floats)
  } else if read_bools(fields) is some(bools) {
    prove all_fit(fields, :bool)
    :bool(bools)
  } else {
    :text(try read_texts(fields))
  }

  inference = Inference { fits: Fits.text_and(values.kind()) }
  Inferred { column: column_from(values, fields), inference }
}

inline fn column_from<At: Offset>(take values: Values, fields: Fields<At>) -> Column {
  proved require fields.are_valid() and values.has_size(fields.count)

  claim result.kind() == values.kind()
  claim if values.are_of(fields) { result.has_fields(fields) }
  claim never panics

  Column { values, size: fields.count, missing: fields.missing() }
}

// Whether `wider` has the fields of `column`, as this kind.
pub spec fn is_widening(wider: Column, column: Column, kind: Kind) -> Bool {
  wider.kind() == kind and wider.size == column.size and every row in 0..column.size {
    every field: List<u8> {
      if column.has_field(row, field) and field != "-0" and field_fits(field, kind) {
        wider.has_field(row, field)
      }
    }
  }
}

// What `read_column` would give, for a column that `can_widen` and a kind that fits it.
pub simd fn widen_column(column: Column, kind: Kind) -> Column {
  claim is_widening(result, column, kind)

  simd512.enable()
  numbers = numbers_in(column)
  values = widened(numbers, kind, column.missing)
  Column { values, size: column.size, missing: column.missing }
}

inline fn numbers_in(column: Column) -> List<Int> {
  claim every row in 0..column.size {
    every field: List<u8> {
      if column.has_field(row, field) { row < result.size and is_int(field, result[row]) }
    }
  }

  match column.values {
    :empty => List.filled(column.size, 0)
    :int8(items) => items.map(item => Int(item))
    :int16(items) => items.map(item => Int(item))
    :int32(items) => items.map(item => Int(item))
    :int64(items) => copy items
    :bool(_) | :float(_) | :text(_) => panic("only an empty column or integers can be widened")
  }
}

inline fn widened(take numbers: List<Int>, kind: Kind, missing: [u64]) -> Values {
  claim result.kind() == kind and result.has_size(numbers.size)
  claim every row, number in numbers {
    every field: List<u8> {
      if is_int(field, number)
          and field != "-0"
          and field_fits(field, kind)
          and is_missing_in(missing, row) == field.is_empty() {
        result.has_field(row, field)
      }
    }
  }

  match kind {
    :empty => :empty
    :bool => :bool(List.filled(numbers.size, false))
    :int8 | :int16 | :int32 | :int64 => pack(numbers, kind)
    :float => :float(numbers.map(number => F64(number)))
    :text => :text(spell_integers(numbers, missing))
  }
}

// Reads a column as `kind`, or returns none if that doesn't fit.
pub fn read_column<At: Offset>(fields: Fields<At>, kind: Kind) -> Column? {
  proved require fields.are_valid()

  claim if result is none {
    not all_fit(fields, kind) or (kind is :text and not are_utf8(fields))
  }

  claim if kind is not :float or quick_floats_are_right() {
    (result is not none) == (all_fit(fields, kind) and (kind is not :text or are_utf8(fields)))
      and if result is some(column) { column.kind() == kind and column.has_fields(fields) }
  }

  claim never panics

  values: Values = match kind {
    :empty => if fields.longest == 0 { :empty } else { return none }
    :bool => :bool(try read_bools(fields))
    :int8 | :int16 | :int32 | :int64 => {
      numbers = (try read_ints(fields)).items
      fits = fits_of(numbers)
      if not fits.has(kind) { return none }
      pack(numbers, kind)
    }
    :float => :float(try read_floats(fields))
    :text => :text(try read_texts(fields))
  }

  column_from(values, fields)
}

// The range starts at 0, which stands for missing values and fits every kind of number.
simd fn fits_of(numbers: [Int]) -> Fits {
  claim are_fits_for(result, numbers)
  claim never panics

  simd512.enable()
  var low = 0, high = 0
  for at, number in numbers {
    invariant low <= 0 <= high and every i in 0..at { low <= numbers[i] <= high }
    invariant (low == 0 or numbers.has(low)) and (high == 0 or numbers.has(high))

    (low, high) = (min(low, number), max(high, number))
  }

  Fits.integers(low, high)
}

// It panics unless the kind fits.
simd fn pack(take numbers: List<Int>, kind: Kind) -> Values {
  claim result.kind() == kind and result.has_size(numbers.size)
  claim every row, number in numbers { result.has_number(row, number) }

  simd512.enable()
  match kind {
    :int8 => :int8(numbers.map(number => i8(number)))
    :int16 => :int16(numbers.map(number => i16(number)))
    :int32 => :int32(numbers.map(number => i32(number)))
    :int64 => :int64(numbers)
    :empty | :bool | :float | :text => panic("{kind} isn't a kind of integer")
  }
}
