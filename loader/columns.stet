// One column of a span's good rows, stored as its type.

import ./kinds { Fits, Kind }
import ./quick_literals { bool_at, float_at, int_at }
import ./rows { Rows }

const short_text = 32

// One field. An empty field is `missing`, whether or not it's quoted.
pub type Value = missing | bool(Bool) | int(Int) | float(F64) | text(Str)

Value is Shown {
  fn text(self) -> Text {
    match self {
      :missing => ""
      :bool(flag) => "{flag}"
      :int(number) => "{number}"
      :float(number) => "{number}"
      :text(text) => text
    }
  }
}

// Each list has an item for every row. A missing value's is false, 0 or "".
pub type Values =
  | empty
  | bool(List<Bool>)
  | int8(List<i8>)
  | int16(List<i16>)
  | int32(List<i32>)
  | int64(List<Int>)
  | float(List<F64>)
  | text(Texts)

// Many texts in one buffer. Text `i` is `joined[bounds[i]..bounds[i + 1]]`.
pub type Texts { joined: Text, bounds: List<Size> }

pub fn Texts.at(self, row: Size) -> Str { @joined[@bounds[row]..@bounds[row + 1]] }

// `missing` has a bit for each row.
pub type Column { pub readonly values: Values, pub readonly size: Size, missing: List<u64> }

pub fn Column.kind(self) -> Kind {
  match @values {
    :empty => :empty
    :bool(_) => :bool
    :int8(_) => :int8
    :int16(_) => :int16
    :int32(_) => :int32
    :int64(_) => :int64
    :float(_) => :float
    :text(_) => :text
  }
}

pub fn Column.is_missing(self, row: Size) -> Bool {
  require row < @size

  (@missing[row / 64] >> (row % 64)) & 1 != 0
}

pub fn Column.at(self, row: Size) -> Value {
  require row < @size

  if @is_missing(row) { return :missing }
  match @values {
    :empty => :missing
    :bool(items) => :bool(items[row])
    :int8(items) => :int(items[row])
    :int16(items) => :int(items[row])
    :int32(items) => :int(items[row])
    :int64(items) => :int(items[row])
    :float(items) => :float(items[row])
    :text(texts) => :text(texts.at(row))
  }
}

// Reads a column as the narrowest kind that fits these rows. A wrong guess usually costs one field.
pub fn infer_column(rows: Rows, column: Size) -> (Column, Fits) {
  var reader = ColumnReader.new(rows, column)
  (values, fits) = reader.infer()
  (Column { values, size: rows.count(), missing: reader.missing }, fits)
}

// Reads a column as `kind`, or returns none if that doesn't fit.
pub fn read_column(rows: Rows, column: Size, kind: Kind) -> Column? {
  var reader = ColumnReader.new(rows, column)
  values: Values = match kind {
    :empty => if reader.is_empty() { :empty } else { return none }
    :bool => :bool(try reader.parse(false, bool_at))
    :int8 | :int16 | :int32 | :int64 => {
      numbers = try reader.parse(0, int_at)
      if not fits_of(numbers).has(kind) { return none }
      pack(numbers, kind)
    }
    :float => :float(try reader.parse(0.0, float_at))
    :text => :text(reader.texts())
  }

  Column { values, size: rows.count(), missing: reader.missing }
}

// Every way of reading marks the missing values that it passes.
type ColumnReader { rows: read Rows, column: Size, missing: List<u64> }

fn ColumnReader.new(rows: Rows, column: Size) -> ColumnReader {
  ColumnReader { rows, column, missing: List.filled(rows.count().ceil_div(64), u64(0)) }
}

fn ColumnReader.infer(edit self) -> (Values, Fits) {
  if @is_empty() { return (:empty, Fits.no_values()) }
  if @parse(0, int_at) is some(numbers) {
    fits = fits_of(numbers)
    return (pack(numbers, fits.narrowest()), fits)
  }

  if @parse(0.0, float_at) is some(floats) { return (:float(floats), Fits.text_and(:float)) }
  if @parse(false, bool_at) is some(bools) { return (:bool(bools), Fits.text_and(:bool)) }
  (:text(@texts()), Fits.text_and(:text))
}

inline fn ColumnReader.mark_missing(edit self, row: Size) {
  @missing[row / 64] |= u64(1) << (row % 64)
}

fn ColumnReader.is_empty(edit self) -> Bool {
  for row in 0..@rows.count() {
    (start, end) = @rows.field(row, @column)
    if start < end { return false }
    @mark_missing(row)
  }

  true
}

simd fn ColumnReader.parse<T: Plain>(
  edit self,
  zero: T,
  parse_one: fn([u8], Size, Size) -> T?,
) -> List<T>? {
  var items = List<T>()
  items.reserve_exact(@rows.count())
  for row in 0..@rows.count() {
    (start, end) = @rows.field(row, @column)
    if start == end {
      @mark_missing(row)
      items.push(zero)
    } else {
      items.push(try parse_one(@rows.text, start, end))
    }
  }

  items
}

simd fn ColumnReader.texts(edit self) -> Texts {
  var bounds = List<Size>.filled(@rows.count() + 1, 0), starts = List<Size>.filled(@rows.count(), 0)
  var size: Size = 0
  for row in 0..@rows.count() {
    (start, end) = @rows.field(row, @column)
    if start == end { @mark_missing(row) }
    size += end - start
    (starts[row], bounds[row + 1]) = (start, size)
  }

  var joined = List.filled(size + short_text, u8(0))
  for row, start in starts {
    (at, length) = (bounds[row], bounds[row + 1] - bounds[row])

    // A copy of a fixed size needs no call. The next text overwrites whatever is extra.
    if length <= short_text {
      joined[at..at + short_text].copy_from(@rows.text[start..start + short_text])
    } else {
      joined[at..at + length].copy_from(@rows.text[start..start + length])
    }
  }

  joined.truncate(size)
  Texts { joined: joined.into_text() else panic("a good row is valid UTF-8"), bounds }
}

// The range starts at 0, which stands for missing values and fits every kind of number.
simd fn fits_of(numbers: [Int]) -> Fits {
  var low = 0, high = 0
  for number in numbers { (low, high) = (min(low, number), max(high, number)) }
  Fits.integers(low, high)
}

fn pack(take numbers: List<Int>, kind: Kind) -> Values {
  match kind {
    :int8 => :int8(numbers.map(number => i8(number)))
    :int16 => :int16(numbers.map(number => i16(number)))
    :int32 => :int32(numbers.map(number => i32(number)))
    :int64 => :int64(numbers)
    :empty | :bool | :float | :text => panic("{kind} isn't a kind of integer")
  }
}
