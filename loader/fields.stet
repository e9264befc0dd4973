// Where the good rows' fields are, laid out so that a column can be read a vector at a time.

part field_laws

import cpu/simd512
import ./markers { Markers, has_quote, is_quoted, is_spelled }
import ./offsets { Offset, max_span }
import ./rows { Rows }
import ./splits { overread }
import ./vectors { has_lane, lane_mask }

// The rows are taken in groups of this many, with one in each lane. The last row is repeated to
// fill the last group.
pub const lanes = 16

// For each group in turn, `starts` has where its rows' first fields start, then where their second
// fields do, and so on. After the last column comes where the rows end.
pub type Grid<At: Offset> {
  text: [u8],
  count: Size,
  pub readonly width: Size,
  starts: List<At>,
  pub readonly rows: ProofOnly<Rows<At>>,
}
  claim @rows.have_room(@width) and @text == @rows.text and @count == @rows.good.size
  claim has_rows(@starts, @rows, @width, @count.round_up(lanes))

pub simd fn Grid.of(rows: Rows<At>, width: Size) -> Grid<At> {
  proved require rows.have_room(width)

  claim result.rows == rows and result.width == width
  claim never panics

  simd512.enable()
  count = rows.good.size
  var starts = List<At>()
  starts.reserve_exact(count.round_up(lanes) * (width + 1) + lanes * lanes)
  for first in 0..count by lanes {
    var good = [At.of_size(0); lanes]
    if first + lanes <= count {
      for k in 0..lanes { good[k] = rows.good[first + k] }
    } else {
      for k in 0..lanes { good[k] = rows.good[min(first + k, count - 1)] }
    }

    spec before = starts
    push_group(edit starts, rows.starts, good, width)
    proof adding_a_group(before, starts, rows, good, width, first)
  }

  Grid { text: rows.text, count, width, starts, rows: proof_only(rows) }
}

// `good` has the number of each row's first field, and `all_starts` has where each field starts.
inline fn push_group<At: Offset>(
  edit starts: List<At>,
  all_starts: [At],
  good: [At; lanes],
  width: Size,
) {
  proved require starts.size <= 4 * max_span and width <= 2 * max_span
  proved require every k in 0..lanes {
    0 <= good[k].to_int() and good[k].to_int() + width + lanes <= all_starts.size
  }

  claim has_columns(starts, old starts, all_starts, good, width + 1)
  claim never panics

  for column in 0..=width by lanes {
    var square = [[At.of_size(0); lanes]; lanes]
    for k in 0..lanes {
      invariant every j in 0..k {
        every i in 0..lanes { square[j][i] == all_starts[good[j].to_int() + column + i] }
      }

      from = good[k].to_int() + column
      row = all_starts[from..from + lanes]
      for i in 0..lanes { square[k][i] = row[i] }
    }

    turned = transposed(square)
    for k in 0..lanes {
      invariant has_columns(starts, old starts, all_starts, good, min(column + k, width + 1))

      if column + k <= width { starts.extend(turned[k]) }
    }
  }
}

inline fn transposed<At: Offset>(square: [[At; lanes]; lanes]) -> [[At; lanes]; lanes] {
  claim every k in 0..lanes {
    every i in 0..lanes { result[k][i] == square[i][k] }
  }

  claim never panics

  once = interleaved(square)
  twice = interleaved(once)
  thrice = interleaved(twice)
  turned = interleaved(thrice)

  turned
}

// Four of these turn a square's rows into its columns.
inline fn interleaved<At: Offset>(square: [[At; lanes]; lanes]) -> [[At; lanes]; lanes] {
  claim every k in 0..lanes {
    every i in 0..lanes { result[k][i] == square[k / 2 + i % 2 * 8][k % 2 * 8 + i / 2] }
  }

  claim never panics

  var mixed = square
  for k in 0..lanes {
    for i in 0..lanes {
      mixed[k][i] = square[k / 2 + i % 2 * (lanes / 2)][k % 2 * (lanes / 2) + i / 2]
    }
  }

  mixed
}

// One column of a Grid. The group whose first row is `first` is at `first * stride` in `starts`.
pub data Fields<At: Offset> {
  text: [u8],
  count: Size,
  starts: [At],
  stride: Size,
  shortest: Size = 0,
  longest: Size = 0,
}

// The bytes of a row's field.
pub spec fn Fields.field(self, row: Int) -> [u8] {
  (start, end) = (@start(row), @end(row))
  if 0 <= start <= end <= @text.size { @text[start..end] } else { [] }
}

pub spec fn Fields.start(self, row: Int) -> Int {
  opaque

  offset_in(@starts, place_of(row, @stride))
}

pub spec fn Fields.end(self, row: Int) -> Int {
  opaque

  offset_in(@starts, place_of(row, @stride) + lanes) - 1
}

pub spec fn Fields.size(self, row: Int) -> Int { @end(row) - @start(row) }

// Whether each field is in the text, with an ASCII byte and more to spare after it, and the last
// one fills the last group.
pub spec fn Fields.are_laid_out(self) -> Bool {
  @count <= 2 * max_span and @text.size <= 2 * max_span and every row in 0..@count.round_up(lanes) {
    place_of(row, @stride) + lanes < @starts.size
      and 0 <= @start(row) <= @end(row)
      and @end(row) + overread <= @text.size
      and @text[@end(row)] < 128
      and (row < @count or (@start(row) == @start(@count - 1) and @end(row) == @end(@count - 1)))
      and (row == 0 or row >= @count or @end(row - 1) <= @start(row))
  }
}

pub spec fn Fields.are_valid(self) -> Bool {
  @are_laid_out()
    and (every row in 0..@count.round_up(lanes) { @shortest <= @size(row) <= @longest })
    and (@longest == 0 or any row in 0..@count { @size(row) == @longest })
}

// Whether a group starts at this row.
pub spec fn Fields.has_group(self, first: Int) -> Bool {
  0 <= first < @count and first % lanes == 0
}

pub simd fn Grid.column(self, column: Size) -> Fields<At> {
  spec rows = @rows
  require column < @width

  claim result.are_valid() and result.count == rows.good.size and result.text == rows.text
  claim every row in 0..result.count {
    field = rows.good[row].to_int() + column
    result.start(row) == rows.start(field) and result.end(row) == rows.start(field + 1) - 1
  }

  claim never panics

  simd512.enable()
  starts = if @count == 0 { @starts[..] } else { @starts[column * lanes..] }
  fields = Fields { text: @text, count: @count, starts, stride: @width + 1 }
  proof column_is_laid_out(fields, self, column)
  fields.measured()
}

// The `bounds` of each group of these fields, which are a column of `rows`, but with each unquoted
// marker made empty. They're copied, since in a Grid a field's start is also the end of another.
pub simd fn Fields.bounds_without(
  self,
  markers: Markers,
  rows: Rows<At>,
  column: Size,
) -> List<At> {
  proved require @are_laid_out() and @count == rows.good.size
  proved require every field in rows.good { 0 <= field.to_int() + column <= 2 * max_span }

  claim result.size == 2 * @count.round_up(lanes)
  claim every row in 0..@count.round_up(lanes) {
    has_bounds(result, self, row, is_marker(self, row, markers, rows, column))
  }

  claim never panics

  simd512.enable()
  var all = List<At>()
  all.reserve_exact(2 * @count.round_up(lanes))
  for first in 0..@count by lanes {
    invariant all.size == 2 * first
    invariant every row in 0..first {
      has_bounds(all, self, row, is_marker(self, row, markers, rows, column))
    }

    bounds = @bounds(first)
    all.extend(bounds)
    for k in 0..lanes {
      invariant every row in 0..first + lanes {
        has_bounds(all, self, row, row < first + k and is_marker(self, row, markers, rows, column))
      }

      (start, end) = (bounds[k].to_int(), bounds[lanes + k].to_int() - 1)
      if markers.has(@text, start, end)
          and not is_quoted(rows.quoted, rows.good[min(first + k, @count - 1)].to_int() + column) {
        all[2 * first + k] = At.of_size(end)
      }
    }
  }

  all
}

// These fields, with the `bounds` that `bounds_without` gave.
pub simd fn Fields.with_bounds(
  self,
  bounds: [At],
  markers: ProofOnly<Markers>,
  rows: ProofOnly<Rows<At>>,
  column: ProofOnly<Int>,
) -> Fields<At> {
  proved require @are_laid_out()
  proved require every row in 0..@count.round_up(lanes) {
    has_bounds(bounds, self, row, is_marker(self, row, markers, rows, column))
  }

  claim result.are_valid() and result.count == @count
  claim every row in 0..@count {
    result.field(row) == if is_marker(self, row, markers, rows, column) { [] } else { @field(row) }
  }

  claim never panics

  simd512.enable()
  Fields { text: @text, count: @count, starts: bounds, stride: 2 }.measured()
}

inline fn Fields.measured(self) -> Fields<At> {
  proved require @are_laid_out()

  claim result.are_valid() and result.count == @count and result.text == @text
  claim every row in 0..@count.round_up(lanes) {
    result.start(row) == @start(row) and result.end(row) == @end(row)
  }

  claim never panics

  (shortest, longest) = @extremes()
  measured = Fields { ..self, shortest, longest }
  prove every row in 0..@count.round_up(lanes) {
    measured.start(row) == @start(row) and measured.end(row) == @end(row)
  }

  measured
}

// The sizes of the shortest and longest fields.
inline fn Fields.extremes(self) -> (Size, Size) {
  proved require @are_laid_out()

  claim every row in 0..@count.round_up(lanes) { result.0 <= @size(row) <= result.1 }
  claim result.1 == 0 or any row in 0..@count { @size(row) == result.1 }
  claim never panics

  var shortest = [Int.max_value(); lanes], longest = [0; lanes]
  for first in 0..@count by lanes {
    invariant every row in 0..first { shortest[row % lanes] <= @size(row) <= longest[row % lanes] }
    invariant every k in 0..lanes { shortest[k] >= 0 and @has_size(longest[k]) }

    sizes = @sizes(first)

    spec (low, high) = (shortest, longest)
    for k in 0..lanes {
      invariant every i in 0..lanes {
        shortest[i] == (if i < k { min(low[i], sizes[i]) } else { low[i] })
      }

      (shortest[k], longest[k]) = (min(shortest[k], sizes[k]), max(longest[k], sizes[k]))
    }
  }

  var least = @text.size, most = 0
  for k in 0..lanes {
    invariant every i in 0..k { least <= shortest[i] and longest[i] <= most }

    (least, most) = (min(least, shortest[k]), max(most, longest[k]))
  }

  (least, most)
}

// The sizes of the fields in the group whose first row is `first`.
pub inline fn Fields.sizes(self, first: Size) -> [Int; lanes] {
  proved require @are_laid_out() and @has_group(first)

  claim every k in 0..lanes {
    result[k] == @size(first + k) and 0 <= result[k] <= @text.size
  }

  claim never panics

  bounds = @bounds(first)
  var sizes = [0; lanes]
  for k in 0..lanes {
    sizes[k] = bounds[lanes + k].to_int() - bounds[k].to_int() - 1
  }

  sizes
}

// The sizes of the fields before this row, added up.
pub spec fn Fields.size_before(self, row: Int) -> Int {
  if row <= 0 { 0 } else { @size_before(row - 1) + @size(row - 1) }
}

pub simd fn Fields.total_size(self) -> Size {
  proved require @are_laid_out()

  claim result == @size_before(@count)
  claim never panics

  simd512.enable()
  var total = 0
  for first in 0..@count by lanes {
    invariant total == @size_before(first)

    sizes = @sizes(first)
    var sum = 0
    for k in 0..lanes {
      invariant total + sum == @size_before(first + k) and 0 <= sum <= k * 2 * max_span

      sum += sizes[k]
    }

    proof sizes_fit_the_text(self, first)
    total += sum
  }

  if @count > 0 {
    proof padding_repeats_the_last(self, @count.round_up(lanes))
    total -= (@count.round_up(lanes) - @count) * @at(@count - 1).size
  }

  total
}

// The starts of a group's fields, and then those of the fields after them.
pub inline fn Fields.bounds(self, first: Size) -> [At] {
  proved require @are_laid_out() and @has_group(first)

  claim result.size == 2 * lanes
  claim every k in 0..lanes {
    result[k].to_int() == @start(first + k) and result[lanes + k].to_int() == @end(first + k) + 1
  }

  claim never panics

  prove every k in 0..lanes { place_of(first + k, @stride) == first * @stride + k }

  @starts[first * @stride..][..2 * lanes]
}

pub fn Fields.at(self, row: Size) -> [u8] {
  proved require @are_laid_out() and row < @count.round_up(lanes)

  claim result == @field(row) and result.size == @size(row)
  claim never panics

  bounds = @bounds(row - row % lanes)
  @text[bounds[row % lanes].to_int()..bounds[lanes + row % lanes].to_int() - 1]
}

// Whether `missing` has a bit for just the empty fields.
pub spec fn Fields.are_empty_at(self, missing: [u64]) -> Bool {
  (missing.is_empty() or @count <= 64 * missing.size)
    and every row in 0..@count { is_missing_in(missing, row) == (@size(row) == 0) }
}

pub spec fn is_missing_in(missing: [u64], row: Int) -> Bool {
  0 <= row < 64 * missing.size and has_bit(missing[row / 64], row % 64)
}

pub inline fn has_missing_bit(missing: [u64], row: Size) -> Bool {
  claim result == is_missing_in(missing, row)

  row / 64 < missing.size and has_lane(missing[row / 64], row % 64)
}

// Has a bit for each row, which is set if its field is empty. If none is, the list is empty.
pub simd fn Fields.missing(self) -> List<u64> {
  proved require @are_valid()

  claim @are_empty_at(result)
  claim never panics

  simd512.enable()
  if @shortest > 0 { return [] }

  var missing = List.filled(@count.ceil_div(64), u64(0))
  for first in 0..@count by lanes {
    invariant every row in 0..64 * missing.size {
      is_missing_in(missing, row) == (row < first and @size(row) == 0)
    }

    sizes = @sizes(first)
    empty = lane_mask<lanes>(k => sizes[k] == 0)
    missing[first / 64] |= empty <<% (first % 64)
  }

  missing
}
