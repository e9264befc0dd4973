// Where the good rows' fields are, laid out so that a column can be read a vector at a time.

import cpu/simd512
import ./offsets { Offset }
import ./rows { Rows }
import ./vectors { lane_mask }

// The rows are taken in groups of this many. The last row is repeated to fill the last group.
pub const lanes = 16

// For each group in turn, `starts` has where its rows' first fields start, then where their second
// fields do, and so on. After the last column comes where the rows end.
pub type Grid<At: Offset> { text: [u8], count: Size, width: Size, starts: List<At> }

pub simd fn Grid.of(rows: Rows<At>, width: Size) -> Grid<At> {
  simd512.enable()
  count = rows.good.size
  var starts = List<At>()
  starts.reserve_exact(count.round_up(lanes) * (width + 1) + lanes * lanes)
  for first in 0..count by lanes {
    var good = [At.of_size(0); lanes]
    if first + lanes <= count {
      for k in 0..lanes { good[k] = rows.good[first + k] }
    } else {
      for k in 0..lanes { good[k] = rows.good[min(first + k, count - 1)] }
    }

    for column in 0..=width by lanes {
      var square = [[At.of_size(0); lanes]; lanes]
      for k in 0..lanes {
        from = good[k].to_int() + column
        row = rows.starts[from..from + lanes]
        for i in 0..lanes { square[k][i] = row[i] }
      }

      square = interleaved(interleaved(interleaved(interleaved(square))))
      for k in 0..lanes {
        if column + k <= width { starts.extend(square[k]) }
      }
    }
  }

  Grid { text: rows.text, count, width, starts }
}

// Four of these turn a square's rows into its columns.
inline fn interleaved<At: Offset>(square: [[At; lanes]; lanes]) -> [[At; lanes]; lanes] {
  var mixed = square
  for k in 0..lanes {
    for i in 0..lanes {
      mixed[k][i] = square[k / 2 + i % 2 * (lanes / 2)][k % 2 * (lanes / 2) + i / 2]
    }
  }

  mixed
}

// One column of a Grid. The group whose first row is `first` is at `first * stride` in `starts`.
pub data Fields<At: Offset> {
  text: [u8],
  count: Size,
  starts: [At],
  stride: Size,
  shortest: Size = 0,
  longest: Size = 0,
}

pub simd fn Grid.column(self, column: Size) -> Fields<At> {
  simd512.enable()
  starts = if @count == 0 { @starts[..] } else { @starts[column * lanes..] }
  fields = Fields { text: @text, count: @count, starts, stride: @width + 1 }
  var shortest = [Int.max_value(); lanes], longest = [0; lanes]
  for first in 0..@count by lanes {
    sizes = fields.sizes(first)
    for k in 0..lanes {
      (shortest[k], longest[k]) = (min(shortest[k], sizes[k]), max(longest[k], sizes[k]))
    }
  }

  var low = @text.size, high = 0
  for k in 0..lanes { (low, high) = (min(low, shortest[k]), max(high, longest[k])) }
  Fields { ..fields, shortest: low, longest: high }
}

// The sizes of the fields in the group whose first row is `first`.
pub inline fn Fields.sizes(self, first: Size) -> [Int; lanes] {
  bounds = @bounds(first)
  var sizes = [0; lanes]
  for k in 0..lanes {
    sizes[k] = bounds[lanes + k].to_int() - bounds[k].to_int() - 1
  }

  sizes
}

pub simd fn Fields.total_size(self) -> Size {
  simd512.enable()
  var total = 0
  for first in 0..@count by lanes {
    sizes = @sizes(first)
    var sum = 0
    for k in 0..lanes { sum += sizes[k] }
    total += sum
  }

  if @count > 0 {
    total -= (@count.round_up(lanes) - @count) * @at(@count - 1).size
  }

  total
}

// The starts of a group's fields, and then those of the fields after them.
pub inline fn Fields.bounds(self, first: Size) -> [At] { @starts[first * @stride..][..2 * lanes] }

pub fn Fields.at(self, row: Size) -> [u8] {
  bounds = @bounds(row - row % lanes)
  @text[bounds[row % lanes].to_int()..bounds[lanes + row % lanes].to_int() - 1]
}

// Has a bit for each row, which is set if its field is empty. If none is, the list is empty.
pub simd fn Fields.missing(self) -> List<u64> {
  simd512.enable()
  if @shortest > 0 { return [] }

  var missing = List.filled(@count.ceil_div(64), u64(0))
  for first in 0..@count by lanes {
    sizes = @sizes(first)
    missing[first / 64] |= lane_mask<lanes>(k => sizes[k] == 0) << (first % 64)
  }

  missing
}
