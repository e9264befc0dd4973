// Where one column's fields are, gathered so that its readers can take a vector of them at a time.

import cpu/simd
import cpu/simd512
import ./marks { Offset }
import ./rows { Rows }
import ./vectors { lane_mask }

// The readers take this many fields at a time.
pub const lanes = 16

// Field `row` is the `sizes[row]` bytes at `starts[row]` in `text`, for each of `count` rows. Empty
// fields pad the lists to a multiple of `lanes`.
pub data Fields {
  text: [u8],
  count: Size,
  starts: List<Int>,
  sizes: List<Int>,
  shortest: Size = 0,
  longest: Size = 0,
  total_size: Size = 0,
}

// One of these serves each column in turn.
pub fn Fields.new(rows: Rows) -> Fields {
  padded = rows.count().round_up(lanes)
  Fields {
    text: rows.text,
    count: rows.count(),
    starts: List.filled(padded, 0),
    sizes: List.filled(padded, 0),
  }
}

pub simd fn Fields.select(edit self, rows: Rows, column: Size) {
  simd512.enable()
  simd.enable_gathers()
  (own, next) = (rows.starts[column..], rows.starts[column + 1..])
  cut = @count - @count % lanes
  for first in 0..cut by lanes {
    good = rows.good[first..first + lanes]
    var start = [Offset(0); lanes], end = [Offset(0); lanes]
    for k in 0..lanes { start[k] = own[good[k]] }
    for k in 0..lanes { end[k] = next[good[k]] }
    for k in 0..lanes { @starts[first + k] = start[k] }
    for k in 0..lanes { @sizes[first + k] = Int(end[k]) - start[k] - 1 }
  }

  for row in cut..@count {
    @starts[row] = own[rows.good[row]]
    @sizes[row] = next[rows.good[row]] - @starts[row] - 1
  }

  var shortest = @text.size, longest = 0, total = 0
  for size in @sizes[..@count] {
    (shortest, longest, total) = (min(shortest, size), max(longest, size), total +% size)
  }

  (@shortest, @longest, @total_size) = (shortest, longest, total)
}

pub inline fn Fields.at(self, row: Size) -> [u8] { @text[@starts[row]..@starts[row] + @sizes[row]] }

// Has a bit for each row, which is set if its field is empty. If none is, the list is empty.
pub simd fn Fields.missing(self) -> List<u64> {
  simd512.enable()
  if @shortest > 0 { return [] }

  var missing = List.filled(@count.ceil_div(64), u64(0))
  for first in 0..@count by lanes {
    sizes = @sizes[first..first + lanes]
    missing[first / 64] |= lane_mask<lanes>(k => sizes[k] == 0) << (first % 64)
  }

  missing
}
