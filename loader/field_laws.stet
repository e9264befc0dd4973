// Why a Grid has each field of each good row, and why those can be read past their ends.

part of fields

// Where a row's item of the first column is, in a Grid's `starts`.
pub spec fn place_of(row: Int, stride: Int) -> Int {
  opaque

  (row - row % lanes) * stride + row % lanes
}

spec fn offset_in<At: Offset>(starts: [At], place: Int) -> Int {
  if 0 <= place < starts.size { starts[place].to_int() } else { 0 }
}

// Whether `starts` has the first `count` rows.
spec fn has_rows<At: Offset>(starts: [At], rows: Rows<At>, width: Int, count: Int) -> Bool {
  every row in 0..count {
    every column in 0..=width { has_cell(starts, rows, width, row, column) }
  }
}

spec fn has_cell<At: Offset>(
  starts: [At],
  rows: Rows<At>,
  width: Int,
  row: Int,
  column: Int,
) -> Bool {
  place = place_of(row, width + 1) + column * lanes
  0 <= place_of(row, width + 1)
    and 0 <= place < starts.size
    and starts[place].to_int()
      == rows.start(offset_in(rows.good, min(row, rows.good.size - 1)) + column)
}

// Whether `starts` is `before`, and then the first `count` columns of a group.
spec fn has_columns<At: Offset>(
  starts: [At],
  before: [At],
  all_starts: [At],
  good: [At; lanes],
  count: Int,
) -> Bool {
  count >= 0
    and starts.size == before.size + count * lanes
    and (every i in 0..before.size { starts[i] == before[i] })
    and every i in before.size..starts.size {
      starts[i].to_int() == offset_in(
        all_starts,
        good[(i - before.size) % lanes].to_int() + (i - before.size) / lanes,
      )
    }
}

proof fn adding_a_group<At: Offset>(
  before: [At],
  starts: [At],
  rows: Rows<At>,
  good: [At; lanes],
  width: Int,
  first: Int,
) {
  require 0 <= first < rows.good.size, first % lanes == 0, 0 <= width
  require before.size == first * (width + 1), has_rows(before, rows, width, first)
  require every k in 0..lanes { good[k] == rows.good[min(first + k, rows.good.size - 1)] }
  require has_columns(starts, before, rows.starts, good, width + 1)

  claim has_rows(starts, rows, width, first + lanes)
}

proof fn column_is_laid_out<At: Offset>(fields: Fields<At>, grid: Grid<At>, column: Int) {
  spec rows = grid.rows

  require 0 <= column < grid.width
  require fields.text == grid.text, fields.count == grid.count, fields.stride == grid.width + 1
  require if grid.count > 0 and column * lanes <= grid.starts.size {
    fields.starts == grid.starts[column * lanes..]
  }

  claim fields.are_laid_out()
  claim every row in 0..fields.count {
    field = rows.good[row].to_int() + column
    fields.start(row) == rows.start(field) and fields.end(row) == rows.start(field + 1) - 1
  }

  prove every row in 0..fields.count.round_up(lanes) {
    field = rows.good[min(row, fields.count - 1)].to_int() + column
    place_of(row, fields.stride) + lanes < fields.starts.size
      and fields.start(row) == rows.start(field)
      and fields.end(row) == rows.start(field + 1) - 1
  }
}

spec fn Fields.has_size(self, size: Int) -> Bool {
  0 <= size <= @text.size and (size == 0 or any row in 0..@count { @size(row) == size })
}

pub proof fn sizes_fit_the_text<At: Offset>(fields: Fields<At>, row: Int) {
  require fields.are_laid_out(), 0 <= row <= fields.count

  claim 0 <= fields.size_before(row) <= if row == 0 { 0 } else { fields.end(row - 1) }
  claim fields.size_before(row) <= fields.text.size

  if row > 0 { sizes_fit_the_text(fields, row - 1) }
}

proof fn padding_repeats_the_last<At: Offset>(fields: Fields<At>, row: Int) {
  require fields.are_laid_out(), 0 < fields.count <= row <= fields.count.round_up(lanes)

  claim fields.size_before(row)
    == fields.size_before(fields.count) + (row - fields.count) * fields.size(fields.count - 1)

  if row > fields.count { padding_repeats_the_last(fields, row - 1) }
}

// Whether a row's field is an unquoted marker. `fields` are that column of `rows`.
pub spec fn is_marker<At: Offset>(
  fields: Fields<At>,
  row: Int,
  markers: Markers,
  rows: Rows<At>,
  column: Int,
) -> Bool {
  opaque

  is_spelled(fields.field(row), markers.spellings)
    and not has_quote(rows.quoted, offset_in(rows.good, min(row, fields.count - 1)) + column)
}

// Whether `bounds` has a row's field, or else an empty one at its end.
pub spec fn has_bounds<At: Offset>(
  bounds: [At],
  fields: Fields<At>,
  row: Int,
  is_emptied: Bool,
) -> Bool {
  place = 2 * row - row % lanes
  0 <= place
    and place + lanes < bounds.size
    and bounds[place].to_int() == (if is_emptied { fields.end(row) } else { fields.start(row) })
    and bounds[place + lanes].to_int() == fields.end(row) + 1
}
