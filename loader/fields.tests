import ../tests/samples { csv }
import ./quoting { Boundary }
import ./rows { Shape }

test "each field is found, however the rows and columns fall among the vectors" {
  (count, width) = (each(1, 15, 16, 17, 70), each(1, 15, 16, 17, 33))
  var text = ""
  for row in 0..count {
    text.add(List.filled_by(width, column => "{row}:{column}").join(",") + "\n")
    if row % 7 == 3 { text.add("a bad \"row\"\n") }
  }

  rows = Rows<u32>.of(text, Boundary {}, Shape { dialect: csv, width })
  grid = Grid.of(rows, width)
  for column in 0..width {
    fields = grid.column(column)
    expected = List.filled_by(count, row => "{row}:{column}")
    expect List.filled_by(fields.count, row => fields.at(row).utf8_lossy()) == expected
    expect fields.shortest == expected[0].size and fields.longest == expected[count - 1].size
    expect fields.total_size() == expected.sum(field => field.size)
  }
}
