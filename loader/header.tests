import ../tests/samples { csv }

fn first_row(text: Str) -> FirstRow? { find_first_row(text, Boundary {}, csv) }

test "the first row comes after any blank lines, and may take several" {
  expect first_row("\n\r\nid,,\"a,\n\"\"b\"\r\n1,2,3\n") == FirstRow {
    next: Boundary { offset: 17, lines: 4, rows: 3 },
    width: 3,
    names: ["id", "", "a,\n\"b"],
    bad: none,
  }
}

test "a bad first row still has a width" {
  row = try first_row("\na\",b")
  expect row.width == 2 and row.bad?.line == 2 and row.bad?.problem == :stray_quote
}

expect first_row(each("", "\n", "\r\n\n", "\n\r")) is none
