import ../tests/samples { Piece, bytes_of, commented, csv }

fn read_csv(state: State, bytes: [u8]) -> Reading { read_from(state, bytes, csv) }

fn rows_in(text: Str) -> Int { read_csv(:row_start, text).boundary.rows }

test rows_in {
  "a,b\nc,d\n"     => 2
  "a,\"b\nc\"\n"   => 1
  "\"a\"\"\nb\"\n" => 1
  "\"a\nb\n"       => 0
  "5\" disk\nb\n"  => 2
  "a\"\"\nb\n"     => 2
  "\"a\"b\"\nc\n"  => 2
}

fn commented_rows_in(text: Str) -> Int { read_from(:row_start, text, commented).boundary.rows }

test commented_rows_in {
  "#a,\"b\nc\n"     => 2
  "a\n#,\"\n#\"\n"  => 3
  "a,#,\"b\nc\n"    => 0
  " #,\"b\nc\n"     => 0
  "\"a\n#b\"\nc\n"  => 2
  "\"a\"#,\"b\nc\n" => 0
}

test "a boundary counts the line breaks inside quotes as lines" {
  reading = read_csv(:row_start, "\"a\nb\"\n\"c\n")
  expect reading.boundary == Boundary { offset: 6, lines: 2, rows: 1 }
  expect reading.lines == 3 and reading.state == :quoted
}

test "joining two readings is reading straight through" (front: [Piece], back: [Piece]) {
  before = read_csv(:row_start, bytes_of(front))
  joined = before.then(read_csv(before.state, bytes_of(back)))
  expect joined == read_csv(:row_start, bytes_of(front) + bytes_of(back))
}
