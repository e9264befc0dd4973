import ../tests/samples { Piece, bytes_of, csv }

// A span long enough to need Ints is too long for a test.
test "Int offsets give what u32s do" (pieces: [Piece], copies: u8, width: u8) {
  bytes = bytes_of(pieces).repeat(1 + copies % 20)
  shape = Shape { dialect: csv, width: 1 + width % 3 }
  expect parse<Int>(bytes, Boundary {}, shape) == parse<u32>(bytes, Boundary {}, shape)
}

test "Int offsets give what u32s do, with the options" (pieces: [Piece], copies: u8, kind: Kind) {
  bytes = concat(["a,7\n\"a\",a\n7,é\n", bytes_of(pieces)]).repeat(1 + copies % 20)
  shape = Shape {
    dialect: csv,
    width: 2,
    markers: Markers.of(["a"]),
    stated: [kind, none],
    chosen: [1],
  }

  expect parse<Int>(bytes, Boundary {}, shape) == parse<u32>(bytes, Boundary {}, shape)
}
