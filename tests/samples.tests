// Builds inputs for generated tests. Random bytes seldom have enough quotes and line breaks.

import ../loader/quoting { Dialect }

pub const csv = Dialect { separator: ',' }
pub const commented = Dialect { separator: ',', comment: '#' }

pub table Piece | text: Str {
  quote         | "\""
  two_quotes    | "\"\""
  comma         | ","
  line_feed     | "\n"
  line_ending   | "\r\n"
  lone_return   | "\r"
  letter        | "a"
  digit         | "7"
  accent        | "é"
  quoted_field  | ",\"x,\ny\","
  hash          | "#"
  comment       | "\n#,\""
  long_word     | "abcdefghijklmnopqrstuvwxyz0123456789"
}

pub fn bytes_of(pieces: [Piece]) -> List<u8> {
  var bytes = List<u8>()
  for piece in pieces { bytes.extend(piece.text) }
  bytes
}
