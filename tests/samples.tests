// Builds inputs for generated tests. Random bytes seldom have enough quotes and line breaks.

import ../loader/quoting { Dialect }

pub const csv = Dialect { separator: ',' }
pub const commented = Dialect { separator: ',', comment: '#' }

pub table Piece | text: Str {
  quote         | "\""
  two_quotes    | "\"\""
  comma         | ","
  line_feed     | "\n"
  line_ending   | "\r\n"
  lone_return   | "\r"
  letter        | "a"
  digit         | "7"
  accent        | "é"
  quoted_field  | ",\"x,\ny\","
  hash          | "#"
  comment       | "\n#,\""
  long_word     | "abcdefghijklmnopqrstuvwxyz0123456789"
}

pub fn bytes_of(pieces: [Piece]) -> List<u8> {
  var bytes = List<u8>()
  for piece in pieces { bytes.extend(piece.text) }
  bytes
}

// Every sequence of `size` bytes from the alphabet.
pub fn spellings(alphabet: Str, size: Size) -> List<List<u8>> {
  List.filled_by(alphabet.size.pow(size), code => {
    List.filled_by(size, i => alphabet[code / alphabet.size.pow(i) % alphabet.size])
  })
}

expect spellings("ab", 2).map(bytes => bytes.utf8_lossy()) == ["aa", "ba", "ab", "bb"]
