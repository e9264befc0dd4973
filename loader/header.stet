// Finds the first row, which gives the number of columns and usually their names.

import ./offsets { max_span }
import ./quoting { Boundary, Reading, Separator }
import ./rows { BadRow, Rows, Shape }

// `next` is where the row after it starts. `names` is empty if the row is `bad`.
pub data FirstRow { next: Boundary, width: Size, names: List<Text>, bad: BadRow? }

// `bytes` are those of a span that begins at `origin`. Returns none if all of its lines are blank.
pub fn find_first_row(bytes: [u8], origin: Boundary, separator: Separator) -> FirstRow? {
  require bytes.size <= max_span

  var reading = Reading {
    state: :may_open,
    size: origin.offset,
    lines: origin.lines,
    boundary: origin,
  }

  var start = origin, width: Size = 1
  for at, byte in bytes {
    if byte == separator and reading.state is not :quoted { width += 1 }
    reading = reading.after(byte, separator)
    if reading.boundary == start and at + 1 < bytes.size { continue }

    next = Boundary { ..reading.boundary, offset: reading.size }
    row = bytes[start.offset - origin.offset..=at]
    if row is ['\n'] | ['\r'] | ['\r', '\n'] {
      start = next
      continue
    }

    rows = Rows<Int>.of(row, start, Shape { separator, width })
    if rows.bad is [bad] { return FirstRow { next, width, names: [], bad } }
    return FirstRow { next, width, names: names_in(rows, width), bad: none }
  }

  none
}

fn names_in(header: Rows<Int>, width: Size) -> List<Text> {
  List.filled_by(width, column => {
    name = header.text[header.starts[column]..header.starts[column + 1] - 1]
    name.utf8() else panic("a good row is valid UTF-8")
  })
}
