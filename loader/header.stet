// Finds the first row, which gives the number of columns and usually their names.

import ./offsets { max_span }
import ./quoting { Boundary, Input, Reading, Dialect }
import ./rows { BadRow, Rows, Rules, Shape, cell_is_in_text }

// `next` is where the row after it starts. `names` is empty if the row is `bad`.
pub data FirstRow { next: Boundary, width: Size, names: List<Text>, bad: BadRow? }

// `bytes` are those of a span that begins at `origin`. Returns none if all of its lines are blank
// or comments.
pub fn find_first_row(bytes: [u8], origin: Boundary, dialect: Dialect) -> FirstRow? {
  spec span = Input { bytes, dialect }
  require bytes.size <= max_span

  // Only blank lines and comments are passed over, and the records start just after the row.
  claim is_first_row(result, span, origin)

  var reading = Reading {
    state: :row_start,
    size: origin.offset,
    lines: origin.lines,
    boundary: origin,
  }

  var start = origin, width: Size = 1
  for at, byte in bytes {
    spec from = start.offset - origin.offset

    invariant reading.state == span.state(at)
      and reading.size == origin.offset + at
      and reading.lines == origin.lines + span.lines(at)
    invariant reading.boundary.rows == origin.rows + span.rows(at)
    invariant 0 <= from <= at and is_skipped_before(span, from)
    invariant if at == bytes.size {
      from == at
    } else {
      reading.boundary == start and span.starts_row(from) and span.rows(from) == span.rows(at)
    }

    invariant width == 1 + span.count(:field_end, at) - span.count(:field_end, from)

    // Only a row's first byte can start a comment. An importer's proof fails without this step.
    invariant if from < at { span.state(at) is not :row_start }
    invariant if from < at {
      (span.state(at) is :comment) == span.has(:comment_char, from)
    }

    invariant if span.has(:comment_char, from) { width == 1 and is_skipped_before(span, at) }

    if byte != '\n' and reading.state.ends_field(byte, dialect) { width += 1 }
    reading = reading.after(byte, dialect)
    if reading.boundary == start and at + 1 < bytes.size { continue }

    next = Boundary { ..reading.boundary, offset: reading.size }
    row = bytes[start.offset - origin.offset..=at]
    if row is ['\n'] | ['\r'] | ['\r', '\n'] or dialect.is_comment_char(row[0]) {
      start = next
      continue
    }

    (names, bad) = read_names(row, start, Shape { dialect, width })
    first = FirstRow { next, width, names, bad }
    prove first.is_row_at(span, origin, start.offset - origin.offset)
    return first
  }

  none
}

// Whether the first `size` bytes are all line endings or comments.
pub spec fn is_skipped_before(span: Input, size: Int) -> Bool {
  every at in 0..size {
    span.byte(at) == '\n'
      or (span.byte(at) == '\r' and span.byte(at + 1) == '\n')
      or span.state(at + 1) is :comment
  }
}

pub spec fn is_first_row(found: FirstRow?, span: Input, origin: Boundary) -> Bool {
  first = found else return is_skipped_before(span, span.bytes.size)
  any from in 0..span.bytes.size { first.is_row_at(span, origin, from) }
}

// Whether it's the row that starts at `from`, which is the first that isn't blank or a comment.
pub spec fn FirstRow.is_row_at(self, span: Input, origin: Boundary, from: Int) -> Bool {
  opaque

  to = @next.offset - origin.offset
  end = if span.starts_row(to) { to - 1 } else { to }
  0 <= from < to <= span.bytes.size
    and span.starts_row(from)
    and span.rows(end) == span.rows(from)
    and is_skipped_before(span, from)
    and not is_skipped_before(span, to)
    and not span.has(:comment_char, from)
    and @width == 1 + span.count(:field_end, end) - span.count(:field_end, from)
    and if span.starts_row(to) {
      @next.lines == origin.lines + span.lines(to) and @next.rows == origin.rows + span.rows(to)
    } else {
      to == span.bytes.size
    }
}

// Returns the fields of one row that isn't blank or a comment, or else its report.
fn read_names(row: [u8], origin: Boundary, shape: Shape) -> (List<Text>, BadRow?) {
  spec span = Input { bytes: row, dialect: shape.dialect }
  spec rules = Rules { span, origin, width: shape.width, checks_utf8: true }
  proved require row.size <= max_span
    and shape.stated.is_empty()
    and shape.markers.spellings.is_empty()

  claim if result.1 is some(bad) {
    rules.are_bad([bad], rules.row_count())
  } else {
    rules.records().size == 1
      and result.0.size == shape.width
      and every column, name in result.0 { name.bytes == rules.cell(rules.records()[0], column) }
  }

  rows = Rows<Int>.of(row, origin, shape)
  if rows.bad is [bad] { return ([], bad) }
  [first] = rows.good else panic("a row that isn't skipped is good or bad")
  var names = List<Text>()
  names.reserve_exact(shape.width)
  for column in 0..shape.width {
    proof cell_is_in_text(rows, rules, 0, column)
    name = rows.text[rows.starts[first + column]..rows.starts[first + column + 1] - 1]
    names.push(name.utf8() else panic("a good row is valid UTF-8"))
  }

  (names, none)
}
