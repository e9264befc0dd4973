// Why a span that's read by itself has the rows and fields that it has in the file. So those don't
// depend on the chunk size.

import ./quoting { Input, Role, counts_grow, nth_finds_it, nth_has_role, parts_read_alike }
import ./rows {
  Problem, Rules, ended_rows, field_count, first_field, row_end, row_is_in_span, row_start,
}

// Whether `span` is some whole rows of `file`, from the offset `from`.
pub spec fn is_span_of(span: Input, file: Input, from: Int) -> Bool {
  to = from + span.bytes.size
  file.start is :row_start
    and file.starts_row(from)
    and to <= file.bytes.size
    and (to == file.bytes.size or file.starts_row(to))
    and span == Input { bytes: file.bytes[from..to], dialect: file.dialect }
}

// The last span also shares the line feed that's added after the file.
pub spec fn shared_size(span: Input, file: Input, from: Int) -> Int {
  span.bytes.size + Int(from + span.bytes.size == file.bytes.size)
}

proof fn roles_are_alike(span: Input, file: Input, from: Int, role: Role, at: Int) {
  require is_span_of(span, file, from), 0 <= at < shared_size(span, file, from)

  spec to = from + span.bytes.size

  claim span.byte(at) == file.byte(from + at) and span.has(role, at) == file.has(role, from + at)

  parts_read_alike(file, from, to, at)
}

pub proof fn counts_are_alike(span: Input, file: Input, from: Int, role: Role, size: Int) {
  require is_span_of(span, file, from), 0 <= size <= shared_size(span, file, from)

  claim file.count(role, from + size) == file.count(role, from) + span.count(role, size)

  if size > 0 {
    counts_are_alike(span, file, from, role, size - 1)
    roles_are_alike(span, file, from, role, size - 1)
  }
}

proof fn places_are_alike(span: Input, file: Input, from: Int, role: Role, k: Int, size: Int) {
  require is_span_of(span, file, from),
    size <= shared_size(span, file, from),
    0 <= k < span.count(role, size)

  spec at = span.nth(role, k)

  claim 0 <= at < size and file.nth(role, file.count(role, from) + k) == from + at
  claim span.byte(at) == file.byte(from + at)

  nth_has_role(span, role, k, 0, size)
  roles_are_alike(span, file, from, role, at)
  counts_are_alike(span, file, from, role, at)
  nth_finds_it(file, role, from + at)
}

proof fn field_starts_are_alike(span: Input, file: Input, from: Int, k: Int, size: Int) {
  require is_span_of(span, file, from),
    0 <= size <= shared_size(span, file, from),
    0 <= k <= span.count(:field_end, size)

  claim file.field_start(file.count(:field_end, from) + k)
    == file.count(:kept, from) + span.field_start(k)
  claim 0 <= span.field_start(k) <= span.count(:kept, size)

  if k > 0 {
    end = span.nth(:field_end, k - 1)
    places_are_alike(span, file, from, :field_end, k - 1, size)
    counts_are_alike(span, file, from, :kept, end)
  } else if from > 0 {
    nth_finds_it(file, :field_end, from - 1)
  }
}

proof fn quotes_are_alike(span: Input, file: Input, from: Int, k: Int, size: Int) {
  require is_span_of(span, file, from),
    0 <= size <= shared_size(span, file, from),
    0 <= k < span.count(:field_end, size)

  claim span.is_quoted(k) == file.is_quoted(file.count(:field_end, from) + k)

  if k > 0 {
    places_are_alike(span, file, from, :field_end, k - 1, size)
  } else if from > 0 {
    nth_finds_it(file, :field_end, from - 1)
  }
}

proof fn fields_are_alike(span: Input, file: Input, from: Int, k: Int, size: Int) {
  require is_span_of(span, file, from),
    0 <= size <= shared_size(span, file, from),
    0 <= k < span.count(:field_end, size)

  claim span.field(k) == file.field(file.count(:field_end, from) + k)
  claim span.is_quoted(k) == file.is_quoted(file.count(:field_end, from) + k)

  quotes_are_alike(span, file, from, k, size)
  field_starts_are_alike(span, file, from, k, size)
  field_starts_are_alike(span, file, from, k + 1, size)
  prove every i in span.field_start(k)..span.field_start(k + 1) {
    span.text(i) == file.text(file.count(:kept, from) + i)
  } by {
    places_are_alike(span, file, from, :kept, i, size)
  }
}

// A span's row starts and ends where the file's does, unless it's the empty one after the span.
pub proof fn rows_are_alike(span: Input, file: Input, from: Int, row: Int) {
  require is_span_of(span, file, from),
    0 <= row <= ended_rows(span),
    row_start(span, row) < span.bytes.size
  require row < ended_rows(span) or span.state(span.bytes.size) is :quoted

  spec other = file.rows(from) + row

  claim row_start(file, other) == from + row_start(span, row)
    and row_end(file, other) == from + row_end(span, row)
  claim (row < ended_rows(span)) == (other < ended_rows(file))
    and row_end(span, row) < shared_size(span, file, from)

  size = shared_size(span, file, from)
  prove span == file.part(from, from + span.bytes.size)
  parts_read_alike(file, from, from + span.bytes.size, span.bytes.size)
  counts_grow(file, :row_end, from + size, file.bytes.size + 1)
  if row < ended_rows(span) { places_are_alike(span, file, from, :row_end, row, size) }

  if row > 0 {
    places_are_alike(span, file, from, :row_end, row - 1, size)
  } else if from > 0 {
    nth_finds_it(file, :row_end, from - 1)
  }
}

pub proof fn verdicts_are_alike(rules: Rules, whole: Rules, from: Int, row: Int) {
  spec (span, file, other) = (rules.span, whole.span, whole.span.rows(from) + row)

  require is_span_of(span, file, from),
    rules.width == whole.width,
    rules.checks_utf8 == whole.checks_utf8,
    rules.markers == whole.markers,
    rules.stated == whole.stated
  require 0 <= row < rules.row_count(), row_start(span, row) < span.bytes.size

  claim rules.ruling(row) == whole.ruling(other)
  claim every problem: Problem {
    rules.has_problem(row, problem) == whole.has_problem(other, problem)
  }

  claim if rules.ruling(row) is :good {
    every column in 0..rules.width { rules.cell(row, column) == whole.cell(other, column) }
  }

  (start, end) = (row_start(span, row), row_end(span, row))
  rows_are_alike(span, file, from, row)
  if row < ended_rows(span) {
    row_is_in_span(span, row)
    counts_are_alike(span, file, from, :flaw, start)
    if span.count(:flaw, start) < span.count(:flaw, end) {
      places_are_alike(span, file, from, :flaw, span.count(:flaw, start), end)
    }

    prove every column in 0..field_count(span, row) {
      rules.cell(row, column) == whole.cell(other, column)
    } by {
      fields_are_alike(span, file, from, first_field(span, row) + column, end + 1)
    }

    prove every count in 0..=field_count(span, row) {
      rules.fits_before(row, count) == whole.fits_before(other, count)
    }
  }
}
