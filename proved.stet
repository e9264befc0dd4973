// Laws that tie the modules' claims together, in the terms of a whole file.

import ./loader/jobs { Parsed, has_cells, rules_for }
import ./loader/quoting {
  Boundary, Dialect, Input, Role, first_byte_makes_a_comment, parts_read_alike, quote,
}
import ./loader/rows {
  BadRow, Rules, Shape, ended_rows, first_field, row_start, row_starts_in_span,
}
import ./loader/span_laws { counts_are_alike, rows_are_alike, verdicts_are_alike }
import ./loader/spans { Span }
import ./quoted_table

// Whether the quotes in `from..to` all come in pairs, as RFC 4180 writes a field's text.
spec fn is_escaped(input: Input, from: Int, to: Int) -> Bool {
  decreases max(to - from, 0)

  if from >= to { return from == to }
  if input.byte(from) != quote { return is_escaped(input, from + 1, to) }
  input.byte(from + 1) == quote and is_escaped(input, from + 2, to)
}

// Whatever text is written between quotes, nothing in it ends the field or the row, or makes the
// row bad. The next separator or line feed does end the field.
pub proof fn quoted_text_is_one_field(input: Input, open: Int, close: Int) {
  require input.start is :row_start, open == 0 or (open > 0 and input.has(:field_end, open - 1))
  require input.byte(open) == quote, is_escaped(input, open + 1, close), input.byte(close) == quote

  claim every at in open..=close { is_plain(input, at) }
  claim if input.byte(close + 1) == input.dialect.separator or input.byte(close + 1) == '\n' {
    input.has(:field_end, close + 1) and not input.has(:flaw, close + 1)
  }

  escaped_text_stays_inside(input, open + 1, close)
}

spec fn is_plain(input: Input, at: Int) -> Bool {
  not (input.has(:field_end, at) or input.has(:row_end, at) or input.has(:flaw, at))
}

proof fn escaped_text_stays_inside(input: Input, from: Int, to: Int) {
  require 0 < from, input.state(from) is :quoted, is_escaped(input, from, to)
  decreases max(to - from, 0)

  claim from <= to and input.state(to) is :quoted and every at in from..to { is_plain(input, at) }

  if from < to {
    escaped_text_stays_inside(
      input,
      if input.byte(from) == quote { from + 2 } else { from + 1 },
      to,
    )
  }
}

// Whether these are the rules by which a span of the file is parsed. `whole` has those for a parse
// from front to back, whose origin is after any byte order mark.
spec fn are_rules_for(rules: Rules, span: Span, whole: Rules) -> Bool {
  (file, origin) = (whole.span, whole.origin.offset)
  (from, to) = (span.start.offset - origin, span.end - origin)
  file.start is :row_start
    and whole.origin.lines == 0
    and whole.origin.rows == 0
    and span.is_in(file, origin)
    and from <= to
    and rules == Rules {
      ..whole,
      span: Input { bytes: file.bytes[from..to], dialect: file.dialect },
      origin: span.start,
    }
}

// Wherever the spans are cut, a row is ruled as it would be from front to back, and has the same
// fields or the same report. That leaves out the blank row after a span's last line feed.
pub proof fn spans_parse_as_the_file_does(rules: Rules, span: Span, whole: Rules, row: Int) {
  spec in_file = span.start.rows + row

  require are_rules_for(rules, span, whole)
  require 0 <= row < rules.row_count(), row_start(rules.span, row) < rules.span.bytes.size

  claim rules.ruling(row) == whole.ruling(in_file)
  claim if rules.ruling(row) is :good {
    every column in 0..rules.width { rules.cell(row, column) == whole.cell(in_file, column) }
  }

  claim every bad: BadRow { rules.is_report(bad, row) == whole.is_report(bad, in_file) }

  from = span.start.offset - whole.origin.offset
  rows_are_alike(rules.span, whole.span, from, row)
  verdicts_are_alike(rules, whole, from, row)
  counts_are_alike(rules.span, whole.span, from, :literal('\n'), row_start(rules.span, row))
}

// A row that's reported in a span starts a row of the file, and its line is one more than the
// number of line feeds before it there.
pub proof fn bad_rows_have_true_lines(
  rules: Rules,
  span: Span,
  whole: Rules,
  row: Int,
  bad: BadRow,
) {
  spec (file, at) = (whole.span, bad.start - whole.origin.offset)

  require are_rules_for(rules, span, whole), 0 <= row < rules.row_count(), rules.is_report(bad, row)

  claim 0 <= at <= file.bytes.size and file.starts_row(at) and bad.row == file.rows(at) + 1
  claim bad.line == 1 + file.bytes[..at].count(byte => byte == '\n')

  (from, to) = (span.start.offset - whole.origin.offset, span.end - whole.origin.offset)
  parts_read_alike(file, from, to, at - from)
}

// No row goes missing: one that isn't blank or a comment is in just one of the two lists, and is
// there once.
pub proof fn each_row_is_listed_once(rules: Rules, count: Int, row: Int) {
  claim rules.good_rows(count).count_of(row) + rules.bad_rows(count).count_of(row)
    == Int(0 <= row < count and rules.ruling(row) is not :blank | :comment)

  if count > 0 { each_row_is_listed_once(rules, count - 1, row) }
}

// Whatever a comment holds, it ends at its line feed or with the bytes. It takes one line and one
// row, and what follows is read as the start of a row.
pub proof fn comment_is_one_line(input: Input, start: Int, end: Int) {
  require input.start is :row_start, input.starts_row(start), start < end <= input.bytes.size
  require input.dialect.comment == input.bytes[start], not input.bytes[start..end].has('\n')
  decreases end - start

  claim input.state(end) is :comment
  claim input.rows(end) == input.rows(start) and input.lines(end) == input.lines(start)
  claim if end == input.bytes.size or input.bytes[end] == '\n' {
    input.starts_row(end + 1) and input.state(end + 1) is :row_start
  }

  if end > start + 1 { comment_is_one_line(input, start, end - 1) }
}

// A row is skipped as a comment just if it starts with the character. It's then neither a record
// nor a bad row, and so has no part in a column's kind, which depends only on the records.
pub proof fn comments_are_not_listed(rules: Rules, row: Int) {
  spec (span, start) = (rules.span, row_start(rules.span, row))
  spec has_comment_char = start < span.bytes.size and span.dialect.comment == span.byte(start)

  require span.start is :row_start, 0 <= row < rules.row_count()

  claim has_comment_char == (rules.ruling(row) is :comment)
  claim if has_comment_char {
    not rules.records().has(row) and not rules.bad_rows(rules.row_count()).has(row)
  }

  row_starts_in_span(rules, row)
  each_row_is_listed_once(rules, rules.row_count(), row)
  if has_comment_char and row >= ended_rows(span) {
    first_byte_makes_a_comment(span, start, span.bytes.size)
  }
}

// Anywhere but at the start of a row, the character is ordinary. Until a row starts with it, the
// bytes are read as they would be with no comment character.
pub proof fn only_row_starts_are_comments(input: Input, at: Int) {
  spec plain = Input { ..input, dialect: Dialect { separator: input.dialect.separator } }

  require input.start is :row_start, 0 <= at
  require every i in 0..at {
    not (input.starts_row(i) and input.dialect.comment == input.byte(i))
  }

  claim input.state(at) == plain.state(at) and input.state(at) is not :comment
  claim every role: Role {
    role is :comment_char or input.has(role, at) == plain.has(role, at)
  }

  if at > 0 { only_row_starts_are_comments(input, at - 1) }
}

// Markers lose no other value. A field keeps its bytes if it's quoted, or isn't exactly one of
// them.
pub proof fn only_markers_go_missing(rules: Rules, row: Int, column: Int) {
  spec k = first_field(rules.span, row) + column

  claim if rules.cell(row, column) != rules.span.field(k) {
    not rules.span.is_quoted(k)
      and any marker in rules.markers { marker.bytes == rules.span.field(k) }
  }
}

// Markers and stated kinds hide no problem, and take away a record only by reporting it.
pub proof fn options_keep_other_problems(rules: Rules, row: Int, bad: BadRow) {
  spec without = Rules { ..rules, markers: [], stated: [] }

  claim if without.is_report(bad, row) { rules.is_report(bad, row) }
  claim (without.ruling(row) is :good) == (rules.ruling(row) is :good | :misfit)
}

// Whichever columns are chosen, a span has the records and bad rows that it has with them all, and
// each chosen column has the same kind and fields.
pub proof fn choosing_changes_nothing(
  few: Parsed,
  all: Parsed,
  bytes: [u8],
  origin: Boundary,
  shape: Shape,
) {
  spec whole = Shape { ..shape, chosen: [] }
  spec rules = rules_for(bytes, origin, whole)

  require few.is_of(rules_for(bytes, origin, shape), shape), all.is_of(rules, whole)

  claim few.size == all.size and few.bad_rows == all.bad_rows
  claim every k, column in few.columns {
    column.kind() == all.columns[shape.source(k)].kind()
      and has_cells(column, rules, shape.source(k))
  }
}

// Has the generic code proved for the types that a load gives it.
pub fn load(bytes: [u8]) -> quoted_table.Table { quoted_table.load(bytes) }
