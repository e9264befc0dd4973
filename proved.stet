// Laws that tie the modules' claims together, in the terms of a whole file.

import ./loader/quoting { Input, Role, lines_are_line_feeds, parts_read_alike, quote }
import ./loader/rows { BadRow, Rules, row_starts_in_span }
import ./loader/spans { Span }
import ./quoted_table

// Whether the quotes in `from..to` all come in pairs, as RFC 4180 writes a field's text.
spec fn is_escaped(input: Input, from: Int, to: Int) -> Bool {
  decreases max(to - from, 0)

  if from >= to { return from == to }
  if input.byte(from) != quote { return is_escaped(input, from + 1, to) }
  input.byte(from + 1) == quote and is_escaped(input, from + 2, to)
}

// Whatever text is written between quotes, nothing in it ends the field or the row, or makes the
// row bad. The next separator or line feed does end the field.
pub proof fn quoted_text_is_one_field(input: Input, open: Int, close: Int) {
  require input.start is :may_open, open == 0 or (open > 0 and input.has(:field_end, open - 1))
  require input.byte(open) == quote, is_escaped(input, open + 1, close), input.byte(close) == quote

  claim every at in open..=close { is_plain(input, at) }
  claim if input.byte(close + 1) == input.separator or input.byte(close + 1) == '\n' {
    input.has(:field_end, close + 1) and not input.has(:flaw, close + 1)
  }

  escaped_text_stays_inside(input, open + 1, close)
}

spec fn is_plain(input: Input, at: Int) -> Bool {
  not (input.has(:field_end, at) or input.has(:row_end, at) or input.has(:flaw, at))
}

proof fn escaped_text_stays_inside(input: Input, from: Int, to: Int) {
  require 0 < from, input.state(from) is :quoted, is_escaped(input, from, to)
  decreases max(to - from, 0)

  claim from <= to and input.state(to) is :quoted and every at in from..to { is_plain(input, at) }

  if from < to {
    escaped_text_stays_inside(
      input,
      if input.byte(from) == quote { from + 2 } else { from + 1 },
      to,
    )
  }
}

// The bytes of a span, read by themselves.
spec fn alone(input: Input, from: Int, to: Int) -> Input {
  require 0 <= from <= to <= input.bytes.size

  Input { bytes: input.bytes[from..to], separator: input.separator }
}

// Read by itself, a span has the same row ends, field ends, text and flaws as it has in the file.
// So none of those depends on the chunk size.
pub proof fn spans_read_alike(input: Input, from: Int, to: Int, role: Role, at: Int) {
  require input.start is :may_open, input.starts_row(from), 0 <= from <= at < to <= input.bytes.size

  claim alone(input, from, to).has(role, at - from) == input.has(role, at)

  prove alone(input, from, to) == input.part(from, to)

  parts_read_alike(input, from, to, at - from)
  parts_read_alike(input, from, to, at - from + 1)
  if at > from { parts_read_alike(input, from, to, at - from - 1) }
}

// A row that's reported in a span starts a row of the file, and has the file's own line and row
// numbers. The input is at `origin` in the file, after any byte order mark.
pub proof fn bad_rows_have_true_lines(
  input: Input,
  origin: Int,
  span: Span,
  rules: Rules,
  row: Int,
  bad: BadRow,
) {
  spec (from, to, at) = (span.start.offset - origin, span.end - origin, bad.start - origin)

  require input.start is :may_open, span.is_in(input, origin), from <= to
  require rules.span == alone(input, from, to), rules.origin == span.start
  require 0 <= row < rules.row_count(), rules.is_report(bad, row)

  claim from <= at <= to and input.starts_row(at) and bad.row == input.rows(at) + 1
  claim bad.line == 1 + input.bytes[..at].count(byte => byte == '\n')

  prove alone(input, from, to) == input.part(from, to)
  row_starts_in_span(rules, row)
  parts_read_alike(input, from, to, at - from)
  lines_are_line_feeds(input, 0, at)
}

// No row goes missing: one that isn't blank is in just one of the two lists, and is there once.
pub proof fn each_row_is_listed_once(rules: Rules, count: Int, row: Int) {
  claim rules.good_rows(count).count_of(row) + rules.bad_rows(count).count_of(row)
    == Int(0 <= row < count and rules.ruling(row) is not :blank)

  if count > 0 { each_row_is_listed_once(rules, count - 1, row) }
}

// Has the generic code proved for the types that a load gives it.
pub fn load(bytes: [u8]) -> quoted_table.Table { quoted_table.load(bytes) }
