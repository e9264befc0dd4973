// Which rows are blank, comments, good or bad, in the terms of a byte-at-a-time reader. A span's
// rows are numbered from 0.

part of rows

// The last of these may be ended by the line feed that's added after the span.
pub spec fn ended_rows(span: Input) -> Int { span.rows(span.bytes.size + 1) }

pub spec fn row_start(span: Input, row: Int) -> Int {
  if row <= 0 { 0 } else { span.nth(:row_end, row - 1) + 1 }
}

// The offset of its line feed. A row with a quote that's never closed runs to the end.
pub spec fn row_end(span: Input, row: Int) -> Int {
  if row < ended_rows(span) { span.nth(:row_end, row) } else { span.bytes.size }
}

pub spec fn first_field(span: Input, row: Int) -> Int {
  span.count(:field_end, row_start(span, row))
}

pub spec fn field_count(span: Input, row: Int) -> Int {
  first_field(span, row + 1) - first_field(span, row)
}

// How the rows of a span that begins at `origin` are judged. Which columns are chosen has no part
// in it.
pub spec data Rules {
  span: Input,
  origin: Boundary,
  width: Int,
  checks_utf8: Bool,
  markers: List<Text> = [],
  stated: List<Kind?> = [],
}

pub spec fn Rules.row_count(self) -> Int {
  ended_rows(@span) + Int(@span.state(@span.bytes.size) is :quoted)
}

pub spec type Ruling = blank | comment | good | unclosed | flawed | miscounted | not_utf8 | misfit

pub spec fn Rules.ruling(self, row: Int) -> Ruling {
  (start, end) = (row_start(@span, row), row_end(@span, row))
  if row >= ended_rows(@span) { return :unclosed }
  if start == end or (start + 1 == end and @span.byte(start) == '\r') { return :blank }
  if @span.has(:comment_char, start) { return :comment }
  if @span.count(:flaw, start) < @span.count(:flaw, end) { return :flawed }
  if field_count(@span, row) != @width { return :miscounted }
  is_valid = 0 <= start <= end <= @span.bytes.size and is_utf8(@span.bytes[start..end])
  if @checks_utf8 and not is_valid { return :not_utf8 }
  if @stated.is_empty() or @fits_before(row, @width) { :good } else { :misfit }
}

// Whether a row's first `count` fields fit their stated kinds.
pub spec fn Rules.fits_before(self, row: Int, count: Int) -> Bool {
  opaque

  every column in 0..count {
    if stated_at(@stated, column) is some(kind) { field_fits(@cell(row, column), kind) }
  }
}

pub spec fn Rules.has_problem(self, row: Int, problem: Problem) -> Bool {
  (ruling, count) = (@ruling(row), field_count(@span, row))
  first_flaw = @span.nth(:flaw, @span.count(:flaw, row_start(@span, row)))
  (follows_return, is_quote) = (@span.byte(first_flaw - 1) == '\r', @span.byte(first_flaw) == quote)
  match problem {
    :unclosed_quote => ruling is :unclosed
    :stray_return => ruling is :flawed and follows_return
    :stray_quote => ruling is :flawed and not follows_return and is_quote
    :text_after_quote => ruling is :flawed and not follows_return and not is_quote
    :too_few_fields(found) => ruling is :miscounted and found == count and count < @width
    :too_many_fields(found) => ruling is :miscounted and found == count and count > @width
    :invalid_utf8 => ruling is :not_utf8
    :wrong_kind(number, kind) => ruling is :misfit
      and 1 <= number <= @width
      and stated_at(@stated, number - 1) == kind
      and not field_fits(@cell(row, number - 1), kind)
      and @fits_before(row, number - 1)
  }
}

// The numbers of the good rows among the first `count`.
pub spec fn Rules.good_rows(self, count: Int) -> List<Int> {
  claim result.size <= max(count, 0)
  claim every row in result { 0 <= row < count and @ruling(row) is :good }

  if count <= 0 { return [] }
  @good_rows(count - 1) + if @ruling(count - 1) is :good { [count - 1] } else { [] }
}

// The numbers of the others that aren't blank or comments.
pub spec fn Rules.bad_rows(self, count: Int) -> List<Int> {
  claim result.size <= max(count, 0)

  if count <= 0 { return [] }
  @bad_rows(count - 1)
    + if @ruling(count - 1) is :good | :blank | :comment { [] } else { [count - 1] }
}

// The numbers of the good rows, which become the records.
pub spec fn Rules.records(self) -> List<Int> { @good_rows(@row_count()) }

// The bytes of one field of a row, without its quoting. An unquoted marker counts as empty.
pub spec fn Rules.cell(self, row: Int, column: Int) -> List<u8> {
  opaque

  k = first_field(@span, row) + column
  unless_marker(@span.field(k), @markers, @span.is_quoted(k))
}

// Whether `good` has the first field of each good row among the first `count`.
pub spec fn Rules.are_good<At: Offset>(self, good: [At], count: Int) -> Bool {
  rows = @good_rows(count)
  good.size == rows.size
    and every k in 0..rows.size { good[k].to_int() == first_field(@span, rows[k]) }
}

pub spec fn Rules.are_bad(self, bad: [BadRow], count: Int) -> Bool {
  rows = @bad_rows(count)
  bad.size == rows.size and every k in 0..rows.size { @is_report(bad[k], rows[k]) }
}

// A bad row's line is one more than the number of line feeds before it, in quotes or not.
pub spec fn Rules.is_report(self, bad: BadRow, row: Int) -> Bool {
  start = row_start(@span, row)
  bad.line == @origin.lines + @span.lines(start) + 1
    and bad.row == @origin.rows + row + 1
    and bad.start == @origin.offset + start
    and bad.end == @origin.offset + min(row_end(@span, row) + 1, @span.bytes.size)
    and @has_problem(row, bad.problem)
}
