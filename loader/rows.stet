// Sorts a span's rows into good and bad ones.

import ./marks { Marks, RowEnd }
import ./offsets { Offset }
import ./quoting { Boundary, Separator, quote }
import ./summaries { count_lines }

pub type Problem =
  | unclosed_quote
  | stray_quote
  | text_after_quote
  | stray_return
  | too_few_fields(Size)
  | too_many_fields(Size)
  | invalid_utf8

// `line` is the line on which the row starts, and `row` is the number that a spreadsheet would show
// beside it. Its bytes in the file are `start..end`, which includes its line ending.
pub data BadRow { line: Size, row: Size, start: Size, end: Size, problem: Problem }

BadRow is Shown {
  fn text(self) -> LogLine {
    reason: LogLine = match @problem {
      :unclosed_quote => "a quote is never closed"
      :stray_quote => "there's a quote in an unquoted field"
      :text_after_quote => "there's text after a closing quote"
      :stray_return => "there's a carriage return with no line feed after it"
      :too_few_fields(count) => "there are too few fields ({count})"
      :too_many_fields(count) => "there are too many fields ({count})"
      :invalid_utf8 => "the text isn't valid UTF-8"
    }

    "line {@line}: {reason}"
  }
}

// How each row of a file has to look.
pub data Shape { separator: Separator, width: Size }

// `text` and `starts` are as in Marks. `good` has the number of each good row's first field.
pub type Rows<At: Offset> {
  pub readonly text: List<u8>,
  pub readonly bad: List<BadRow>,
  pub readonly starts: List<At>,
  pub readonly good: List<At>,
}

// `bytes` are those of a span that begins at `origin`. Unless `checks_utf8`, a row that isn't
// valid UTF-8 may be taken for a good one.
pub fn Rows.of(bytes: [u8], origin: Boundary, shape: Shape, checks_utf8: Bool = true) -> Rows<At> {
  proved require bytes.size <= At.limit()

  claim result.text.size >= 192

  marks = Marks<At>.of(bytes, shape.separator)
  is_all_utf8 = not checks_utf8 or bytes.find_invalid_utf8() is none
  var good = List<At>(), report = Report { origin }
  var first: Size = 0, start: Size = 0, flaw: Size = 0
  good.reserve(marks.row_ends.size)
  var row: Size = 0
  while row < marks.row_ends.size {
    // Rows are usually good, and those can be taken in a run.
    if is_all_utf8 and shape.width > 1 {
      run = count_usual(
        marks.row_ends[row..],
        first,
        shape.width,
        marks.flaws.get(flaw) else bytes.size,
      )
      if run > 0 {
        push_run(edit good, first, shape.width, run)
        row += run
        (first, start) = (first + run * shape.width, marks.row_ends[row - 1].line_feed.to_int() + 1)
        if row == marks.row_ends.size { break }
      }
    }

    row_end = marks.row_ends[row]
    end: Size = row_end.line_feed.to_int()
    count = row_end.fields.to_int() - first
    if flaw < marks.flaws.size and marks.flaws[flaw] < end {
      report.add(bytes, row, start, end, flaw_at(bytes, marks.flaws[flaw]))
      while flaw < marks.flaws.size and marks.flaws[flaw] < end { flaw += 1 }
    } else if count > 1 or not is_blank(bytes, start, end) {
      if count < shape.width {
        report.add(bytes, row, start, end, :too_few_fields(count))
      } else if count > shape.width {
        report.add(bytes, row, start, end, :too_many_fields(count))
      } else if is_all_utf8 or bytes[start..end].find_invalid_utf8() is none {
        good.push(At.of_size(first))
      } else {
        report.add(bytes, row, start, end, :invalid_utf8)
      }
    }

    (first, start) = (row_end.fields.to_int(), end + 1)
    row += 1
  }

  if marks.state is :quoted {
    report.add(bytes, marks.row_ends.size, start, bytes.size, :unclosed_quote)
  }

  Rows { text: marks.text, bad: report.bad, starts: marks.starts, good }
}

// How many of the first rows have `width` fields and end by `next_flaw`. They start at field
// `first`.
inline fn count_usual<At: Offset>(
  row_ends: [RowEnd<At>],
  first: Size,
  width: Size,
  next_flaw: Size,
) -> Size {
  var fields = first
  for row, row_end in row_ends {
    if row_end.fields.to_int() - fields != width or row_end.line_feed.to_int() > next_flaw {
      return row
    }

    fields = row_end.fields.to_int()
  }

  row_ends.size
}

simd fn push_run<At: Offset>(edit good: List<At>, first: Size, width: Size, count: Size) {
  for row in 0..count { good.push(At.of_size(first + row * width)) }
}

// The number of good rows.
pub fn Rows.count(self) -> Size { @good.size }

// `end` is the offset of the row's line feed, which may be the one that's added after the span.
fn is_blank(bytes: [u8], start: Size, end: Size) -> Bool {
  start == end or (start + 1 == end and bytes[start] == '\r')
}

fn flaw_at(bytes: [u8], at: Size) -> Problem {
  if bytes[at - 1] == '\r' {
    :stray_return
  } else if bytes[at] == quote {
    :stray_quote
  } else {
    :text_after_quote
  }
}

// Lines are only counted as far as the last bad row. There are `lines` in the first `counted`
// bytes.
type Report { origin: Boundary, bad: List<BadRow> = [], counted: Size = 0, lines: Size = 0 }

fn Report.add(edit self, bytes: [u8], row: Size, start: Size, line_feed: Size, problem: Problem) {
  @lines += count_lines(bytes[@counted..start])
  @counted = start
  @bad.push(BadRow {
    line: @origin.lines + @lines + 1,
    row: @origin.rows + row + 1,
    start: @origin.offset + start,
    end: @origin.offset + min(line_feed + 1, bytes.size),
    problem,
  })
}
