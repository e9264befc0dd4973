// Sorts a span's rows into good and bad ones.

part row_rules, row_laws, utf8_laws

import ./kinds { Kind, stated_at }
import ./literals { field_fits, fits_kind }
import ./markers { Markers, are_quoted, has_quote, is_quoted, quoted_fields, unless_marker }
import ./offsets { Offset, max_span }
import ./quoting {
  Boundary, Input, Dialect, counts_grow, first_byte_makes_a_comment, nth_finds_it, nth_has_role,
  quote,
}
import ./splits { RowEnd, Split, are_fields, overread, padded_size, spare_starts }
import ./summaries { count_lines }

pub type Problem =
  | unclosed_quote
  | stray_quote
  | text_after_quote
  | stray_return
  | too_few_fields(Size)
  | too_many_fields(Size)
  | invalid_utf8
  // A field doesn't fit its column's stated kind. The column's number is in the file, from 1.
  | wrong_kind(Size, Kind)

// `line` is the line on which the row starts, and `row` is the number that a spreadsheet would show
// beside it. Its bytes in the file are `start..end`, which includes its line ending.
pub data BadRow { line: Size, row: Size, start: Size, end: Size, problem: Problem }

BadRow is Shown {
  fn text(self) -> LogLine {
    reason: LogLine = match @problem {
      :unclosed_quote => "a quote is never closed"
      :stray_quote => "there's a quote in an unquoted field"
      :text_after_quote => "there's text after a closing quote"
      :stray_return => "there's a carriage return with no line feed after it"
      :too_few_fields(count) => "there are too few fields ({count})"
      :too_many_fields(count) => "there are too many fields ({count})"
      :invalid_utf8 => "the text isn't valid UTF-8"
      :wrong_kind(number, kind) => "field {number} doesn't fit {kind}"
    }

    "line {@line}: {reason}"
  }
}

// How each row of a file has to look, and which of its columns are kept. If none is `chosen`, they
// all are. `stated` has an item for each of the file's columns, or is empty.
pub data Shape {
  dialect: Dialect,
  width: Int where 0 < it <= 2 * max_span,
  markers: Markers = Markers.of([]),
  stated: List<Kind?> = [],
  chosen: List<Size> = [],
} where stated.size <= width and every column in chosen { column < width }

// The number of columns in the table.
pub fn Shape.kept(self) -> Size {
  if @chosen.is_empty() { @width } else { @chosen.size }
}

// The file's column that's column `k` of the table.
pub fn Shape.source(self, k: Size) -> Size {
  require k < @kept()

  claim result < @width

  if @chosen.is_empty() { k } else { @chosen[k] }
}

pub fn Shape.stated_kind(self, column: Size) -> Kind? {
  claim result == stated_at(@stated, column)

  if column < @stated.size { @stated[column] } else { none }
}

// Like `stated`, but with only the kinds of the columns that aren't kept.
pub fn Shape.stated_but_left_out(self) -> List<Kind?> {
  claim result.size <= @stated.size and every column in 0..@stated.size {
    is_kept = @chosen.is_empty() or @chosen.has(column)
    stated_at(result, column) == if is_kept { none } else { @stated[column] }
  }

  claim never panics

  if @chosen.is_empty() or @stated.is_empty() { return [] }

  var kinds = copy @stated
  for column in @chosen {
    if column < kinds.size { kinds[column] = none }
  }

  kinds
}

// `text` and `starts` are as in a Split. `good` has the number of each good row's first field.
// `quoted` is as `quoted_fields` gives it, and is only filled in if there are markers.
pub type Rows<At: Offset> {
  pub readonly text: List<u8>,
  pub readonly bad: List<BadRow>,
  pub readonly starts: List<At>,
  pub readonly good: List<At>,
  pub readonly quoted: List<Bool>,
}

pub spec fn Rows.start(self, field: Int) -> Int {
  if 0 <= field < @starts.size { @starts[field].to_int() } else { 0 }
}

// Whether the good rows' fields are in order, and a vector can be read from any of their starts or
// bytes.
pub spec fn Rows.have_room(self, width: Int) -> Bool {
  fields = @starts.size - 1 - spare_starts
  0 < width <= 2 * max_span
    and fields <= 2 * max_span
    and @text.size <= 2 * max_span
    and @good.size * width <= fields
    and (every k in 0..@good.size { 0 <= @good[k].to_int() <= fields - width })
    and (every k in 1..@good.size { @good[k - 1].to_int() + width <= @good[k].to_int() })
    and (every k in 0..=fields { 0 <= @start(k) <= @text.size - overread })
    and (every k in 1..=fields { 0 < @start(k) <= @text.size and @text[@start(k) - 1] < 128 })
    and every j in 0..=fields {
      every i in 0..j { @start(i) < @start(j) }
    }
}

// What each row is checked for. Its `layout` is its quoting and its number of fields, and
// `everything` adds UTF-8 and the stated kinds. A row that would only fail a check that's left out
// is taken for a good one.
pub type Checks = layout | layout_and_utf8 | everything

// `bytes` are those of a span that begins at `origin`.
pub fn Rows.of(
  bytes: [u8],
  origin: Boundary,
  shape: Shape,
  checks: Checks = :everything,
) -> Rows<At> {
  spec rules = Rules {
    span: Input { bytes, dialect: shape.dialect },
    origin,
    width: shape.width,
    checks_utf8: checks is not :layout,
    markers: shape.markers.spellings,
    stated: if checks is :everything { shape.stated } else { [] },
  }

  proved require bytes.size <= At.limit()

  // Each row that isn't blank or a comment is listed once, as good or as bad, and both lists are in
  // order.
  claim rules.are_good(result.good, rules.row_count())
    and rules.are_bad(result.bad, rules.row_count())
  claim rules.has_fields(result.text, result.starts, result.quoted)
  claim result.have_room(shape.width)
  claim never panics except [bad_row_after]

  split = Split<At>.of(bytes, shape.dialect)
  quoted: List<Bool> = if shape.markers.spellings.is_empty() {
    []
  } else {
    quoted_fields(bytes, shape.dialect)
  }

  judge = Judge {
    bytes,
    split,
    quoted,
    shape,
    may_be_invalid: checks is not :layout and bytes.find_invalid_utf8() is not none,
    may_misfit: checks is :everything and not shape.stated.is_empty(),
    rules: proof_only(rules),
  }

  (good, bad) = judge.sort_rows(origin)
  rows = Rows { text: split.text, bad, starts: split.starts, good, quoted }
  proof rows_have_room(rows, rules)
  rows
}

// All that decides whether a span's rows are good. A row's UTF-8 is only checked if it
// `may_be_invalid`, and its stated kinds only if it `may_misfit`.
type Judge<At: Offset> {
  bytes: [u8],
  split: read Split<At>,
  quoted: [Bool],
  shape: read Shape,
  may_be_invalid: Bool,
  may_misfit: Bool,
  rules: ProofOnly<Rules>,
}

// Where a row is in its span: its number, its offset, and how many fields and flaws come before it.
data Place { row: Size = 0, start: Size = 0, fields: Size = 0, flaws: Size = 0 }

type Verdict = skipped | good | bad(Problem)

// Returns the first field of each good row, and the reports of the bad ones.
fn Judge.sort_rows(self, origin: Boundary) -> (List<At>, List<BadRow>) {
  spec rules = @rules
  proved require @is_ready() and origin == rules.origin

  claim rules.are_good(result.0, rules.row_count()) and rules.are_bad(result.1, rules.row_count())
  claim never panics except [bad_row_after]

  count = @split.row_ends.size
  var good = List<At>(), report = Report { origin }, place = Place {}
  good.reserve(count)
  proof padding_ends_no_row(rules.span, padded_size(rules.span))
  while place.row < count {
    invariant place.row <= count and place.is_in(rules.span)
    invariant rules.are_good(good, place.row) and report.is_at(rules, place.row, place.start)
    decreases count - place.row

    place = @take_usual_rows(place, edit good)
    if place.row == count { break }

    proof row_is_in_span(rules.span, place.row)
    next = @place_after(place)
    match @verdict(place, next) {
      :skipped => {}
      :good => good.push(At.of_size(place.fields))
      :bad(problem) => report.add(@bytes, place.row, place.start, next.start - 1, problem, @rules)
    }

    place = next
  }

  if @split.state is :quoted {
    proof unclosed_row_is_in_span(rules.span)
    report.add(@bytes, count, place.start, @bytes.size, :unclosed_quote, @rules)
  }

  (good, report.bad)
}

// Rows are usually good, and those can be taken in a run. Returns the place after it.
inline fn Judge.take_usual_rows(self, place: Place, edit good: List<At>) -> Place {
  spec rules = @rules
  proved require @is_ready() and place.is_in(rules.span) and place.row <= @split.row_ends.size
  proved require rules.are_good(good, place.row)

  claim result.is_in(rules.span) and place.row <= result.row <= @split.row_ends.size
  claim rules.are_good(good, result.row)
  claim rules.bad_rows(result.row) == rules.bad_rows(place.row) and place.start <= result.start
  claim never panics

  // With one column, a blank line or a comment would have the right number of fields too.
  width = @shape.width
  if @may_be_invalid or @may_misfit or width == 1 { return place }

  next_flaw = @split.flaws.get(place.flaws) else @bytes.size
  run = count_usual(@split.row_ends[place.row..], place.fields, width, next_flaw)
  if run == 0 { return place }

  proof usual_rows_are_good(rules, @split, place, next_flaw, run)
  push_run(edit good, place.fields, width, run)
  Place {
    row: place.row + run,
    start: @split.row_ends[place.row + run - 1].line_feed.to_int() + 1,
    fields: place.fields + run * width,
    flaws: place.flaws,
  }
}

// The place of the row after this one.
inline fn Judge.place_after(self, place: Place) -> Place {
  spec span = @rules.span
  proved require @is_ready() and place.is_in(span) and place.row < ended_rows(span)

  claim result.is_in(span) and result.row == place.row + 1
  claim never panics

  proof row_is_in_span(span, place.row)
  row_end = @split.row_ends[place.row]
  end: Size = row_end.line_feed.to_int()
  var flaws = place.flaws
  while flaws < @split.flaws.size and @split.flaws[flaws] < end {
    invariant flaws <= span.count(:flaw, end)

    proof flaw_is_before(span, flaws, end)
    flaws += 1
  }

  proof flaw_is_before(span, flaws, end)
  Place { row: place.row + 1, start: end + 1, fields: row_end.fields.to_int(), flaws }
}

// Judges the row that's between two places.
inline fn Judge.verdict(self, place: Place, next: Place) -> Verdict {
  spec span = @rules.span
  proved require @is_ready() and place.is_in(span) and place.row < ended_rows(span)
  proved require next.is_in(span) and next.row == place.row + 1

  claim @rules.has_verdict(place.row, result)
  claim never panics

  proof {
    row_is_in_span(span, place.row)
    blank_row_is_one_clean_field(span, place.row)
    comment_is_one_field(span, place.row)
    flaw_is_before(span, place.flaws, next.start - 1)
  }

  (start, end, count) = (place.start, next.start - 1, next.fields - place.fields)
  if next.flaws > place.flaws {
    if is_comment(@bytes, start, end, @shape.dialect) { return :skipped }
    return :bad(flaw_at(@bytes, @split.flaws[place.flaws]))
  }

  if count <= 1
      and (is_blank(@bytes, start, end) or is_comment(@bytes, start, end, @shape.dialect)) {
    return :skipped
  }

  if count < @shape.width { return :bad(:too_few_fields(count)) }
  if count > @shape.width { return :bad(:too_many_fields(count)) }
  if @may_be_invalid and @bytes[start..end].find_invalid_utf8() is not none {
    return :bad(:invalid_utf8)
  }

  if @may_misfit { @verdict_on_kinds(place) } else { :good }
}

// Judges a row that has no other problem by the stated kinds.
fn Judge.verdict_on_kinds(self, place: Place) -> Verdict {
  spec rules = @rules
  proved require @is_ready() and @may_misfit and place.is_in(rules.span)
  proved require rules.ruling(place.row) is :good | :misfit

  claim rules.has_verdict(place.row, result)
  claim never panics

  (text, starts) = (@split.text[..], @split.starts[..])
  for column in 0..@shape.width {
    invariant rules.fits_before(place.row, column)

    kind = @shape.stated_kind(column) else continue
    proof field_is_in_text(text, starts, @quoted, rules, place.row, column)
    field = place.fields + column
    (start, end) = (starts[field].to_int(), starts[field + 1].to_int() - 1)
    if @shape.markers.has(text, start, end) and not is_quoted(@quoted, field) { continue }
    if not fits_kind(text[start..end], kind) { return :bad(:wrong_kind(column + 1, kind)) }
  }

  :good
}

// How many of the first rows have `width` fields and end by `next_flaw`. They start at field
// `first`.
inline fn count_usual<At: Offset>(
  row_ends: [RowEnd<At>],
  first: Size,
  width: Size,
  next_flaw: Size,
) -> Size {
  claim result <= row_ends.size
  claim every k in 0..result { is_usual(row_ends, k, first, width, next_flaw) }

  var fields = first
  for row, row_end in row_ends {
    invariant fields == if row == 0 { first } else { row_ends[row - 1].fields.to_int() }

    if row_end.fields.to_int() - fields != width or row_end.line_feed.to_int() > next_flaw {
      return row
    }

    fields = row_end.fields.to_int()
  }

  row_ends.size
}

simd fn push_run<At: Offset>(edit good: List<At>, first: Size, width: Size, count: Size) {
  proved require first + count * width <= At.limit() + 1 and good.size + count <= max_span + 1

  claim good.size == old good.size + count
    and every k in 0..old good.size { good[k] == (old good)[k] }
  claim every k in old good.size..good.size {
    good[k].to_int() == first + (k - old good.size) * width
  }

  claim never panics

  for row in 0..count { good.push(At.of_size(first + row * width)) }
}

// The number of good rows.
pub fn Rows.count(self) -> Size { @good.size }

// `end` is the offset of the row's line feed, which may be the one that's added after the span.
fn is_blank(bytes: [u8], start: Size, end: Size) -> Bool {
  start == end or (start + 1 == end and bytes[start] == '\r')
}

inline fn is_comment(bytes: [u8], start: Size, end: Size, dialect: Dialect) -> Bool {
  dialect.comment is some(comment_char) and start < end and bytes[start] == comment_char
}

fn flaw_at(bytes: [u8], at: Size) -> Problem {
  if bytes[at - 1] == '\r' {
    :stray_return
  } else if bytes[at] == quote {
    :stray_quote
  } else {
    :text_after_quote
  }
}

// Lines are only counted as far as the last bad row. There are `lines` in the first `counted`
// bytes.
type Report { origin: Boundary, bad: List<BadRow> = [], counted: Size = 0, lines: Size = 0 }

fn Report.add(
  edit self,
  bytes: [u8],
  row: Size,
  start: Size,
  line_feed: Size,
  problem: Problem,
  rules: ProofOnly<Rules>,
) {
  spec span = rules.span
  proved require span.bytes == bytes and bytes.size <= max_span and @is_at(rules, row, start)
  proved require start == row_start(span, row) and start <= bytes.size and row <= bytes.size
  proved require line_feed == row_end(span, row)
    and line_feed <= bytes.size
    and rules.has_verdict(row, :bad(problem))

  claim @is_at(rules, row + 1, start)
  claim never panics except [bad_row_after]

  @lines += count_lines(bytes[@counted..start])
  @counted = start
  @bad.push(bad_row_after(@origin, @lines, row, start, min(line_feed + 1, bytes.size), problem))
}

// The arguments count from `origin`. The sums can only overflow in a file of 64 PiB.
pub fn bad_row_after(
  origin: Boundary,
  lines: Size,
  row: Size,
  start: Size,
  end: Size,
  problem: Problem,
) -> BadRow {
  BadRow {
    line: origin.lines + lines + 1,
    row: origin.rows + row + 1,
    start: origin.offset + start,
    end: origin.offset + end,
    problem,
  }
}
