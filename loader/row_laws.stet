// Why `Rows.of` keeps to the rules.

part of rows

spec fn Rules.is_all_utf8(self) -> Bool { not @checks_utf8 or is_utf8(@span.bytes) }

spec fn Rules.has_verdict(self, row: Int, verdict: Verdict) -> Bool {
  match verdict {
    :skipped => @ruling(row) is :blank | :comment
    :good => @ruling(row) is :good
    :bad(problem) => @has_problem(row, problem)
  }
}

// Whether it has the span that its `rules` are about, and makes the checks that they call for.
spec fn Judge.is_ready(self) -> Bool {
  span = @rules.span
  span == Input { bytes: @bytes, dialect: @shape.dialect }
    and @bytes.size <= At.limit()
    and @split.is_of(span)
    and @rules.has_fields(@split.text, @split.starts, @quoted)
    and @rules.width == @shape.width
    and @rules.markers == @shape.markers.spellings
    and @may_be_invalid == not @rules.is_all_utf8()
    and if @may_misfit { @rules.stated == @shape.stated } else { @rules.stated.is_empty() }
}

spec fn Place.is_in(self, span: Input) -> Bool {
  @start == row_start(span, @row)
    and @fields == first_field(span, @row)
    and @flaws == span.count(:flaw, @start)
}

spec fn Report.is_at(self, rules: Rules, row: Int, start: Int) -> Bool {
  @origin == rules.origin
    and @counted <= start
    and @lines == rules.span.lines(@counted)
    and rules.are_bad(@bad, row)
}

spec fn is_usual<At: Offset>(
  row_ends: [RowEnd<At>],
  k: Int,
  first: Int,
  width: Int,
  next_flaw: Int,
) -> Bool {
  require 0 <= k < row_ends.size

  row_ends[k].fields.to_int()
      == (if k == 0 { first } else { row_ends[k - 1].fields.to_int() }) + width
    and row_ends[k].line_feed.to_int() <= next_flaw
}

proof fn padding_ends_no_row(span: Input, size: Int) {
  require size > span.bytes.size

  claim span.rows(size) == ended_rows(span)
  claim (span.state(size) is :quoted) == (span.state(span.bytes.size) is :quoted)

  if size > span.bytes.size + 1 { padding_ends_no_row(span, size - 1) }
}

pub proof fn row_is_in_span(span: Input, row: Int) {
  require 0 <= row < ended_rows(span)

  spec (start, end) = (row_start(span, row), row_end(span, row))

  claim row <= start <= end <= span.bytes.size
    and span.starts_row(start)
    and span.has(:row_end, end)
  claim span.rows(start) == row and span.rows(end) == row
  claim span.count(:flaw, end + 1) == span.count(:flaw, end)
  claim 0 < field_count(span, row) and first_field(span, row + 1) <= end + 1

  counts_grow(span, :field_end, start, end)
}

proof fn unclosed_row_is_in_span(span: Input) {
  require span.state(span.bytes.size) is :quoted

  claim ended_rows(span) <= row_start(span, ended_rows(span)) <= span.bytes.size
}

proof fn blank_row_is_one_clean_field(span: Input, row: Int) {
  require 0 <= row < ended_rows(span)

  spec (start, end) = (row_start(span, row), row_end(span, row))

  claim if start == end or (start + 1 == end and span.byte(start) == '\r') {
    field_count(span, row) == 1 and span.count(:flaw, end) == span.count(:flaw, start)
  }
}

proof fn comment_is_one_field(span: Input, row: Int) {
  require 0 <= row < ended_rows(span), span.start is :row_start

  claim if span.has(:comment_char, row_start(span, row)) { field_count(span, row) == 1 }

  if span.has(:comment_char, row_start(span, row)) {
    first_byte_makes_a_comment(span, row_start(span, row), row_end(span, row))
  }
}

proof fn flaw_is_before(span: Input, k: Int, end: Int) {
  require 0 <= k, 0 <= end <= span.bytes.size, span.start is :row_start

  spec is_listed = k < span.count(:flaw, padded_size(span))

  claim (is_listed and span.nth(:flaw, k) < end) == (k < span.count(:flaw, end))
  claim if is_listed { span.nth(:flaw, k) > 0 }
}

proof fn usual_row_is_good(rules: Rules, row: Int, flaw: Int, next_flaw: Int) {
  spec span = rules.span

  require 0 <= row < ended_rows(span), span.start is :row_start, rules.is_all_utf8()
  require field_count(span, row) == rules.width, rules.width > 1, rules.stated.is_empty()
  require flaw == span.count(:flaw, row_start(span, row)), row_end(span, row) <= next_flaw
  require if flaw < span.count(:flaw, padded_size(span)) { next_flaw == span.nth(:flaw, flaw) }

  claim rules.ruling(row) is :good and flaw == span.count(:flaw, row_start(span, row + 1))

  comment_is_one_field(span, row)
  flaw_is_before(span, flaw, row_end(span, row))
}

proof fn usual_rows_are_good<At: Offset>(
  rules: Rules,
  split: Split<At>,
  place: Place,
  next_flaw: Int,
  run: Int,
) {
  spec (row, first, flaw) = (place.row, place.fields, place.flaws)
  spec (span, before) = (rules.span, rules.good_rows(row))
  spec end = row_start(span, row + run)

  require span.start is :row_start, split.is_of(span), rules.is_all_utf8(), rules.width > 1
  require rules.stated.is_empty()
  require 0 <= run, row + run <= split.row_ends.size, place.is_in(span)
  require if flaw < split.flaws.size { next_flaw == split.flaws[flaw] }
  require every k in 0..run {
    is_usual(split.row_ends[row..], k, first, rules.width, next_flaw)
  }

  claim first_field(span, row + run) == first + run * rules.width and span.count(:flaw, end) == flaw
  claim place.start <= end and (run == 0 or end <= span.bytes.size + 1)
  claim rules.bad_rows(row + run) == rules.bad_rows(row)
  claim rules.good_rows(row + run).size == before.size + run
  claim every k in 0..before.size { rules.good_rows(row + run)[k] == before[k] }
  claim every k in before.size..before.size + run {
    first_field(span, rules.good_rows(row + run)[k]) == first + (k - before.size) * rules.width
  }

  if run > 0 {
    last = row + run - 1
    usual_rows_are_good(rules, split, place, next_flaw, run - 1)
    padding_ends_no_row(span, padded_size(span))
    usual_row_is_good(rules, last, flaw, next_flaw)
    row_is_in_span(span, last)
  }
}

pub proof fn row_starts_in_span(rules: Rules, row: Int) {
  require 0 <= row < rules.row_count()

  spec start = row_start(rules.span, row)

  claim 0 <= start <= rules.span.bytes.size
    and rules.span.starts_row(start)
    and rules.span.rows(start) == row
}

proof fn fields_are_in_order(span: Input, i: Int, j: Int) {
  require 0 <= i <= j <= span.count(:field_end, padded_size(span))

  claim 0 <= span.field_start(j) <= span.count(:kept, padded_size(span))
  claim if i < j { span.field_start(i) < span.field_start(j) }
  claim if j > 0 {
    span.field_start(j) > 0 and span.text(span.field_start(j) - 1) < 128
  }

  from = if i == 0 { 0 } else { span.nth(:field_end, i - 1) + 1 }
  end = span.nth(:field_end, j - 1)
  if j > 0 {
    nth_has_role(span, :field_end, j - 1, if i < j { from } else { 0 }, padded_size(span))
    nth_finds_it(span, :kept, end)
    counts_grow(span, :kept, end + 1, padded_size(span))
  }

  if i < j { counts_grow(span, :kept, from, end) }
}

proof fn good_rows_are_in_order(rules: Rules, count: Int) {
  spec (span, rows) = (rules.span, rules.good_rows(count))

  require 0 <= count <= ended_rows(span), rules.width > 0

  claim rows.size * rules.width <= first_field(span, count)
  claim every row in rows {
    first_field(span, row) + rules.width <= first_field(span, count)
  }

  claim every k in 1..rows.size {
    first_field(span, rows[k - 1]) + rules.width <= first_field(span, rows[k])
  }

  if count > 0 {
    good_rows_are_in_order(rules, count - 1)
    row_is_in_span(span, count - 1)
  }
}

proof fn rows_have_room<At: Offset>(rows: Rows<At>, rules: Rules) {
  spec span = rules.span

  require 0 < rules.width <= 2 * max_span, span.bytes.size <= max_span
  require rules.are_good(rows.good, rules.row_count()), are_fields(rows.text, rows.starts, span)

  claim rows.have_room(rules.width)

  fields = span.count(:field_end, padded_size(span))
  prove rules.good_rows(rules.row_count()) == rules.good_rows(ended_rows(span))
  good_rows_are_in_order(rules, ended_rows(span))
  if ended_rows(span) > 0 { row_is_in_span(span, ended_rows(span) - 1) }
  prove every k in 0..=fields { 0 <= rows.start(k) <= rows.text.size - overread } by {
    fields_are_in_order(span, k, k)
  }

  prove every k in 1..=fields {
    0 < rows.start(k) <= rows.text.size and rows.text[rows.start(k) - 1] < 128
  } by {
    fields_are_in_order(span, k, k)
  }

  prove every j in 0..=fields {
    every i in 0..j { rows.start(i) < rows.start(j) }
  } by {
    fields_are_in_order(span, i, j)
  }
}

pub spec fn Rules.has_fields<At: Offset>(self, text: [u8], starts: [At], quoted: [Bool]) -> Bool {
  are_fields(text, starts, @span) and (@markers.is_empty() or are_quoted(quoted, @span))
}

proof fn field_is_in_text<At: Offset>(
  text: [u8],
  starts: [At],
  quoted: [Bool],
  rules: Rules,
  row: Int,
  column: Int,
) {
  require rules.has_fields(text, starts, quoted),
    0 <= row < ended_rows(rules.span),
    0 <= column < field_count(rules.span, row)

  spec k = first_field(rules.span, row) + column

  claim 0 <= k <= rules.span.bytes.size
    and k + 1 < starts.size
    and 0 <= starts[k].to_int() < starts[k + 1].to_int() <= text.size
  claim rules.cell(row, column) == unless_marker(
    text[starts[k].to_int()..starts[k + 1].to_int() - 1],
    rules.markers,
    has_quote(quoted, k),
  )

  counts_grow(rules.span, :field_end, row_start(rules.span, row + 1), rules.span.bytes.size + 1)
  fields_are_in_order(rules.span, k, k + 1)
}

pub spec fn Rows.are_of(self, rules: Rules) -> Bool {
  rules.span.start is :row_start
    and rules.are_good(@good, rules.row_count())
    and rules.has_fields(@text, @starts, @quoted)
    and @have_room(rules.width)
}

pub proof fn cell_is_in_text<At: Offset>(rows: Rows<At>, rules: Rules, k: Int, column: Int) {
  require rows.are_of(rules), 0 <= k < rows.good.size, 0 <= column < rules.width

  spec field = rows.good[k].to_int() + column

  claim 0 <= rows.start(field) < rows.start(field + 1) <= rows.text.size
  claim rules.cell(rules.records()[k], column) == unless_marker(
    rows.text[rows.start(field)..rows.start(field + 1) - 1],
    rules.markers,
    has_quote(rows.quoted, field),
  )

  field_is_in_text(rows.text, rows.starts, rows.quoted, rules, rules.records()[k], column)
}
