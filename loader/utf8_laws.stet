// Why a row with no flaws is valid UTF-8 just if each of its fields is. So the loader only has to
// check one or the other.

part of rows

pub spec fn Rules.is_utf8_row(self, row: Int) -> Bool {
  (start, end) = (row_start(@span, row), row_end(@span, row))
  0 <= start <= end <= @span.bytes.size and is_utf8(@span.bytes[start..end])
}

pub spec fn Rules.has_utf8_records(self) -> Bool {
  every row in @records() { @is_utf8_row(row) }
}

pub spec fn Rules.has_utf8_column(self, k: Int) -> Bool {
  every row in @records() { is_utf8(@cell(row, k)) }
}

proof fn cutting_by_ascii(bytes: [u8], from: Int, cut: Int, to: Int) {
  require 0 <= from <= cut <= to <= bytes.size
  require cut == from or cut == to or bytes[cut - 1] < 128 or bytes[cut] < 128

  claim is_utf8(bytes[from..to]) == (is_utf8(bytes[from..cut]) and is_utf8(bytes[cut..to]))
}

proof fn adding_ascii(bytes: [u8], from: Int, at: Int) {
  require 0 <= from <= at < bytes.size, bytes[at] < 128

  claim is_utf8(bytes[from..at + 1]) == is_utf8(bytes[from..at])
}

spec fn is_text_of(text: [u8], span: Input) -> Bool {
  opaque

  kept = span.count(:kept, padded_size(span))
  kept <= text.size and every i in 0..kept { text[i] == span.text(i) }
}

proof fn keeping_a_byte(text: [u8], span: Input, at: Int) {
  require is_text_of(text, span), 0 <= at <= span.bytes.size

  claim span.count(:kept, at + 1) <= text.size
  claim if span.has(:kept, at) {
    span.count(:kept, at) < text.size and text[span.count(:kept, at)] == span.byte(at)
  }
}

proof fn keeping_a_run(text: [u8], span: Input, from: Int, to: Int) {
  require is_text_of(text, span),
    0 <= from <= to <= span.bytes.size,
    every i in from..to { span.bytes[i] >= 128 }
  decreases to - from

  spec first = span.count(:kept, from)

  claim span.count(:kept, to) == first + to - from and span.count(:kept, to) <= text.size
  claim every i in from..to { text[first + i - from] == span.bytes[i] }

  if from < to { keeping_a_run(text, span, from, to - 1) }
}

// Where the bytes that aren't ASCII, and that come just before `at`, start.
spec fn run_start(bytes: [u8], from: Int, at: Int) -> Int {
  require 0 <= from <= at <= bytes.size
  claim from <= result <= at and (result == from or bytes[result - 1] < 128)
  claim every i in result..at { bytes[i] >= 128 }

  if at == from or bytes[at - 1] < 128 { at } else { run_start(bytes, from, at - 1) }
}

// Unless there's a flaw, taking off the quoting never joins two such runs.
proof fn runs_stay_apart(text: [u8], span: Input, start: Int, at: Int) {
  require is_text_of(text, span),
    span.start is :row_start,
    span.starts_row(start),
    start < at < span.bytes.size
  require span.bytes[at - 1] < 128, span.bytes[at] >= 128, not span.has(:flaw, at)

  spec kept = span.count(:kept, at)

  claim kept == span.count(:kept, start) or (0 < kept <= text.size and text[kept - 1] < 128)

  // If the byte before is dropped, it's the quote that opens a field, and a separator is before
  // that.
  if not span.has(:kept, at - 1) and at - 1 > start {
    prove span.byte(at - 1) == quote and span.has(:field_end, at - 2)
  }
}

proof fn unquoting_keeps_utf8(text: [u8], span: Input, start: Int, at: Int) {
  require is_text_of(text, span),
    span.start is :row_start,
    span.starts_row(start),
    0 <= start <= at <= span.bytes.size
  require span.count(:flaw, at) == span.count(:flaw, start)
  decreases at - start

  spec (first, kept) = (span.count(:kept, start), span.count(:kept, at))

  claim first <= kept <= text.size and is_utf8(span.bytes[start..at]) == is_utf8(text[first..kept])

  keeping_a_byte(text, span, at)
  if at > start and span.bytes[at - 1] < 128 {
    unquoting_keeps_utf8(text, span, start, at - 1)
    adding_ascii(span.bytes, start, at - 1)
    if span.has(:kept, at - 1) { adding_ascii(text, first, kept - 1) }
  } else if at > start {
    run = run_start(span.bytes, start, at - 1)
    counts_grow(span, :flaw, run + 1, at)
    unquoting_keeps_utf8(text, span, start, run)
    keeping_a_run(text, span, run, at)
    if run > start { runs_stay_apart(text, span, start, run) }
    cutting_by_ascii(span.bytes, start, run, at)
    cutting_by_ascii(text, first, span.count(:kept, run), kept)
  }
}

proof fn separators_keep_utf8<At: Offset>(rows: Rows<At>, rules: Rules, k: Int, count: Int) {
  require rows.are_of(rules), 0 <= k < rows.good.size, 0 <= count <= rules.width

  spec (first, row) = (rows.good[k].to_int(), rules.records()[k])

  claim 0 <= rows.start(first) <= rows.start(first + count) <= rows.text.size
  claim is_utf8(rows.text[rows.start(first)..rows.start(first + count)])
    == every column in 0..count { is_utf8(rules.cell(row, column)) }

  if count > 0 {
    (cut, end) = (rows.start(first + count - 1), rows.start(first + count))
    separators_keep_utf8(rows, rules, k, count - 1)
    cell_is_in_text(rows, rules, k, count - 1)
    adding_ascii(rows.text, cut, end - 1)
    cutting_by_ascii(rows.text, rows.start(first), cut, end)
  }
}

proof fn row_starts_its_first_field(span: Input, row: Int) {
  require 0 <= row <= ended_rows(span)

  claim span.field_start(first_field(span, row)) == span.count(:kept, row_start(span, row))

  if row > 0 { nth_finds_it(span, :field_end, row_end(span, row - 1)) }
}

proof fn record_is_utf8_if_cells_are<At: Offset>(rows: Rows<At>, rules: Rules, k: Int) {
  require rows.are_of(rules), 0 <= k < rows.good.size

  spec (span, row) = (rules.span, rules.records()[k])

  claim rules.is_utf8_row(row)
    == every column in 0..rules.width { is_utf8(rules.cell(row, column)) }

  prove rules.ruling(row) is :good
  prove 0 <= row < ended_rows(span) and field_count(span, row) == rules.width
  (start, end, first) = (row_start(span, row), row_end(span, row), first_field(span, row))
  prove is_text_of(rows.text, span) by { unfold is_text_of(rows.text, span) }
  row_is_in_span(span, row)
  unquoting_keeps_utf8(rows.text, span, start, end)
  keeping_a_byte(rows.text, span, end)
  adding_ascii(rows.text, span.count(:kept, start), span.count(:kept, end))
  row_starts_its_first_field(span, row)
  separators_keep_utf8(rows, rules, k, rules.width)
}

pub proof fn cells_are_utf8_if_rows_are<At: Offset>(rows: Rows<At>, rules: Rules) {
  require rows.are_of(rules)

  claim rules.has_utf8_records() == every column in 0..rules.width { rules.has_utf8_column(column) }
  claim if rules.checks_utf8 { rules.has_utf8_records() }

  prove every k, row in rules.records() {
    rules.is_utf8_row(row) == every column in 0..rules.width { is_utf8(rules.cell(row, column)) }
  } by {
    record_is_utf8_if_cells_are(rows, rules, k)
  }
}

// If the rows that were taken for good ones are valid and fit, checking them would have ruled the
// same.
pub proof fn checking_changes_nothing(trusting: Rules, rules: Rules, count: Int) {
  require rules == Rules { ..trusting, checks_utf8: true, stated: rules.stated },
    trusting.stated.is_empty()
  require every row in trusting.good_rows(count) {
    trusting.is_utf8_row(row) and rules.fits_before(row, rules.width)
  }

  claim rules.good_rows(count) == trusting.good_rows(count)
    and rules.bad_rows(count) == trusting.bad_rows(count)
  claim every row in trusting.bad_rows(count) { rules.ruling(row) == trusting.ruling(row) }

  if count > 0 { checking_changes_nothing(trusting, rules, count - 1) }
}
