// The work on one stretch of the file. Jobs share nothing, so any thread can run any of them.

part job_laws

import ./columns {
  Column, Inference, Inferred, all_fit, infer_column, is_widening, only_text_can_be_invalid,
  read_column, widen_column,
}
import ./fields { Fields, Grid }
import ./header { FirstRow, find_first_row, is_first_row }
import ./kinds { Kind, stated_at }
import ./literals { field_fits }
import ./markers { Markers }
import ./offsets { Offset, max_span }
import ./quick_literals { quick_floats_are_right }
import ./quoting { Boundary, Input, Dialect }
import ./rows {
  BadRow, Checks, Rows, Rules, Shape, bad_row_after, cell_is_in_text, cells_are_utf8_if_rows_are,
  checking_changes_nothing,
}
import ./summaries { Summary, summarize }
import ./texts { are_utf8 }

pub const byte_order_mark = "\u{feff}"

pub type Task =
  | find_byte_order_mark
  | summarize(Dialect)
  | find_first_row(Boundary, Dialect)
  | parse(Boundary, Frozen<Shape>)
  | reread(Frozen<Shape>, List<Retype>)
  | widen(List<(Column, Kind)>)

// `column` is a number in the table, and not in the file.
pub data Retype { column: Size, kind: Kind }

// A span's good rows, with each column that's kept as its stated kind, or else the narrowest for
// this span alone. A column has an item of `inferences`, which is none if its kind is stated.
// That's a list of its own so that `columns` can become a batch's without being copied.
pub data Parsed {
  size: Size,
  columns: List<Column>,
  inferences: List<Inference?>,
  bad_rows: List<BadRow>,
}

// Whether it has the span's records and bad rows, and the kinds that fit each column.
pub spec fn Parsed.is_of(self, rules: Rules, shape: Shape) -> Bool {
  @size == rules.records().size
    and rules.are_bad(@bad_rows, rules.row_count())
    and @columns.size == (if @size == 0 { 0 } else { shape.kept() })
    and are_columns(@columns, @inferences, rules, shape)
}

spec fn are_columns(
  columns: [Column],
  inferences: [Inference?],
  rules: Rules,
  shape: Shape,
) -> Bool {
  columns.size <= shape.kept() and inferences.size == columns.size and every k in 0..columns.size {
    source = shape.source(k)
    if stated_at(shape.stated, source) is some(kind) {
      inferences[k] is none and is_read_as(columns[k], kind, rules, source)
    } else {
      inferences[k] is some(inference) and is_inferred(columns[k], inference, rules, source)
    }
  }
}

// Whether it's column `k` of the file, as a kind that fits it.
spec fn is_read_as(column: Column, kind: Kind, rules: Rules, k: Int) -> Bool {
  has_cells(column, rules, k) and column.kind() == kind and cells_fit(rules, k, kind)
}

// Whether it's column `k` of the file as its narrowest kind, and the inference is true.
spec fn is_inferred(column: Column, inference: Inference, rules: Rules, k: Int) -> Bool {
  is_read_as(column, inference.fits.narrowest(), rules, k)
    and (every kind: Kind { inference.fits.has(kind) == cells_fit(rules, k, kind) })
    and (not inference.can_widen or every row in rules.records() { rules.cell(row, k) != "-0" })
}

// Whether it has field `k` of each record.
pub spec fn has_cells(column: Column, rules: Rules, k: Int) -> Bool {
  column.size == rules.records().size
    and every i, row in rules.records() { column.has_field(i, rules.cell(row, k)) }
}

pub spec fn cells_fit(rules: Rules, k: Int, kind: Kind) -> Bool {
  every row in rules.records() { field_fits(rules.cell(row, k), kind) }
}

pub spec fn rules_for(bytes: [u8], origin: Boundary, shape: Shape) -> Rules {
  Rules {
    span: Input { bytes, dialect: shape.dialect },
    origin,
    width: shape.width,
    checks_utf8: true,
    markers: shape.markers.spellings,
    stated: shape.stated,
  }
}

// There's a case for each Task, but `reread` and `widen` share one. A column that's `retyped` is
// none if its kind didn't fit.
pub type Finding =
  | has_byte_order_mark(Bool)
  | summary(Summary)
  | first_row(FirstRow?)
  | parsed(Parsed)
  | retyped(List<Column?>)

// A job needs the `size` bytes of the file at the offset `start`. Some need none.
pub type Job { pub readonly start: Size, pub readonly size: Size, task: Task }

pub type Outcome { start: Size, finding: Finding }

pub fn new_job(start: Size, end: Size, take task: Task) -> Job {
  Job { start, size: end - start, task }
}

pub fn Job.run(self, bytes: [u8]) -> Outcome {
  require bytes.size == @size, @size <= max_span

  claim result.start == @start
  claim if @task is :find_byte_order_mark {
    result.finding is :has_byte_order_mark(found) and found == (bytes is [0xef, 0xbb, 0xbf, ..])
  }

  claim if @task is :summarize(dialect) {
    result.finding is :summary(summary) and summary.is_of(bytes, dialect)
  }

  claim if @task is :find_first_row(origin, dialect) {
    result.finding is :first_row(found) and is_first_row(found, Input { bytes, dialect }, origin)
  }

  claim if @task is :parse(origin, shape) and quick_floats_are_right() {
    result.finding is :parsed(parsed) and parsed.is_of(rules_for(bytes, origin, shape), shape)
  }

  claim if @task is :reread(shape, retypes) and quick_floats_are_right() {
    result.finding is :retyped(columns)
      and are_retyped(columns, retypes, rules_for(bytes, Boundary {}, shape), shape)
  }

  claim if @task is :widen(columns) {
    result.finding is :retyped(found)
      and found.size == columns.size
      and every k in 0..columns.size {
        found[k] is some(wider) and is_widening(wider, columns[k].0, columns[k].1)
      }
  }

  is_short = bytes.size <= u32.limit()
  finding: Finding = match @task {
    :find_byte_order_mark => :has_byte_order_mark(bytes.starts_with(byte_order_mark))
    :summarize(dialect) => :summary(summarize(bytes, dialect))
    :find_first_row(origin, dialect) => :first_row(find_first_row(bytes, origin, dialect))
    :parse(origin, shape) if is_short => :parsed(parse<u32>(bytes, origin, shape))
    :parse(origin, shape) => :parsed(parse<Int>(bytes, origin, shape))
    :reread(shape, retypes) if is_short => :retyped(reread<u32>(bytes, shape, retypes))
    :reread(shape, retypes) => :retyped(reread<Int>(bytes, shape, retypes))
    :widen(columns) => :retyped(columns.map(((column, kind)) => some(widen_column(column, kind))))
  }

  Outcome { start: @start, finding }
}

// Outcomes that were out of order would give a wrong table, so that mistake of a caller's is
// caught. An outcome is known by its job's start, so no two jobs of a pass may share one.
pub fn findings_of(jobs: [Job], take outcomes: List<Outcome>) -> List<Finding> {
  require outcomes.size == jobs.size
  require every k in 1..jobs.size { jobs[k - 1].start < jobs[k].start }

  claim result.size == jobs.size
  claim every k in 0..jobs.size {
    (old outcomes)[k].start == jobs[k].start and identical(result[k], (old outcomes)[k].finding)
  }

  var findings = List<Finding>()
  for k, outcome in take outcomes {
    if outcome.start != jobs[k].start { panic("outcomes have to be in the order of their jobs") }
    findings.push(take outcome.finding)
  }

  findings
}

// It's slow to check each row's UTF-8 and stated kinds, and few spans have a row that would fail.
// So a span is first parsed without those checks, and only parsed with them if that goes wrong.
fn parse<At: Offset>(bytes: [u8], origin: Boundary, shape: Shape) -> Parsed {
  proved require bytes.size <= At.limit()

  claim if quick_floats_are_right() { result.is_of(rules_for(bytes, origin, shape), shape) }
  claim never panics except [bad_row_after]

  parse_trusting<At>(bytes, origin, shape) else parse_checking<At>(bytes, origin, shape)
}

// Reading a column shows whether it's all valid UTF-8 and fits its stated kind, but not which row
// is at fault. Returns none if any is.
fn parse_trusting<At: Offset>(bytes: [u8], origin: Boundary, shape: Shape) -> Parsed? {
  spec rules = rules_for(bytes, origin, shape)
  spec trusting = Rules { ..rules, checks_utf8: not shape.chosen.is_empty(), stated: [] }
  proved require bytes.size <= At.limit()

  claim if result is some(parsed) and quick_floats_are_right() { parsed.is_of(rules, shape) }
  claim never panics except [bad_row_after]

  // A column that's left out isn't read as text, so only its rows can show invalid UTF-8.
  checks: Checks = if shape.chosen.is_empty() { :layout } else { :layout_and_utf8 }
  parsed = try parse_rows(Rows<At>.of(bytes, origin, shape, checks), shape, proof_only(trusting))
  proof if quick_floats_are_right() { trusting_was_right(parsed, trusting, shape) }
  parsed
}

// Sets every bad row aside first, so that no column can fail.
fn parse_checking<At: Offset>(bytes: [u8], origin: Boundary, shape: Shape) -> Parsed {
  spec rules = rules_for(bytes, origin, shape)
  proved require bytes.size <= At.limit()

  claim if quick_floats_are_right() { result.is_of(rules, shape) }
  claim never panics except [bad_row_after]

  proof records_fit(rules)
  parse_rows(Rows<At>.of(bytes, origin, shape, :everything), shape, proof_only(rules))
    else panic("a good row is valid UTF-8, and fits the stated kinds")
}

// Returns none if a field isn't valid UTF-8, or doesn't fit its stated kind.
fn parse_rows<At: Offset>(take rows: Rows<At>, shape: Shape, rules: ProofOnly<Rules>) -> Parsed? {
  proved require rules.width == shape.width
    and rules.markers == shape.markers.spellings
    and (rules.checks_utf8 or shape.chosen.is_empty())
    and rows.are_of(rules)
    and rules.are_bad(rows.bad, rules.row_count())

  claim if result is none { not rules.checks_utf8 or not fit_stated(rules, shape.stated) }
  claim if result is some(parsed) and quick_floats_are_right() {
    parsed.is_of(rules, shape) and rules.has_utf8_records() and fit_stated(rules, shape.stated)
  }

  claim never panics

  proof cells_are_utf8_if_rows_are(rows, rules)

  // Otherwise a wide header followed by many short bad rows would take memory for every pair.
  if rows.count() == 0 {
    return Parsed { size: 0, columns: [], inferences: [], bad_rows: rows.bad }
  }

  cells = Cells.of(rows, shape, rules)
  (columns, inferences) = try read_kept_columns(cells, shape)

  // A stated kind decides which rows are good, even if its column is left out.
  if not cells.fit(shape.stated_but_left_out()) { return none }

  // Without these, the proof takes a long search, which an importer's might not finish.
  proof {
    prove if quick_floats_are_right() and shape.chosen.is_empty() {
      every k in 0..shape.width { rules.has_utf8_column(k) }
    }

    prove if quick_floats_are_right() { fit_stated(rules, shape.stated) }
  }

  Parsed { size: rows.count(), columns, inferences, bad_rows: rows.bad }
}

// Returns the `columns` and `inferences` of a Parsed, or none if a column can't be read.
inline fn read_kept_columns<At: Offset>(
  cells: Cells<At>,
  shape: Shape,
) -> (List<Column>, List<Inference?>)? {
  spec rules = cells.rules
  proved require cells.are_ready() and rules.width == shape.width

  claim if result is none {
    not fit_stated(rules, shape.stated) or any k in 0..shape.width { not rules.has_utf8_column(k) }
  }

  claim if result is some((columns, inferences)) and quick_floats_are_right() {
    columns.size == shape.kept()
      and are_columns(columns, inferences, rules, shape)
      and every k in 0..shape.kept() { rules.has_utf8_column(shape.source(k)) }
  }

  claim never panics

  var columns = List<Column>(), inferences = List<Inference?>()
  columns.reserve_exact(shape.kept())
  inferences.reserve_exact(shape.kept())
  for k in 0..shape.kept() {
    invariant columns.size == k and inferences.size == k

    // Reading a column also shows that it's valid UTF-8, which the trusting parse relies on.
    invariant if quick_floats_are_right() {
      are_columns(columns, inferences, rules, shape)
        and every i in 0..k { rules.has_utf8_column(shape.source(i)) }
    }

    source = shape.source(k)
    if shape.stated_kind(source) is some(kind) {
      columns.push(try cells.read_as(source, kind))
      inferences.push(none)
    } else {
      Inferred { column, inference } = try cells.infer(source)
      columns.push(column)
      inferences.push(inference)
    }
  }

  (columns, inferences)
}

spec fn fit_stated(rules: Rules, stated: [Kind?]) -> Bool {
  every k in 0..stated.size {
    if stated[k] is some(kind) { cells_fit(rules, k, kind) }
  }
}

fn reread<At: Offset>(bytes: [u8], shape: Shape, retypes: [Retype]) -> List<Column?> {
  spec rules = rules_for(bytes, Boundary {}, shape)
  require retypes.all(retype => retype.column < shape.kept())
  proved require bytes.size <= At.limit()

  claim if quick_floats_are_right() { are_retyped(result, retypes, rules, shape) }

  claim never panics except [bad_row_after]

  rows = Rows<At>.of(bytes, Boundary {}, shape)
  cells = Cells.of(rows, shape, proof_only(rules))
  var columns = List<Column?>()
  proof cells_are_utf8_if_rows_are(rows, rules)
  for k, retype in retypes {
    invariant if quick_floats_are_right() {
      every i in 0..k { is_retyped(columns[i], retypes[i], rules, shape) }
    }

    columns.push(cells.read_as(shape.source(retype.column), retype.kind))
  }

  columns
}

pub spec fn are_retyped(columns: [Column?], retypes: [Retype], rules: Rules, shape: Shape) -> Bool {
  columns.size == retypes.size
    and every k, retype in retypes { is_retyped(columns[k], retype, rules, shape) }
}

spec fn is_retyped(found: Column?, retype: Retype, rules: Rules, shape: Shape) -> Bool {
  retype.column < shape.kept()
    and (found is not none) == cells_fit(rules, shape.source(retype.column), retype.kind)
    and if found is some(column) {
      column.kind() == retype.kind and has_cells(column, rules, shape.source(retype.column))
    }
}

// A span's good rows, laid out to be read a column at a time. Its columns are the file's.
type Cells<At: Offset> {
  grid: Grid<At>,
  rows: read Rows<At>,
  markers: read Markers,
  rules: ProofOnly<Rules>,
}

inline fn Cells.of(rows: Rows<At>, shape: Shape, rules: ProofOnly<Rules>) -> Cells<At> {
  proved require rows.are_of(rules)
    and rules.width == shape.width
    and rules.markers == shape.markers.spellings

  claim result.are_ready() and result.rules == rules
  claim never panics

  Cells { grid: Grid.of(rows, shape.width), rows, markers: shape.markers, rules }
}

// Reads a column as its narrowest kind. Returns none if a field isn't valid UTF-8.
fn Cells.infer(self, k: Size) -> Inferred? {
  proved require @are_ready() and k < @rules.width

  claim if result is none { not @rules.has_utf8_column(k) }
  claim if result is some(found) and quick_floats_are_right() {
    is_inferred(found.column, found.inference, @rules, k) and @rules.has_utf8_column(k)
  }

  claim never panics

  @with_fields(k, fields => infer_column(fields))
}

// Reads a column as `kind`. Returns none if a field doesn't fit, or isn't valid UTF-8.
fn Cells.read_as(self, k: Size, kind: Kind) -> Column? {
  proved require @are_ready() and k < @rules.width

  claim if result is none {
    not cells_fit(@rules, k, kind) or (kind is :text and not @rules.has_utf8_column(k))
  }

  claim if result is some(column) and quick_floats_are_right() {
    is_read_as(column, kind, @rules, k) and @rules.has_utf8_column(k)
  }

  claim never panics

  @with_fields(k, fields => {
    proof if kind is not :text and all_fit(fields, kind) { only_text_can_be_invalid(fields, kind) }
    read_column(fields, kind)
  })
}

// Whether each column that has a kind here fits it. What's read is thrown away.
fn Cells.fit(self, stated: [Kind?]) -> Bool {
  proved require @are_ready() and stated.size <= @rules.width

  claim if quick_floats_are_right() or not result { result == fit_stated(@rules, stated) }
  claim never panics

  for k, wanted in stated {
    if wanted is some(kind) and kind is not :text and @read_as(k, kind) is none { return false }
  }

  true
}

// Gives `read_fields` a column's fields, with each unquoted marker made empty. They can't be
// returned, since they may borrow `bounds`.
inline fn Cells.with_fields<At: Offset, T: Owned>(
  self,
  k: Size,
  read_fields: fn(Fields<At>) -> T,
) -> T {
  proved require @are_ready() and k < @rules.width

  claim never panics

  var fields = @grid.column(k), bounds = List<At>()
  if not @markers.spellings.is_empty() {
    bounds = fields.bounds_without(@markers, @rows, k)
    fields = fields.with_bounds(bounds, proof_only(@markers), @grid.rows, proof_only(k))
  }

  prove every i in 0..fields.count { fields.field(i) == @rules.cell(@rules.records()[i], k) } by {
    cell_is_in_text(@grid.rows, @rules, i, k)
  }

  proof fields_are_cells(fields, @rules, k)
  read_fields(fields)
}
