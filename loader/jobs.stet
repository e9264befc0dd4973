// The work on one stretch of the file. Jobs share nothing, so any thread can run any of them.

import ./columns { Column, infer_column, read_column, widen_column }
import ./fields { Grid }
import ./header { FirstRow, find_first_row }
import ./kinds { Fits, Kind }
import ./offsets { Offset, max_span }
import ./quoting { Boundary, Separator }
import ./rows { BadRow, Rows, Shape }
import ./summaries { Summary, summarize }

pub const byte_order_mark = "\u{feff}"

pub type Task =
  | find_mark
  | summarize(Separator)
  | find_first_row(Boundary, Separator)
  | parse(Boundary, Shape)
  | reread(Shape, List<Retype>)
  | widen(List<(Column, Kind)>)

pub data Retype { column: Size, kind: Kind }

// A span's good rows, with each column as the narrowest kind for this span alone.
pub data Parsed {
  size: Size,
  columns: List<Column>,
  fits: List<Fits>,
  can_widen: List<Bool>,
  bad_rows: List<BadRow>,
}

// There's a case for each Task, but `reread` and `widen` share one. A column that's `retyped` is
// none if its kind didn't fit.
pub type Finding =
  | has_mark(Bool)
  | summary(Summary)
  | first_row(FirstRow?)
  | parsed(Parsed)
  | retyped(List<Column?>)

// A job needs the `size` bytes of the file at the offset `start`. Some need none.
pub type Job { pub readonly start: Size, pub readonly size: Size, task: Task }

pub type Outcome { start: Size, finding: Finding }

pub fn new_job(start: Size, end: Size, take task: Task) -> Job {
  Job { start, size: end - start, task }
}

pub fn Job.run(self, bytes: [u8]) -> Outcome {
  require bytes.size == @size, @size <= max_span

  is_short = bytes.size <= u32.limit()
  finding: Finding = match @task {
    :find_mark => :has_mark(bytes.starts_with(byte_order_mark))
    :summarize(separator) => :summary(summarize(bytes, separator))
    :find_first_row(origin, separator) => :first_row(find_first_row(bytes, origin, separator))
    :parse(origin, shape) if is_short => :parsed(parse<u32>(bytes, origin, shape))
    :parse(origin, shape) => :parsed(parse<Int>(bytes, origin, shape))
    :reread(shape, retypes) if is_short => :retyped(reread<u32>(bytes, shape, retypes))
    :reread(shape, retypes) => :retyped(reread<Int>(bytes, shape, retypes))
    :widen(columns) => :retyped(columns.map(((column, kind)) => some(widen_column(column, kind))))
  }

  Outcome { start: @start, finding }
}

// Outcomes that were out of order would give a wrong table, so that mistake of a caller's is
// caught.
pub fn findings_of(jobs: [Job], take outcomes: List<Outcome>) -> List<Finding> {
  require outcomes.size == jobs.size

  var findings = List<Finding>()
  for k, outcome in take outcomes {
    if outcome.start != jobs[k].start { panic("outcomes have to be in the order of their jobs") }
    findings.push(take outcome.finding)
  }

  findings
}

// Only a text column can hold invalid UTF-8, and each is checked as it's stored. So the rows
// needn't be checked too, unless that finds some.
fn parse<At: Offset>(bytes: [u8], origin: Boundary, shape: Shape) -> Parsed {
  proved require bytes.size <= At.limit()

  parse_rows(Rows<At>.of(bytes, origin, shape, checks_utf8: false), shape)
    else parse_rows(Rows<At>.of(bytes, origin, shape), shape)
    else panic("a good row is valid UTF-8")
}

fn parse_rows<At: Offset>(take rows: Rows<At>, shape: Shape) -> Parsed? {
  proved require rows.have_room(shape.width)

  var columns = List<Column>(), fits = List<Fits>(), can_widen = List<Bool>()

  // Otherwise a wide header followed by many short bad rows would take memory for every pair.
  if rows.count() > 0 {
    grid = Grid.of(rows, shape.width)
    columns.reserve_exact(shape.width)
    for k in 0..shape.width {
      inferred = try infer_column(grid.column(k))
      fits.push(inferred.fits)
      can_widen.push(inferred.can_widen)
      columns.push(take inferred.column)
    }
  }

  Parsed { size: rows.count(), columns, fits, can_widen, bad_rows: rows.bad }
}

fn reread<At: Offset>(bytes: [u8], shape: Shape, retypes: [Retype]) -> List<Column?> {
  proved require bytes.size <= At.limit()

  rows = Rows<At>.of(bytes, Boundary {}, shape)
  grid = Grid.of(rows, shape.width)
  retypes.map(retype => read_column(grid.column(retype.column), retype.kind))
}
