// Takes a file through the passes. Each is a list of jobs, which the caller runs as it likes.

import ./columns { Column, Inference, take_column }
import ./header { FirstRow }
import ./jobs { Finding, Job, Outcome, Parsed, Retype, byte_order_mark, findings_of, new_job }
import ./kinds { Kind, narrowest_for_all, stated_at }
import ./markers { Markers }
import ./names { find_columns, is_named, place_kinds }
import ./quoting { Dialect, Separator }
import ./rounds { budget_for, run_in_rounds }
import ./rows { BadRow, Shape }
import ./spans { Span, find_spans, join_short_spans }
import ./summaries { Summary }
import ./tables { Batch, Table, are_batches_of }

// With no header, the columns are named "1", "2" and so on. `chunk_size` is in bytes. Each chunk
// costs 600 bytes or more, so for a large file use at least 64 KiB.
// - `missing_markers`: spellings that mean "no value", in an unquoted field after the header.
// - `stated_kinds`: names of columns, each with its kind. A field that doesn't fit makes its row
//   bad.
// - `chosen_columns`: the names of the table's columns, in order. If it's empty, all are kept.
// - `comment_character`: a line that starts with it is skipped, unless that's inside quotes.
pub data Options {
  separator: Separator = ',',
  has_header: Bool = true,
  chunk_size: Int where it > 0 = 256 * 1024,
  missing_markers: List<Text> = [],
  stated_kinds: List<(Text, Kind)> = [],
  chosen_columns: List<Text> = [],
  comment_character: Separator? = none,
} where comment_character != separator

fn Options.dialect(self) -> Dialect {
  Dialect { separator: @separator, comment: @comment_character }
}

pub data BadHeader { row: BadRow }

BadHeader is Shown {
  fn text(self) -> LogLine { "the header is bad, at {@row}" }
}

// A stretch of the file wasn't the same when it was read again.
pub data InputChanged {}

InputChanged is Shown {
  fn text(self) -> LogLine { "the input changed while it was being loaded" }
}

pub fn run_passes<E>(
  size: Size,
  options: Options,
  run: fn([Job]) -> List<Outcome> fails E,
) -> Table {
  claim if succeeds { are_batches_of(result.batches, result.size) }
  claim if succeeds and not options.chosen_columns.is_empty() {
    result.names == options.chosen_columns
  }

  // A column with a stated kind always has it.
  claim if succeeds {
    result.kinds.size == result.names.size and every k, kind in result.kinds {
      every pair in options.stated_kinds {
        if is_named(result.names, k, pair.0) { kind == pair.1 }
      }
    }
  }

  var spans = scan(size, options, run)
  names = name_columns(edit spans, options, run)
  chosen = find_columns(names, options.chosen_columns, :chosen_columns)
  stated = place_kinds(names, options.stated_kinds)
  if names.is_empty() { return Table {} }

  // Every job shares this, since its lists may be as long as the file is wide.
  shape = Frozen.of(Shape {
    dialect: options.dialect(),
    width: names.size,
    markers: Markers.of(options.missing_markers),
    stated,
    chosen,
  })

  kept_names = if shape.chosen.is_empty() { take names } else { copy options.chosen_columns }
  budget = budget_for(size, shape)
  read_table(kept_names, spans, shape, jobs => run_in_rounds(jobs, shape.width, budget, run))
}

// Returns the names of all the file's columns, and takes any header out of the spans.
fn name_columns<E>(
  edit spans: List<Span>,
  options: Options,
  run: fn([Job]) -> List<Outcome> fails E,
) -> List<Text> {
  first = find_first(edit spans, options.dialect(), run) else return []
  if not options.has_header { return List.filled_by(first.width, k => "{k + 1}") }

  if first.bad is some(row) { fail BadHeader { row } }
  spans[0].start = first.next
  if spans[0].end == first.next.offset { spans.remove(0) }
  first.names
}

// Cuts the file into chunks, and returns the spans of whole rows that they own.
fn scan<E>(size: Size, options: Options, run: fn([Job]) -> List<Outcome> fails E) -> List<Span> {
  first_bytes = new_job(0, min(size, byte_order_mark.size), :find_byte_order_mark)
  :has_byte_order_mark(is_there) = run_one(first_bytes, run) else wrong_outcome()
  origin = if is_there { byte_order_mark.size } else { 0 }
  jobs = chunk_jobs(origin, size, options)
  var summaries = List<Summary>()
  for finding in findings_of(jobs, run(jobs)) {
    :summary(summary) = finding else wrong_outcome()
    summaries.push(summary)
  }

  find_spans(summaries, origin)
}

// A job to summarize each chunk of the bytes `from..to`.
fn chunk_jobs(from: Size, to: Size, options: Options) -> List<Job> {
  require from <= to

  // Each byte is in just one chunk.
  claim if result.is_empty() { from == to } else { result[0].start == from }
  claim every k, job in result {
    job.start + job.size == if k + 1 < result.size { result[k + 1].start } else { to }
  }

  List.filled_by((to - from).ceil_div(options.chunk_size), k => {
    start = from + k * options.chunk_size
    new_job(start, start + min(options.chunk_size, to - start), :summarize(options.dialect()))
  })
}

// Finds the first row, and drops the spans of blank lines and comments before it. It's usually in
// the first span. Each pass searches twice as many, so that a long run of comments takes all cores.
fn find_first<E>(
  edit spans: List<Span>,
  dialect: Dialect,
  run: fn([Job]) -> List<Outcome> fails E,
) -> FirstRow? {
  var searched: Size = 0
  while searched < spans.size {
    jobs = spans[searched..].first_items(searched + 1)
      .map(span => new_job(span.start.offset, span.end, :find_first_row(span.start, dialect)))
    for k, finding in take findings_of(jobs, run(jobs)) {
      :first_row(found) = take finding else wrong_outcome()
      if take found is some(first) {
        spans.remove_range(0, searched + k)
        return first
      }
    }

    searched += jobs.size
  }

  none
}

// The passes that parse the spans. The table's columns get these names.
fn read_table<E>(
  take names: List<Text>,
  spans: [Span],
  shape: Frozen<Shape>,
  run: fn([Job]) -> List<Outcome> fails E,
) -> Table {
  claim if succeeds {
    are_batches_of(result.batches, result.size) and result.names == old names
  }

  claim if succeeds { has_stated_kinds(result.kinds, shape) }

  var table = Table { names }
  origins = fill(edit table, join_short_spans(spans, shape.kept()), shape, run)
  widen(edit table, origins, shape, run)
  table
}

// Whether there's a kind for each column that's kept, and it's the stated one if there is one.
spec fn has_stated_kinds(kinds: [Kind], shape: Shape) -> Bool {
  kinds.size == shape.kept() and every k, kind in kinds {
    if stated_at(shape.stated, shape.source(k)) is some(stated) { kind == stated }
  }
}

// Where a batch came from, and what its parse found out about each column.
data Origin { span: Span, inferences: List<Inference?> }

fn Origin.inference(self, column: Size) -> Inference {
  @inferences[column] else panic("a column with a stated kind keeps it")
}

// Adds the records and the bad rows, and chooses each column's kind. Returns each batch's origin.
fn fill<E>(
  edit table: Table,
  spans: [Span],
  shape: Frozen<Shape>,
  run: fn([Job]) -> List<Outcome> fails E,
) -> List<Origin> {
  require table.batches.is_empty(), table.size == 0

  claim if succeeds { are_batches_of(table.batches, table.size) }
  claim if succeeds { has_stated_kinds(table.kinds, shape) }

  jobs = spans.map(span => new_job(span.start.offset, span.end, :parse(span.start, shape)))
  var origins = List<Origin>()
  for k, finding in take findings_of(jobs, run(jobs)) {
    :parsed(Parsed { size, columns, inferences, bad_rows }) = take finding else wrong_outcome()
    table.bad_rows.append(bad_rows)
    if size == 0 { continue }
    table.batches.push(Batch { first: table.size, size, columns })
    table.size += size
    origins.push(Origin { span: spans[k], inferences })
  }

  table.kinds = List.filled_by(shape.kept(), k => {
    shape.stated_kind(shape.source(k))
      else narrowest_for_all(origins.map(origin => origin.inference(k).fits))
  })

  origins
}

spec fn have_same_records(batches: [Batch], others: [Batch]) -> Bool {
  batches.size == others.size and every k, batch in batches {
    batch.first == others[k].first and batch.size == others[k].size
  }
}

// Replaces each batch's columns that are narrower than the table's.
fn widen<E>(
  edit table: Table,
  origins: [Origin],
  shape: Frozen<Shape>,
  run: fn([Job]) -> List<Outcome> fails E,
) {
  claim have_same_records(table.batches, old table.batches)

  plans = plan_widening(table)
  jobs = plans.map(plan => {
    retyping_job(edit table.batches[plan.batch], plan.retypes, origins[plan.batch], shape)
  })

  for k, finding in take findings_of(jobs, run(jobs)) {
    :retyped(columns) = take finding else wrong_outcome()
    put_columns(edit table.batches[plans[k].batch], plans[k].retypes, columns)
  }
}

// The columns to widen in the batch that has this number.
data Plan { batch: Size, retypes: List<Retype> }

// Has a plan for each batch that has a column of another kind than the table's.
fn plan_widening(table: Table) -> List<Plan> {
  var plans = List<Plan>()
  for k, batch in table.batches {
    var retypes = List<Retype>()
    for column, kind in table.kinds {
      if batch.columns[column].kind() != kind { retypes.push(Retype { column, kind }) }
    }

    if not retypes.is_empty() { plans.push(Plan { batch: k, retypes }) }
  }

  plans
}

// Integers are converted, but the others take the file's own bytes, since a number such as 1.50 has
// to keep its spelling if its column turns out to be text.
fn retyping_job(edit batch: Batch, retypes: [Retype], origin: Origin, shape: Frozen<Shape>) -> Job {
  // The columns come out of the batch even if they'll be read again. They're then dropped here, so
  // that their memory is free for the ones that replace them.
  columns = retypes.map(retype => (take_column(edit batch.columns[retype.column]), retype.kind))
  start = origin.span.start.offset
  if retypes.all(retype => origin.inference(retype.column).can_widen) {
    new_job(start, start, :widen(columns))
  } else {
    new_job(start, origin.span.end, :reread(shape, copy retypes))
  }
}

// Puts what a `retyping_job` found in the places of the columns that it took.
fn put_columns(edit batch: Batch, retypes: [Retype], take columns: List<Column?>) {
  for k, found in take columns {
    column = found else fail InputChanged {}
    if column.size != batch.size { fail InputChanged {} }
    batch.columns[retypes[k].column] = column
  }
}

fn run_one<E>(take job: Job, run: fn([Job]) -> List<Outcome> fails E) -> Finding {
  jobs = [job]
  var findings = findings_of(jobs, run(jobs))
  findings.remove(0)
}

fn wrong_outcome() -> never { panic("an outcome has to come from its own job") }
