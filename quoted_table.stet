// Loads one large delimited file on all cores, into columns of the narrowest types that fit it.
//
//     table = quoted_table.load(io.read("orders.csv"))
//     for row in table.bad_rows { Log.line("{row}") }
//     for k in 0..table.size { Console.print("{table.record(k)}") }

pub module

import parallel
import ./loader/columns
import ./loader/jobs
import ./loader/kinds
import ./loader/names
import ./loader/passes
import ./loader/quoting
import ./loader/rows
import ./loader/tables
import ./loader/texts

pub type Options = passes.Options
pub type Separator = quoting.Separator

pub type Table = tables.Table
pub type Batch = tables.Batch
pub type Column = columns.Column
pub type Kind = kinds.Kind
pub type Value = columns.Value
pub type Values = columns.Values
pub type Texts = texts.Texts

pub type BadRow = rows.BadRow
pub type Problem = rows.Problem
pub type BadHeader = passes.BadHeader
pub type BadName = names.BadName
pub type NameProblem = names.NameProblem
pub type NameList = names.NameList
pub type InputChanged = passes.InputChanged

pub type Job = jobs.Job
pub type Outcome = jobs.Outcome

// Loads a file that's in memory. Bad rows are left out of the records, and listed in `bad_rows`.
pub fn load(bytes: [u8], options: Options = Options {}) -> Table fails BadHeader | BadName {
  load_with(bytes.size, options, pass => {
    parallel.map(pass, job => job.run(bytes[job.start..job.start + job.size]))
  }) catch passes.InputChanged(_) {
    panic("bytes in memory can't change")
  }
}

// Loads a file of `size` bytes that the caller reads in pieces, so that it's never all in memory.
// `run_all` is called for each pass. It gives each job its bytes, on any threads and in any order,
// and returns the outcomes in the order of the jobs. No two jobs of a pass have the same `start`,
// and a pass may have no jobs. To save memory, a very wide file's pass may take several calls.
//
//     data WrongSize { size: Size }
//
//     table = file.fail_if_changed(() => {
//       size = file.size()
//       var end = size
//       if file.next_at(edit end) is not none { fail WrongSize { size } }
//
//       quoted_table.load_with(size, options, jobs => cores.map(jobs, job => {
//         job.run(file.read_exact(job.start, job.size) else fail quoted_table.InputChanged {})
//       }))
//     })
//
// Careful: that `cores.map` only uses all cores in `main`'s own task, and elsewhere it silently
// uses one. So load several files in a plain loop there. In another task, read a group of jobs'
// bytes and run those with `parallel.filled_by`, as in README.md's "Keeping all cores".
//
// Careful: each byte is read more than once, and only some changes between reads fail with
// InputChanged. Others give a wrong table, which is why the sample uses `fail_if_changed`.
//
// Careful: no byte past `size` is loaded, and some files, such as those in /proc, have more than
// they report. That's why the sample looks past the end.
pub fn load_with<E>(
  size: Size,
  options: Options,
  run_all: fn([Job]) -> List<Outcome> fails E,
) -> Table fails E | BadHeader | BadName | InputChanged {
  passes.run_passes(size, options, run_all)
}
