// Loads one large delimited file on all cores, into columns of the narrowest types that fit it.
//
//     table = quoted_table.load(io.read("orders.csv"))
//     for row in table.bad_rows { Log.line("{row}") }
//     for k in 0..table.size { Console.print("{table.record(k)}") }

pub module

import parallel
import ./loader/columns
import ./loader/jobs
import ./loader/kinds
import ./loader/passes
import ./loader/quoting
import ./loader/rows
import ./loader/tables

pub type Options = passes.Options
pub type Separator = quoting.Separator

pub type Table = tables.Table
pub type Batch = tables.Batch
pub type Column = columns.Column
pub type Kind = kinds.Kind
pub type Value = columns.Value
pub type Values = columns.Values
pub type Texts = columns.Texts

pub type BadRow = rows.BadRow
pub type Problem = rows.Problem
pub type BadHeader = passes.BadHeader

// Loads a file that's in memory. Bad rows are left out of the records, and listed in `bad_rows`.
pub fn load(bytes: [u8], options: Options = Options {}) -> Table fails BadHeader {
  passes.run_passes(bytes.size, options, pass => {
    parallel.map(pass, job => job.run(bytes[job.start..job.start + job.size]))
  }) catch passes.InputChanged(_) {
    panic("bytes in memory can't change")
  }
}
