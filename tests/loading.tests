// Loads an example, and gives its table in forms that are easy to compare.

import quoted_table { Options, Table, Value, load }

// The test runs again for every chunk size that makes a difference to the example.
pub fn loaded(bytes: [u8], options: Options = Options {}) -> Table {
  load(bytes, Options { ..options, chunk_size: each(1..=bytes.size + 1) })
}

pub fn records(table: Table) -> List<List<Value>> {
  List.filled_by(table.size, k => table.record(k))
}

pub fn reports(table: Table) -> List<Text> { table.bad_rows.map(bad => "{bad}") }
