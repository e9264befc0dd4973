// What a load returns.

import ./columns { Column, Value }
import ./kinds { Kind }
import ./rows { BadRow }

// Records `first..first + size` of a table, a column at a time. No batch is empty.
pub data Batch { first: Size, size: Size, columns: List<Column> }

// `size` is the number of records. Only how they're divided into `batches` depends on the chunk
// size.
pub data Table {
  names: List<Text> = [],
  kinds: List<Kind> = [],
  size: Size = 0,
  batches: List<Batch> = [],
  bad_rows: List<BadRow> = [],
}

// The number of the first column that has this name.
pub fn Table.find_column(self, name: Str) -> Int? { @names.find_where(each => each == name) }

// Each call searches for the record's batch, so to read a whole column, loop over `batches`.
pub fn Table.value(self, record: Size, column: Size) -> Value {
  require record < @size, column < @names.size

  batch = @batch_with(record)
  batch.columns[column].at(record - batch.first)
}

pub fn Table.record(self, record: Size) -> List<Value> {
  require record < @size

  batch = @batch_with(record)
  batch.columns.map(column => column.at(record - batch.first))
}

fn Table.batch_with(self, record: Size) -> read Batch {
  @batches[@batches.partition_point(batch => batch.first + batch.size <= record)]
}
