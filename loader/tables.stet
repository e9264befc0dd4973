// What a load returns.

import ./columns { Column, Value }
import ./kinds { Kind }
import ./rows { BadRow }

// Records `first..first + size` of a table, a column at a time. No batch is empty.
pub data Batch { first: Size, size: Size, columns: List<Column> }

// `size` is the number of records. Only how they're divided into `batches` depends on the chunk
// size.
pub data Table {
  names: List<Text> = [],
  kinds: List<Kind> = [],
  size: Size = 0,
  batches: List<Batch> = [],
  bad_rows: List<BadRow> = [],
}

// Whether each record is in just one batch, and the batches are in order.
pub spec fn are_batches_of(batches: [Batch], size: Int) -> Bool {
  end_of(batches, batches.size) == size and every k, batch in batches {
    batch.size > 0
      and batch.first == end_of(batches, k)
      and batch.first + batch.size <= size
      and every earlier in 0..k {
        batches[earlier].first + batches[earlier].size <= batch.first
      }
  }
}

spec fn end_of(batches: [Batch], count: Int) -> Int {
  require 0 <= count <= batches.size

  if count == 0 { 0 } else { batches[count - 1].first + batches[count - 1].size }
}

spec fn Table.has_in(self, batch: Batch, record: Int) -> Bool {
  are_batches_of(@batches, @size) and batch.first <= record < batch.first + batch.size
}

// The number of the first column that has this name.
pub fn Table.find_column(self, name: Str) -> Int? {
  claim if result is some(found) { 0 <= found < @names.size and @names[found] == name }
  claim every k in 0..(result else @names.size) { @names[k] != name }

  @names.find_where(each => each == name)
}

// Each call searches for the record's batch, so to read a whole column, loop over `batches`.
pub fn Table.value(self, record: Size, column: Size) -> Value {
  require record < @size, column < @names.size

  claim every each in @batches {
    if @has_in(each, record) {
      identical(result, each.columns[column].at(record - each.first))
    }
  }

  batch = @batch_with(record)
  batch.columns[column].at(record - batch.first)
}

pub fn Table.record(self, record: Size) -> List<Value> {
  require record < @size

  claim every each in @batches {
    if @has_in(each, record) {
      result.size == each.columns.size
        and every k, column in each.columns { identical(result[k], column.at(record - each.first)) }
    }
  }

  batch = @batch_with(record)
  batch.columns.map(column => column.at(record - batch.first))
}

fn Table.batch_with(self, record: Size) -> read Batch {
  claim every each in @batches {
    if @has_in(each, record) { identical(result, each) }
  }

  @batches[@batches.partition_point(batch => batch.first + batch.size <= record)]
}
