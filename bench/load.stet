// Times a load, and then one pass through every column. It prints a total for each column, so that
// two builds can be compared. Each option is a word such as `missing=NA`, `int16=qty`,
// `choose=id` or `comment=#`.

import cores
import io
import quoted_table { Column, Kind, Options, Separator, Table }
import ../demo/main { load_file }

fn total_of(column: Column) -> u64 {
  var total: u64 = 0
  match column.values {
    :empty => {}
    :bool(items) => for item in items { total +%= u64(Int(item)) }
    :int8(items) => for item in items { total +%= u64.wrap(item) }
    :int16(items) => for item in items { total +%= u64.wrap(item) }
    :int32(items) => for item in items { total +%= u64.wrap(item) }
    :int64(items) => for item in items { total +%= u64.wrap(item) }
    :float(items) => for item in items { total +%= item.bits() }
    :text(texts) => for row in 0..column.size {
      text = texts.at(row)
      total +%= u64(text.size) + (text.bytes.last() else 0)
    }
  }

  total
}

fn report(table: Table, start: MonotonicTime) {
  loaded = Clock.monotonic()
  var totals = List.filled(table.names.size, u64(0))
  for batch in table.batches {
    for k, column in batch.columns { totals[k] +%= total_of(column) }
  }

  Log.line("load {(loaded - start).ms()} ms, columns {(Clock.monotonic() - loaded).ms()} ms")
  Console.print(
    "{table.size} records, and bad rows on lines adding up to {table.bad_rows.sum(row => row.line)}"
  )
  for k, name in table.names { Console.print("{name}: {table.kinds[k]} {totals[k]}") }
}

fn options_of(words: [Text]) -> Options {
  var options = Options {}
  for word in words {
    (key, some(value)) = word.cut('=') else panic("an option needs an =")
    match key {
      "missing" => options.missing_markers.push(value)
      "comment" => options.comment_character = Separator(value[0])
      "choose" => options.chosen_columns.push(value)
      else => options.stated_kinds.push((value, Kind.from_name(key) else panic("no such kind")))
    }
  }

  options
}

fn main() {
  args = Env.args()
  [source, path, ..] = args else panic("usage: load pieces|memory FILE [OPTION]...")
  options = options_of(args[2..].map(word => "{word}"))
  cores.use_huge_pages()
  if "{source}" == "memory" {
    bytes = io.read("{path}")
    start = Clock.monotonic()
    report(quoted_table.load(bytes, options), start)
  } else {
    start = Clock.monotonic()
    report(load_file(io.open("{path}"), options), start)
  }
}
