// Loads the file that's named on the command line, and describes what it holds.

import cores
import io
import json
import quoted_table { InputChanged, Options, Table, Value }

const rows_to_show = 5

type WrongSize { size: Size }

WrongSize is Shown {
  fn text(self) -> LogLine {
    "the file reports a size of {@size}, but has more bytes than that"
  }
}

// Every core reads its own pieces of the file, so the file needn't fit in memory. Outside `main`'s
// own task, one core does it all, so see README.md's "Keeping all cores".
pub fn load_file(file: io.File, options: Options) -> Table {
  file.fail_if_changed(() => {
    // Some files, such as those in /proc, have more bytes than they report.
    size = file.size()
    var end = size
    if file.next_at(edit end) is not none { fail WrongSize { size } }

    quoted_table.load_with(size, options, jobs => cores.map(jobs, job => {
      job.run(file.read_exact(job.start, job.size) else fail InputChanged {})
    }))
  })
}

fn show(value: Value) -> Text {
  match value {
    :missing => "missing"
    :text(text) => json.encode<Text>(text)
    :bool(_) | :int(_) | :float(_) => "{value}"
  }
}

fn main() -> u8 {
  [path] = Env.args() else {
    Log.line("usage: demo FILE")
    return 2
  }

  cores.use_huge_pages()
  start = Clock.monotonic()
  table = load_file(io.open("{path}"), Options {})
  Log.line("loaded in {Clock.monotonic() - start}")

  Console.print("{table.size.with_noun("record", "records")}")
  for column, name in table.names { Console.print("  {name}: {table.kinds[column]}") }
  for k in 0..min(table.size, rows_to_show) {
    Console.print("  {table.record(k).map(show).join(", ")}")
  }

  Console.print("{table.bad_rows.size.with_noun("bad row", "bad rows")}")
  for row in table.bad_rows.first_items(rows_to_show) { Console.print("  {row}") }
  0
}
