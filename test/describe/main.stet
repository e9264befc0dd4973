// For test/wide.py: loads a file in pieces, and prints its size, its kinds, its bad rows and its
// first four columns, as lines of JSON.

import cores
import io
import json
import quoted_table { Options }
import ../../demo/main { load_file }

fn main() {
  args = Env.args()
  [path, ..] = args else panic("usage: describe FILE [CHOSEN_COLUMN]...")
  options = Options { chosen_columns: args[1..].map(name => "{name}") }
  cores.use_huge_pages()
  table = load_file(io.open("{path}"), options)
  Console.print("{table.size}")
  Console.print(json.encode(table.kinds.map(kind => "{kind}")))
  Console.print(json.encode(table.bad_rows.map(bad => (bad.row, "{bad}"))))
  for column in 0..4 {
    Console.print(json.encode(List.filled_by(table.size, k => "{table.value(k, column)}")))
  }
}
