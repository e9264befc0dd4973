// For test/large.py: prints a file's column kinds, a checksum of its fields and its bad rows'
// lines.

import crc
import io
import quoted_table { Options, Separator, Table }
import ../../demo/main { load_file }

fn checksum(table: Table) -> u32 {
  var sum: u32 = 0
  for k in 0..table.size {
    for value in table.record(k) { sum = crc.crc32(sum, "{value}\0") }
  }

  sum
}

fn main() {
  args = Env.args()
  [path, chunk_size, ..] = args else panic("usage: digest FILE CHUNK_SIZE [COMMENT_CHARACTER]")
  options = Options {
    chunk_size: chunk_size.to_int() else panic("CHUNK_SIZE is a number"),
    comment_character: args.get(2).map(word => Separator("{word}"[0])),
  }

  file = io.open("{path}")
  table = quoted_table.load(file.read_all(), options)
  if table != load_file(file, options) { panic("`load` and `load_with` disagree") }
  Console.print(table.kinds.map(kind => "{kind}").join(" "))
  Console.print("{checksum(table)}")
  for row in table.bad_rows { Console.print("{row.line}") }
}
