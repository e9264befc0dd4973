// Each example is loaded with every chunk size that makes a difference to it.
fn loaded(text: Str, options: Options = Options {}) -> Table {
  load(text, Options { ..options, chunk_size: each(1..=text.size + 1) })
}

test "quoted fields hold separators, line breaks and quotes" {
  table = loaded("id,note\r\n1,\"a,b\"\r\n2,\"x\n3,y\n\"\r\n3,\"\"\"hi\"\"\"")
  expect table.names == ["id", "note"] and table.size == 3 and table.bad_rows == []
  expect table.record(0) == [:int(1), :text("a,b")]
  expect table.record(1) == [:int(2), :text("x\n3,y\n")]
  expect table.value(2, try table.find_column("note")) == :text("\"hi\"")
}

test "the last row can widen a whole column" {
  table = loaded("a,b,c,d,e,f\n1,1,1.50,,TRUE,\n2,2,-0,,false,\n40000,0.5,n/a,true,1,\n")
  expect table.kinds == [:int32, :float, :text, :bool, :text, :empty]
  expect table.record(0) == [:int(1), :float(1.0), :text("1.50"), :missing, :text("TRUE"), :missing]
  expect table.batches.all(batch => batch.columns.map(column => column.kind()) == table.kinds)
}

test "a bad row has its true line, and doesn't affect the types" {
  table = loaded("n,s\n1,\"a\n\nb\"\n\nwords\n0.5,5\" disk\n2,c\nx,\"d\n3,e\n")
  expect table.kinds == [:int8, :text] and table.size == 2
  expect table.bad_rows.map(bad => (bad.line, bad.row, bad.problem))
    == [(6, 4, :too_few_fields(1)), (7, 5, :stray_quote), (9, 7, :unclosed_quote)]
}

test "a byte order mark is skipped, but counts in offsets" {
  table = loaded("\u{feff}\"a\"\n1,2\n")
  expect table.names == ["a"] and table.bad_rows.map(bad => (bad.start, bad.end)) == [(7, 11)]
}

test "a file may have another separator and no header" {
  table = loaded("\n1,5;2\n3;4", Options { separator: ';', has_header: false })
  expect table.names == ["1", "2"] and table.record(0) == [:text("1,5"), :int(2)]
}

test "a bad header fails the load" {
  expect loaded("\na,b\rc,d\r") fails BadHeader {
    row: BadRow { line: 2, problem: :stray_return, .. },
  }
}

test "a file may have no records" {
  expect loaded(each("", "\n\r\n", "\u{feff}")).names == []
  expect load("a,b").kinds == [:empty, :empty]
}

expect load("a\n1\n", Options { chunk_size: Int.max_value() }).size == 1
