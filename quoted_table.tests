import sim
import tasks
import ./tests/loading { loaded, records, reports }
import ./tests/samples { Piece, bytes_of }

test "quoted fields hold separators, line breaks and quotes" {
  table = loaded("id,note\r\n1,\"a,b\"\r\n2,\"x\n3,y\n\"\r\n3,\"\"\"hi\"\"\"")
  expect table.names == ["id", "note"] and table.size == 3 and table.bad_rows == []
  expect table.record(0) == [:int(1), :text("a,b")]
  expect table.record(1) == [:int(2), :text("x\n3,y\n")]
  expect table.value(2, try table.find_column("note")) == :text("\"hi\"")
}

test "the last row can widen a whole column" {
  table = loaded("a,b,c,d,e,f\n1,1,1.50,,TRUE,\n2,2,-0,,false,\n40000,0.5,n/a,true,1,\n")
  expect table.kinds == [:int32, :float, :text, :bool, :text, :empty]
  expect table.record(0) == [:int(1), :float(1.0), :text("1.50"), :missing, :text("TRUE"), :missing]
  expect table.batches.all(batch => batch.columns.map(column => column.kind()) == table.kinds)
}

test "a bad row has its true line, and doesn't affect the types" {
  table = loaded("n,s\n1,\"a\n\nb\"\n\nwords\n0.5,5\" disk\n2,c\nx,\"d\n3,e\n")
  expect table.kinds == [:int8, :text] and table.size == 2
  expect table.bad_rows.map(bad => (bad.line, bad.row, bad.problem))
    == [(6, 4, :too_few_fields(1)), (7, 5, :stray_quote), (9, 7, :unclosed_quote)]
}

test "a byte order mark is skipped, but counts in offsets" {
  table = loaded("\u{feff}\"a\"\n1,2\n")
  expect table.names == ["a"] and table.bad_rows.map(bad => (bad.start, bad.end)) == [(7, 11)]
}

test "a file may have another separator and no header" {
  table = loaded("\n1,5;2\n3;4", Options { separator: ';', has_header: false })
  expect table.names == ["1", "2"] and table.record(0) == [:text("1,5"), :int(2)]
}

test "with no header, a bad first row still sets the number of columns" {
  table = loaded("a\",b,c\n1,2\n3,4,5\n", Options { has_header: false })
  expect table.names == ["1", "2", "3"] and table.kinds == [:int8, :int8, :int8]
  expect records(table) == [[:int(3), :int(4), :int(5)]]
  expect reports(table)
    == ["line 1: there's a quote in an unquoted field", "line 2: there are too few fields (2)"]
  expect table.bad_rows.map(bad => (bad.start, bad.end)) == [(0, 7), (7, 11)]
}

test "a header may come after many chunks of blank lines" {
  table = loaded("\n\r\n\n\n\r\na,b\n\n1,2\nshort\n")
  expect table.names == ["a", "b"] and table.size == 1 and table.record(0) == [:int(1), :int(2)]
  expect table.bad_rows.map(bad => (bad.line, bad.row)) == [(9, 9)]
}

test "a name finds the first column that has it" {
  table = load("a,b,,b\n")
  expect ["b", "", "c"].map(name => table.find_column(name)) == [some(1), some(2), none]
}

test "values and problems are printed" {
  table = load("a,b,c,d,e\nTRUE,-7,1.50,x,\n1\n,,,,,\na\"\n\"a\"b\na\rb\n\"")
  expect table.record(0).map(value => "{value}") == ["true", "-7", "1.5", "x", ""]
  expect reports(table) == [
    "line 3: there are too few fields (1)",
    "line 4: there are too many fields (6)",
    "line 5: there's a quote in an unquoted field",
    "line 6: there's text after a closing quote",
    "line 7: there's a carriage return with no line feed after it",
    "line 8: a quote is never closed",
  ]

  _ = load([u8(0xff)]) catch failure {
    expect "{failure}" == "the header is bad, at line 1: the text isn't valid UTF-8"
    return
  }

  panic("the header should have been refused")
}

test "a bad header fails the load" {
  expect loaded("\na,b\rc,d\r") fails BadHeader {
    row: BadRow { line: 2, problem: :stray_return, .. },
  }
}

test "a file may have no records" {
  expect loaded(each("", "\n\r\n", "\u{feff}")).names == []
  expect load("a,b").kinds == [:empty, :empty]
}

expect load("a\n1\n", Options { chunk_size: Int.max_value() }).size == 1

fn run_on(jobs: [Job], bytes: [u8]) -> List<Outcome> {
  jobs.map(job => job.run(bytes[job.start..job.start + job.size]))
}

test "jobs may run in any order, and each needs only its own bytes" {
  text = "a,b\n" + "1,\"x\ny\"\n".repeat(20) + "z\n0.5,w\n"
  options = Options { chunk_size: 16 }
  table = load_with(text.size, options, jobs => {
    expect jobs.all(job => job.size < 32)
    run_on(jobs.reversed(), text).reversed()
  })

  expect table == load(text, options)
}

test "outcomes that are out of order stop the load" {
  sim.allow_panics(1)
  text = "a\n1\n2\n3\n"
  size = tasks.isolated(() => {
    load_with(text.size, Options { chunk_size: 2 }, jobs => run_on(jobs, text).reversed()).size
  }) catch tasks.StopReport(_) {
    -1
  }

  expect size == -1
}

// Puts job `from`'s outcome in the place of job `to`'s, in pass number `pass`, if it has both.
// Returns whether it did.
fn load_mixing(bytes: [u8], chunk_size: Size, pass: Int, from: Size, to: Size) -> Bool {
  var passes_run = 0, has_mixed = false
  _ = load_with(bytes.size, Options { chunk_size }, jobs => {
    passes_run += 1
    var outcomes = run_on(jobs, bytes)
    if passes_run == pass and from != to and max(from, to) < jobs.size {
      outcomes[to] = outcomes[from]
      has_mixed = true
    }

    outcomes
  })

  has_mixed
}

test "no job's outcome passes for another's, in any pass" {
  sim.allow_panics(1)
  (chunk_size, pass, from, to) = (each(1..=6), each(1..=5), each(0..4), each(0..4))
  text = "abc\n1\n.5\nx"
  expect load(text, Options { chunk_size }).size == 3

  went_unnoticed = tasks.isolated(
    () => load_mixing(text, chunk_size, pass, from, to)
  ) catch tasks.StopReport(_) {
    false
  }

  expect not went_unnoticed
}

test "a caller may keep each outcome under its job's start" {
  // The header is the only row that ends in the first chunk.
  text = "abc\n1\n2\n"
  table = load_with(text.size, Options { chunk_size: 4 }, jobs => {
    var outcomes = Map<Int, Outcome>()
    for k, outcome in run_on(jobs, text) { outcomes[jobs[k].start] = outcome }
    jobs.map(job => outcomes.get(job.start) else panic("each job has run"))
  })

  expect List.filled_by(table.size, k => table.value(k, 0)) == [:int(1), :int(2)]
}

// Loads `before` until pass number `pass`, and `after` from then on.
fn load_changing(before: [u8], after: [u8], pass: Int) -> Table {
  var passes_run = 0
  load_with(before.size, Options { chunk_size: 4 }, jobs => {
    passes_run += 1
    run_on(jobs, if passes_run < pass { before } else { after })
  })
}

test "a batch that has changed when it's read again fails the load" {
  after = each("a\nxy\n0.5\n", "a\n\n\n\n0.5\n")
  expect load_changing("a\n-0\n0.5\n", after, 5) fails InputChanged {}
}

test "integers and empty columns are widened without being read again" {
  table = load_changing("a,b,c\n-12,7,\n0.5,x,true\n", "?".repeat(30), 5)
  expect table.record(0) == [:float(-12.0), :text("7"), :missing]
}

test "a batch that has gained a row when it's read again fails the load" {
  expect load_changing("a\n\nTRUE\nx\n", "a\n\nT\nUE\nx\n", 5) fails InputChanged {}
}

test "no change to the input causes a panic" (before: [Piece], after: [Piece], pass: u8) {
  (old_bytes, new_bytes) = (bytes_of(before), bytes_of(after))
  size = min(old_bytes.size, new_bytes.size)
  table = load_changing(old_bytes[..size], new_bytes[..size], pass % 6) catch _ { return }
  for k in 0..table.size { expect table.record(k).size == table.names.size }
}

type ReadFailed {}

test "a failure to read is passed on" {
  expect load_with(9, Options {}, _ => fail ReadFailed {}) fails ReadFailed {}
}

test "a wide file's batches have several rows, however small its chunks are" {
  row = "1,".repeat(127) + "\"a\nb\"\n"
  table = load(row.repeat(11) + "short", Options { chunk_size: 100 })
  expect table.batches.map(batch => batch.size) == [4, 4, 2]
  expect table.value(9, 127) == :text("a\nb") and table.bad_rows.map(bad => bad.line) == [23]
}

test "blank lines and short rows don't give each record of a wide file a batch of its own" {
  row = ",".repeat(1023) + "\n" + each("\n", "x\n").repeat(32)
  table = load(row.repeat(41), Options { chunk_size: 1000 })
  expect table.size == 40 and table.batches.size == 2
}
