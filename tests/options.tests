// Examples of the options that are lists.

import quoted_table { BadHeader, BadName, Options, Table, Value, load }

// Each example is loaded with every chunk size that makes a difference to it.
fn loaded(bytes: [u8], options: Options) -> Table {
  load(bytes, Options { ..options, chunk_size: each(1..=bytes.size + 1) })
}

fn records(table: Table) -> List<List<Value>> { List.filled_by(table.size, k => table.record(k)) }

fn reports(table: Table) -> List<Text> { table.bad_rows.map(bad => "{bad}") }

fn choosing(bytes: [u8], take names: List<Text>) -> Table {
  loaded(bytes, Options { chosen_columns: names })
}

test "the table has the chosen columns in their order, and each is widened as it needs" {
  table = choosing("a,b,c,d\n1,x,1.50,7\n300,y,n/a,8\n", ["c", "d", "a"])
  expect table.names == ["c", "d", "a"] and table.kinds == [:text, :int8, :int16]
  expect records(table) == [[:text("1.50"), :int(7), :int(1)], [:text("n/a"), :int(8), :int(300)]]
}

test "a column that's left out can still make its row bad" {
  table = choosing(concat(["a,b\n1,x\n0.5,", [0xff], "\n300,5\" disk\nshort\n"]), ["a"])
  expect table.kinds == [:int8] and records(table) == [[:int(1)]]
  expect reports(table) == [
    "line 3: the text isn't valid UTF-8",
    "line 4: there's a quote in an unquoted field",
    "line 5: there are too few fields (1)",
  ]
}

test "a wide file's spans aren't joined for columns that are left out" {
  row = "1,".repeat(1023) + "1\n"
  options = Options { has_header: false, chunk_size: row.size, chosen_columns: ["1024"] }
  expect load(row.repeat(5), options).batches.size == 5
}

const repeated = "a,b,a\n1,2,x\n"

test "a chosen name means the first column that has it" {
  table = choosing(repeated, ["a"])
  expect table.kinds == [:int8] and records(table) == [[:int(1)]]
}

expect choosing(repeated, ["B"]) fails BadName { name: "B", problem: :no_such_column, .. }
expect choosing(repeated, ["b", "b", "z"]) fails BadName { name: "b", problem: :listed_twice, .. }
expect choosing(repeated, ["b", "z", "b"]) fails BadName { name: "z", problem: :no_such_column, .. }
expect choosing("a,b\"c\n", ["z"]) fails BadHeader { .. }
expect choosing(each("", "\n\n"), ["a"]) fails BadName { name: "a", problem: :no_such_column, .. }

fn failure_of(options: Options) -> Text {
  _ = load(repeated, options) catch failure { return "{failure}" }
  panic("the names should have been refused")
}

test "a bad name is printed" {
  expect failure_of(Options { chosen_columns: ["b "] })
    == "chosen_columns: no column is named \"b \""
  expect failure_of(Options { chosen_columns: ["b", "b"] }) == "chosen_columns: b is listed twice"
}
