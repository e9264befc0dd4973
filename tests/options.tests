// Examples of the options that are lists.

import quoted_table { BadHeader, BadName, BadRow, Kind, Options, Table, load }
import ./loading { loaded, records, reports }

fn choosing(bytes: [u8], take names: List<Text>) -> Table {
  loaded(bytes, Options { chosen_columns: names })
}

test "the table has the chosen columns in their order, and each is widened as it needs" {
  table = choosing("a,b,c,d\n1,x,1.50,7\n300,y,n/a,8\n", ["c", "d", "a"])
  expect table.names == ["c", "d", "a"] and table.kinds == [:text, :int8, :int16]
  expect records(table) == [[:text("1.50"), :int(7), :int(1)], [:text("n/a"), :int(8), :int(300)]]
}

test "a column that's left out can still make its row bad" {
  table = choosing(concat(["a,b\n1,x\n0.5,", [0xff], "\n300,5\" disk\nshort\n"]), ["a"])
  expect table.kinds == [:int8] and records(table) == [[:int(1)]]
  expect reports(table) == [
    "line 3: the text isn't valid UTF-8",
    "line 4: there's a quote in an unquoted field",
    "line 5: there are too few fields (1)",
  ]
}

test "a wide file's spans aren't joined for columns that are left out" {
  row = "1,".repeat(1023) + "1\n"
  options = Options { has_header: false, chunk_size: row.size, chosen_columns: ["1024"] }
  expect load(row.repeat(5), options).batches.size == 5
}

const repeated = "a,b,a\n1,2,x\n"

test "a chosen name means the first column that has it" {
  table = choosing(repeated, ["a"])
  expect table.kinds == [:int8] and records(table) == [[:int(1)]]
}

expect choosing(repeated, ["B"]) fails BadName { name: "B", problem: :no_such_column, .. }
expect choosing(repeated, ["b", "b", "z"]) fails BadName { name: "b", problem: :listed_twice, .. }
expect choosing(repeated, ["b", "z", "b"]) fails BadName { name: "z", problem: :no_such_column, .. }
expect choosing("a,b\"c\n", ["z"]) fails BadHeader { .. }
expect choosing(each("", "\n\n"), ["a"]) fails BadName { name: "a", problem: :no_such_column, .. }

fn failure_of(options: Options) -> Text {
  _ = load(repeated, options) catch failure { return "{failure}" }
  panic("the names should have been refused")
}

test "a bad name is printed" {
  expect failure_of(Options { chosen_columns: ["b "] })
    == "chosen_columns: no column is named \"b \""
  expect failure_of(Options { chosen_columns: ["b", "b"] }) == "chosen_columns: b is listed twice"
}

fn stating(bytes: [u8], take kinds: List<(Text, Kind)>) -> Table {
  loaded(bytes, Options { stated_kinds: kinds })
}

const order_kinds: List<(Text, Kind)> = [
  ("id", :int64),
  ("price", :float),
  ("zip", :text),
  ("paid", :bool),
]

test "a column has its stated kind, though a narrower one fits" {
  table = stating("id,price,zip,paid\n1,3,1.50,\n2,4,12345,\n", order_kinds)
  expect table.kinds == [:int64, :float, :text, :bool]
  expect records(table) == [
    [:int(1), :float(3.0), :text("1.50"), :missing],
    [:int(2), :float(4.0), :text("12345"), :missing],
  ]
}

test "a column has its stated kind, though there are no records" {
  table = stating("id,price,zip,paid\n", order_kinds)
  expect table.kinds == [:int64, :float, :text, :bool] and table.size == 0
}

test "only a missing value fits a column that's stated to be empty" {
  table = stating("a,b\n,1\n0,300\n\"\",2\n", [("a", :empty)])
  expect table.kinds == [:empty, :int8] and reports(table) == ["line 3: field 1 doesn't fit empty"]
}

test "the leftmost field that doesn't fit is reported, by its number in the file" {
  table = loaded("007,x,yes\n8,y,maybe\n\"9\",z,TRUE\n", Options {
    has_header: false,
    stated_kinds: [("3", :bool), ("1", :int32)],
    chosen_columns: ["3", "1"],
  })

  expect table.names == ["3", "1"] and table.kinds == [:bool, :int32]
  expect records(table) == [[:bool(true), :int(9)]]
  expect reports(table) == ["line 1: field 1 doesn't fit int32", "line 2: field 3 doesn't fit bool"]
}

test "every other problem comes before a field that doesn't fit" {
  table = stating(concat(["a,b\nx,", [0xff], "\nx\nx,5\"\nx,y\nx,\""]), [("a", :int8)])
  expect table.bad_rows.map(bad => bad.problem)
    == [:invalid_utf8, :too_few_fields(1), :stray_quote, :wrong_kind(1, :int8), :unclosed_quote]
}

test "a row that doesn't fit stays out of a column that's read again" {
  options = Options { stated_kinds: [("a", :int8)], chosen_columns: ["b"] }
  table = loaded("a,b\n1,1.50\nx,2.50\n2,3.50\n3,n/a\n", options)
  expect records(table) == [[:text("1.50")], [:text("3.50")], [:text("n/a")]]
}

test "a stated name means the first column that has it" {
  expect stating(repeated, [("a", :float)]).kinds == [:float, :int8, :text]
}

test "a wrong name among the stated kinds fails the load, after any among the chosen columns" {
  expect loaded(repeated, Options {
    stated_kinds: [("y", :text)],
    chosen_columns: ["z"],
  }) fails BadName { name: "z", problem: :no_such_column, list: :chosen_columns }

  expect stating(each(repeated, ""), [("y", :text)]) fails BadName {
    name: "y",
    problem: :no_such_column,
    list: :stated_kinds,
  }
}

expect stating(repeated, [("a", :int8), ("a", :int8)]) fails BadName {
  name: "a",
  problem: :listed_twice,
  list: :stated_kinds,
}

fn with_markers(bytes: [u8], take markers: List<Text>) -> Table {
  loaded(bytes, Options { missing_markers: markers })
}

test "a marker is missing in any column, unless it's quoted or spelled otherwise" {
  table = with_markers("\"country\",\"gdp\"\n\"NA\",12.5\nNA,NA\nna,\\N\n", ["NA", "\\N"])
  expect table.kinds == [:text, :float] and table.bad_rows == []
  expect records(table)
    == [[:text("NA"), :float(12.5)], [:missing, :missing], [:text("na"), :missing]]
}

test "a marker may look like a number, and doesn't apply to the header" {
  table = with_markers("NA,b,c,d\n-999,-999,NA,-999\n5,\"-999\",NA,-999.0\n", ["NA", "-999"])
  expect table.names == ["NA", "b", "c", "d"] and table.kinds == [:int8, :int16, :empty, :float]
  expect records(table)
    == [[:missing, :missing, :missing, :missing], [:int(5), :int(-999), :missing, :float(-999.0)]]
}

test "a marker on a line of its own is a record, and its spaces count" {
  table = with_markers("a\nNA\r\n NA\nNA \n\nNA", ["NA"])
  expect records(table) == [[:missing], [:text(" NA")], [:text("NA ")], [:missing]]
}

test "a marker that no unquoted field can spell changes nothing" {
  text = "a,b\n\"x\",\"1,2\"\n1,2\r\n,\n"
  expect records(with_markers(text, ["", "\"x\"", "1,2", "2\r", ","])) == records(load(text))
}

test "a marker may be long, and its quote may be at the edge of a block" {
  marker = "m".repeat(each(1..140))
  table = load("a\n" + "{marker}\n\"{marker}\"\n{marker}m\n".repeat(2), Options {
    missing_markers: [marker],
  })

  for first in [0, 3] {
    expect records(table)[first..first + 3] == [[:missing], [:text(marker)], [:text(marker + "m")]]
  }
}

const typos = "note,qty,n\n\"a\nb\",1,2\nc,12x,oops\nd,40000,70000\ne,NA,3\nf,x\n"
const typo_options = Options { missing_markers: ["NA"], stated_kinds: [("qty", :int16)] }

test "a field that doesn't fit makes its row bad, and a marker always fits" {
  table = loaded(typos, typo_options)
  expect table.kinds == [:text, :int16, :int8]
  expect records(table) == [[:text("a\nb"), :int(1), :int(2)], [:text("e"), :missing, :int(3)]]
  expect table.bad_rows[0] is BadRow { row: 3, start: 21, end: 32, .. }
  expect reports(table) == [
    "line 4: field 2 doesn't fit int16",
    "line 5: field 2 doesn't fit int16",
    "line 7: there are too few fields (2)",
  ]
}

test "a stated kind holds for a column that's left out" {
  table = loaded(typos, Options { ..typo_options, chosen_columns: ["n", "note"] })
  expect table.names == ["n", "note"] and table.kinds == [:int8, :text]
  expect records(table) == [[:int(2), :text("a\nb")], [:int(3), :text("e")]]
  expect table.bad_rows == load(typos, typo_options).bad_rows and table.find_column("qty") is none
}

test "a marker is still missing when its column is widened or read again" {
  table = with_markers("a,b\n1,1.50\n0,0\nx,y\n", ["0"])
  expect records(table)
    == [[:text("1"), :text("1.50")], [:missing, :missing], [:text("x"), :text("y")]]
}
