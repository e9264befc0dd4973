// Examples of comment lines.

import quoted_table { BadHeader, BadName, BadRow, Options, Separator, Table, load, load_with }
import sim
import tasks
import ./loading { loaded, records, reports }

const hashes = Options { comment_character: '#' }

const station = "# station 12, exported 2027-01-05\nid,temp\n1,20.5\n# recalibrated\n2,21\n#\n"

test "comments are skipped before the header, between rows and at the end" {
  table = loaded(station, hashes)
  expect table.names == ["id", "temp"] and table.kinds == [:int8, :float]
  expect records(table) == [[:int(1), :float(20.5)], [:int(2), :float(21.0)]]
  expect table.bad_rows == []
}

test "by default nothing is a comment" {
  table = loaded(station)
  expect table.names == ["# station 12", " exported 2027-01-05"] and table.kinds == [:text, :text]
  expect records(table)
    == [[:text("id"), :text("temp")], [:text("1"), :text("20.5")], [:text("2"), :text("21")]]
  expect reports(table)
    == ["line 4: there are too few fields (1)", "line 6: there are too few fields (1)"]
}

test "later in a line, the character is ordinary" {
  table = loaded("tag,n\na#b,1\n #c,2\n\"#d\",3\ne,#4\n", hashes)
  expect table.kinds == [:text, :text] and table.bad_rows == []
  expect records(table) == [
    [:text("a#b"), :text("1")],
    [:text(" #c"), :text("2")],
    [:text("#d"), :text("3")],
    [:text("e"), :text("#4")],
  ]
}

test "a comment may hold any bytes" {
  bytes = concat(["id,name\n#300,\"unfinished\n1,Ann\n#5\" pipe", [0xff], "\rx,y\n2,Bo\n"])
  table = loaded(bytes, hashes)
  expect table.kinds == [:int8, :text] and table.bad_rows == []
  expect records(table) == [[:int(1), :text("Ann")], [:int(2), :text("Bo")]]
}

test "a comment may follow a byte order mark, and needs no header or line ending" {
  options = Options { has_header: false, comment_character: '%' }
  table = loaded("\u{feff}%a,b,c\r\n1,#x\r\n%\r\n2,y\r\n%end", options)
  expect table.names == ["1", "2"] and table.kinds == [:int8, :text] and table.bad_rows == []
  expect records(table) == [[:int(1), :text("#x")], [:int(2), :text("y")]]
}

test "a comment wins over a marker, and counts as a line and a row" {
  table = loaded("# stock\nqty,item\n#N/A,nut\nNA,bolt\n12x,pin\n7,cog\n", Options {
    ..hashes,
    missing_markers: ["NA", "#N/A"],
    stated_kinds: [("qty", :int16)],
    chosen_columns: ["qty"],
  })

  expect records(table) == [[:missing], [:int(7)]]
  expect reports(table) == ["line 5: field 1 doesn't fit int16"]
  expect table.bad_rows
    == [BadRow { line: 5, row: 5, start: 34, end: 42, problem: :wrong_kind(1, :int16) }]
}

const nothing_yet = "# nothing\n\n# yet\n"

expect loaded(nothing_yet, hashes) == Table {}

expect loaded(nothing_yet, Options { ..hashes, chosen_columns: ["a"] }) fails BadName {
  name: "a",
  problem: :no_such_column,
  list: :chosen_columns,
}

test "a line inside quotes isn't a comment" {
  table = loaded("\"a\n#b\",c\n\"x\n# y\n#\",1\n# z,\"\n\"\n#\",2\n", hashes)
  expect table.names == ["a\n#b", "c"] and table.bad_rows == []
  expect records(table) == [[:text("x\n# y\n#"), :int(1)], [:text("\n#"), :int(2)]]
}

test "a comment may follow a quoted field whose last line looks like one" {
  table = loaded("id,note\n1,\"a\n# b\"\n# c\n2,d\n", hashes)
  expect table.kinds == [:int8, :text] and table.bad_rows == []
  expect records(table) == [[:int(1), :text("a\n# b")], [:int(2), :text("d")]]
}

test "a comment isn't a record of a file with one column, when a batch is read again" {
  table = loaded("a\n1.50\n#2\nx\n#", hashes)
  expect records(table) == [[:text("1.50")], [:text("x")]]
}

test "a lone CR starts no comment" {
  expect reports(loaded("a\n\r#b\n", hashes))
    == ["line 2: there's a carriage return with no line feed after it"]
}

expect loaded("#,\"\na\"\n", hashes) fails BadHeader {
  row: BadRow { line: 2, row: 2, start: 4, .. },
}

test "many comments before the header are searched in few passes" {
  text = "#,\"\n".repeat(1000) + "a\n1\nb,c\n"
  var passes = 0
  table = load_with(text.size, Options { ..hashes, chunk_size: 4 }, jobs => {
    passes += 1
    expect jobs.all(job => job.size <= 4)
    jobs.map(job => job.run(text.bytes[job.start..job.start + job.size]))
  })

  expect table.names == ["a"] and records(table) == [[:int(1)]]
  expect reports(table) == ["line 1003: there are too many fields (2)"]
  expect passes < 20
}

test "the separator is refused as the comment character" {
  sim.allow_panics(1)
  (separator, comment_char) = (Separator(each(',', '#')), Separator(each(',', '#')))
  is_refused = tasks.isolated(() => {
    _ = load("a\n", Options { separator, comment_character: comment_char })
    false
  }) catch tasks.StopReport(_) {
    true
  }

  expect is_refused == (comment_char == separator)
}
