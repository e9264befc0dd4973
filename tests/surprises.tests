// Files whose data is lost or changed with little or no warning. Each follows the rules.

import quoted_table { Options }
import ./loading { loaded, records }

const hashes = Options { comment_character: '#' }
const lone_returns = "# n\ra,b\r1,2\r"

test "a file whose lines end in CR alone loads as empty, if it starts with a comment" {
  table = loaded(lone_returns, hashes)
  expect table.names == [] and table.size == 0 and table.bad_rows == []
}

test "with no comment character, that file has a bad header" {
  _ = loaded(lone_returns) catch failure {
    expect "{failure}"
      == "the header is bad, at line 1: there's a carriage return with no line feed after it"
    return
  }

  panic("the header should have been refused")
}

test "a quote that starts a field takes in the rows up to the next, whatever the separator" {
  table = loaded("name\tn\n\"Al\t1\nx\t2\n12\"\t3\n", Options { separator: '\t' })
  expect table.kinds == [:text, :int8] and table.bad_rows == []
  expect records(table) == [[:text("Al\t1\nx\t2\n12"), :int(3)]]
}

test "a file that's cut short in its last field has no bad row" {
  table = loaded("a,b\n1,1234.5\n2,12")
  expect table.kinds == [:int8, :float] and table.bad_rows == []
  expect records(table) == [[:int(1), :float(1234.5)], [:int(2), :float(12.0)]]
}

test "of two files that are joined, the second's header and first comment are records" {
  table = loaded("id,t\n1,2.50\n\u{feff}# a, b\nid,t\n2,3\n", hashes)
  expect table.kinds == [:text, :text] and table.bad_rows == []
  expect records(table) == [
    [:text("1"), :text("2.50")],
    [:text("\u{feff}# a"), :text(" b")],
    [:text("id"), :text("t")],
    [:text("2"), :text("3")],
  ]
}

const codes = "code\n12E3\n1.10\n"

test "codes that look like decimals lose their spelling" {
  table = loaded(codes)
  expect table.kinds == [:float] and records(table) == [[:float(12_000.0)], [:float(1.1)]]
}

test "they keep it if their column is stated as text" {
  table = loaded(codes, Options { stated_kinds: [("code", :text)] })
  expect records(table) == [[:text("12E3")], [:text("1.10")]]
}

test "a header that starts with the comment character is a comment" {
  table = loaded("#,name\n1,Ann\n2,Bo\n", hashes)
  expect table.names == ["1", "Ann"] and table.bad_rows == []
  expect records(table) == [[:int(2), :text("Bo")]]
}
