import ../tests/samples { csv }

fn pairs(bytes: [u8]) -> Rows<Int> {
  Rows<Int>.of(bytes, Boundary {}, Shape { dialect: csv, width: 2 })
}

fn problems(text: Str) -> List<Problem> { pairs(text).bad.map(row => row.problem) }

fn fields(text: Str) -> Text {
  rows = pairs(text)
  var found = ""
  for first in rows.good {
    for field in first..first + 2 {
      (start, end) = (rows.starts[field], rows.starts[field + 1] - 1)
      found.add("<{rows.text[start..end].utf8_lossy()}>")
    }
  }

  found
}

test fields {
  "a,b\r\n\r\n\nc,"     => "<a><b><c><>"
  "\"a,\n\",\"\r\"\r\n" => "<a,\n><\r>"
  "\"\",\"a\"\"b\""     => "<><a\"b>"
  "5\" disk,x\na,b\r"   => "<a><b>"
}

test problems {
  "a\na,b,c\n"              => [:too_few_fields(1), :too_many_fields(3)]
  "a,b\"\n\"a\"b,c\na\rb,c" => [:stray_quote, :text_after_quote, :stray_return]
  "\"a\"\r,b\"\n"           => [:stray_return]
  "a\",\"b\nc,d\n"          => [:unclosed_quote]
  "\"\"\n"                  => [:too_few_fields(1)]
}

test "only the row that isn't UTF-8 is bad" {
  rows = pairs(concat(["é,a\nb,", [0xc3], "\nc,d"]))
  expect rows.count() == 2
  expect rows.bad == [BadRow { line: 2, row: 2, start: 5, end: 9, problem: :invalid_utf8 }]
}

test "a bad row's place is counted from the start of the file" {
  origin = Boundary { offset: 100, lines: 20, rows: 10 }
  rows = Rows<Int>.of("\"a\nb\",c\n\nd", origin, Shape { dialect: csv, width: 2 })
  expect rows.bad
    == [BadRow { line: 24, row: 13, start: 109, end: 110, problem: :too_few_fields(1) }]
  expect "{rows.bad[0]}" == "line 24: there are too few fields (1)"
}

test "a flaw is seen across the edge of a block or a strip" {
  word = "a".repeat(each(0, 448, 4032) + each(58..66))
  expect problems("\"{word}\"x,b\n") == [:text_after_quote]
  expect problems("b,{word}\rx\n") == [:stray_return]
  expect problems("b,{word}\"\n") == [:stray_quote]
  expect problems("b,\"{word}\"\"\"\r\n") == []
}
