import ./quoting { Boundary }
import ./rows { Rows, Shape }

fn rows_of(text: Str) -> Rows {
  Rows.of(text, Boundary {}, Shape { separator: ',', width: 1 })
}

fn fields_of(rows: Rows) -> Fields {
  var fields = Fields.new(rows)
  fields.select(rows, 0)
  fields
}

fn inferred(text: Str) -> Column { infer_column(fields_of(rows_of(text))).0 }

test "a column is stored as its narrowest kind" {
  expect inferred("\"\"\n").values == :empty
  expect inferred("true\nFalse").values == :bool([true, false])
  expect inferred("-128\n\"127\"").values == :int8([-128, 127])
  expect inferred("1\n128").values == :int16([1, 128])
  expect inferred("1\n-32769").values == :int32([1, -32_769])
  expect inferred("1\n2147483648").values == :int64([1, 2_147_483_648])
  expect inferred("1\n0.5").values == :float([1.0, 0.5])
  expect inferred("1\ntrue").values is :text(_)
}

test "a text keeps its spelling, and loses only its quoting" {
  column = inferred("1.50\n\"\"\"a\"\",\r\nb\"\"\"\n")
  expect column.at(0) == :text("1.50") and column.at(1) == :text("\"a\",\r\nb\"")
}

test "an empty field is missing in a column of any kind" {
  column = inferred("{each("true", "1", "0.5", "a")}\n".repeat(70) + "\"\"\n")
  expect column.size == 71 and column.at(70) == :missing and not column.is_missing(6)
}

test "a column can be read as a wider kind, but not a narrower one" {
  rows = rows_of("300\n")
  expect read_column(fields_of(rows), :int32)?.values == :int32([300])
  expect read_column(fields_of(rows), :float)?.values == :float([300.0])
  expect read_column(fields_of(rows), each(Kind.empty, :bool, :int8)) is none
}
