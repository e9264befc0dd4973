import ../tests/samples { csv }
import ./fields { Grid }
import ./quoting { Boundary }
import ./rows { Rows, Shape }

fn with_fields<T: Owned>(text: Str, f: fn(Fields<u32>) -> T) -> T {
  rows = Rows<u32>.of(text, Boundary {}, Shape { dialect: csv, width: 1 })
  f(Grid.of(rows, 1).column(0))
}

fn inferred(text: Str) -> Column {
  with_fields(text, fields => infer_column(fields)?.column) else panic("it's valid UTF-8")
}

fn read_as(text: Str, kind: Kind) -> Column? {
  with_fields(text, fields => read_column(fields, kind))
}

test "a column is stored as its narrowest kind" {
  expect inferred("\"\"\n").values == :empty
  expect inferred("true\nFalse").values == :bool([true, false])
  expect inferred("-128\n\"127\"").values == :int8([-128, 127])
  expect inferred("1\n128").values == :int16([1, 128])
  expect inferred("1\n-32769").values == :int32([1, -32_769])
  expect inferred("1\n2147483648").values == :int64([1, 2_147_483_648])
  expect inferred("1\n0.5").values == :float([1.0, 0.5])
  expect inferred("1\ntrue").values is :text(_)
}

test "a text keeps its spelling, and loses only its quoting" {
  column = inferred("1.50\n\"\"\"a\"\",\r\nb\"\"\"\n")
  expect column.at(0) == :text("1.50") and column.at(1) == :text("\"a\",\r\nb\"")
}

test "an empty field is missing in a column of any kind" {
  column = inferred("{each("true", "1", "0.5", "a")}\n".repeat(70) + "\"\"\n")
  expect column.size == 71 and column.at(70) == :missing and not column.is_missing(6)
}

test "a column can be read as a wider kind, but not a narrower one" {
  expect read_as("300\n", :int32)?.values == :int32([300])
  expect read_as("300\n", :float)?.values == :float([300.0])
  expect read_as("300\n", each(Kind.empty, :bool, :int8)) is none
}

test "widening a column gives the values that reading it again would" {
  text = each("0", "-7", "300", "-70000", "9007199254740992", "\"\"") + "\n\"\"\n"
  found = try with_fields(text, fields => infer_column(fields))
  expect found.inference.can_widen
  for kind in Kind.all {
    if not found.inference.fits.has(kind) { continue }
    (widened, again) = (widen_column(found.column, kind), try read_as(text, kind))
    expect widened.kind() == kind and widened.at(0) == again.at(0) and widened.at(1) == :missing
  }
}

test "a column whose values lose their spelling has to be read again" {
  text = each("1\n-0\n", "1.50", "TRUE")
  expect with_fields(text, fields => infer_column(fields))?.inference.can_widen == false
}
