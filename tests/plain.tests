// The plain version: a front-to-back parse, written from README.md. It shares only types with the
// package.

import quoted_table { BadHeader, BadName, BadRow, Kind, NameList, Options, Problem, Value }

pub data PlainTable {
  names: List<Text> = [],
  kinds: List<Kind> = [],
  records: List<List<Text>> = [],
  bad_rows: List<BadRow> = [],
}

pub fn plain_load(bytes: [u8], options: Options) -> PlainTable {
  var table = PlainTable {}, row_number = 0
  var reader = Reader { bytes, separator: options.separator }
  if bytes.starts_with([0xef, 0xbb, 0xbf]) { reader.at = 3 }
  while reader.at < bytes.size {
    row_number += 1
    if reader.skip_line_ending() { continue }
    if options.comment_character is some(comment_char) and reader.skip_comment(comment_char) {
      continue
    }

    (start, line) = (reader.at, reader.line)
    is_header = table.names.is_empty() and options.has_header
    fields = reader.row(if is_header { [] } else { options.missing_markers })
    if table.names.is_empty() { table.names = List.filled_by(fields.size, k => "{k + 1}") }

    stated = if is_header { [] } else { options.stated_kinds }
    if (reader.problem.take() else problem_with(fields, table.names, stated)) is some(problem) {
      bad = BadRow { line, row: row_number, start, end: reader.at, problem }
      if is_header { fail BadHeader { row: bad } }
      table.bad_rows.push(bad)
    } else if is_header {
      table.names = fields.map(field => field.utf8_lossy())
    } else {
      table.records.push(fields.map(field => field.utf8_lossy()))
    }
  }

  for column in 0..table.names.size {
    kind = stated_kind(table.names, column, options.stated_kinds)
      else Kind.all.first_where(kind => table.records.all(record => fits(record[column], kind)))
    table.kinds.push(kind else panic("text fits everything"))
  }

  chosen = columns_named(table.names, options.chosen_columns, :chosen_columns)
  _ = columns_named(table.names, options.stated_kinds.map(pair => pair.0), :stated_kinds)
  if chosen.is_empty() { return table }
  PlainTable {
    names: chosen.map(column => table.names[column]),
    kinds: chosen.map(column => table.kinds[column]),
    records: table.records.map(record => chosen.map(column => record[column])),
    bad_rows: table.bad_rows,
  }
}

fn columns_named(names: [Text], wanted: [Text], list: NameList) -> List<Int> {
  var columns = List<Int>()
  for k, name in wanted {
    if wanted[..k].has(name) { fail BadName { name, problem: :listed_twice, list } }
    columns.push(names.find(name) else fail BadName { name, problem: :no_such_column, list })
  }

  columns
}

pub fn plain_value(field: Str, kind: Kind) -> Value {
  if field == "" { return :missing }
  match kind {
    :empty => panic("an empty column has no values")
    :bool => :bool(field.lower_ascii() == "true")
    :int8 | :int16 | :int32 | :int64 => :int(field.to_int() else panic("it fits"))
    :float => :float(field.to_float() else panic("it fits"))
    :text => :text(field)
  }
}

fn problem_with(fields: [List<u8>], names: [Text], stated: [(Text, Kind)]) -> Problem? {
  if fields.size < names.size { return :too_few_fields(fields.size) }
  if fields.size > names.size { return :too_many_fields(fields.size) }
  if fields.any(field => field.utf8() is none) { return :invalid_utf8 }
  for column, field in fields {
    if stated_kind(names, column, stated) is some(kind) and not fits(field.utf8_lossy(), kind) {
      return :wrong_kind(column + 1, kind)
    }
  }

  none
}

fn stated_kind(names: [Text], column: Size, stated: [(Text, Kind)]) -> Kind? {
  (try stated.first_where(pair => names.find(pair.0) == column)).1
}

fn fits(field: Str, kind: Kind) -> Bool {
  field == "" or match kind {
    :empty => false
    :bool => field.lower_ascii() == "true" or field.lower_ascii() == "false"
    :int8 => is_integer(field, -128, 127)
    :int16 => is_integer(field, -32_768, 32_767)
    :int32 => is_integer(field, -2_147_483_648, 2_147_483_647)
    :int64 => is_integer(field, Int.min_value(), Int.max_value())
    :float => is_integer(field, -9_007_199_254_740_992, 9_007_199_254_740_992) or is_decimal(field)
    :text => true
  }
}

fn is_integer(field: Str, low: Int, high: Int) -> Bool {
  field.to_int() is some(n) and low <= n <= high and (field == "{n}" or field == "-0")
}

fn is_decimal(field: Str) -> Bool {
  number = field.to_float() else return false
  lower = field.trim_prefix("-").lower_ascii()
  (mantissa, exponent) = lower.cut('e')
  (whole, fraction) = mantissa.cut('.')
  (exponent is not none or fraction is not none)
    and not whole.starts_with("+")
    and not (whole.size > 1 and whole.starts_with("0"))
    and (number != 0.0 or mantissa.bytes.all(byte => byte is '0' | '.'))
}

type Reader { bytes: [u8], separator: u8, at: Size = 0, line: Size = 1, problem: Problem? = none }

fn Reader.row(edit self, markers: [Text]) -> List<List<u8>> {
  var fields = List<List<u8>>()
  loop {
    is_quoted = @bytes.get(@at) == '"'
    field = @field()
    fields.push(
      if not is_quoted and markers.any(marker => marker.bytes == field) { [] } else { field }
    )
    if not @skip(@separator) { break }
  }

  _ = @skip_line_ending()
  fields
}

fn Reader.field(edit self) -> List<u8> {
  var field = List<u8>()
  is_quoted = @skip('"')
  while is_quoted {
    if @at == @bytes.size {
      @problem = :unclosed_quote
      break
    }

    byte = @next()
    if byte == '"' and not @skip('"') { break }
    field.push(byte)
  }

  while @at < @bytes.size and @bytes[@at] != @separator and not @is_at_line_ending() {
    byte = @next()
    field.push(byte)
    if @problem is not none { continue }
    if byte == '\r' {
      @problem = :stray_return
    } else if is_quoted {
      @problem = :text_after_quote
    } else if byte == '"' {
      @problem = :stray_quote
    }
  }

  field
}

fn Reader.is_at_line_ending(self) -> Bool {
  @bytes[@at..] is ['\n', ..] | ['\r', '\n', ..] | ['\r']
}

fn Reader.skip_line_ending(edit self) -> Bool {
  if not @is_at_line_ending() { return false }
  _ = @skip('\r')
  _ = @skip('\n')
  true
}

fn Reader.skip_comment(edit self, comment_char: u8) -> Bool {
  if not @skip(comment_char) { return false }
  while @at < @bytes.size and @next() != '\n' {}
  true
}

fn Reader.skip(edit self, byte: u8) -> Bool {
  if @bytes.get(@at) != byte { return false }
  _ = @next()
  true
}

fn Reader.next(edit self) -> u8 {
  byte = @bytes[@at]
  @at += 1
  if byte == '\n' { @line += 1 }
  byte
}
