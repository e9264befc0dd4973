// Compares the package with the plain version.

import quoted_table { BadHeader, BadName, Kind, Options, Separator, load }
import sim
import ./plain { plain_load, plain_value }
import ./samples { Piece, bytes_of, spellings }

fn expect_agreement(bytes: [u8], options: Options) {
  expected = plain_load(bytes, options) catch expected_failure {
    _ = load(bytes, options) catch failure {
      match expected_failure {
        BadHeader(wanted) => expect failure is BadHeader(found) and found == wanted
        BadName(wanted) => expect failure is BadName(found) and found == wanted
      }

      return
    }

    panic("the load should have failed with: {expected_failure}")
  }

  table = load(bytes, options)
  expect table.names == expected.names and table.kinds == expected.kinds
  expect table.bad_rows == expected.bad_rows
  expect table.size == expected.records.size
  for batch in table.batches {
    expect batch.columns.map(column => column.kind()) == table.kinds
  }

  for k, record in expected.records {
    for column, field in record {
      (found, wanted) = (table.value(k, column), plain_value(field, expected.kinds[column]))
      expect found == wanted
      if found is :float(a) and wanted is :float(b) { expect a.bits() == b.bits() }
    }
  }
}

test "every short file, at every chunk size" {
  size = each(0..=5)
  missing_markers: List<Text> = each([], ["1"])
  for bytes in spellings("\",\n\r1", size) {
    for chunk_size in 1..=size {
      expect_agreement(bytes, Options { has_header: false, chunk_size, missing_markers })
    }
  }
}

test "every short file with comments, at every chunk size" {
  size = each(0..=5)
  has_header = each(true, false)
  for bytes in spellings("\",\n\r#", size) {
    for chunk_size in 1..=size {
      expect_agreement(bytes, Options { has_header, chunk_size, comment_character: '#' })
    }
  }
}

// Tries several chunk sizes, with and without the markers.
fn expect_agreement_on_jumble(pieces: [Piece], size: u8, options: Options, markers: List<Text>) {
  bytes = bytes_of(pieces)
  for chunk_size in [1, 64, 1 + Int(size), bytes.size + 1] {
    expect_agreement(bytes, Options { ..options, chunk_size })
    expect_agreement(bytes, Options { ..options, chunk_size, missing_markers: markers })
  }
}

test "a jumble of quotes, line breaks and comments" (pieces: [Piece], has_header: Bool, size: u8) {
  options = Options { has_header, comment_character: '#' }
  expect_agreement_on_jumble(pieces, size, options, ["a", "7", "#"])
}

test "a jumble of quotes and line breaks" (pieces: [Piece], has_header: Bool, size: u8) {
  expect_agreement_on_jumble(pieces, size, Options { has_header }, ["a", "7", "é", "\""])
}

test "any bytes, with any options" (bytes: [u8], options: Options) {
  expect_agreement(bytes, options)

  // Generated names nearly always fail the load.
  expect_agreement(bytes, Options { ..options, stated_kinds: [], chosen_columns: [] })
}

// Each column draws mostly from one family, or nearly all of them would be text.
const families: List<List<Text>> = [
  [""],
  ["true", "FALSE", "True", ""],
  ["0", "-0", "7", "127", "-128", ""],
  ["128", "-129", "32767", "-32768", "5"],
  ["32768", "-32769", "2147483647", "-2147483648", "12345678"],
  ["2147483648", "-2147483649", "9007199254740992", "-9007199254740992"],
  ["9007199254740993", "-9007199254740993", "9223372036854775807", "-9223372036854775808"],
  ["1.50", "-0.0", ".5", "5.", "1e5", "-2.5E-3", "3", "0.1234567890123456789", ""],
  ["007", "+1", "-", ".", "1e999", "1e-999", "9223372036854775808", " 1", "nan", "1.2.3"],
  [
    "a,b",
    "one\ntwo",
    "\"",
    "\"\"",
    "\r\n",
    "é☃",
    "1,2\n3,4\n",
    "a long text, \"quoted\" in parts\n and more",
  ],
]

fn any_file(rows: Size, separator: Separator, max_width: Size = 4) -> List<u8> {
  usual = List.filled_by(1 + Sim.below(max_width), _ => Sim.below(families.size))
  var bytes = List<u8>()
  if Sim.below(8) == 7 { bytes.extend("\u{feff}") }
  for _ in 0..sim.one_of([0, 0, 1, 9]) { bytes.extend(sim.one_of(["\n", "\r\n"])) }
  for _ in 0..rows {
    for column, family in usual {
      if column > 0 { bytes.push(separator) }
      field = sim.one_of(
        families[if Sim.below(rows + 1) == 1 { Sim.below(families.size) } else { family }]
      )
      needs_quotes = field.bytes.any(byte => byte == separator or byte is '"' | '\r' | '\n')
      bytes.extend(
        if needs_quotes or Sim.below(4) == 3 { "\"{field.replace("\"", "\"\"")}\"" } else { field }
      )
    }

    bytes.extend(sim.one_of(["\n", "\n", "\r\n", "\n\n"]))
  }

  bytes
}

// Adds up to three bytes that may make a row bad, each at any place.
fn damaged(take bytes: List<u8>, separator: Separator, damage: u8) -> List<u8> {
  for _ in 0..damage % 4 {
    at = Sim.below(bytes.size + 1)
    bytes.insert(at, sim.one_of([u8('"'), '\n', '\r', separator, 0xc3, 0xa9]))
  }

  bytes
}

test "a table of every kind of value, with some damage" (rows: u8, size: u8, damage: u8) {
  separator: Separator = sim.one_of([',', '\t', ' ', '.', '-', '1', 0])
  bytes = damaged(any_file(rows % 80, separator), separator, damage)
  for chunk_size in [1 + size % 7, 1 + 3 * Int(size), bytes.size + 1] {
    expect_agreement(bytes, Options { separator, has_header: size % 2 == 0, chunk_size })
  }
}

// Some of the names, in any order.
fn some_of(names: [Text]) -> List<Text> {
  var picked = List<Text>()
  for _ in 0..Sim.below(names.size + 1) { picked.push_unique(sim.one_of(names)) }
  picked
}

// It's usually the kind of the file's first few rows, so that most fields fit it.
fn likely_kind(bytes: [u8], options: Options, name: Text) -> Kind {
  if Sim.below(4) == 0 { return sim.one_of(Kind.all) }
  plain_load(bytes.first_items(200), Options {
    ..options,
    chosen_columns: [name],
  }).kinds[0] catch _ {
    :text
  }
}

// Generated names and markers would seldom match anything, so these are drawn from the file's.
fn any_options(bytes: [u8], options: Options) -> Options {
  names = plain_load(bytes, options).names catch _ { return options }
  with_markers = Options {
    ..options,
    missing_markers: some_of(families.flat_map(family => some_of(family))),
  }

  stated_kinds = some_of(names).map(name => (name, likely_kind(bytes, with_markers, name)))
  Options { ..with_markers, stated_kinds, chosen_columns: some_of(names) }
}

test "a damaged table, with options that suit it" (rows: u8, size: u8, damage: u8) {
  separator: Separator = sim.one_of([',', '\t', ' ', '-', 0])
  bytes = damaged(any_file(rows % 80, separator, max_width: 6), separator, damage)
  options = any_options(bytes, Options { separator, has_header: size % 2 == 0 })
  for chunk_size in [1 + size % 7, 1 + 3 * Int(size), bytes.size + 1] {
    expect_agreement(bytes, Options { ..options, chunk_size })
  }
}

// A comment, without its line feed. It may be longer than a block.
fn any_comment(comment_char: u8, separator: u8) -> List<u8> {
  var comment: List<u8> = [comment_char]
  for _ in 0..Sim.below(sim.one_of([4, 20, 150])) {
    comment.push(sim.one_of([u8('"'), '\r', separator, comment_char, 'a', '7', 0xff]))
  }

  comment
}

// Some of the lines that it adds are inside quotes, and so aren't comments.
fn with_comments(bytes: [u8], comment_char: u8, separator: u8, rarity: Size) -> List<u8> {
  var lines = List<List<u8>>()
  for line in bytes.split('\n') {
    if Sim.below(rarity) == 0 { lines.push(any_comment(comment_char, separator)) }
    lines.push(copy line)
  }

  lines.join("\n")
}

test "a table with comments, and options that suit it" (rows: u8, size: u8) {
  separator: Separator = sim.one_of([',', '\t', '#'])

  // A space is also what a span is padded with, and the last three start many values.
  comment_char: Separator = sim.one_of(['%', ' ', 0, '-', '1', 't'])
  bytes = with_comments(any_file(rows % 80, separator), comment_char, separator, rarity: 4)
  usual = Options { separator, has_header: size % 2 == 0, comment_character: comment_char }
  for options in [usual, any_options(bytes, usual)] {
    for chunk_size in [1 + size % 7, 1 + 3 * Int(size), bytes.size + 1] {
      expect_agreement(bytes, Options { ..options, chunk_size })
    }
  }
}

test "a table that's many strips long, with comments in some of them" (size: u8) {
  bytes = with_comments(any_file(600, ','), '#', ',', rarity: 100)
  options = Options { comment_character: '#', chunk_size: 5000 + 100 * Int(size) }
  expect_agreement(bytes, options)
  expect_agreement(bytes, any_options(bytes, options))
}

test "a comment starts or ends at the edge of a block or of a strip" {
  lead = ("x,y\n" + each("a,", "a,\"", "#")).pad_end(each(64, 4096) - each(1, 2), 'a')
  options = Options { comment_character: '#', missing_markers: ["c"] }
  for middle in spellings("\",\n\r#", 3) {
    expect_agreement(concat([lead, middle, ",\"\nb,\"c\"\n"]), options)
  }
}

test "every three bytes, across the edge of a vector of blocks or of a strip" {
  lead = ("x,y\n" + each("a,", "a,\"")).pad_end(each(512, 4096) - each(1, 2), 'a')
  for middle in spellings("\",\n\r1", 3) {
    expect_agreement(concat([lead, middle, "\nb,c\n"]), Options { has_header: false })
  }
}

test "a table that's many strips long, with a little damage" (damage: u8) {
  bytes = damaged(any_file(600, ','), ',', damage)
  for chunk_size in [5000, bytes.size + 1] { expect_agreement(bytes, Options { chunk_size }) }
  expect_agreement(bytes, any_options(bytes, Options {}))
}

test "a table that's wide enough to have its spans joined" (size: u8, damage: u8) {
  bytes = damaged(any_file(12, ',', max_width: 160), ',', damage)
  expect_agreement(bytes, Options { chunk_size: 1 + 4 * Int(size) })
}

// This doesn't rely on the plain version, which could share a misreading with the package.
test "any texts that are written with quotes are read back" (texts: [(Text, [Piece])], size: u8) {
  cells = texts.map(((text, pieces)) => "x{text}{bytes_of(pieces).utf8_lossy()}")
  var file = "cell,number\n"
  for k, cell in cells { file.add("\"{cell.replace("\"", "\"\"")}\",{k}\n") }
  last_line = 1 + file.count("\n")
  file.add("short")

  table = load(file, Options { chunk_size: 1 + Int(size) })
  expect table.size == cells.size and table.bad_rows.map(bad => bad.line) == [last_line]
  for k, cell in cells { expect table.record(k) == [:text(cell), :int(k)] }
}

// Nor does this.
test "comments between quoted records load as blank lines do" (texts: [[Piece]], size: u8) {
  var commented = List<u8>(), blank = List<u8>()
  for k, pieces in texts {
    cell = bytes_of(pieces).replace("\"", "\"\"")
    row = concat(["\n\"", cell, if k % 3 == 2 { "\"\n" } else { "\",{k}\n" }])
    commented.extend(any_comment('#', ',') + row)
    blank.extend(row)
  }

  options = Options { has_header: false, chunk_size: 1 + Int(size) }
  found = load(commented, Options { ..options, comment_character: '#' })
  wanted = load(blank, options)
  expect found.kinds == wanted.kinds and found.size == wanted.size
  for k in 0..wanted.size { expect found.record(k) == wanted.record(k) }
  expect found.bad_rows.map(bad => (bad.line, bad.row, bad.problem))
    == wanted.bad_rows.map(bad => (bad.line, bad.row, bad.problem))
}
