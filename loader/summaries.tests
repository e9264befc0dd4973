import ../tests/samples { Piece, bytes_of, commented, csv, spellings }

fn expect_plain_summary(chunk: [u8]) {
  for dialect in [csv, commented] {
    expect summarize(chunk, dialect) == plain_summarize(chunk, dialect)
  }
}

test "a chunk that starts inside quotes has other rows" {
  summary = summarize("a\nb\",c\nd", csv)
  expect summary.may_open.boundary == Boundary { offset: 7, lines: 2, rows: 2 }
  expect summary.quoted.boundary == Boundary { offset: 7, lines: 2, rows: 1 }
}

test "blocks are read as single bytes are" (pieces: [Piece], copies: u8) {
  chunk = concat(List.filled(1 + copies % 8, bytes_of(pieces)))
  expect_plain_summary(chunk)
}

test "every four bytes are read rightly across the edge of a block" {
  for middle in spellings("\",\na", 4) {
    for lead in 60..=64 {
      chunk = concat(["a".repeat(lead), middle, "\n".repeat(64)])
      expect_plain_summary(chunk)
    }
  }
}

test "a run of blocks with no quotes is read rightly, whatever comes before and after it" {
  run = "ab,c\n".repeat(40)[..each(0, 64, 128)] + "a".repeat(63) + each("a", ",", "\n")
  chunk = each("", "\"", "a\"").pad_end(64, 'a') + run + each("", "\"\n\"\n").repeat(32)
  expect_plain_summary(chunk)
}

test "every four bytes are read rightly across the edge of a vector of blocks, or of a strip" {
  // The guesses meet in the first block, so the strips start after it.
  lead = "a,\"a\",\n".pad_end(64 + each(512, 4096) - each(1..=3), 'a')
  for middle in spellings("\",\na", 4) {
    chunk = concat([lead, middle, "\n".repeat(64)])
    expect_plain_summary(chunk)
  }
}

test "a comment may start or go on across the edge of a block or a strip" {
  // Blocks count from the first line feed. The guesses only meet if there's a quoted field.
  (opening, edge) = each(("\n", 128), ("\n\"\"\n", 128), ("\na,\"a\",\n", 64 + 4096))
  lead = (opening + each("a", "#")).pad_end(edge - each(1..=3), 'a')
  for middle in spellings("\",\n#", 4) {
    chunk = concat([lead, middle, ",\"", "\n".repeat(64)])
    expect summarize(chunk, commented) == plain_summarize(chunk, commented)
  }
}

test "a run of blocks with no quotes may start, end or lie in a comment" {
  run = (each("", "#", "a\n#", "a\n") + each("", "a")).pad_end(each(63, 127), 'a') + each(",", "\n")
  expect_plain_summary(
    each("", "\n\"\"\n", "\n\"\"\n#").pad_end(64, '#') + run + "#,\"\n".repeat(32)
  )
}
