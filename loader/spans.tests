import ../tests/samples { Piece, bytes_of, csv }
import ./quoting { read_from }
import ./summaries { summarize }

fn spans_of(bytes: [u8], chunk_size: Size) -> List<Span> {
  find_spans(bytes.chunks(chunk_size).map(chunk => summarize(chunk, csv)), 0)
}

test "a row belongs to the chunk in which it ends" {
  expect spans_of("a\n\"b\n\n\n\"\nc", 2) == [
    Span { start: Boundary {}, end: 2 },
    Span { start: Boundary { offset: 2, lines: 1, rows: 1 }, end: 9 },
    Span { start: Boundary { offset: 9, lines: 5, rows: 2 }, end: 10 },
  ]
}

test "spans cover the bytes, and start where rows do" (pieces: [Piece], size: u8) {
  bytes = bytes_of(pieces)
  var covered = 0
  for span in spans_of(bytes, 1 + Int(size)) {
    expect span.start.offset == covered and covered < span.end
    expect span.start == read_from(:row_start, bytes[..covered], csv).boundary
    covered = span.end
  }

  expect covered == bytes.size
}
