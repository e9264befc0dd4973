// The prefix pass: settles which reading of each chunk was right, and so which rows it owns.

import ./quoting { Boundary, Input, Reading, joining_is_reading_through }
import ./summaries { Summary }

// Whole rows, which can be parsed without looking at any other part of the file.
pub data Span { start: Boundary, end: Size }

// Whether it starts where a row does, with its true line and row numbers, and ends where a row or
// the input does. The input is at `origin` in the file.
pub spec fn Span.is_in(self, input: Input, origin: Int) -> Bool {
  (from, to) = (@start.offset - origin, @end - origin)
  input.starts_row(from)
    and @start.lines == input.lines(from)
    and @start.rows == input.rows(from)
    and to <= input.bytes.size
    and (to == input.bytes.size or input.starts_row(to))
}

// Whether each of the bytes `from..to` is in just one span, and the spans are in order.
pub spec fn covers(spans: [Span], from: Int, to: Int) -> Bool {
  end_of(spans, from, spans.size) == to and every k in 0..spans.size {
    spans[k].start.offset == end_of(spans, from, k) and spans[k].start.offset <= spans[k].end
  }
}

spec fn end_of(spans: [Span], from: Int, count: Int) -> Int {
  require 0 <= count <= spans.size

  if count == 0 { from } else { spans[count - 1].end }
}

// Gives each chunk the rows that end in it. A last row with no line ending gets a span of its own.
// `origin` is the offset in the file of the first chunk.
pub fn find_spans(summaries: [Summary], origin: Size) -> List<Span> {
  claim every input: Input {
    if are_summaries_of(summaries, input) {
      covers(result, origin, origin + input.bytes.size)
        and every span in result { span.is_in(input, origin) }
    }
  }

  var spans = List<Span>(), start = Boundary { offset: origin }, size = origin
  for k, reading in settle(summaries) {
    invariant every input: Input {
      if are_summaries_of(summaries, input) {
        size == origin + chunk_start(summaries, max(k - 1, 0))
          and start.offset <= size
          and Span { start, end: start.offset }.is_in(input, origin)
          and covers(spans, origin, start.offset)
          and every span in spans { span.is_in(input, origin) }
      }
    }

    size = origin + reading.size
    if reading.boundary.rows > start.rows {
      next = Boundary { ..reading.boundary, offset: origin + reading.boundary.offset }
      spans.push(Span { start, end: next.offset })
      start = next
    }
  }

  if start.offset < size { spans.push(Span { start, end: size }) }
  spans
}

// The rows that a batch of a very wide table needs.
pub const batch_rows = 256

// Joins neighboring spans until each but the last is worth a batch of `width` columns. Each column
// of a batch costs about 150 bytes besides its values, and a chunk of a very wide file holds only a
// few rows. Narrow files keep a batch for each chunk.
pub fn join_short_spans(spans: [Span], width: Size) -> List<Span> {
  claim every from: Int {
    every to: Int {
      if covers(spans, from, to) { covers(result, from, to) }
    }
  }

  // It makes no new cuts.
  claim every span in result {
    spans.any(each => each.start == span.start) and spans.any(each => each.end == span.end)
  }

  // Whatever the rows hold, each column of each batch but the last stands for enough of the file's
  // bytes. So in a very wide file, those columns cost less than the file's size.
  claim every k in 1..result.size {
    result[k].start.offset - result[k - 1].start.offset >= width * min(width / 32, 256)
  }

  // Blank and bad rows count as rows, so a span also needs a byte for each field of that many.
  min_rows = min(width / 32, batch_rows)
  min_size = width * min_rows
  var joined = List<Span>()
  for k, span in spans {
    invariant every from: Int {
      every to: Int {
        if covers(spans, from, to) { covers(joined, from, end_of(spans, from, k)) }
      }
    }

    if edit joined.last() is some(last)
        and (span.start.rows - last.start.rows < min_rows
          or span.start.offset - last.start.offset < min_size) {
      last.end = span.end
    } else {
      joined.push(span)
    }
  }

  joined
}

// Returns the reading at the start of each chunk, and then the one at the end of the last.
fn settle(summaries: [Summary]) -> List<Reading> {
  claim result.size == summaries.size + 1

  // However the bytes are cut into chunks, right summaries settle on what a front-to-back reader
  // knows at each cut.
  claim every input: Input {
    if are_summaries_of(summaries, input) {
      every k in 0..=summaries.size { result[k].is_at(input, chunk_start(summaries, k)) }
    }
  }

  var readings: List<Reading> = [Reading { state: :row_start }]
  for k, summary in summaries {
    invariant readings.size == k + 1
    invariant every input: Input {
      if are_summaries_of(summaries, input) {
        every i in 0..=k { readings[i].is_at(input, chunk_start(summaries, i)) }
      }
    }

    (before, later) = (readings[k], summary.starting_in(readings[k].state))
    reading = before.then(later)
    prove every input: Input {
      if are_summaries_of(summaries, input) { reading.is_at(input, chunk_start(summaries, k + 1)) }
    } by {
      joining_is_reading_through(
        reading,
        before,
        later,
        input,
        chunk_start(summaries, k),
        chunk_start(summaries, k + 1),
      )
    }

    readings.push(reading)
  }

  readings
}

// Whether the input is cut into chunks, and these are their right summaries, in order.
pub spec fn are_summaries_of(summaries: [Summary], input: Input) -> Bool {
  input.start is :row_start
    and chunk_start(summaries, summaries.size) == input.bytes.size
    and every k in 0..summaries.size {
      (from, to) = (chunk_start(summaries, k), chunk_start(summaries, k + 1))
      from <= to <= input.bytes.size and summaries[k].is_of(input.bytes[from..to], input.dialect)
    }
}

spec fn chunk_start(summaries: [Summary], k: Int) -> Int {
  require 0 <= k <= summaries.size
  claim result >= 0

  if k == 0 {
    0
  } else {
    chunk_start(summaries, k - 1) + summaries[k - 1].may_open.size
  }
}
