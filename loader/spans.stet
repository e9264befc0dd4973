// The prefix pass: settles which reading of each chunk was right, and so which rows it owns.

import ./quoting { Boundary, Reading, Separator, State, joining_is_reading_through }
import ./summaries { Summary }

// Whole rows, which can be parsed without looking at any other part of the file.
pub data Span { start: Boundary, end: Size }

// Gives each chunk the rows that end in it. A last row with no line ending gets a span of its own.
// `origin` is the offset in the file of the first chunk.
pub fn find_spans(summaries: [Summary], origin: Size) -> List<Span> {
  var spans = List<Span>(), start = Boundary { offset: origin }, size = origin
  for reading in settle(summaries) {
    size = origin + reading.size
    if reading.boundary.rows > start.rows {
      next = Boundary { ..reading.boundary, offset: origin + reading.boundary.offset }
      spans.push(Span { start, end: next.offset })
      start = next
    }
  }

  if start.offset < size { spans.push(Span { start, end: size }) }
  spans
}

// Joins neighboring spans until each but the last has at least `min_rows` rows.
pub fn join_short_spans(spans: [Span], min_rows: Size) -> List<Span> {
  var joined = List<Span>()
  for span in spans {
    if edit joined.last() is some(last) and span.start.rows - last.start.rows < min_rows {
      last.end = span.end
    } else {
      joined.push(span)
    }
  }

  joined
}

// Returns the reading at the start of each chunk, and then the one at the end of the last.
fn settle(summaries: [Summary]) -> List<Reading> {
  claim result.size == summaries.size + 1 and result[0] == Reading { state: :may_open }
  claim every k in 0..summaries.size { result[k + 1] == read_past(result[k], summaries[k]) }

  var readings: List<Reading> = [Reading { state: :may_open }]
  for k, summary in summaries { readings.push(read_past(readings[k], summary)) }

  readings
}

fn read_past(reading: Reading, summary: Summary) -> Reading {
  reading.then(summary.starting_in(reading.state))
}

// However the bytes are cut into chunks, correct summaries settle on what a front-to-back reader
// knows at each cut.
pub proof fn settling_is_reading_through(
  bytes: [u8],
  cuts: [Size],
  summaries: [Summary],
  separator: Separator,
  k: Size,
) {
  require cuts.size == summaries.size + 1 and cuts[0] == 0 and k <= summaries.size
  require every i in 0..summaries.size { cuts[i] <= cuts[i + 1] <= bytes.size }
  require every i in 0..summaries.size {
    every start: State {
      summaries[i].starting_in(start).is_of(start, bytes[cuts[i]..cuts[i + 1]], separator)
    }
  }

  claim if settle(summaries) returns readings {
    readings[k].is_of(:may_open, bytes[..cuts[k]], separator)
  }

  if k > 0 and settle(summaries) returns readings {
    settling_is_reading_through(bytes, cuts, summaries, separator, k - 1)
    before = readings[k - 1]
    later = summaries[k - 1].starting_in(before.state)
    chunk = bytes[cuts[k - 1]..cuts[k]]
    joining_is_reading_through(before, later, bytes[..cuts[k - 1]], chunk, separator)
    prove bytes[..cuts[k - 1]] + chunk == bytes[..cuts[k]]
  }
}
