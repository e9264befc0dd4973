// Why the vector scan gives right summaries.

part of summaries

// Whether it's right for the first `size` bytes.
spec fn Guess.is_at(self, input: Input, size: Int) -> Bool {
  @carry.state() == input.state(size) and @has_rows_at(input, size)
}

spec fn Guess.has_rows_at(self, input: Input, size: Int) -> Bool {
  @rows == input.rows(size)
    and @last_row_end <= size
    and input.starts_row(@last_row_end)
    and input.rows(@last_row_end) == @rows
}

// The bytes as each of a Scan's guesses takes them.
spec fn inputs_for(bytes: [u8], dialect: Dialect, start: State) -> [Input; 2] {
  [Input { bytes, dialect, start }, Input { bytes, dialect, start: :quoted }]
}

// Whether it's right for the whole blocks that it has read.
spec fn Scan.is_of(self, bytes: [u8], dialect: Dialect, start: State) -> Bool {
  inputs = inputs_for(bytes, dialect, start)
  @at <= bytes.size and @at % block_size == 0 and every k in 0..2 {
    @guesses[k].is_at(inputs[k], @at) and @lines == inputs[k].lines(@at)
  }
}

spec fn has_no_quotes(bytes: [u8], size: Int) -> Bool {
  0 <= size <= bytes.size and every i in 0..size { bytes[i] != quote }
}

spec fn UnquotedRun.is_of(self, bytes: [u8], dialect: Dialect) -> Bool {
  has_no_quotes(bytes, @size)
    and @outside.has_rows_at(Input { bytes, dialect, start: :bare }, @size)
}

proof fn reading_without_quotes(input: Input, size: Int) {
  require has_no_quotes(input.bytes, size)

  claim (input.state(size) is :quoted) == (input.start is :quoted)
  claim input.rows(size) == if input.start is :quoted { 0 } else { input.lines(size) }
  claim if size > 0 and input.start is not :quoted {
    input.starts_row(size) == (input.bytes[size - 1] == '\n')
  }

  if size > 0 { reading_without_quotes(input, size - 1) }
}

// Without quotes, it only matters whether the bytes start inside them.
proof fn starts_are_alike(input: Input, size: Int) {
  require has_no_quotes(input.bytes, size)

  spec bare = Input { ..input, start: :bare }

  claim input.lines(size) == bare.rows(size)
  claim if input.start is :quoted {
    input.state(size) is :quoted and input.rows(size) == 0
  } else {
    input.rows(size) == bare.rows(size) and input.starts_row(size) == bare.starts_row(size)
  }

  reading_without_quotes(input, size)
  reading_without_quotes(bare, size)
  if size > 0 { starts_are_alike(input, size - 1) }
}

// The state after some bytes with no quotes, whose last line starts at `line`.
proof fn state_without_quotes(input: Input, line: Int, size: Int) {
  require has_no_quotes(input.bytes, size), input.start is not :quoted
  require 0 <= line < size, input.rows(line) == input.rows(size)
  decreases size - line

  spec is_comment = input.state(line + 1) is :comment

  claim input.state(size)
    == if is_comment { :comment } else { State.bare.after(input.byte(size - 1), input.dialect) }

  reading_without_quotes(input, size - 1)
  if size > line + 1 { state_without_quotes(input, line, size - 1) }
}

// Readers that the first byte brings together stay together.
proof fn meeting_at_once(input: Input, other: State, size: Int) {
  spec second = Input { ..input, start: other }

  require 0 < size, input.start is not :quoted, other is not :quoted
  require input.state(1) == second.state(1)

  claim input.state(size) == second.state(size)
    and input.starts_row(size) == second.starts_row(size)
  claim input.lines(size) == second.lines(size) and input.rows(size) == second.rows(size)

  if size > 1 { meeting_at_once(input, other, size - 1) }
}

proof fn sharing_a_reading(
  reading: Reading,
  bytes: [u8],
  dialect: Dialect,
  start: State,
  other: State,
) {
  require bytes.size > 0, reading.is_at(Input { bytes, dialect, start }, bytes.size)
  require start is not :quoted, other is not :quoted
  require start.after(bytes[0], dialect) == other.after(bytes[0], dialect)

  claim reading.is_at(Input { bytes, dialect, start: other }, bytes.size)

  input = Input { bytes, dialect, start }
  meeting_at_once(input, other, bytes.size)
  if reading.boundary.offset > 0 { meeting_at_once(input, other, reading.boundary.offset) }
}

proof fn comment_goes_on(input: Input, size: Int) {
  require input.start is :comment, 0 <= size <= input.bytes.size, not input.bytes.has('\n')

  claim input.state(size) is :comment and input.lines(size) == 0 and input.rows(size) == 0

  if size > 0 { comment_goes_on(input, size - 1) }
}

proof fn skipping_a_run(run: UnquotedRun, input: Input, at: Int) {
  require 0 <= at <= input.bytes.size, run.is_of(input.bytes[at..], input.dialect)

  spec rest = input.part(at, input.bytes.size)

  claim input.lines(at + run.size) == input.lines(at) + run.outside.rows
  claim if input.state(at) is :quoted {
    input.state(at + run.size) is :quoted and input.rows(at + run.size) == input.rows(at)
  } else {
    run.outside.has_rows_at(rest, run.size)
  }

  parts_read_alike(input, at, input.bytes.size, run.size)
  starts_are_alike(rest, run.size)
  starts_are_alike(rest, run.outside.last_row_end)
}

proof fn joining_parts(whole: Reading, front: Reading, back: Reading, input: Input, cut: Int) {
  spec end = input.bytes.size

  require 0 <= cut <= end, front.is_at(input.part(0, cut), cut), whole.joins(front, back)
  require back.is_at(Input { ..input, bytes: input.bytes[cut..], start: front.state }, end - cut)

  claim whole.is_at(input, end)

  parts_read_alike(input, 0, cut, front.boundary.offset)
  joining_is_reading_through(whole, front, back, input, cut, end)
}

proof fn summaries_are_unique(a: Summary, b: Summary, chunk: [u8], dialect: Dialect) {
  require a.is_of(chunk, dialect), b.is_of(chunk, dialect)

  claim a == b

  prove every start: State { a.starting_in(start) == b.starting_in(start) } by {
    input = Input { bytes: chunk, dialect, start }
    readings_are_unique(a.starting_in(start), b.starting_in(start), input, chunk.size)
  }
}
