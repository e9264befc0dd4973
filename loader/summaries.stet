// The first pass: reads a chunk in every state that it might start in.

part summary_laws

import cpu/simd512
import ./blocks {
  Block, Carry, block_is_true, block_size, comment_chars_are_true, comment_chars_at, matching,
  prefetch_distance, quoting_is_true, row_ends_are_outside,
}
import ./quoting {
  Boundary, Input, Reading, Dialect, State, joining_is_reading_through, lines_are_line_feeds,
  mask_counts_bytes, parts_read_alike, quote, read_from, readings_are_unique, same_bits_are_equal,
  top_bit_is_last,
}
import ./strips { Strip, strip_blocks }

pub data Summary {
  row_start: Reading,
  may_open: Reading,
  bare: Reading,
  quoted: Reading,
  comment: Reading,
}

pub fn Summary.starting_in(self, state: State) -> Reading {
  match state {
    :row_start => @row_start
    :may_open => @may_open
    :bare => @bare
    :quoted => @quoted
    :comment => @comment
  }
}

inline fn Summary.by(reading: fn(State) -> Reading) -> Summary {
  Summary {
    row_start: reading(:row_start),
    may_open: reading(:may_open),
    bare: reading(:bare),
    quoted: reading(:quoted),
    comment: reading(:comment),
  }
}

// Whether each reading is what a front-to-back reader finds in `chunk`, from that state.
pub spec fn Summary.is_of(self, chunk: [u8], dialect: Dialect) -> Bool {
  every start: State {
    @starting_in(start).is_at(Input { bytes: chunk, dialect, start }, chunk.size)
  }
}

pub fn plain_summarize(chunk: [u8], dialect: Dialect) -> Summary {
  claim result.is_of(chunk, dialect)

  Summary {
    row_start: read_from(:row_start, chunk, dialect),
    may_open: read_from(:may_open, chunk, dialect),
    bare: read_from(:bare, chunk, dialect),
    quoted: read_from(:quoted, chunk, dialect),
    comment: read_from(:comment, chunk, dialect),
  }
}

pub fn summarize(chunk: [u8], dialect: Dialect) -> Summary {
  claim result.is_of(chunk, dialect)
  claim never panics
  claim same as plain_summarize

  cut = chunk.find_or_end('\n')
  (front, back) = (summarize_part(chunk[..cut], dialect), summarize_part(chunk[cut..], dialect))
  whole = Summary.by(state => {
    before = front.starting_in(state)
    before.then(back.starting_in(before.state))
  })

  prove every start: State {
    whole.starting_in(start).is_at(Input { bytes: chunk, dialect, start }, chunk.size)
  } by {
    before = front.starting_in(start)
    joining_parts(
      whole.starting_in(start),
      before,
      back.starting_in(before.state),
      Input { bytes: chunk, dialect, start },
      cut,
    )
  }

  prove if plain_summarize(chunk, dialect) returns plain { whole == plain } by {
    if plain_summarize(chunk, dialect) returns plain {
      summaries_are_unique(whole, plain, chunk, dialect)
    }
  }

  whole
}

// The bytes start with a line feed, or have none. So a comment that they start in is over at once,
// or covers them all, and the other states outside quotes differ only at the first byte.
fn summarize_part(bytes: [u8], dialect: Dialect) -> Summary {
  proved require bytes is ['\n', ..] or not bytes.has('\n')

  claim result.is_of(bytes, dialect)
  claim never panics

  first = bytes.first() else return Summary.by(state => Reading { state })
  (bare, quoted) = read_both(bytes, :bare, dialect)
  may_open = if first == quote { read_both(bytes, :may_open, dialect).0 } else { bare }
  comment = if first == '\n' { bare } else { Reading { state: :comment, size: bytes.size } }
  row_start = if dialect.is_comment_char(first) { comment } else { may_open }
  proof {
    if first != quote { sharing_a_reading(bare, bytes, dialect, :bare, :may_open) }
    if first == '\n' {
      sharing_a_reading(bare, bytes, dialect, :bare, :comment)
    } else {
      comment_goes_on(Input { bytes, dialect, start: :comment }, bytes.size)
    }

    like: State = if dialect.is_comment_char(first) { :comment } else { :may_open }
    sharing_a_reading(row_start, bytes, dialect, like, :row_start)
  }

  Summary { row_start, may_open, bare, quoted, comment }
}

// Returns the readings from `start` and from inside quotes.
fn read_both(bytes: [u8], start: State, dialect: Dialect) -> (Reading, Reading) {
  claim result.0.is_at(Input { bytes, dialect, start }, bytes.size)
  claim result.1.is_at(Input { bytes, dialect, start: :quoted }, bytes.size)
  claim never panics

  blocks = read_blocks(bytes[..bytes.size - bytes.size % block_size], start, dialect)
  (
    read_on(blocks[0], bytes, dialect, proof_only(start)),
    read_on(blocks[1], bytes, dialect, proof_only(State.quoted)),
  )
}

// Continues a reading of the first of `bytes` to their end, a byte at a time.
fn read_on(front: Reading, bytes: [u8], dialect: Dialect, start: ProofOnly<State>) -> Reading {
  spec input = Input { bytes, dialect, start }
  proved require front.size <= bytes.size and front.is_at(input.part(0, front.size), front.size)

  claim result.is_at(input, bytes.size)
  claim never panics

  back = read_from(front.state, bytes[front.size..], dialect)
  whole = front.then(back)
  proof joining_parts(whole, front, back, input, front.size)
  whole
}

// The same as `read_both`, for whole blocks.
simd fn read_blocks(bytes: [u8], start: State, dialect: Dialect) -> [Reading; 2] {
  spec inputs = inputs_for(bytes, dialect, start)
  proved require bytes.size % block_size == 0

  claim every k in 0..2 { result[k].is_at(inputs[k], bytes.size) }
  claim never panics

  simd512.enable()
  var scan = Scan { guesses: [Guess.of(start), Guess.of(:quoted)] }

  // Guesses that reach the same state stay together. They usually have by the end of the first
  // quoted field, and from there one reading serves both.
  while scan.at + block_size <= bytes.size and not scan.has_met() {
    invariant scan.is_of(bytes, dialect, start)

    block = Block.at(bytes, scan.at, dialect)
    scan.add_block(block, bytes, dialect, proof_only(start))
    if block.quotes == 0 { scan.add_unquoted_run(bytes, dialect, proof_only(start)) }
  }

  if scan.at + block_size <= bytes.size { scan.add_rest(bytes, dialect, proof_only(start)) }
  [
    scan.guesses[0].reading(bytes, scan.lines, proof_only(inputs[0])),
    scan.guesses[1].reading(bytes, scan.lines, proof_only(inputs[1])),
  ]
}

// What `read_blocks` has found before the offset `at`. The second guess starts inside quotes.
type Scan { guesses: [Guess; 2], lines: Size = 0, at: Size = 0 }

inline fn Scan.has_met(self) -> Bool { @guesses[0].carry.state() == @guesses[1].carry.state() }

// `block` is the next one.
inline fn Scan.add_block(
  edit self,
  block: Block,
  bytes: [u8],
  dialect: Dialect,
  start: ProofOnly<State>,
) {
  spec inputs = inputs_for(bytes, dialect, start)
  proved require @is_of(bytes, dialect, start) and @at + block_size <= bytes.size
  proved require block.is_of(bytes, @at, dialect)

  claim @is_of(bytes, dialect, start)
  claim never panics

  prove every k in 0..2 { block.is_at(inputs[k], @at) } by {
    block_is_true(block, bytes, @at, inputs[k], @at)
  }

  comment_chars = comment_chars_at(bytes, @at, dialect)
  prove every k in 0..2 { comment_chars == inputs[k].mask(:comment_char, @at) } by {
    comment_chars_are_true(comment_chars, bytes, @at, inputs[k], @at)
  }

  prove every k in 0..2 {
    @lines + block.line_feeds.count_ones() == inputs[k].lines(@at + block_size)
  } by {
    mask_counts_bytes(inputs[k], :literal('\n'), @at)
  }

  @at += block_size
  @lines += block.line_feeds.count_ones()
  for k in 0..2 {
    invariant every i in 0..2 {
      @guesses[i].is_at(inputs[i], if i < k { @at } else { @at - block_size })
    }

    @guesses[k].add(block, comment_chars, @at, proof_only(inputs[k]))
  }
}

// Adds any blocks that come before the next one with a quote.
inline fn Scan.add_unquoted_run(edit self, bytes: [u8], dialect: Dialect, start: ProofOnly<State>) {
  spec inputs = inputs_for(bytes, dialect, start)
  proved require @is_of(bytes, dialect, start)

  claim @is_of(bytes, dialect, start)
  claim never panics

  run = unquoted_run(bytes[@at..], dialect)
  prove every k in 0..2 { @lines + run.outside.rows == inputs[k].lines(@at + run.size) } by {
    skipping_a_run(run, inputs[k], @at)
  }

  for k in 0..2 {
    invariant every i in 0..2 {
      @guesses[i].is_at(inputs[i], if i < k { @at + run.size } else { @at })
    }

    proof skipping_a_run(run, inputs[k], @at)
    if @guesses[k].carry.inside == 0 and run.size > 0 {
      found = run.read_from(@guesses[k].carry.state(), bytes[@at..], dialect)
      @guesses[k].join(found, @at, proof_only(inputs[k]), proof_only(run.size))
    }
  }

  @at += run.size
  @lines += run.outside.rows
}

// Reads the rest just once, for guesses that have met.
inline fn Scan.add_rest(edit self, bytes: [u8], dialect: Dialect, start: ProofOnly<State>) {
  spec inputs = inputs_for(bytes, dialect, start)
  proved require @is_of(bytes, dialect, start) and @has_met() and bytes.size % block_size == 0

  claim @is_of(bytes, dialect, start) and @at == bytes.size
  claim never panics

  (shared, lines) = read_strips(bytes[@at..], @guesses[0].carry, dialect)
  prove every k in 0..2 { @lines + lines == inputs[k].lines(bytes.size) } by {
    parts_read_alike(inputs[k], @at, bytes.size, bytes.size - @at)
  }

  for k in 0..2 {
    invariant every i in 0..2 {
      @guesses[i].is_at(inputs[i], if i < k { bytes.size } else { @at })
    }

    @guesses[k].join(shared, @at, proof_only(inputs[k]), proof_only(bytes.size - @at))
  }

  @at = bytes.size
  @lines += lines
}

// Reads whole blocks from one state. Returns what that finds, and the number of lines.
simd fn read_strips(bytes: [u8], start: Carry, dialect: Dialect) -> (Guess, Size) {
  spec input = Input { bytes, dialect, start: start.state() }
  proved require bytes.size % block_size == 0

  claim result.0.is_at(input, bytes.size) and result.1 == input.lines(bytes.size)
  claim never panics

  simd512.enable()
  var strip = Strip.new(start), rows = 0, lines = 0, last_row_end = 0, at: Size = 0
  while at < bytes.size {
    invariant at <= bytes.size and at % block_size == 0 and strip.is_ready(input, at)
    invariant rows == input.rows(at) and lines == input.lines(at)
    invariant 0 <= last_row_end <= at
      and input.starts_row(last_row_end)
      and input.rows(last_row_end) == rows

    count = min((bytes.size - at) / block_size, strip_blocks)
    strip.read(bytes[at..], count, dialect, wants_returns: false, proof_only(input), proof_only(at))
    prove every k in 0..count {
      strip.row_ends_at(k) == input.mask(:row_end, at + k * block_size)
    } by {
      row_ends_are_outside(input, at + k * block_size)
    }

    var new_rows = 0, new_lines = 0
    for k in 0..count {
      invariant lines + new_lines == input.lines(at + k * block_size)
      invariant rows + new_rows == input.rows(at + k * block_size) and new_rows >= 0

      proof mask_counts_bytes(input, :literal('\n'), at + k * block_size)
      proof mask_counts_bytes(input, :row_end, at + k * block_size)
      new_lines += strip.line_feeds.at(k).count_ones()
      new_rows += strip.row_ends_at(k).count_ones()
    }

    if new_rows > 0 {
      var last = count - 1
      while strip.row_ends_at(last) == 0 {
        invariant 0 <= last < count and input.rows(at + (last + 1) * block_size) == rows + new_rows

        proof mask_counts_bytes(input, :row_end, at + last * block_size)
        last -= 1
      }

      proof top_bit_is_last(input, :row_end, at + last * block_size)
      last_row_end = at + (last + 1) * block_size - strip.row_ends_at(last).leading_zeros()
    }

    (rows, lines) = (rows + new_rows, lines + new_lines)
    at += count * block_size
  }

  (Guess { carry: strip.carry, rows, last_row_end }, lines)
}

// The part of a Reading that depends on the starting state.
type Guess { carry: Carry, rows: Size = 0, last_row_end: Size = 0 }

inline fn Guess.of(state: State) -> Guess { Guess { carry: Carry.of(state) } }

inline fn Guess.add(
  edit self,
  block: Block,
  comment_chars: u64,
  block_end: Size,
  input: ProofOnly<Input>,
) {
  spec at = block_end - block_size
  proved require 0 <= at and block.is_at(input, at) and @is_at(input, at)
  proved require comment_chars == input.mask(:comment_char, at)

  claim @is_at(input, block_end)
  claim never panics

  quoting = block.quoting(@carry, comment_chars)
  proof quoting_is_true(block, @carry, quoting, input, at)
  proof row_ends_are_outside(input, at)
  @add_row_ends(block.line_feeds & ~quoting.inside, block_end, input)
  @carry = quoting.carry
}

inline fn Guess.add_row_ends(edit self, row_ends: u64, block_end: Size, input: ProofOnly<Input>) {
  spec at = block_end - block_size
  proved require 0 <= at and row_ends == input.mask(:row_end, at) and @has_rows_at(input, at)

  claim @has_rows_at(input, block_end)
  claim never panics

  proof mask_counts_bytes(input, :row_end, at)
  proof if row_ends != 0 { top_bit_is_last(input, :row_end, at) }
  @rows += row_ends.count_ones()
  @last_row_end = if row_ends == 0 { @last_row_end } else { block_end - row_ends.leading_zeros() }
}

// Continues with `later`, which has read `size` bytes, and whose offsets count from `origin`.
inline fn Guess.join(
  edit self,
  later: Guess,
  origin: Size,
  input: ProofOnly<Input>,
  size: ProofOnly<Int>,
) {
  spec end = input.bytes.size
  proved require 0 <= size and origin + size <= end <= 1 << 56
  proved require @is_at(input, origin) and later.is_at(input.part(origin, end), size)

  claim @is_at(input, origin + size)
  claim never panics

  proof parts_read_alike(input, origin, end, size)
  proof parts_read_alike(input, origin, end, later.last_row_end)
  @carry = later.carry
  @rows += later.rows
  if later.rows > 0 { @last_row_end = origin + later.last_row_end }
}

inline fn Guess.reading(self, bytes: [u8], lines: Size, input: ProofOnly<Input>) -> Reading {
  proved require input.bytes == bytes
    and @is_at(input, bytes.size)
    and lines == input.lines(bytes.size)

  claim result.is_at(input, bytes.size)
  claim never panics

  proof lines_are_line_feeds(input, @last_row_end, bytes.size)

  // It's quicker to count back from the end, since the last row usually ends near it.
  lines_before = if @rows == 0 { 0 } else { lines - count_lines(bytes[@last_row_end..]) }
  boundary = Boundary { offset: @last_row_end, lines: lines_before, rows: @rows }
  Reading { state: @carry.state(), size: bytes.size, lines, boundary }
}

// Blocks with no quotes. A guess that's inside quotes stays there, and the others find the
// rows of `outside`.
type UnquotedRun { size: Size, outside: Guess }

inline fn unquoted_run(bytes: [u8], dialect: Dialect) -> UnquotedRun {
  spec input = Input { bytes, dialect, start: :bare }

  claim result.is_of(bytes, dialect) and result.size % block_size == 0
  claim never panics

  var outside = Guess.of(:bare), size: Size = 0
  while size + block_size <= bytes.size and matching(bytes, size, quote) == 0 {
    bytes.prefetch(size + prefetch_distance)
    line_feeds = matching(bytes, size, '\n')
    prove every i in size..size + block_size { bytes[i] != quote }

    prove every i in size..size + block_size { input.state(i) is not :quoted } by {
      reading_without_quotes(input, i)
    }

    proof same_bits_are_equal(line_feeds, input.mask(:row_end, size))
    outside.add_row_ends(line_feeds, size + block_size, proof_only(input))
    size += block_size
  }

  UnquotedRun { size, outside }
}

// What a guess that starts outside quotes finds in the run, which is the first of `bytes`.
inline fn UnquotedRun.read_from(self, start: State, bytes: [u8], dialect: Dialect) -> Guess {
  spec input = Input { bytes, dialect, start }
  proved require @is_of(bytes, dialect) and @size > 0 and start is not :quoted

  claim result.is_at(input, @size)
  claim never panics

  // With no quotes, the state only depends on the last byte, and on whether its line is a comment.
  line = @outside.last_row_end
  before: State = if line > 0 { :row_start } else { start }
  is_comment = before is :comment
    or (line < @size and dialect.is_comment_char(bytes[line]) and before is :row_start)
  state = (if is_comment { State.comment } else { State.bare }).after(bytes[@size - 1], dialect)
  proof {
    starts_are_alike(input, @size)
    if line < @size { state_without_quotes(input, line, @size) }
  }

  Guess { ..@outside, carry: Carry.of(state) }
}

pub simd fn count_lines(bytes: [u8]) -> Size {
  claim result == bytes.count(byte => byte == '\n')

  bytes.count(byte => byte == '\n')
}
