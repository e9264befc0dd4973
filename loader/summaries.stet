// The first pass: reads a chunk in every state that it might start in.

import ./blocks { Block, Quoting, block_size }
import ./quoting { Boundary, Reading, Separator, State, line_count, read_from }

pub data Summary { may_open: Reading, bare: Reading, quoted: Reading }

pub fn Summary.starting_in(self, state: State) -> Reading {
  match state {
    :may_open => @may_open
    :bare => @bare
    :quoted => @quoted
  }
}

pub fn plain_summarize(chunk: [u8], separator: Separator) -> Summary {
  claim every start: State { result.starting_in(start).is_of(start, chunk, separator) }

  Summary {
    may_open: read_from(:may_open, chunk, separator),
    bare: read_from(:bare, chunk, separator),
    quoted: read_from(:quoted, chunk, separator),
  }
}

pub fn summarize(chunk: [u8], separator: Separator) -> Summary {
  tested claim same as plain_summarize

  cut = chunk.size - chunk.size % block_size
  front = summarize_blocks(chunk[..cut], separator)
  back = plain_summarize(chunk[cut..], separator)
  Summary {
    may_open: front.may_open.then(back.starting_in(front.may_open.state)),
    bare: front.bare.then(back.starting_in(front.bare.state)),
    quoted: front.quoted.then(back.starting_in(front.quoted.state)),
  }
}

simd fn summarize_blocks(bytes: [u8], separator: Separator) -> Summary {
  var may_open = Guess { state: :may_open }, bare = Guess { state: :bare }
  var quoted = Guess { state: :quoted }, lines: Size = 0, at: Size = 0
  while at + block_size <= bytes.size {
    block = Block.at(bytes, at, separator)
    at += block_size
    lines += block.line_feeds.count_ones()

    // Guesses that reach the same state stay together, and all three usually have by the first
    // quoted field.
    quoting = block.quoting(may_open.state)
    bare.add(
      block,
      if bare.state == may_open.state { quoting } else { block.quoting(bare.state) },
      at,
    )
    quoted.add(
      block,
      if quoted.state == may_open.state { quoting } else { block.quoting(quoted.state) },
      at,
    )
    may_open.add(block, quoting, at)
  }

  Summary {
    may_open: may_open.reading(bytes, lines),
    bare: bare.reading(bytes, lines),
    quoted: quoted.reading(bytes, lines),
  }
}

// The part of a Reading that depends on the starting state.
type Guess { state: State, rows: Size = 0, last_row_end: Size = 0 }

inline fn Guess.add(edit self, block: Block, quoting: Quoting, block_end: Size) {
  row_ends = block.line_feeds & ~quoting.inside
  @state = quoting.state
  @rows += row_ends.count_ones()
  @last_row_end = if row_ends == 0 { @last_row_end } else { block_end - row_ends.leading_zeros() }
}

inline fn Guess.reading(self, bytes: [u8], lines: Size) -> Reading {
  // It's quicker to count back from the end, since the last row usually ends near it.
  lines_before = if @rows == 0 { 0 } else { lines - count_lines(bytes[@last_row_end..]) }
  boundary = Boundary { offset: @last_row_end, lines: lines_before, rows: @rows }
  Reading { state: @state, size: bytes.size, lines, boundary }
}

pub simd fn count_lines(bytes: [u8]) -> Size {
  claim result == line_count(bytes)

  bytes.count(byte => byte == '\n')
}
