// The rule for where rows end, and how to join the readings of two neighboring stretches of bytes.

part quoting_laws, mask_laws

import cpu/simd { ones_below }

pub const quote: u8 = '"'

pub type Separator = Ascii where it != '"' and it != '\r' and it != '\n'

// The special characters that the caller chooses.
pub data Dialect { separator: Separator }

// What a quote would mean if it came next.
// - `may_open`: it starts quoted text. This is at a field's start, and just after a closing quote,
//   since a doubled quote closes the text and opens it again.
// - `bare`: it's a stray in an unquoted field, and opens nothing.
// - `quoted`: it ends quoted text.
pub type State = may_open | bare | quoted

pub fn State.after(self, byte: u8, dialect: Dialect) -> State {
  // A quote opens just where one may, and only a quote closes.
  claim (result is :quoted)
    == if self is :quoted { byte != '"' } else { self is :may_open and byte == '"' }

  // One may open after a closing quote, and after a separator or a line break outside quotes.
  claim (result is :may_open)
    == if self is :quoted { byte == '"' } else { byte == dialect.separator or byte == '\n' }

  match self {
    :quoted => if byte == quote { :may_open } else { :quoted }
    :may_open if byte == quote => :quoted
    :may_open | :bare => if byte == dialect.separator or byte == '\n' { :may_open } else { :bare }
  }
}

// A place between two rows, given by how many bytes, lines and rows come before it.
pub data Boundary { offset: Size = 0, lines: Size = 0, rows: Size = 0 }

// What a reader knows after `size` bytes. `boundary` is where the last complete row ended.
pub data Reading { state: State, size: Size = 0, lines: Size = 0, boundary: Boundary = Boundary {} }

pub fn Reading.after(self, byte: u8, dialect: Dialect) -> Reading {
  // Inside quotes, only a quote changes the state, and nothing ends a row.
  claim if @state is :quoted { result.boundary == @boundary }
  claim if @state is :quoted { (result.state is :quoted) == (byte != '"') }

  // Outside quotes, each line break ends one row. Every line break is counted as a line.
  claim result.boundary.rows == @boundary.rows + Int(byte == '\n' and @state is not :quoted)
  claim result.lines == @lines + Int(byte == '\n')

  size = @size + 1
  lines = @lines + Int(byte == '\n')
  boundary = if byte == '\n' and @state is not :quoted {
    Boundary { offset: size, lines, rows: @boundary.rows + 1 }
  } else {
    @boundary
  }

  Reading { state: @state.after(byte, dialect), size, lines, boundary }
}

// Reads `bytes` front to back, one at a time.
pub fn read_from(start: State, bytes: [u8], dialect: Dialect) -> Reading {
  spec input = Input { bytes, dialect, start }

  claim result.is_at(input, bytes.size)

  var reading = Reading { state: start }
  for byte in bytes { reading = reading.after(byte, dialect) }

  reading
}

// Continues with `later`, a reading that began from nothing in the state that this one ends in.
pub fn Reading.then(self, later: Reading) -> Reading {
  claim result.joins(self, later)

  boundary = if later.boundary.rows == 0 {
    @boundary
  } else {
    Boundary {
      offset: @size + later.boundary.offset,
      lines: @lines + later.boundary.lines,
      rows: @boundary.rows + later.boundary.rows,
    }
  }

  Reading { state: later.state, size: @size + later.size, lines: @lines + later.lines, boundary }
}
