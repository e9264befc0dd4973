// The rule for where rows end, and how to join the readings of two neighboring stretches of bytes.

part quoting_laws, mask_laws

import cpu/simd { ones_below }

pub const quote: u8 = '"'

pub type Separator = Ascii where it != '"' and it != '\r' and it != '\n'

// The special characters that the caller chooses. A row that starts with `comment` is a comment.
pub data Dialect { separator: Separator, comment: Separator? = none } where comment != separator

// What a quote would mean if it came next.
// - `row_start`: it starts quoted text. This is also the only place where a comment can start.
// - `may_open`: it starts quoted text. This is after a separator, and just after a closing quote,
//   since a doubled quote closes the text and opens it again.
// - `bare`: it's a stray in an unquoted field, and opens nothing.
// - `quoted`: it ends quoted text.
// - `comment`: it's a stray here too. A comment is read as a row of one unquoted field, which no
//   separator ends.
pub type State = row_start | may_open | bare | quoted | comment

pub fn State.after(self, byte: u8, dialect: Dialect) -> State {
  // A quote opens just where one may, and only a quote closes.
  claim (result is :quoted)
    == if self is :quoted { byte != '"' } else { self is :row_start | :may_open and byte == '"' }

  // One may open after a closing quote, and after a separator outside quotes and comments.
  claim (result is :may_open)
    == if self is :quoted {
      byte == '"'
    } else {
      self is not :comment and byte == dialect.separator
    }

  // A row starts after each line break outside quotes.
  claim (result is :row_start) == (self is not :quoted and byte == '\n')

  // A comment starts just where a row does, and only a line feed ends it.
  claim (result is :comment)
    == if self is :comment {
      byte != '\n'
    } else {
      self is :row_start and dialect.is_comment_char(byte)
    }

  match self {
    :quoted => if byte == quote { :may_open } else { :quoted }
    _ if byte == '\n' => :row_start
    :comment => :comment
    :row_start if dialect.is_comment_char(byte) => :comment
    :row_start | :may_open if byte == quote => :quoted
    :row_start | :may_open | :bare => if byte == dialect.separator { :may_open } else { :bare }
  }
}

// Whether this byte would end a field, if it came next.
pub fn State.ends_field(self, byte: u8, dialect: Dialect) -> Bool {
  self is not :quoted and (byte == '\n' or (byte == dialect.separator and self is not :comment))
}

pub inline fn Dialect.is_comment_char(self, byte: u8) -> Bool {
  @comment is some(comment_char) and byte == comment_char
}

// A place between two rows, given by how many bytes, lines and rows come before it.
pub data Boundary { offset: Size = 0, lines: Size = 0, rows: Size = 0 }

// What a reader knows after `size` bytes. `boundary` is where the last complete row ended.
pub data Reading { state: State, size: Size = 0, lines: Size = 0, boundary: Boundary = Boundary {} }

pub fn Reading.after(self, byte: u8, dialect: Dialect) -> Reading {
  // Inside quotes, only a quote changes the state, and nothing ends a row.
  claim if @state is :quoted { result.boundary == @boundary }
  claim if @state is :quoted { (result.state is :quoted) == (byte != '"') }

  // Outside quotes, each line break ends one row. Every line break is counted as a line.
  claim result.boundary.rows == @boundary.rows + Int(byte == '\n' and @state is not :quoted)
  claim result.lines == @lines + Int(byte == '\n')

  size = @size + 1
  lines = @lines + Int(byte == '\n')
  boundary = if byte == '\n' and @state is not :quoted {
    Boundary { offset: size, lines, rows: @boundary.rows + 1 }
  } else {
    @boundary
  }

  Reading { state: @state.after(byte, dialect), size, lines, boundary }
}

// Reads `bytes` front to back, one at a time.
pub fn read_from(start: State, bytes: [u8], dialect: Dialect) -> Reading {
  spec input = Input { bytes, dialect, start }

  claim result.is_at(input, bytes.size)

  var reading = Reading { state: start }
  for byte in bytes { reading = reading.after(byte, dialect) }

  reading
}

// Continues with `later`, a reading that began from nothing in the state that this one ends in.
pub fn Reading.then(self, later: Reading) -> Reading {
  claim result.joins(self, later)

  boundary = if later.boundary.rows == 0 {
    @boundary
  } else {
    Boundary {
      offset: @size + later.boundary.offset,
      lines: @lines + later.boundary.lines,
      rows: @boundary.rows + later.boundary.rows,
    }
  }

  Reading { state: later.state, size: @size + later.size, lines: @lines + later.lines, boundary }
}
