// What a front-to-back reader finds at each offset. The other modules' claims are stated in these
// terms.

part of quoting

// Some bytes, and the state that they start in.
pub spec data Input { bytes: List<u8>, dialect: Dialect, start: State = :row_start }

// The bytes are read as if a line feed followed them, and then spaces.
pub spec fn Input.byte(self, at: Int) -> u8 {
  if 0 <= at < @bytes.size { @bytes[at] } else if at == @bytes.size { '\n' } else { ' ' }
}

// The state after `size` bytes, and so just before the byte at that offset.
pub spec fn Input.state(self, size: Int) -> State {
  if size <= 0 { @start } else { @state(size - 1).after(@byte(size - 1), @dialect) }
}

// What a byte can be. It may have several roles, or none.
pub spec type Role =
  | literal(u8)
  // It's the comment character, wherever it is.
  | comment_char
  // A separator that isn't in a comment.
  | separator
  | row_end
  // A quote that opens or closes, and so isn't a stray.
  | live_quote
  // An opening quote or the text after it, but not a closing quote.
  | inside
  | field_end
  // It's left when the quoting is taken off. That takes the quotes around a field, one quote of
  // each pair, and the CRs outside quotes.
  | kept
  // It makes its row bad, unless that's a comment.
  | flaw

pub spec fn Input.has(self, role: Role, at: Int) -> Bool {
  (byte, state) = (@byte(at), @state(at))
  is_outside = state is not :quoted
  is_separator = byte == @dialect.separator and state is not :comment
  is_unquoted = state is :bare | :comment
  follows_close = @byte(at - 1) == quote and @state(at - 1) is :quoted
  match role {
    :literal(wanted) => byte == wanted
    :comment_char => @dialect.is_comment_char(byte)
    :separator => is_separator
    :row_end => byte == '\n' and is_outside
    :live_quote => byte == quote and not is_unquoted
    :inside => @state(at + 1) is :quoted
    :field_end => (is_separator or byte == '\n') and is_outside
    :kept => if byte == quote {
      is_unquoted or follows_close
    } else {
      byte != '\r' or not is_outside
    }
    :flaw => (byte == quote and is_unquoted)
      or (follows_close and byte != @dialect.separator and byte is not '"' | '\r' | '\n')
      or (@byte(at - 1) == '\r' and is_outside and byte != '\n')
  }
}

// How many of the first `size` bytes have this role.
pub spec fn Input.count(self, role: Role, size: Int) -> Int {
  claim 0 <= result <= max(size, 0)

  if size <= 0 { 0 } else { @count(role, size - 1) + Int(@has(role, size - 1)) }
}

// The offset of the byte that has this role, and has `k` others before it.
pub spec fn Input.nth(self, role: Role, k: Int) -> Int {
  opaque

  @search_back(role, k, @limit())
}

// No reader goes this far.
pub spec fn Input.limit(self) -> Int { @bytes.size + 64 }

spec fn Input.search_back(self, role: Role, k: Int, size: Int) -> Int {
  claim if 0 <= k < @count(role, size) {
    0 <= result < size and @has(role, result) and @count(role, result) == k
  }

  if size <= 0 or @count(role, size - 1) <= k { size - 1 } else { @search_back(role, k, size - 1) }
}

pub spec fn Input.lines(self, size: Int) -> Int { @count(:literal('\n'), size) }

pub spec fn Input.rows(self, size: Int) -> Int { @count(:row_end, size) }

// Byte `i` of the text that's left when the quoting is taken off.
pub spec fn Input.text(self, i: Int) -> u8 { @byte(@nth(:kept, i)) }

// Where field `k` starts in that text. The fields of all the rows are numbered together.
pub spec fn Input.field_start(self, k: Int) -> Int {
  if k <= 0 { 0 } else { @count(:kept, @nth(:field_end, k - 1)) + 1 }
}

// The bytes of field `k`, without its quoting.
pub spec fn Input.field(self, k: Int) -> List<u8> {
  range_list(@field_start(k), @field_start(k + 1) - 1).map(i => @text(i))
}

// Whether field `k` starts with a quote.
pub spec fn Input.is_quoted(self, k: Int) -> Bool {
  @byte(if k <= 0 { 0 } else { @nth(:field_end, k - 1) + 1 }) == quote
}

pub spec fn Input.starts_row(self, at: Int) -> Bool {
  at == 0 or (at > 0 and @has(:row_end, at - 1))
}

// The bytes `from..to`, starting in the state that the earlier ones leave.
pub spec fn Input.part(self, from: Int, to: Int) -> Input {
  require 0 <= from <= to <= @bytes.size

  Input { bytes: @bytes[from..to], dialect: @dialect, start: @state(from) }
}

// Whether a row starts here, and this has its true numbers of lines and rows.
pub spec fn Boundary.is_in(self, input: Input) -> Bool {
  input.starts_row(@offset) and @lines == input.lines(@offset) and @rows == input.rows(@offset)
}

// Whether this is what a reader knows after the first `size` bytes.
pub spec fn Reading.is_at(self, input: Input, size: Int) -> Bool {
  @size == size
    and @state == input.state(size)
    and @lines == input.lines(size)
    and @boundary.is_in(input)
    and @boundary.offset <= size
    and @boundary.rows == input.rows(size)
}

pub proof fn counts_grow(input: Input, role: Role, from: Int, to: Int) {
  require from <= to
  decreases to - from

  claim input.count(role, from) <= input.count(role, to) <= input.count(role, from) + to - from

  if from < to { counts_grow(input, role, from, to - 1) }
}

pub proof fn nth_has_role(input: Input, role: Role, k: Int, from: Int, to: Int) {
  require to <= input.limit(), input.count(role, from) <= k < input.count(role, to)

  spec at = input.nth(role, k)

  claim max(from, 0) <= at < to
    and input.has(role, at)
    and input.count(role, at) == k
    and input.count(role, at + 1) == k + 1

  prove at == input.search_back(role, k, input.limit())
}

pub proof fn nth_finds_it(input: Input, role: Role, at: Int) {
  require 0 <= at < input.limit(), input.has(role, at)

  claim input.nth(role, input.count(role, at)) == at
    and input.count(role, at + 1) == input.count(role, at) + 1
}

pub proof fn lines_are_line_feeds(input: Input, from: Int, to: Int) {
  require 0 <= from <= to <= input.bytes.size
  decreases to - from

  claim input.lines(to) - input.lines(from) == input.bytes[from..to].count(byte => byte == '\n')

  if from < to { lines_are_line_feeds(input, from, to - 1) }
}

// A row is a comment just if it starts with the comment character, and then it's one field.
pub proof fn first_byte_makes_a_comment(input: Input, start: Int, at: Int) {
  require input.start is :row_start, input.starts_row(start)
  require start < at, input.rows(at) == input.rows(start)
  decreases at - start

  claim (input.state(at) is :comment) == input.has(:comment_char, start)
  claim if input.has(:comment_char, start) {
    input.count(:field_end, at) == input.count(:field_end, start)
  }

  counts_grow(input, :row_end, start, at - 1)
  if at > start + 1 {
    // Only a row's first byte can start a comment. An importer's proof fails without this step.
    prove input.state(at - 1) is not :row_start by { counts_grow(input, :row_end, start, at - 2) }
    first_byte_makes_a_comment(input, start, at - 1)
  }
}

// A part reads as the whole does, from where the part starts.
pub proof fn parts_read_alike(input: Input, from: Int, to: Int, size: Int) {
  require 0 <= from <= to <= input.bytes.size, 0 <= size <= to - from

  spec part = input.part(from, to)

  claim part.state(size) == input.state(from + size)
  claim part.lines(size) == input.lines(from + size) - input.lines(from)
  claim part.rows(size) == input.rows(from + size) - input.rows(from)
  claim if size > 0 { part.starts_row(size) == input.starts_row(from + size) }

  if size > 0 { parts_read_alike(input, from, to, size - 1) }
}

// Whether this is `before`, and then `later`, whose numbers count from where `before` ends.
pub spec fn Reading.joins(self, before: Reading, later: Reading) -> Bool {
  @state == later.state
    and @size == before.size + later.size
    and @lines == before.lines + later.lines
    and if later.boundary.rows == 0 {
      @boundary == before.boundary
    } else {
      @boundary.offset == before.size + later.boundary.offset
        and @boundary.lines == before.lines + later.boundary.lines
        and @boundary.rows == before.boundary.rows + later.boundary.rows
    }
}

// Wherever the bytes are cut, joining the two halves' readings gives the reading of the whole.
pub proof fn joining_is_reading_through(
  joined: Reading,
  before: Reading,
  later: Reading,
  input: Input,
  cut: Int,
  end: Int,
) {
  require 0 <= cut <= end <= input.bytes.size
  require before.is_at(input, cut), later.is_at(input.part(cut, end), end - cut)
  require joined.joins(before, later)

  claim joined.is_at(input, end)

  parts_read_alike(input, cut, end, end - cut)
  parts_read_alike(input, cut, end, later.boundary.offset)
}

// Just one reading is right.
pub proof fn readings_are_unique(a: Reading, b: Reading, input: Input, size: Int) {
  require a.is_at(input, size), b.is_at(input, size)

  claim a == b
}
