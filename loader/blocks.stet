// Applies the quoting rule to 64 bytes at once. Each mask has a bit for each byte, lowest first.

part block_laws

import masks
import cpu/simd
import ./quoting { Input, Dialect, State, quote, same_bits_are_equal }

pub const block_size = 64

// How far ahead of itself a loop over blocks asks for bytes. The processor's own prefetching stops
// at the end of each page.
pub const prefetch_distance = 4096

pub data Block { quotes: u64, separators: u64, line_feeds: u64 }

// A State, in the form that the next block uses. `inside` is all ones in quotes, and otherwise 0.
// The others are 1 or 0, and say what the last byte was.
// - `may_open`: a quote or a separator that counts, or a line feed.
// - `line_feed`: a line feed.
// - `comment`: part of a comment.
pub type Carry {
  pub readonly inside: u64,
  pub readonly may_open: u64,
  pub readonly line_feed: u64,
  pub readonly comment: u64,
}
  claim (@inside == 0 or @inside == u64.max_value()) and @line_feed <= @may_open <= 1
  claim @comment == 0 or (@comment == 1 and @inside == 0 and @may_open == 0)

pub inline fn Carry.of(state: State) -> Carry {
  claim result.state() == state

  Carry {
    inside: u64(0) -% u64(Int(state is :quoted)),
    may_open: u64(Int(state is :row_start | :may_open)),
    line_feed: u64(Int(state is :row_start)),
    comment: u64(Int(state is :comment)),
  }
}

pub inline fn Carry.after(inside: u64, breaks: u64, line_feeds: u64, comments: u64) -> Carry {
  Carry {
    inside: u64.wrap(Int.wrap(inside) >> 63),
    may_open: breaks >> 63,
    line_feed: (line_feeds & breaks) >> 63,
    comment: (comments & ~(inside | breaks)) >> 63,
  }
}

pub inline fn Carry.state(self) -> State {
  if @inside != 0 { return :quoted }
  if @may_open != 0 {
    return if @line_feed != 0 { :row_start } else { :may_open }
  }

  if @comment != 0 { :comment } else { :bare }
}

// `inside` has opening quotes and the text after them, but not closing quotes. `quotes` leaves
// out the strays, which are in unquoted fields and comments. `comments` has each comment up to
// its line feed. `carry` is the state after the block.
pub data Quoting { inside: u64, quotes: u64, comments: u64, carry: Carry }

pub inline fn matching(bytes: [u8], at: Size, wanted: u8) -> u64 {
  require at + block_size <= bytes.size

  claim every k in 0..block_size { has_bit(result, k) == (bytes[at + k] == wanted) }

  masks.bitmask_x64(k => bytes[at + k] == wanted)
}

// Has a bit for each comment character in the block, wherever it is.
pub inline fn comment_chars_at(bytes: [u8], at: Size, dialect: Dialect) -> u64 {
  require at + block_size <= bytes.size

  claim every k in 0..block_size { has_bit(result, k) == dialect.is_comment_char(bytes[at + k]) }

  if dialect.comment is some(comment_char) { matching(bytes, at, comment_char) } else { 0 }
}

pub inline fn Block.at(bytes: [u8], at: Size, dialect: Dialect) -> Block {
  require at + block_size <= bytes.size

  claim result.is_of(bytes, at, dialect)

  Block {
    quotes: matching(bytes, at, quote),
    separators: matching(bytes, at, dialect.separator),
    line_feeds: matching(bytes, at, '\n'),
  }
}

// Supposes that the quotes open and close by turns, which is right unless one is a stray. The first
// stray is found correctly even so, and so each pass sets one aside and tries again.
pub inline fn Block.quoting(self, start: Carry, comment_chars: u64) -> Quoting {
  claim @is_read_as(result, start, comment_chars)

  // The first call is compiled without any of the work for comments.
  if comment_chars | start.comment == 0 { return @settle(Carry { ..start, comment: 0 }, 0) }
  @settle(start, comment_chars)
}

inline fn Block.settle(self, start: Carry, comment_chars: u64) -> Quoting {
  claim @is_read_as(result, start, comment_chars)

  var quotes = @quotes
  loop {
    // So when no stray is left, the quotes that remain are just the live ones.
    invariant @has_only_strays_aside(start, quotes, @comments_with(start, comment_chars, quotes))
    decreases quotes

    inside = running_parity(quotes) ^ start.inside
    comments = @comments(start, comment_chars, inside)
    breaks = @breaks(quotes, comments)
    strays = quotes & inside & ~((breaks <<% 1) | start.may_open)
    spec later = @comments_with(start, comment_chars, quotes ^ (strays & (u64(0) -% strays)))
    proof earlier_comments_stay(self, start, comment_chars, quotes, strays)
    proof setting_a_stray_aside(self, start, quotes, comments, strays, later)
    if strays == 0 {
      proof adding_finds_comments(self, start, comment_chars, inside)
      carry = Carry.after(inside, breaks, @line_feeds, comments)
      return Quoting { inside, quotes, comments, carry }
    }

    quotes ^= strays & (u64(0) -% strays)
  }
}

// The bytes after which a quote may open.
inline fn Block.breaks(self, quotes: u64, comments: u64) -> u64 {
  quotes | (@separators & ~comments) | @line_feeds
}

// The bytes of each line that starts with a comment character, unless it's inside quotes.
inline fn Block.comments(self, start: Carry, comment_chars: u64, inside: u64) -> u64 {
  // Adding a line's first bit carries as far as its line feed, and clears the bits on the way.
  firsts = (comment_chars & ((@line_feeds <<% 1) | start.line_feed) & ~inside) | start.comment
  lines = ~@line_feeds
  lines & ~(lines +% (firsts & lines))
}

// Sets each bit that has an odd number of set bits at or below it.
pub inline fn running_parity(mask: u64) -> u64 {
  claim result == shifted_parity(mask)

  simd.clmul_ll([mask, 0], [u64.max_value(), 0])[0]
}

// The same as `running_parity`, in a way that suits vector lanes.
pub inline fn shifted_parity(mask: u64) -> u64 {
  claim result ^ (result <<% 1) == mask

  var parity = mask
  parity ^= parity <<% 1
  parity ^= parity <<% 2
  parity ^= parity <<% 4
  parity ^= parity <<% 8
  parity ^= parity <<% 16
  parity ^ (parity <<% 32)
}
