// Applies the quoting rule to 64 bytes at once. Each mask has a bit for each byte, lowest first.

part block_laws

import masks
import cpu/simd
import ./quoting { Input, Dialect, State, quote, same_bits_are_equal }

pub const block_size = 64

// How far ahead of itself a loop over blocks asks for bytes. The processor's own prefetching stops
// at the end of each page.
pub const prefetch_distance = 4096

pub data Block { quotes: u64, separators: u64, line_feeds: u64 }

// A State, in the form that the next block uses. `inside` is all ones in quotes, and otherwise 0.
// `may_open` is 1 if the last byte was a quote that counts, a separator or a line feed.
pub type Carry { pub readonly inside: u64, pub readonly may_open: u64 }
  claim (@inside == 0 or @inside == u64.max_value()) and @may_open <= 1

pub inline fn Carry.of(state: State) -> Carry {
  claim result.state() == state

  Carry { inside: u64(0) -% u64(Int(state is :quoted)), may_open: u64(Int(state is :may_open)) }
}

pub inline fn Carry.after(inside: u64, breaks: u64) -> Carry {
  Carry { inside: u64.wrap(Int.wrap(inside) >> 63), may_open: breaks >> 63 }
}

pub inline fn Carry.state(self) -> State {
  if @inside != 0 { :quoted } else if @may_open != 0 { :may_open } else { :bare }
}

// `inside` marks opening quotes and the text after them, but not closing quotes. `quotes` leaves
// out the strays, which are in unquoted fields. `carry` is the state after the block.
pub data Quoting { inside: u64, quotes: u64, carry: Carry }

pub inline fn matching(bytes: [u8], at: Size, wanted: u8) -> u64 {
  require at + block_size <= bytes.size

  claim every k in 0..block_size { has_bit(result, k) == (bytes[at + k] == wanted) }

  masks.bitmask_x64(k => bytes[at + k] == wanted)
}

pub inline fn Block.at(bytes: [u8], at: Size, dialect: Dialect) -> Block {
  require at + block_size <= bytes.size

  claim result.is_of(bytes, at, dialect)

  Block {
    quotes: matching(bytes, at, quote),
    separators: matching(bytes, at, dialect.separator),
    line_feeds: matching(bytes, at, '\n'),
  }
}

// Supposes that the quotes open and close by turns, which is right unless one is a stray. The first
// stray is found correctly even so, and so each pass sets one aside and tries again.
pub inline fn Block.quoting(self, start: Carry) -> Quoting {
  claim @has_quoting(start, result.quotes, result.inside)
  claim result.carry == @carry_after(result.quotes, result.inside)

  var quotes = @quotes
  loop {
    // So when no stray is left, the quotes that remain are just the live ones.
    invariant @has_only_strays_aside(start, quotes)
    decreases quotes

    inside = running_parity(quotes) ^ start.inside
    breaks = quotes | @separators | @line_feeds
    strays = quotes & inside & ~((breaks <<% 1) | start.may_open)
    proof setting_a_stray_aside(self, start, quotes, inside, strays)
    if strays == 0 {
      return Quoting { inside, quotes, carry: Carry.after(inside, breaks) }
    }

    quotes ^= strays & (u64(0) -% strays)
  }
}

// Sets each bit that has an odd number of set bits at or below it.
pub inline fn running_parity(mask: u64) -> u64 {
  claim result == shifted_parity(mask)

  simd.clmul_ll([mask, 0], [u64.max_value(), 0])[0]
}

// The same as `running_parity`, in a way that suits vector lanes.
pub inline fn shifted_parity(mask: u64) -> u64 {
  claim result ^ (result <<% 1) == mask

  var parity = mask
  parity ^= parity <<% 1
  parity ^= parity <<% 2
  parity ^= parity <<% 4
  parity ^= parity <<% 8
  parity ^= parity <<% 16
  parity ^ (parity <<% 32)
}
