// Applies the quoting rule to 64 bytes at once. Each mask has a bit for each byte, lowest first.

import masks
import ./quoting { Separator, State, quote }

pub const block_size = 64

pub data Block { quotes: u64, separators: u64, line_feeds: u64 }

// `inside` marks opening quotes and the text after them, but not closing quotes. `strays` marks the
// quotes in unquoted fields. `state` is the state after the block.
pub data Quoting { inside: u64, strays: u64, state: State }

pub inline fn matching(bytes: [u8], at: Size, wanted: u8) -> u64 {
  require at + block_size <= bytes.size

  masks.bitmask_x64(k => bytes[at + k] == wanted)
}

pub inline fn Block.at(bytes: [u8], at: Size, separator: Separator) -> Block {
  require at + block_size <= bytes.size

  Block {
    quotes: matching(bytes, at, quote),
    separators: matching(bytes, at, separator),
    line_feeds: matching(bytes, at, '\n'),
  }
}

// Supposes that the quotes open and close by turns, which is right unless one is a stray. The first
// stray is found correctly even so, and so each pass sets one aside and tries again.
pub inline fn Block.quoting(self, start: State) -> Quoting {
  carried = u64(0) -% u64(Int(start is :quoted))
  var quotes = @quotes
  loop {
    inside = running_parity(quotes) ^ carried
    breaks = quotes | @separators | @line_feeds
    may_open = (breaks <<% 1) | u64(Int(start is :may_open))
    strays = quotes & inside & ~may_open
    if strays == 0 {
      state: State = if inside >> 63 != 0 {
        :quoted
      } else if breaks >> 63 != 0 {
        :may_open
      } else {
        :bare
      }

      return Quoting { inside, strays: @quotes ^ quotes, state }
    }

    quotes ^= strays & (u64(0) -% strays)
  }
}

// Sets each bit that has an odd number of set bits at or below it.
inline fn running_parity(mask: u64) -> u64 {
  var parity = mask
  parity ^= parity <<% 1
  parity ^= parity <<% 2
  parity ^= parity <<% 4
  parity ^= parity <<% 8
  parity ^= parity <<% 16
  parity ^ (parity <<% 32)
}
