// Applies the quoting rule to up to 64 blocks at once, with a block's mask in each vector lane.

import ./blocks {
  Block, Carry, block_size, matching, prefetch_distance, running_parity, shifted_parity,
}
import ./quoting { Separator }
import ./vectors { has_lane, lane_mask }

pub const strip_blocks = 64
pub const strip_size = strip_blocks * block_size

// A vector holds this many masks.
pub const lanes = 8

pub type BlockCount = Int where 0 <= it <= strip_blocks

// A mask for each block of a strip. The last block of the strip before is kept too, in front.
pub type Masks { items: [u64; lanes + strip_blocks] = [0; lanes + strip_blocks] }

pub inline fn Masks.at(self, block: Int) -> u64 { @items[lanes + block] }

// Marks the bytes that follow a marked one.
pub inline fn Masks.after(self, block: Int) -> u64 {
  (@items[lanes + block] <<% 1) | (@items[lanes + block - 1] >> 63)
}

inline fn Masks.set(edit self, block: Int, mask: u64) { @items[lanes + block] = mask }

inline fn Masks.follow(edit self, count: BlockCount) { @set(-1, @at(count - 1)) }

// - `quotes`: those that open or close, which are all but the `strays`, in unquoted fields.
// - `inside`: opening quotes and the text after them, but not closing quotes.
// - `strays`: it's only filled in if `has_strays`.
// - `carry`: the state after the strip.
pub type Strip {
  pub readonly count: BlockCount = 0,
  pub readonly quotes: Masks = Masks {},
  pub readonly separators: Masks = Masks {},
  pub readonly line_feeds: Masks = Masks {},
  pub readonly returns: Masks = Masks {},
  pub readonly inside: Masks = Masks {},
  pub readonly strays: Masks = Masks {},
  pub readonly has_strays: Bool = false,
  pub readonly carry: Carry,
}

pub inline fn Strip.new(carry: Carry) -> Strip {
  var strip = Strip { carry }
  strip.separators.set(-1, carry.may_open <<% 63)
  strip
}

// The bytes that end a field, unless they're inside quotes.
pub inline fn Strip.ends_at(self, block: Int) -> u64 {
  @separators.at(block) | @line_feeds.at(block)
}

pub inline fn Strip.row_ends_at(self, block: Int) -> u64 {
  @line_feeds.at(block) & ~@inside.at(block)
}

// Moves on to the next blocks, which are the first of `bytes`. The rest is only prefetched.
pub inline fn Strip.read(
  edit self,
  bytes: [u8],
  count: BlockCount,
  separator: Separator,
  wants_returns: Bool,
) {
  require 0 < count, count * block_size <= bytes.size

  @quotes.follow(@count)
  @separators.follow(@count)
  @line_feeds.follow(@count)
  @returns.follow(@count)
  @count = count
  for k in 0..count {
    at = k * block_size
    bytes.prefetch(at + prefetch_distance)
    block = Block.at(bytes, at, separator)
    @quotes.set(k, block.quotes)
    @separators.set(k, block.separators)
    @line_feeds.set(k, block.line_feeds)
    if wants_returns { @returns.set(k, matching(bytes, at, '\r')) }
  }

  for k in count..count.round_up(lanes) {
    @quotes.set(k, 0)
    @separators.set(k, 0)
    @line_feeds.set(k, 0)
    @returns.set(k, 0)
  }

  @has_strays = @pair_quotes()
  if @has_strays { @set_strays_aside() }

  last = count - 1
  @carry = Carry.after(@inside.at(last), @quotes.at(last) | @ends_at(last))
}

// Supposes that the quotes open and close by turns, and returns whether that's wrong.
inline fn Strip.pair_quotes(edit self) -> Bool {
  var strays = [u64(0); lanes], carried = @carry.inside
  for first in 0..@count by lanes {
    var inside = [u64(0); lanes]
    for k in 0..lanes { inside[k] = shifted_parity(@quotes.at(first + k)) }

    // Each block with an odd number of quotes flips all the blocks after it.
    odd = lane_mask<lanes>(k => Int.wrap(inside[k]) < 0)
    flips = running_parity(odd <<% 1) ^ carried
    carried = u64.wrap(Int.wrap(flips) >> 63)
    for k in 0..lanes {
      inside[k] = if has_lane(flips, k) { ~inside[k] } else { inside[k] }
    }

    for k in 0..lanes {
      may_open =
        @quotes.after(first + k) | @separators.after(first + k) | @line_feeds.after(first + k)
      strays[k] |= @quotes.at(first + k) & inside[k] & ~may_open
      @inside.set(first + k, inside[k])
    }
  }

  lane_mask<lanes>(k => strays[k] != 0) != 0
}

inline fn Strip.set_strays_aside(edit self) {
  var carry = @carry
  for k in 0..@count {
    block = Block {
      quotes: @quotes.at(k),
      separators: @separators.at(k),
      line_feeds: @line_feeds.at(k),
    }

    quoting = block.quoting(carry)
    @quotes.set(k, quoting.quotes)
    @strays.set(k, block.quotes ^ quoting.quotes)
    @inside.set(k, quoting.inside)
    carry = quoting.carry
  }
}
