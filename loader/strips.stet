// Applies the quoting rule to up to 64 blocks at once, with a block's mask in each vector lane.

part strip_laws

import ./blocks {
  Block, Carry, Quoting, block_is_true, block_size, comment_chars_are_true, comment_chars_at,
  matching, matching_gives_mask, prefetch_distance, quoting_is_true, running_parity, shifted_parity,
}
import ./quoting { Input, Dialect, quote }
import ./vectors { has_lane, lane_mask }

pub const strip_blocks = 64
pub const strip_size = strip_blocks * block_size

// A vector holds the masks of this many blocks.
pub const vector_blocks = 8

pub type BlockCount = Int where 0 <= it <= strip_blocks

// A mask for each block of a strip. The last block of the strip before is kept too, in front.
pub type Masks { items: [u64; vector_blocks + strip_blocks] = [0; vector_blocks + strip_blocks] }

pub inline fn Masks.at(self, block: Int) -> u64 { @items[vector_blocks + block] }

// Has a bit for each byte that follows one in the mask.
pub inline fn Masks.after(self, block: Int) -> u64 {
  (@items[vector_blocks + block] <<% 1) | (@items[vector_blocks + block - 1] >> 63)
}

inline fn Masks.set(edit self, block: Int, mask: u64) { @items[vector_blocks + block] = mask }

inline fn Masks.follow(edit self, count: BlockCount) { @set(-1, @at(count - 1)) }

// - `quotes`: those that open or close, which are all but the `strays`, in unquoted fields and
//   comments.
// - `separators`: those that aren't in comments.
// - `inside`: opening quotes and the text after them, but not closing quotes.
// - `strays`: it's only filled in if `may_have_strays`.
// - `carry`: the state after the strip.
pub type Strip {
  pub readonly count: BlockCount = 0,
  pub readonly quotes: Masks = Masks {},
  pub readonly separators: Masks = Masks {},
  pub readonly line_feeds: Masks = Masks {},
  pub readonly returns: Masks = Masks {},
  pub readonly inside: Masks = Masks {},
  pub readonly strays: Masks = Masks {},
  pub readonly may_have_strays: Bool = false,
  pub readonly carry: Carry,
}

// Whether the next strip can be read from the offset `at`.
pub spec fn Strip.is_ready(self, input: Input, at: Int) -> Bool {
  0 <= at and @carry.state() == input.state(at) and @is_after(@carry, @count - 1)
}

// Whether the masks of this block are the true ones for the bytes from `at`.
pub spec fn Strip.is_true(self, block: Int, input: Input, at: Int) -> Bool {
  require 0 <= block < strip_blocks

  @quotes.at(block) == input.mask(:live_quote, at)
    and @inside.at(block) == input.mask(:inside, at)
    and @separators.at(block) == input.mask(:separator, at)
    and @line_feeds.at(block) == input.mask(:literal('\n'), at)
}

pub inline fn Strip.new(carry: Carry) -> Strip {
  claim every input: Input {
    if carry.state() == input.start { result.is_ready(input, 0) }
  }

  claim result.count == 0 and result.quotes.at(-1) == 0 and result.returns.at(-1) == 0

  var strip = Strip { carry }
  strip.separators.set(-1, carry.may_open <<% 63)
  strip.line_feeds.set(-1, carry.line_feed <<% 63)
  strip
}

// The bytes that end a field, unless they're inside quotes.
pub inline fn Strip.ends_at(self, block: Int) -> u64 {
  @separators.at(block) | @line_feeds.at(block)
}

pub inline fn Strip.row_ends_at(self, block: Int) -> u64 {
  @line_feeds.at(block) & ~@inside.at(block)
}

// Moves on to the next blocks, which are the first of `bytes`. The rest is only prefetched.
pub inline fn Strip.read(
  edit self,
  bytes: [u8],
  count: BlockCount,
  dialect: Dialect,
  wants_returns: Bool,
  input: ProofOnly<Input>,
  offset: ProofOnly<Int>,
) {
  require 0 < count, count * block_size <= bytes.size
  proved require dialect == input.dialect and @is_ready(input, offset)
  proved require every i in 0..count * block_size { bytes[i] == input.byte(offset + i) }

  claim @count == count and @is_ready(input, offset + count * block_size)
  claim every k in 0..count { @is_true(k, input, offset + k * block_size) }
  claim every k in 0..count {
    (if @may_have_strays { @strays.at(k) } else { 0 })
      == input.mask(:literal(quote), offset + k * block_size) ^ @quotes.at(k)
  }

  claim if wants_returns {
    every k in 0..count {
      @returns.at(k) == input.mask(:literal('\r'), offset + k * block_size)
    }
  }

  // The last strip's last block is in front, and blocks with no ends fill the last vector.
  claim @quotes.at(-1) == old @quotes.at(@count - 1)
    and @returns.at(-1) == old @returns.at(@count - 1)
  claim every k in count..count.round_up(vector_blocks) { @ends_at(k) == 0 }
  claim never panics

  @quotes.follow(@count)
  @separators.follow(@count)
  @line_feeds.follow(@count)
  @returns.follow(@count)
  @count = count
  for k in 0..count {
    invariant every i in 0..k { @block(i).is_at(input, offset + i * block_size) }

    at = k * block_size
    bytes.prefetch(at + prefetch_distance)
    block = Block.at(bytes, at, dialect)
    proof block_is_true(block, bytes, at, input, offset + at)
    @quotes.set(k, block.quotes)
    @separators.set(k, block.separators)
    @line_feeds.set(k, block.line_feeds)
    if wants_returns {
      mask = matching(bytes, at, '\r')
      proof matching_gives_mask(mask, '\r', bytes, at, input, offset + at)
      @returns.set(k, mask)
    }
  }

  spec filled = self
  for k in count..count.round_up(vector_blocks) {
    invariant every i in -1..count {
      @quotes.at(i) == filled.quotes.at(i)
        and @separators.at(i) == filled.separators.at(i)
        and @line_feeds.at(i) == filled.line_feeds.at(i)
        and @returns.at(i) == filled.returns.at(i)
    }

    @quotes.set(k, 0)
    @separators.set(k, 0)
    @line_feeds.set(k, 0)
    @returns.set(k, 0)
  }

  prove every k in 0..count { @block(k).is_at(input, offset + k * block_size) }
  @may_have_strays = @may_have_comments(bytes, dialect, input, offset) or @pair_quotes()
  if @may_have_strays {
    @read_by_blocks(bytes, dialect, input, offset)
    return
  }

  prove every k in 0..count { @is_true(k, input, offset + k * block_size) } by {
    strip_is_true(self, input, offset, k + 1)
  }

  prove every k in 0..count {
    input.mask(:literal(quote), offset + k * block_size) ^ @quotes.at(k) == 0
  }

  proof strip_is_true(self, input, offset, count)

  last = count - 1
  breaks = @quotes.at(last) | @ends_at(last)
  @carry = Carry.after(@inside.at(last), breaks, @line_feeds.at(last), 0)
}

// Whether the strip starts in a comment, or has a line that starts with the comment character.
inline fn Strip.may_have_comments(
  self,
  bytes: [u8],
  dialect: Dialect,
  input: ProofOnly<Input>,
  offset: ProofOnly<Int>,
) -> Bool {
  proved require @has_bytes(bytes, dialect, input, offset)

  claim result or @has_no_comments(input, offset)
  claim never panics

  if @carry.comment != 0 { return true }
  if dialect.comment is none { return false }
  for k in 0..@count {
    comment_chars = comment_chars_at(bytes, k * block_size, dialect)
    proof comment_chars_are_true(
      comment_chars,
      bytes,
      k * block_size,
      input,
      offset + k * block_size,
    )
    if comment_chars & @line_feeds.after(k) != 0 { return true }
  }

  false
}

// Supposes that the quotes open and close by turns, and returns whether that's wrong.
inline fn Strip.pair_quotes(edit self) -> Bool {
  proved require @carry.may_open == @breaks(-1) >> 63
  claim if not result { @follows_rule() }
  claim never panics

  var strays = [u64(0); vector_blocks], carried = @carry.inside
  for first in 0..@count by vector_blocks {
    invariant carried == if @starts_inside(first) { u64.max_value() } else { 0 }
    invariant every i in 0..first {
      flips_at_quotes(@inside.at(i), @quotes.at(i), @starts_inside(i))
    }

    invariant every i in 0..first {
      if strays[i % vector_blocks] == 0 { @false_openings(i) == 0 }
    }

    (inside, next) = @pair_vector(first, carried)
    carried = next
    spec (before, earlier_strays) = (self, strays)
    for k in 0..vector_blocks {
      invariant every i in 0..first { @inside.at(i) == before.inside.at(i) }
      invariant every i in 0..vector_blocks {
        if strays[i] == 0 { earlier_strays[i] == 0 }
      }

      invariant every i in first..first + k {
        if strays[i - first] == 0 { @false_openings(i) == 0 }
      }

      may_open =
        @quotes.after(first + k) | @separators.after(first + k) | @line_feeds.after(first + k)
      strays[k] |= @quotes.at(first + k) & inside[k] & ~may_open
      @inside.set(first + k, inside[k])
    }
  }

  prove every k in 0..@count {
    if strays[k % vector_blocks] == 0 { @follows_rule_at(k) }
  } by {
    pairing_meets_rule(self, k)
  }

  lane_mask<vector_blocks>(k => strays[k] != 0) != 0
}

// Returns `inside` for a vector of blocks, and what's `carried` after them.
inline fn Strip.pair_vector(self, first: Size, carried: u64) -> ([u64; vector_blocks], u64) {
  proved require first + vector_blocks <= strip_blocks
    and (carried == 0 or carried == u64.max_value())
  claim every k in 0..vector_blocks {
    flips_at_quotes(
      result.0[k],
      @quotes.at(first + k),
      if k == 0 { carried != 0 } else { has_bit(result.0[k - 1], 63) },
    )
  }

  claim result.1 == if has_bit(result.0[vector_blocks - 1], 63) { u64.max_value() } else { 0 }
  claim never panics

  var inside = [u64(0); vector_blocks]
  for k in 0..vector_blocks { inside[k] = shifted_parity(@quotes.at(first + k)) }

  // Each block with an odd number of quotes flips all the blocks after it.
  odd = lane_mask<vector_blocks>(k => Int.wrap(inside[k]) < 0)
  flips = running_parity(odd <<% 1) ^ carried
  spec alone = inside
  prove every k in 0..vector_blocks { has_bit(odd, k) == has_bit(alone[k], 63) }
  proof odd_blocks_flip(odd, carried, flips)
  for k in 0..vector_blocks {
    invariant every i in 0..k {
      flips_at_quotes(inside[i], @quotes.at(first + i), has_bit(flips, i))
    }

    invariant every i in 0..k { has_bit(inside[i], 63) == has_bit(flips, i + 1) }

    proof flipping_a_block(inside[k], @quotes.at(first + k))
    inside[k] = if has_lane(flips, k) { ~inside[k] } else { inside[k] }
  }

  (inside, u64.wrap(Int.wrap(flips) >> 63))
}

// Takes the blocks one at a time, which sets aside the strays and the separators in comments.
inline fn Strip.read_by_blocks(
  edit self,
  bytes: [u8],
  dialect: Dialect,
  input: ProofOnly<Input>,
  offset: ProofOnly<Int>,
) {
  proved require @has_bytes(bytes, dialect, input, offset) and @count > 0
  proved require 0 <= offset and @carry.state() == input.state(offset)
  proved require every k in 0..@count { @block(k).is_at(input, offset + k * block_size) }

  claim @is_ready(input, offset + @count * block_size) and @quotes.at(-1) == old @quotes.at(-1)
  claim every k in 0..@count { @is_true(k, input, offset + k * block_size) }
  claim every k in 0..@count { @strays.at(k) == (old @quotes).at(k) ^ @quotes.at(k) }
  claim every k in @count..strip_blocks { @separators.at(k) == (old @separators).at(k) }
  claim never panics

  var carry = @carry
  for k in 0..@count {
    // Each block starts in its true state, and so gets its true masks.
    invariant carry.state() == input.state(offset + k * block_size)
    invariant k == 0 or @is_after(carry, k - 1)
    invariant every i in 0..k { @is_true(i, input, offset + i * block_size) }

    block = Block {
      quotes: @quotes.at(k),
      separators: @separators.at(k),
      line_feeds: @line_feeds.at(k),
    }

    comment_chars = comment_chars_at(bytes, k * block_size, dialect)
    proof comment_chars_are_true(
      comment_chars,
      bytes,
      k * block_size,
      input,
      offset + k * block_size,
    )
    quoting = block.quoting(carry, comment_chars)
    proof quoting_is_true(block, carry, quoting, input, offset + k * block_size)
    @quotes.set(k, quoting.quotes)
    @separators.set(k, block.separators & ~quoting.comments)
    @strays.set(k, block.quotes ^ quoting.quotes)
    @inside.set(k, quoting.inside)
    carry = quoting.carry
  }

  @carry = carry
}
