// Why a strip's masks are those that the byte-at-a-time rule gives.

part of strips

spec fn Strip.breaks(self, block: Int) -> u64 {
  require -1 <= block < strip_blocks

  @quotes.at(block) | @separators.at(block) | @line_feeds.at(block)
}

spec fn Strip.block(self, block: Int) -> Block {
  require -1 <= block < strip_blocks

  Block {
    quotes: @quotes.at(block),
    separators: @separators.at(block),
    line_feeds: @line_feeds.at(block),
  }
}

// Whether `carry` has what this block's last byte is.
spec fn Strip.is_after(self, carry: Carry, block: Int) -> Bool {
  require -1 <= block < strip_blocks

  carry.may_open == @breaks(block) >> 63 and carry.line_feed == @line_feeds.at(block) >> 63
}

// Whether the strip's blocks are the first of `bytes`, and the input has those from `at` on.
spec fn Strip.has_bytes(self, bytes: [u8], dialect: Dialect, input: Input, at: Int) -> Bool {
  dialect == input.dialect
    and @count * block_size <= bytes.size
    and every i in 0..@count * block_size { bytes[i] == input.byte(at + i) }
}

spec fn Strip.has_no_comments(self, input: Input, at: Int) -> Bool {
  @carry.comment == 0 and every k in 0..@count {
    input.mask(:comment_char, at + k * block_size) & @line_feeds.after(k) == 0
  }
}

// This and the rest are about a strip with no comments.
spec fn Strip.carry_before(self, block: Int) -> Carry {
  require 0 <= block <= strip_blocks

  if block == 0 { return @carry }
  Carry.after(@inside.at(block - 1), @breaks(block - 1), @line_feeds.at(block - 1), 0)
}

// Whether each block meets the rule for a word, with no strays.
spec fn Strip.follows_rule(self) -> Bool {
  every k in 0..@count { @follows_rule_at(k) }
}

spec fn Strip.follows_rule_at(self, k: Int) -> Bool {
  require 0 <= k < strip_blocks

  @block(k).has_quoting(@carry_before(k), @quotes.at(k), @inside.at(k), 0)
}

proof fn strip_is_true(strip: Strip, input: Input, at: Int, k: Int) {
  require 0 <= k <= strip.count, 0 <= at, strip.carry.state() == input.state(at)
  require strip.follows_rule(), strip.has_no_comments(input, at), strip.is_after(strip.carry, -1)
  require every i in 0..strip.count { strip.block(i).is_at(input, at + i * block_size) }

  claim strip.carry_before(k).state() == input.state(at + k * block_size)
  claim if k > 0 { strip.is_true(k - 1, input, at + (k - 1) * block_size) }

  if k > 0 {
    last = k - 1
    strip_is_true(strip, input, at, last)
    found = Quoting {
      inside: strip.inside.at(last),
      quotes: strip.quotes.at(last),
      comments: 0,
      carry: strip.carry_before(k),
    }

    quoting_is_true(
      strip.block(last),
      strip.carry_before(last),
      found,
      input,
      at + last * block_size,
    )
  }
}

// Whether each of a block's quotes flips `inside`.
spec fn flips_at_quotes(inside: u64, quotes: u64, starts_inside: Bool) -> Bool {
  inside ^ (inside <<% 1) ^ u64(Int(starts_inside)) == quotes
}

spec fn Strip.starts_inside(self, k: Int) -> Bool {
  require 0 <= k <= strip_blocks

  if k == 0 { @carry.inside != 0 } else { has_bit(@inside.at(k - 1), 63) }
}

spec fn Strip.false_openings(self, k: Int) -> u64 {
  require 0 <= k < strip_blocks

  @quotes.at(k) & @inside.at(k) & ~(@quotes.after(k) | @separators.after(k) | @line_feeds.after(k))
}

proof fn pairing_meets_rule(strip: Strip, k: Int) {
  require 0 <= k < strip_blocks, strip.carry.may_open == strip.breaks(-1) >> 63
  require flips_at_quotes(strip.inside.at(k), strip.quotes.at(k), strip.starts_inside(k)),
    strip.false_openings(k) == 0

  claim strip.follows_rule_at(k)

  (block, start, last) = (strip.block(k), strip.carry_before(k), strip.block(k - 1))
  prove (start.inside != 0) == strip.starts_inside(k)
    and start.may_open == strip.breaks(k - 1) >> 63
}

proof fn odd_blocks_flip(odd: u64, carried: u64, flips: u64) {
  require carried == 0 or carried == u64.max_value(), flips == shifted_parity(odd <<% 1) ^ carried
  require every k in vector_blocks..64 { not has_bit(odd, k) }

  claim has_bit(flips, 0) == (carried != 0)
  claim every k in 0..8 {
    has_bit(flips, k + 1) == (has_bit(flips, k) != has_bit(odd, k))
  }

  claim u64.wrap(Int.wrap(flips) >> 63)
    == if has_bit(flips, vector_blocks) { u64.max_value() } else { 0 }
}

proof fn flipping_a_block(inside: u64, quotes: u64) {
  require flips_at_quotes(inside, quotes, false)

  claim flips_at_quotes(~inside, quotes, true) and has_bit(~inside, 63) != has_bit(inside, 63)
}
