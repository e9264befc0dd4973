// Why a block's masks are those that the byte-at-a-time rule gives.

part of blocks

// Whether these are the masks of the 64 bytes from `at`.
pub spec fn Block.is_at(self, input: Input, at: Int) -> Bool {
  @quotes == input.mask(:literal(quote), at)
    and @separators == input.mask(:literal(input.dialect.separator), at)
    and @line_feeds == input.mask(:literal('\n'), at)
}

// The quoting rule, for a word at a time. Each of the live `quotes` flips `inside`, and a quote is
// live unless it's in an unquoted field.
pub spec fn Block.has_quoting(self, start: Carry, quotes: u64, inside: u64) -> Bool {
  was_inside = (inside <<% 1) | (start.inside & 1)
  may_open = ((quotes | @separators | @line_feeds) <<% 1) | start.may_open
  inside ^ was_inside == quotes and quotes == @quotes & (was_inside | may_open)
}

pub spec fn Block.carry_after(self, quotes: u64, inside: u64) -> Carry {
  Carry.after(inside, quotes | @separators | @line_feeds)
}

// The quotes that have been set aside are strays, and no stray before them has been missed.
spec fn Block.has_only_strays_aside(self, start: Carry, quotes: u64) -> Bool {
  opaque
  inside = shifted_parity(quotes) ^ start.inside
  may_open = ((quotes | @separators | @line_feeds) <<% 1) | start.may_open
  (aside, strays) = (@quotes ^ quotes, quotes & inside & ~may_open)
  quotes & ~@quotes == 0
    and aside & (inside | may_open) == 0
    and aside & (strays | (0 -% strays)) == 0
}

proof fn setting_a_stray_aside(block: Block, start: Carry, quotes: u64, inside: u64, strays: u64) {
  require block.has_only_strays_aside(start, quotes),
    inside == shifted_parity(quotes) ^ start.inside
  require strays
    == quotes & inside & ~(((quotes | block.separators | block.line_feeds) <<% 1) | start.may_open)

  spec fewer = quotes ^ (strays & (0 -% strays))

  claim if strays == 0 { block.has_quoting(start, quotes, inside) } by bits
  claim if strays != 0 { fewer < quotes and block.has_only_strays_aside(start, fewer) } by bits
}

// The state before byte `k` of a block, as its masks give it.
spec fn state_by_masks(start: Carry, inside: u64, breaks: u64, k: Int) -> State {
  if k == 0 {
    start.state()
  } else if has_bit(inside, k - 1) {
    :quoted
  } else if has_bit(breaks, k - 1) {
    :may_open
  } else {
    :bare
  }
}

proof fn word_rule_is_byte_rule(block: Block, start: Carry, quotes: u64, inside: u64, k: Int) {
  require 0 <= k < 64, block.has_quoting(start, quotes, inside)

  spec state = state_by_masks(start, inside, quotes | block.separators | block.line_feeds, k)

  claim has_bit(quotes, k) == (has_bit(block.quotes, k) and state is not :bare)
  claim has_bit(inside, k) == ((state is :quoted) != has_bit(quotes, k))
}

proof fn masks_follow_states(
  block: Block,
  start: Carry,
  quotes: u64,
  inside: u64,
  input: Input,
  at: Int,
  k: Int,
) {
  require 0 <= at, 0 <= k <= 64, block.is_at(input, at), start.state() == input.state(at)
  require block.has_quoting(start, quotes, inside)

  spec breaks = quotes | block.separators | block.line_feeds

  claim state_by_masks(start, inside, breaks, k) == input.state(at + k)

  if k > 0 {
    masks_follow_states(block, start, quotes, inside, input, at, k - 1)
    word_rule_is_byte_rule(block, start, quotes, inside, k - 1)
  }
}

// Only the true masks meet the rule for a word.
pub proof fn quoting_is_true(
  block: Block,
  start: Carry,
  quotes: u64,
  inside: u64,
  input: Input,
  at: Int,
) {
  require 0 <= at, block.is_at(input, at), start.state() == input.state(at)
  require block.has_quoting(start, quotes, inside)

  claim quotes == input.mask(:live_quote, at) and inside == input.mask(:inside, at)
  claim block.carry_after(quotes, inside).state() == input.state(at + 64)

  prove every k in 0..64 {
    has_bit(quotes, k) == input.has(:live_quote, at + k)
      and has_bit(inside, k) == input.has(:inside, at + k)
  }

  same_bits_are_equal(quotes, input.mask(:live_quote, at))
  same_bits_are_equal(inside, input.mask(:inside, at))
  masks_follow_states(block, start, quotes, inside, input, at, 64)
}

pub proof fn row_ends_are_outside(input: Input, at: Int) {
  require 0 <= at

  spec (line_feeds, inside) = (input.mask(:literal('\n'), at), input.mask(:inside, at))

  claim line_feeds & ~inside == input.mask(:row_end, at)

  prove every k in 0..64 {
    has_bit(line_feeds & ~inside, k) == (has_bit(line_feeds, k) and not has_bit(inside, k))
  }

  prove every k in 0..64 {
    has_bit(line_feeds & ~inside, k) == input.has(:row_end, at + k)
  } by {
    unfold input.state(at + k + 1)
  }

  same_bits_are_equal(line_feeds & ~inside, input.mask(:row_end, at))
}

pub proof fn field_ends_are_outside(block: Block, input: Input, at: Int) {
  require 0 <= at, block.is_at(input, at)

  spec inside = input.mask(:inside, at)
  spec ends = (block.separators | block.line_feeds) & ~inside

  claim ends == input.mask(:field_end, at)

  prove every k in 0..64 { has_bit(ends, k) == input.has(:field_end, at + k) } by {
    unfold input.state(at + k + 1)
  }

  same_bits_are_equal(ends, input.mask(:field_end, at))
}

// `bytes` may be any slice or copy that has the input's bytes from `at` on, starting at `from`.
pub proof fn matching_gives_mask(
  mask: u64,
  wanted: u8,
  bytes: [u8],
  from: Int,
  input: Input,
  at: Int,
) {
  require 0 <= from, from + 64 <= bytes.size
  require every i in from..from + 64 { bytes[i] == input.byte(at + i - from) }
  require every k in 0..64 { has_bit(mask, k) == (bytes[from + k] == wanted) }

  claim mask == input.mask(:literal(wanted), at)
}

pub proof fn block_is_true(block: Block, bytes: [u8], from: Int, input: Input, at: Int) {
  require 0 <= from, from + 64 <= bytes.size, block.is_of(bytes, from, input.dialect)
  require every i in from..from + 64 { bytes[i] == input.byte(at + i - from) }

  claim block.is_at(input, at)

  matching_gives_mask(block.quotes, quote, bytes, from, input, at)
  matching_gives_mask(block.separators, input.dialect.separator, bytes, from, input, at)
  matching_gives_mask(block.line_feeds, '\n', bytes, from, input, at)
}

pub spec fn Block.is_of(self, bytes: [u8], at: Int, dialect: Dialect) -> Bool {
  require 0 <= at, at + 64 <= bytes.size

  (every k in 0..64 { has_bit(@quotes, k) == (bytes[at + k] == quote) })
    and (every k in 0..64 {
      has_bit(@separators, k) == (bytes[at + k] == dialect.separator)
    })
    and (every k in 0..64 { has_bit(@line_feeds, k) == (bytes[at + k] == '\n') })
}
