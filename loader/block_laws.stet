// Why a block's masks are those that the byte-at-a-time rule gives.

part of blocks

// Whether these are the masks of the 64 bytes from `at`.
pub spec fn Block.is_at(self, input: Input, at: Int) -> Bool {
  @quotes == input.mask(:literal(quote), at)
    and @separators == input.mask(:literal(input.dialect.separator), at)
    and @line_feeds == input.mask(:literal('\n'), at)
}

// The quoting rule, for a word at a time. Each of the live `quotes` flips `inside`, and a quote is
// live unless it's in an unquoted field or a comment.
pub spec fn Block.has_quoting(self, start: Carry, quotes: u64, inside: u64, comments: u64) -> Bool {
  was_inside = (inside <<% 1) | (start.inside & 1)
  may_open = (@breaks(quotes, comments) <<% 1) | start.may_open
  inside ^ was_inside == quotes and quotes == @quotes & (was_inside | may_open)
}

// The rule for comments, for a word at a time. One starts with a comment character that follows a
// line feed outside quotes, and goes on until the next line feed.
pub spec fn Block.has_comments(
  self,
  start: Carry,
  comment_chars: u64,
  inside: u64,
  comments: u64,
) -> Bool {
  firsts = comment_chars & ((@line_feeds <<% 1) | start.line_feed) & ~inside
  comments == (firsts | (comments <<% 1) | start.comment) & ~@line_feeds
}

pub spec fn Block.is_read_as(self, found: Quoting, start: Carry, comment_chars: u64) -> Bool {
  breaks = @breaks(found.quotes, found.comments)
  @has_quoting(start, found.quotes, found.inside, found.comments)
    and @has_comments(start, comment_chars, found.inside, found.comments)
    and found.carry == Carry.after(found.inside, breaks, @line_feeds, found.comments)
}

// The quotes that have been set aside are strays, and no stray before them has been missed.
spec fn Block.has_only_strays_aside(self, start: Carry, quotes: u64, comments: u64) -> Bool {
  opaque
  inside = shifted_parity(quotes) ^ start.inside
  may_open = (@breaks(quotes, comments) <<% 1) | start.may_open
  (aside, strays) = (@quotes ^ quotes, quotes & inside & ~may_open)
  quotes & ~@quotes == 0
    and aside & (inside | may_open) == 0
    and aside & (strays | (0 -% strays)) == 0
}

// The comments that there are if just these quotes are live.
spec fn Block.comments_with(self, start: Carry, comment_chars: u64, quotes: u64) -> u64 {
  @comments(start, comment_chars, shifted_parity(quotes) ^ start.inside)
}

// Whether two masks are the same below the lowest bit of `limit`.
spec fn agree_below(a: u64, b: u64, limit: u64) -> Bool { (a ^ b) & ~(limit | (0 -% limit)) == 0 }

// `later` are the comments that there are once the first stray is set aside.
proof fn setting_a_stray_aside(
  block: Block,
  start: Carry,
  quotes: u64,
  comments: u64,
  strays: u64,
  later: u64,
) {
  spec inside = shifted_parity(quotes) ^ start.inside
  spec fewer = quotes ^ (strays & (0 -% strays))

  require block.has_only_strays_aside(start, quotes, comments), agree_below(comments, later, strays)
  require strays == quotes & inside & ~((block.breaks(quotes, comments) <<% 1) | start.may_open)

  claim if strays == 0 { block.has_quoting(start, quotes, inside, comments) } by bits
  claim if strays != 0 {
    fewer < quotes and block.has_only_strays_aside(start, fewer, later)
  } by bits
}

proof fn earlier_comments_stay(
  block: Block,
  start: Carry,
  comment_chars: u64,
  quotes: u64,
  strays: u64,
) {
  spec fewer = quotes ^ (strays & (0 -% strays))

  claim agree_below(
    block.comments_with(start, comment_chars, quotes),
    block.comments_with(start, comment_chars, fewer),
    strays,
  )

  (inside, later) = (shifted_parity(quotes) ^ start.inside, shifted_parity(fewer) ^ start.inside)
  comments_only_look_back(block, start, comment_chars, inside, later, strays)
}

proof fn comments_only_look_back(
  block: Block,
  start: Carry,
  comment_chars: u64,
  a: u64,
  b: u64,
  limit: u64,
) {
  require agree_below(a, b, limit)

  claim agree_below(
    block.comments(start, comment_chars, a),
    block.comments(start, comment_chars, b),
    limit,
  ) by bits
}

proof fn adding_finds_comments(block: Block, start: Carry, comment_chars: u64, inside: u64) {
  claim block.has_comments(
    start,
    comment_chars,
    inside,
    block.comments(start, comment_chars, inside),
  ) by bits
}

// The state before byte `k` of a block, as its masks give it.
spec fn state_by_masks(block: Block, start: Carry, found: Quoting, k: Int) -> State {
  if k == 0 {
    start.state()
  } else if has_bit(found.inside, k - 1) {
    :quoted
  } else if has_bit(block.line_feeds, k - 1) {
    :row_start
  } else if has_bit(block.breaks(found.quotes, found.comments), k - 1) {
    :may_open
  } else if has_bit(found.comments, k - 1) {
    :comment
  } else {
    :bare
  }
}

proof fn word_rule_is_byte_rule(
  block: Block,
  start: Carry,
  comment_chars: u64,
  found: Quoting,
  k: Int,
) {
  require 0 <= k < 64, block.is_read_as(found, start, comment_chars)

  spec state = state_by_masks(block, start, found, k)
  spec was_comment = if k == 0 { start.comment != 0 } else { has_bit(found.comments, k - 1) }
  spec follows_line_feed = if k == 0 {
    start.line_feed != 0
  } else {
    has_bit(block.line_feeds, k - 1)
  }

  claim has_bit(found.quotes, k) == (has_bit(block.quotes, k) and state is not :bare | :comment)
  claim has_bit(found.inside, k) == ((state is :quoted) != has_bit(found.quotes, k))
  claim has_bit(found.comments, k)
    == (not has_bit(block.line_feeds, k)
      and (was_comment
        or (follows_line_feed and has_bit(comment_chars, k) and not has_bit(found.inside, k))))
}

proof fn masks_follow_states(
  block: Block,
  start: Carry,
  found: Quoting,
  input: Input,
  at: Int,
  k: Int,
) {
  spec comment_chars = input.mask(:comment_char, at)

  require 0 <= at, 0 <= k <= 64, block.is_at(input, at), start.state() == input.state(at)
  require block.is_read_as(found, start, comment_chars)

  claim state_by_masks(block, start, found, k) == input.state(at + k)
  claim if k > 0 {
    has_bit(found.comments, k - 1) == (input.state(at + k) is :comment)
  }

  if k > 0 {
    masks_follow_states(block, start, found, input, at, k - 1)
    word_rule_is_byte_rule(block, start, comment_chars, found, k - 1)
  }
}

// Only the true masks meet the rules for a word.
pub proof fn quoting_is_true(block: Block, start: Carry, found: Quoting, input: Input, at: Int) {
  require 0 <= at, block.is_at(input, at), start.state() == input.state(at)
  require block.is_read_as(found, start, input.mask(:comment_char, at))

  spec separators = block.separators & ~found.comments

  claim found.quotes == input.mask(:live_quote, at) and found.inside == input.mask(:inside, at)
  claim separators == input.mask(:separator, at)
  claim found.carry.state() == input.state(at + 64)

  prove every k in 0..64 {
    has_bit(found.quotes, k) == input.has(:live_quote, at + k)
      and has_bit(found.inside, k) == input.has(:inside, at + k)
      and has_bit(separators, k) == input.has(:separator, at + k)
  } by {
    masks_follow_states(block, start, found, input, at, k + 1)
  }

  same_bits_are_equal(found.quotes, input.mask(:live_quote, at))
  same_bits_are_equal(found.inside, input.mask(:inside, at))
  same_bits_are_equal(separators, input.mask(:separator, at))
  masks_follow_states(block, start, found, input, at, 64)
}

pub proof fn row_ends_are_outside(input: Input, at: Int) {
  require 0 <= at

  spec (line_feeds, inside) = (input.mask(:literal('\n'), at), input.mask(:inside, at))

  claim line_feeds & ~inside == input.mask(:row_end, at)

  prove every k in 0..64 {
    has_bit(line_feeds & ~inside, k) == (has_bit(line_feeds, k) and not has_bit(inside, k))
  }

  prove every k in 0..64 {
    has_bit(line_feeds & ~inside, k) == input.has(:row_end, at + k)
  } by {
    unfold input.state(at + k + 1)
  }

  same_bits_are_equal(line_feeds & ~inside, input.mask(:row_end, at))
}

pub proof fn field_ends_are_outside(input: Input, at: Int) {
  require 0 <= at

  spec inside = input.mask(:inside, at)
  spec ends = (input.mask(:separator, at) | input.mask(:literal('\n'), at)) & ~inside

  claim ends == input.mask(:field_end, at)

  prove every k in 0..64 { has_bit(ends, k) == input.has(:field_end, at + k) } by {
    unfold input.state(at + k + 1)
  }

  same_bits_are_equal(ends, input.mask(:field_end, at))
}

// `bytes` may be any slice or copy that has the input's bytes from `at` on, starting at `from`.
pub proof fn matching_gives_mask(
  mask: u64,
  wanted: u8,
  bytes: [u8],
  from: Int,
  input: Input,
  at: Int,
) {
  require 0 <= from, from + 64 <= bytes.size
  require every i in from..from + 64 { bytes[i] == input.byte(at + i - from) }
  require every k in 0..64 { has_bit(mask, k) == (bytes[from + k] == wanted) }

  claim mask == input.mask(:literal(wanted), at)
}

pub proof fn comment_chars_are_true(
  comment_chars: u64,
  bytes: [u8],
  from: Int,
  input: Input,
  at: Int,
) {
  require 0 <= from, from + 64 <= bytes.size
  require every i in from..from + 64 { bytes[i] == input.byte(at + i - from) }
  require every k in 0..64 {
    has_bit(comment_chars, k) == input.dialect.is_comment_char(bytes[from + k])
  }

  claim comment_chars == input.mask(:comment_char, at)
}

pub proof fn block_is_true(block: Block, bytes: [u8], from: Int, input: Input, at: Int) {
  require 0 <= from, from + 64 <= bytes.size, block.is_of(bytes, from, input.dialect)
  require every i in from..from + 64 { bytes[i] == input.byte(at + i - from) }

  claim block.is_at(input, at)

  matching_gives_mask(block.quotes, quote, bytes, from, input, at)
  matching_gives_mask(block.separators, input.dialect.separator, bytes, from, input, at)
  matching_gives_mask(block.line_feeds, '\n', bytes, from, input, at)
}

pub spec fn Block.is_of(self, bytes: [u8], at: Int, dialect: Dialect) -> Bool {
  require 0 <= at, at + 64 <= bytes.size

  (every k in 0..64 { has_bit(@quotes, k) == (bytes[at + k] == quote) })
    and (every k in 0..64 {
      has_bit(@separators, k) == (bytes[at + k] == dialect.separator)
    })
    and (every k in 0..64 { has_bit(@line_feeds, k) == (bytes[at + k] == '\n') })
}
