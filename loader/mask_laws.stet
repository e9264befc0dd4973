// The roles of 64 bytes at a time, as masks, and how a mask's bits give counts and offsets.

part of quoting

// Has a bit for each of the 64 bytes from `at` that has this role.
pub spec fn Input.mask(self, role: Role, at: Int) -> u64 {
  opaque

  claim every k in 0..64 { has_bit(result, k) == @has(role, at + k) }

  @low_mask(role, at, 64)
}

spec fn Input.low_mask(self, role: Role, at: Int, size: Int) -> u64 {
  require 0 <= size <= 64
  claim every k in 0..64 { has_bit(result, k) == (k < size and @has(role, at + k)) }

  if size == 0 { return 0 }
  @low_mask(role, at, size - 1)
    | (if @has(role, at + size - 1) { u64(1) <<% (size - 1) } else { 0 })
}

pub proof fn same_bits_are_equal(a: u64, b: u64) {
  require every k in 0..64 { has_bit(a, k) == has_bit(b, k) }

  claim a == b
}

pub proof fn counting_ones(mask: u64, size: Int) {
  require 1 <= size <= 64

  claim (mask <<% (64 - size)).count_ones() == ones_below(mask, size)

  if size > 1 { counting_ones(mask, size - 1) }
}

pub proof fn bits_count_bytes(input: Input, role: Role, at: Int, size: Int) {
  require 0 <= at, 0 <= size <= 64

  claim input.count(role, at + size)
    == input.count(role, at) + ones_below(input.mask(role, at), size)

  if size > 0 { bits_count_bytes(input, role, at, size - 1) }
}

pub proof fn mask_counts_bytes(input: Input, role: Role, at: Int) {
  require 0 <= at

  claim input.count(role, at + 64) == input.count(role, at) + input.mask(role, at).count_ones()

  bits_count_bytes(input, role, at, 64)
}

// The highest bit is the last byte with that role.
pub proof fn top_bit_is_last(input: Input, role: Role, at: Int) {
  require 0 <= at, input.mask(role, at) != 0

  spec mask = input.mask(role, at)
  spec end = at + 64 - mask.leading_zeros()

  claim at < end <= at + 64 and input.has(role, end - 1)
  claim input.count(role, end) == input.count(role, at + 64)

  prove mask.leading_zeros() < 64 and has_bit(mask, 63 - mask.leading_zeros())
  prove (mask <<% mask.leading_zeros()).count_ones() == mask.count_ones()
  counting_ones(mask, end - at)
  bits_count_bytes(input, role, at, end - at)
  mask_counts_bytes(input, role, at)
}

// Each byte with a role is one of its block's set bits, and they come in the same order.
pub proof fn nth_is_a_bit(input: Input, role: Role, at: Int, k: Int) {
  require 0 <= at, at + 64 <= input.limit(), input.count(role, at) <= k < input.count(role, at + 64)

  spec (mask, bit) = (input.mask(role, at), input.nth(role, k) - at)

  claim 0 <= bit < 64 and has_bit(mask, bit) and ones_below(mask, bit) == k - input.count(role, at)

  bits_count_bytes(input, role, at, bit)
}

pub proof fn skipping_bits(input: Input, role: Role, at: Int, from: Int, to: Int) {
  require 0 <= at,
    0 <= from <= to <= 64,
    every k in from..to { not has_bit(input.mask(role, at), k) }
  decreases to - from

  claim input.count(role, at + to) == input.count(role, at + from)

  if from < to { skipping_bits(input, role, at, from, to - 1) }
}

pub proof fn skipping_blocks(input: Input, role: Role, at: Int, from: Int, to: Int) {
  require 0 <= at, 0 <= from <= to, every k in from..to { input.mask(role, at + 64 * k) == 0 }
  decreases to - from

  claim input.count(role, at + 64 * to) == input.count(role, at + 64 * from)

  if from < to {
    skipping_blocks(input, role, at, from, to - 1)
    mask_counts_bytes(input, role, at + 64 * (to - 1))
  }
}
