// The roles of 64 bytes at a time, as masks, and how a mask's bits give counts and offsets.

part of quoting

// Has a bit for each of the 64 bytes from `at` that has this role.
pub spec fn Input.mask(self, role: Role, at: Int) -> u64 {
  opaque

  claim every k in 0..64 { has_bit(result, k) == @has(role, at + k) }

  @low_mask(role, at, 64)
}

spec fn Input.low_mask(self, role: Role, at: Int, size: Int) -> u64 {
  require 0 <= size <= 64
  claim every k in 0..64 { has_bit(result, k) == (k < size and @has(role, at + k)) }

  if size == 0 { return 0 }
  @low_mask(role, at, size - 1)
    | (if @has(role, at + size - 1) { u64(1) <<% (size - 1) } else { 0 })
}

pub proof fn same_bits_are_equal(a: u64, b: u64) {
  require every k in 0..64 { has_bit(a, k) == has_bit(b, k) }

  claim a == b

  if a != b {
    first = (a ^ b).trailing_zeros()
    prove 0 <= first < 64 and has_bit(a, first) != has_bit(b, first)
  }
}

// How many of the lowest `size` bits are set.
pub spec fn ones_below(mask: u64, size: Int) -> Int {
  claim 0 <= result <= max(size, 0)

  if size <= 0 { 0 } else { ones_below(mask, size - 1) + Int(has_bit(mask, size - 1)) }
}

pub proof fn counting_ones(mask: u64, size: Int) {
  require 1 <= size <= 64

  claim (mask <<% (64 - size)).count_ones() == ones_below(mask, size)

  if size > 1 {
    counting_ones(mask, size - 1)
    prove (mask <<% (64 - size)).count_ones()
      == (mask <<% (65 - size)).count_ones() + Int(has_bit(mask, size - 1))
  }
}

pub proof fn bits_count_bytes(input: Input, role: Role, at: Int, size: Int) {
  require 0 <= at, 0 <= size <= 64

  claim input.count(role, at + size)
    == input.count(role, at) + ones_below(input.mask(role, at), size)

  if size > 0 { bits_count_bytes(input, role, at, size - 1) }
}

pub proof fn mask_counts_bytes(input: Input, role: Role, at: Int) {
  require 0 <= at

  claim input.count(role, at + 64) == input.count(role, at) + input.mask(role, at).count_ones()

  bits_count_bytes(input, role, at, 64)
  counting_ones(input.mask(role, at), 64)
}

// The highest bit is the last byte with that role.
pub proof fn top_bit_is_last(input: Input, role: Role, at: Int) {
  require 0 <= at, input.mask(role, at) != 0

  spec mask = input.mask(role, at)
  spec end = at + 64 - mask.leading_zeros()

  claim at < end <= at + 64 and input.has(role, end - 1)
  claim input.count(role, end) == input.count(role, at + 64)

  prove mask.leading_zeros() < 64 and has_bit(mask, 63 - mask.leading_zeros())
  prove (mask <<% mask.leading_zeros()).count_ones() == mask.count_ones()
  counting_ones(mask, end - at)
  bits_count_bytes(input, role, at, end - at)
  mask_counts_bytes(input, role, at)
}
