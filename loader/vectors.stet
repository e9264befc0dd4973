// Small helpers for vector code.

import masks

// Has bit `k` set if `is_set(k)`, for each of `count` lanes.
pub inline fn lane_mask<count>(is_set: fn(Int) -> Bool) -> u64 {
  claim every k in 0..64 { has_bit(result, k) == (k < count and is_set(k)) }

  var mask: u64 = 0
  for k in 0..count {
    invariant every i in 0..64 { has_bit(mask, i) == (i < k and is_set(i)) }

    mask |= if is_set(k) { u64(1) << k } else { 0 }
  }

  mask
}

pub inline fn has_lane(mask: u64, k: Int) -> Bool {
  claim result == has_bit(mask, k)

  mask & (u64(1) << k) != 0
}

// Whether `left` is what's left of `mask` when its lowest `done` bits have been visited.
pub spec fn is_rest(left: u64, mask: u64, done: Int) -> Bool {
  0 <= done <= 64 and every k in 0..64 { has_bit(left, k) == (k >= done and has_bit(mask, k)) }
}

// Clears the lowest bit that's set, and returns its position.
pub inline fn pop_bit(edit left: u64, mask: ProofOnly<u64>, done: ProofOnly<Int>) -> masks.Lane64 {
  proved require left != 0 and is_rest(left, mask, done)

  claim done <= result and has_bit(mask, result) and is_rest(left, mask, result + 1)
  claim every k in done..result { not has_bit(mask, k) }
  claim never panics

  bit = masks.first_set_bit(left)
  left = masks.clear_first_set_bit(left)
  bit
}

pub proof fn nothing_is_left(mask: u64, done: Int) {
  require is_rest(0, mask, done)

  claim every k in done..64 { not has_bit(mask, k) }
}
