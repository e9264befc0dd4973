// Small helpers for vector code.

import masks

// Has bit `k` set if `is_set(k)`, for each of `count` lanes.
pub inline fn lane_mask<count>(is_set: fn(Int) -> Bool) -> u64 {
  claim every k in 0..64 { has_bit(result, k) == (k < count and is_set(k)) }

  var mask: u64 = 0
  for k in 0..count {
    invariant every i in 0..64 { has_bit(mask, i) == (i < k and is_set(i)) }

    mask |= if is_set(k) { u64(1) << k } else { 0 }
  }

  mask
}

pub inline fn has_lane(mask: u64, k: Int) -> Bool {
  claim result == has_bit(mask, k)

  mask & (u64(1) << k) != 0
}

pub inline fn each_bit(mask: u64, visit: fn(masks.Lane64)) {
  var left = mask
  while left != 0 {
    visit(masks.first_set_bit(left))
    left = masks.clear_first_set_bit(left)
  }
}
