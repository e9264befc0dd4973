// Small helpers for vector code.

import masks

// A vector of 64 bytes holds this many words.
pub const lanes = 8

// Has bit `k` set if `is_set(k)`.
pub inline fn lane_mask(is_set: fn(Int) -> Bool) -> u64 {
  var mask: u64 = 0
  for k in 0..lanes {
    mask |= if is_set(k) { u64(1) << k } else { 0 }
  }

  mask
}

pub inline fn each_bit(mask: u64, visit: fn(Int)) {
  var left = mask
  while left != 0 {
    visit(masks.first_set_bit(left))
    left = masks.clear_first_set_bit(left)
  }
}
