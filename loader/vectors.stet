// Small helpers for vector code.

import masks

// Has bit `k` set if `is_set(k)`, for each of `count` lanes.
pub inline fn lane_mask<count>(is_set: fn(Int) -> Bool) -> u64 {
  var mask: u64 = 0
  for k in 0..count {
    mask |= if is_set(k) { u64(1) << k } else { 0 }
  }

  mask
}

pub inline fn has_lane(mask: u64, k: Int) -> Bool { mask & (u64(1) << k) != 0 }

pub inline fn each_bit(mask: u64, visit: fn(masks.Lane64)) {
  var left = mask
  while left != 0 {
    visit(masks.first_set_bit(left))
    left = masks.clear_first_set_bit(left)
  }
}
