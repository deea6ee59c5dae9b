// Random inputs that favor the ends of their ranges.

import random

// Sizes run from empty to past three whole rows, so every lane and every size of tail is used.
pub const largest_block = 100

// Half of these are within 2 of a power of two, which takes in both ends of a u32 and of an i32.
pub fn any_bits(edit rng: random.Rng) -> u32 {
  if rng.below(2) == 0 { return u32(rng.below(1 << 32) >> rng.below(32)) }
  u32.wrap((1 << rng.below(33)) + rng.below(5) - 2)
}

pub fn any_signed(edit rng: random.Rng) -> i32 {
  bits = Int(any_bits(edit rng))
  i32.wrap(if rng.below(2) == 0 { bits } else { -bits })
}
