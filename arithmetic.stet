// The sums that a desk does with gains and levels. Each one saturates.
//
// The claims spell out the formats, so that they don't share a mistaken constant with the code.

part of decibels

// Adding this to a product rounds it to the nearest, once a gain's fraction bits are shifted off.
const half_unit = 1 << (gain_fraction_bits - 1)

// Returns the sample times this gain, rounded to the nearest. It saturates at the ends of an i32.
pub inline fn Gain.apply(self, sample: i32) -> i32 {
  claim result == nearest(Int(sample) * @bits, 1 << 24).clamp(-1 << 31, (1 << 31) - 1)

  // No sample changes its sign, as one that wrapped would. Zero gain lets nothing through.
  claim if sample >= 0 { result >= 0 }
  claim if sample <= 0 { result <= 0 }
  claim if @bits == 0 { result == 0 }
  claim never allocates

  product = rounded_product(sample, @bits)
  low_bits = i32.wrap(product >> gain_fraction_bits)

  // A cut always fits. In a loop with one gain, the compiler makes this test just once.
  if @bits <= unity_gain.bits { return low_bits }

  // The product's top half says whether it fits, so vector code can test that in 32-bit lanes.
  top = i32(product >> 32)
  if top >= 1 << 23 { i32.max_value() } else if top < -1 << 23 { i32.min_value() } else { low_bits }
}

// Vectors can't multiply a signed number by an unsigned one. So this raises the sample by 2^31,
// which flips its top bit, and takes the excess off the product.
inline fn rounded_product(sample: i32, gain: u32) -> Int {
  claim result == Int(sample) * gain + half_unit

  raised = u32.wrap(sample) ^ (1 << 31)
  prove raised == Int(sample) + (1 << 31)
  Int.wrap(u64(raised) * u64(gain)) +% (half_unit - (Int(gain) << 31))
}

// Returns the gain of two stages in a row, rounded to the nearest. It saturates at max_gain.
pub fn Gain.times(self, other: Gain) -> Gain {
  claim result.bits == min(nearest(Int(@bits) * other.bits, 1 << 24), (1 << 32) - 1)

  // A boost never makes a gain lower, as it would if the product wrapped.
  claim if other.bits >= 1 << 24 { result.bits >= @bits }
  claim never allocates

  saturated_gain((u64(@bits) * other.bits + half_unit) >> gain_fraction_bits)
}

pub type FullScale = u32 where it > 0

// Returns the gain that takes full scale to this amplitude, rounded to the nearest. A meter shows
// that gain's level. It saturates at max_gain, and a ratio below 2^-25 rounds to zero.
pub inline fn Gain.from_ratio(amplitude: u32, full_scale: FullScale) -> Gain {
  claim result.bits == min(nearest(Int(amplitude) * (1 << 24), full_scale), (1 << 32) - 1)
  claim never allocates

  // Full scale is usually a power of two, which needs no division and no rounding.
  if full_scale.is_power_of_two() and full_scale <= unity_gain.bits {
    shift = gain_fraction_bits - full_scale.trailing_zeros()
    fits = amplitude <= max_gain.bits >> shift
    return Gain { bits: if fits { amplitude << shift } else { max_gain.bits } }
  }

  saturated_gain(((u64(amplitude) << gain_fraction_bits) + full_scale / 2) / full_scale)
}

// Returns the sum of two levels. It saturates at the top, and at the bottom it becomes silence.
pub fn Decibels.plus(self, other: Decibels) -> Decibels {
  claim if self == silence or other == silence {
    result == silence
  } else {
    result.bits == (Int(@bits) + other.bits).clamp(-1 << 31, (1 << 31) - 1)
  }

  claim never allocates

  if self == silence or other == silence { return silence }
  saturated_level(i128(@bits) + i128(other.bits))
}

inline fn saturated_gain(bits: u64) -> Gain { Gain { bits: u32(min(bits, u64(max_gain.bits))) } }

// The whole number that's nearest to n / divisor, or the higher one in a tie.
spec fn nearest(n: Int, divisor: Int) -> Int {
  require divisor > 0

  (2 * n + divisor).floor_div(2 * divisor)
}
