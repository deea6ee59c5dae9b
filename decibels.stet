// Converts between decibels and gains with integers alone, for faders and meters.
//
// A level in decibels is 20 log10 of a gain. That's a base-2 logarithm times a constant, so this
// module does the scaling and base2.stet does the rest.

pub module

// A panic in an audio callback would stop the show.
must not panic

import ./base2

const gain_fraction_bits = 24
const level_fraction_bits = 16

// A factor to multiply audio by, in unsigned Q8.24: from 0 to just under 256 (+48.16 dB).
pub data Gain { bits: u32 }

// A level in signed Q16.16 decibels. The lowest value stands for silence, or minus infinity.
pub data Decibels { bits: i32 }

pub Gain is Ordered
pub Decibels is Ordered

pub const zero_gain: Gain = Gain { bits: 0 }
pub const unity_gain: Gain = Gain { bits: 1 << gain_fraction_bits }
pub const max_gain: Gain = Gain { bits: u32.max_value() }
pub const silence: Decibels = Decibels { bits: i32.min_value() }

// Returns the level of this gain, within 0.53 of a unit (0.000009 dB). Zero gain is silence.
pub inline fn Gain.to_decibels(self) -> Decibels {
  claim (result == silence) == (@bits == 0)
  claim never allocates
  claim terminates

  if @bits == 0 { silence } else { level_of(base2.log2(@bits)) }
}

// Returns the gain of this level, within half a unit plus 4 parts in 100 million. A level above
// +48.16 dB saturates at max_gain, and one below -150.51 dB rounds to zero, as silence does.
pub inline fn Decibels.to_gain(self) -> Gain {
  claim if self == silence { result.bits == 0 }
  claim never allocates
  claim terminates

  Gain { bits: base2.exp2(exponent_of(self)) }
}

// 20 log10(2) in Q4.28, and its reciprocal in Q0.33. Each is as precise as 31 bits allow.
const decibels_per_doubling = 1_616_142_483
const doublings_per_decibel = 1_426_757_253

// The base-2 logarithm of unity_gain's bits.
const unity_exponent = gain_fraction_bits << base2.fraction_bits

// Returns the level of a gain whose bits have this base-2 logarithm.
inline fn level_of(exponent: base2.Logarithm) -> Decibels {
  scaled = (exponent - unity_exponent) * decibels_per_doubling
  Decibels { bits: i32(shift_rounded(scaled, base2.fraction_bits + 28 - level_fraction_bits)) }
}

// Returns the base-2 logarithm of the bits of this level's gain.
inline fn exponent_of(level: Decibels) -> Int {
  scaled = Int(level.bits) * doublings_per_decibel
  unity_exponent + shift_rounded(scaled, level_fraction_bits + 33 - base2.fraction_bits)
}

// Divides by 2^places and rounds to the nearest, with ties going up.
inline fn shift_rounded(n: Int, places: Int) -> Int {
  require 2 <= places < 64

  ((n >> (places - 1)) + 1) >> 1
}
