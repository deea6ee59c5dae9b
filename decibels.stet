// Converts between decibels and gains with integers alone, for faders and meters.
//
// A level in decibels is 20 log10 of a gain. That's a base-2 logarithm times a constant, so this
// module does the scaling and base2.stet does the rest.

pub module

// A panic in an audio callback would stop the show.
must not panic

import ./base2 { lanes }

part arithmetic
part blocks
part fader
part move
part nudge
part smooth
part smooth_spec
part proofs/conversions
part proofs/lines
part proofs/moves_keep_direction
part proofs/nudges_hold_fades_back

const gain_fraction_bits = 24
const level_fraction_bits = 16

// A factor to multiply audio by, in unsigned Q8.24: from 0 to just under 256 (+48.16 dB).
pub data Gain { bits: u32 }

// A level in signed Q16.16 decibels. The lowest value stands for silence, or minus infinity.
pub data Decibels { bits: i32 }

pub Gain is Ordered
pub Decibels is Ordered

pub const zero_gain: Gain = Gain { bits: 0 }
pub const unity_gain: Gain = Gain { bits: 1 << gain_fraction_bits }
pub const max_gain: Gain = Gain { bits: u32.max_value() }
pub const silence: Decibels = Decibels { bits: i32.min_value() }

// Returns the level of this gain, within 0.53 of a unit (0.000009 dB). Zero gain is silence.
pub inline fn Gain.to_decibels(self) -> Decibels {
  claim (result == silence) == (@bits == 0)
  claim never allocates
  claim terminates

  // Zero has no logarithm, so it works on 1. A branch around that would keep a loop from vectors.
  bits = level_of(base2.log2(max(@bits, 1))).bits
  Decibels { bits: if @bits == 0 { silence.bits } else { bits } }
}

// Returns the gain of this level, within half a unit plus 4 parts in 100 million. A level above
// +48.1648 dB saturates at max_gain, and one below -150.515 dB rounds to zero, as silence does.
pub inline fn Decibels.to_gain(self) -> Gain {
  claim if self == silence { result.bits == 0 }
  claim if @bits > 3_156_528 { result.bits == 0xffff_ffff }  // 20 log10(256) is 3,156,528.3 units.
  claim never allocates
  claim terminates

  Gain { bits: base2.exp2(exponent_of(self)) }
}

// A number of decibels as a person writes it. Four places is the most that a level always keeps.
pub type Number = Decimal(4)

const number_one = 10_000

// Returns the nearest level, as in `Decibels(-6.5)`. Beyond 32,768 dB either way, it saturates.
pub fn Decibels.new(number: Number) -> Decibels {
  claim result.bits == nearest(number.units * (1 << 16), 10_000).clamp(-1 << 31, (1 << 31) - 1)

  // A cut never becomes a boost, as it could if it wrapped, and nothing in range is muted.
  claim (result.bits < 0) == (number < 0)
  claim (result == silence) == (number <= -32_768)
  claim never allocates

  saturated_level(rounded_ratio(i128(number.units) << level_fraction_bits, number_one))
}

// Returns this level to four places, or none if it's silence. A tie rounds up.
pub fn Decibels.number(self) -> Number? {
  claim (result is none) == (self == silence)
  claim if result is some(number) { number.units == nearest(Int(@bits) * 10_000, 1 << 16) }
  claim never allocates

  if self == silence { return none }
  Number.units(shift_rounded(Int(@bits) * number_one, level_fraction_bits))
}

// A level prints to two places, as "-6.02 dB" or "+3.00 dB", and silence as "-inf dB".
// A tie rounds away from zero, so a cut and a boost of the same size print the same digits.
pub Decibels is Shown {
  fn text(self) -> Text {
    if self == silence { return "-inf dB" }
    hundredths = shift_rounded(Int(@bits).abs() * 100, level_fraction_bits)
    sign = if hundredths == 0 { "" } else if @bits < 0 { "-" } else { "+" }
    "{sign}{hundredths / 100}.{(hundredths % 100).zero_pad(2)} dB"
  }
}

fn saturated_level(bits: i128) -> Decibels {
  Decibels { bits: i32(bits.clamp(i32.min_value(), i32.max_value())) }
}

// 20 log10(2) in Q4.28, and its reciprocal in Q0.33. Each is as precise as 31 bits allow.
const decibels_per_doubling = 1_616_142_483
const doublings_per_decibel = 1_426_757_253

// The base-2 logarithm of unity_gain's bits.
const unity_exponent = gain_fraction_bits << base2.fraction_bits

// Returns the level of a gain whose bits have this base-2 logarithm.
inline fn level_of(exponent: u32) -> Decibels {
  // Subtracting last keeps both factors unsigned, so vector code needs just one multiplication.
  scaled = Int(exponent) * decibels_per_doubling - unity_exponent * decibels_per_doubling
  Decibels { bits: i32(shift_rounded(scaled, base2.fraction_bits + 28 - level_fraction_bits)) }
}

// Returns the base-2 logarithm of the bits of this level's gain.
internal inline fn exponent_of(level: Decibels) -> Int {
  scaled = Int(level.bits) * doublings_per_decibel
  unity_exponent + shift_rounded(scaled, level_fraction_bits + 33 - base2.fraction_bits)
}

// Divides by 2^places and rounds to the nearest, with ties going up.
inline fn shift_rounded(n: Int, places: Int) -> Int {
  require 1 <= places <= 36, n < Int.max_value() - (1 << 35)

  (n + (1 << (places - 1))) >> places
}

// Divides and rounds to the nearest, with ties going up.
inline fn rounded_ratio(n: i128, divisor: u32) -> i128 {
  require divisor > 0, -1 << 96 <= n <= 1 << 96

  (n + i128(divisor / 2)).floor_div(i128(divisor))
}
