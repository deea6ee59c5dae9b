// A slow, plain and more precise version of both conversions, in double-precision floating point.
// It's written from the definition of a decibel, and shares nothing with the package.

const units_per_decibel = 65_536.0
const units_per_gain = 16_777_216.0

// Whether a level is within the stated error of a gain's true level. Both are given as their bits.
pub fn is_level_of(level: i32, gain: u32) -> Bool {
  if gain == 0 { return level == -2_147_483_648 }
  exact = 20.0 * (F64(gain) / units_per_gain).log10() * units_per_decibel
  (F64(level) - exact).abs() <= 0.53
}

// Whether a gain is within the stated error of a level's true gain, or saturated if that won't fit.
pub fn is_gain_of(gain: u32, level: i32) -> Bool {
  exact = F64(10.0).pow(F64(level) / units_per_decibel / 20.0) * units_per_gain
  if exact > 4_294_967_295.0 { return gain == 4_294_967_295 }
  (F64(gain) - exact).abs() <= 0.5 + exact * 4e-8
}
