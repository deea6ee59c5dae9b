// Plain loops, as a caller would write them. A build turns each one into vector code of its own,
// which the proofs don't see and `stet test` doesn't run.

import decibels { Decibels, FullScale, Gain }

pub fn each_to_decibels(gains: [Gain], edit levels: [Decibels]) {
  for i, gain in gains { levels[i] = gain.to_decibels() }
}

pub fn each_to_gain(levels: [Decibels], edit gains: [Gain]) {
  for i, level in levels { gains[i] = level.to_gain() }
}

// Meters 24-bit audio, whose full scale is known to the compiler.
pub fn each_metered(peaks: [u32], edit levels: [Decibels]) {
  for i, peak in peaks { levels[i] = Gain.from_ratio(peak, 1 << 23).to_decibels() }
}

pub fn each_from_ratio(peaks: [u32], full_scale: FullScale, edit gains: [Gain]) {
  for i, peak in peaks { gains[i] = Gain.from_ratio(peak, full_scale) }
}

// Returns the level of the output's peak. That conversion is what gets this loop AVX-512.
pub fn each_applied(gain: Gain, samples: [i32], edit output: [i32]) -> Decibels {
  var peak: u32 = 0
  for i, sample in samples {
    output[i] = gain.apply(sample)
    peak = max(peak, output[i].abs())
  }

  Gain.from_ratio(peak, 1 << 23).to_decibels()
}
