// Plain loops, as a caller would write them. A build turns each one into vector code of its own,
// which the proofs don't see and `stet test` doesn't run.

import decibels { Decibels, Gain }

pub fn each_to_decibels(gains: [Gain], edit levels: [Decibels]) {
  for i, gain in gains { levels[i] = gain.to_decibels() }
}

pub fn each_to_gain(levels: [Decibels], edit gains: [Gain]) {
  for i, level in levels { gains[i] = level.to_gain() }
}
