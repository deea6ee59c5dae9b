// Converts whole slices, with vector instructions. The caller provides the room for the answers.

part of decibels

// Sets each level to that of the gain at the same index, exactly as `Gain.to_decibels` would.
pub simd fn gains_to_decibels(gains: [Gain], edit levels: [Decibels]) {
  require levels.size == gains.size
  claim every i in 0..gains.size { levels[i] == gains[i].to_decibels() }
  claim never allocates
  claim terminates

  var at: Size = 0
  while at + lanes <= gains.size {
    invariant every i in 0..at { levels[i] == gains[i].to_decibels() }

    // Zero has no logarithm, so its lane works on 1, and that answer isn't used.
    var numbers = [u32(1); lanes]
    for lane in 0..lanes { numbers[lane] = max(gains[at + lane].bits, 1) }
    logarithms = base2.log2_row(numbers)
    for lane in 0..lanes {
      bits = level_of(logarithms[lane]).bits
      levels[at + lane].bits = if gains[at + lane].bits == 0 { silence.bits } else { bits }
    }

    at += lanes
  }

  for i in at..gains.size { levels[i] = gains[i].to_decibels() }
}

// Sets each gain to that of the level at the same index, exactly as `Decibels.to_gain` would.
pub simd fn decibels_to_gains(levels: [Decibels], edit gains: [Gain]) {
  require gains.size == levels.size
  claim every i in 0..levels.size { gains[i] == levels[i].to_gain() }
  claim never allocates
  claim terminates

  var at: Size = 0
  while at + lanes <= levels.size {
    invariant every i in 0..at { gains[i] == levels[i].to_gain() }

    var exponents = [0; lanes]
    for lane in 0..lanes { exponents[lane] = exponent_of(levels[at + lane]) }
    powers = base2.exp2_row(exponents)
    for lane in 0..lanes { gains[at + lane] = Gain { bits: powers[lane] } }
    at += lanes
  }

  for i in at..levels.size { gains[i] = levels[i].to_gain() }
}
