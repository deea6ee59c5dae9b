// Runs the built loops on blocks that mix extreme values with ordinary ones.
//
// The sweep's blocks are all long, and their neighbors are almost equal. So it would miss a lane
// that took its neighbor's answer, or a fault in the code for the last few items of a loop.

import decibels { Decibels, Gain }
import random
import ./answers { compare, room_for_gains, room_for_levels }
import ./inputs { any_bits, any_signed, largest_block }
import ./loops
import ../models/plain
import ../models/plain_arithmetic { product, ratio }

const rounds = 500

fn main() {
  var rng = random.new(1)
  for _ in 0..rounds { check_each_size(edit rng) }
  Console.print("every block has the right answers")
}

fn check_each_size(edit rng: random.Rng) {
  for size in 0..=largest_block {
    check_gains(List.filled_by(size, _ => Gain { bits: any_bits(edit rng) }))
    check_levels(List.filled_by(size, _ => any_level(edit rng)))
    check_peaks(List.filled_by(size, _ => any_bits(edit rng)), max(any_bits(edit rng), 1))
    gain = Gain { bits: any_bits(edit rng) }
    check_samples(gain, List.filled_by(size, _ => any_signed(edit rng)))
  }
}

// The levels of a gain of 256, which saturates, of half a unit, below which it rounds to zero, and
// of a quarter of a unit, where the exponential clamps its input.
const turning_levels = [3_156_528, -9_864_151, -10_258_717]

fn any_level(edit rng: random.Rng) -> Decibels {
  if rng.below(4) > 0 { return Decibels { bits: any_signed(edit rng) } }
  Decibels { bits: i32(turning_levels[rng.below(turning_levels.size)] + rng.below(5) - 2) }
}

fn check_gains(gains: [Gain]) {
  right = gains.map(gain => Decibels { bits: plain.level_of(gain.bits) })
  var looped = room_for_levels(gains.size), sliced = room_for_levels(gains.size)
  loops.each_to_decibels(gains, edit looped)
  decibels.gains_to_decibels(gains, edit sliced)
  compare("to_decibels", looped, right, i => "{gains[i].bits}")
  compare("gains_to_decibels", sliced, right, i => "{gains[i].bits}")
}

fn check_levels(levels: [Decibels]) {
  right = levels.map(level => Gain { bits: plain.gain_of(level.bits) })
  var looped = room_for_gains(levels.size), sliced = room_for_gains(levels.size)
  loops.each_to_gain(levels, edit looped)
  decibels.decibels_to_gains(levels, edit sliced)
  compare("to_gain", looped, right, i => "{levels[i].bits}")
  compare("decibels_to_gains", sliced, right, i => "{levels[i].bits}")
}

fn check_peaks(peaks: [u32], full_scale: u32) {
  var gains = room_for_gains(peaks.size)
  loops.each_from_ratio(peaks, full_scale, edit gains)
  right_gains = peaks.map(peak => Gain { bits: ratio(peak, full_scale) })
  compare("from_ratio", gains, right_gains, i => "{peaks[i]} of {full_scale}")

  var levels = room_for_levels(peaks.size)
  loops.each_metered(peaks, edit levels)
  right_levels = peaks.map(peak => Decibels { bits: plain.level_of(ratio(peak, 1 << 23)) })
  compare("a meter", levels, right_levels, i => "{peaks[i]}")
}

fn check_samples(gain: Gain, samples: [i32]) {
  var output = List.filled(samples.size, i32(999))
  meter = loops.each_applied(gain, samples, edit output)
  right = samples.map(sample => product(sample, gain.bits))
  compare("apply", output, right, i => "{samples[i]} times {gain.bits}")

  peak = right.map(sample => sample.abs()).max() else 0
  compare("a peak", [meter.bits], [plain.level_of(ratio(peak, 1 << 23))], _ => "{peak}")
}
