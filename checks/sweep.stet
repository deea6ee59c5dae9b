// Converts every one of the 2^32 gains and 2^32 levels, both as a slice and in a caller's plain
// loop. The two have to agree, and each answer has to be the plain version's, within the stated
// error of the reference, and no lower than the one before.
//
// The plain version and the reference are slow, so they're only asked at the ends of each run of
// equal answers. Both curves only rise, so an answer that's right at both ends is right between.

import decibels { Decibels, Gain }
import parallel
import ./loops
import ../models/plain
import ../models/reference

// Each block overlaps the next by one input, so that every pair of neighbors is compared.
const stride = 1 << 14
const blocks = (1 << 32) / stride

// Each case has the bits of the input.
type Wrong = answer_at(Int) | falls_after(Int) | loop_differs_at(Int)

fn main() {
  numbers = List.filled_by(blocks, i => i)
  _ = parallel.map(numbers, block => check_gains(block * stride))
  Console.print("every gain has the right level")
  _ = parallel.map(numbers, block => check_levels(block * stride + i32.min_value()))
  Console.print("every level has the right gain")
}

fn check_gains(first: Int) {
  size = min(stride + 1, u32.max_value() - first + 1)
  gains = List.filled_by(size, i => Gain { bits: u32(first + i) })
  var levels = List.filled(size, decibels.silence)
  decibels.gains_to_decibels(gains, edit levels)
  check_runs(first, levels, i => is_level_of(levels[i].bits, gains[i].bits))

  var looped = List.filled(size, decibels.silence)
  loops.each_to_decibels(gains, edit looped)
  check_loop(first, looped, levels)
}

fn check_levels(first: Int) {
  size = min(stride + 1, i32.max_value() - first + 1)
  levels = List.filled_by(size, i => Decibels { bits: i32(first + i) })
  var gains = List.filled(size, decibels.zero_gain)
  decibels.decibels_to_gains(levels, edit gains)
  check_runs(first, gains, i => is_gain_of(gains[i].bits, levels[i].bits))

  var looped = List.filled(size, decibels.zero_gain)
  loops.each_to_gain(levels, edit looped)
  check_loop(first, looped, gains)
}

fn is_level_of(level: i32, gain: u32) -> Bool {
  level == plain.level_of(gain) and reference.is_level_of(level, gain)
}

fn is_gain_of(gain: u32, level: i32) -> Bool {
  gain == plain.gain_of(level) and reference.is_gain_of(gain, level)
}

fn check_runs<T: Ordered + Equal>(first: Int, answers: [T], is_right: fn(Int) -> Bool) {
  last = answers.size - 1
  if not is_right(0) { fail Wrong.answer_at(first) }
  if not is_right(last) { fail Wrong.answer_at(first + last) }
  for i in 0..last {
    if answers[i] == answers[i + 1] { continue }
    if answers[i] > answers[i + 1] { fail Wrong.falls_after(first + i) }
    if not is_right(i) { fail Wrong.answer_at(first + i) }
    if not is_right(i + 1) { fail Wrong.answer_at(first + i + 1) }
  }
}

fn check_loop<T: Equal>(first: Int, looped: [T], answers: [T]) {
  for i, answer in answers {
    if looped[i] != answer { fail Wrong.loop_differs_at(first + i) }
  }
}
