// Runs the built loops on blocks that mix extreme values with ordinary ones.
//
// The sweep's blocks are all long, and their neighbors are almost equal. So it would miss a lane
// that took its neighbor's answer, or a fault in the code for the last few items of a loop.

import decibels { Decibels, Fader, Gain, SmoothFader, top_step }
import random
import ./loops
import ../models/plain
import ../models/plain_arithmetic { product, ratio }
import ../models/plain_fader { PlainFader }

// Sizes run from empty to past three whole rows, so every lane and every size of tail is used.
const largest_block = 100
const rounds = 500

data Wrong { call: Text, input: Text, index: Int, size: Int }

fn main() {
  var rng = random.new(1)
  for _ in 0..rounds {
    for size in 0..=largest_block {
      check_gains(List.filled_by(size, _ => Gain { bits: any_bits(edit rng) }))
      check_levels(List.filled_by(size, _ => any_level(edit rng)))
      check_peaks(List.filled_by(size, _ => any_bits(edit rng)), max(any_bits(edit rng), 1))
      gain = Gain { bits: any_bits(edit rng) }
      check_samples(gain, List.filled_by(size, _ => any_signed(edit rng)))
    }

    check_smooth_fader(edit rng, turns: 1000)
    check_group(edit rng, turns: 1000)
  }

  Console.print("every block has the right answers")
}

// Half of these are within 2 of a power of two, which takes in both ends of a u32 and of an i32.
fn any_bits(edit rng: random.Rng) -> u32 {
  if rng.below(2) == 0 { return u32(rng.below(1 << 32) >> rng.below(32)) }
  u32.wrap((1 << rng.below(33)) + rng.below(5) - 2)
}

fn any_signed(edit rng: random.Rng) -> i32 {
  bits = Int(any_bits(edit rng))
  i32.wrap(if rng.below(2) == 0 { bits } else { -bits })
}

// The levels of a gain of 256, which saturates, of half a unit, below which it rounds to zero, and
// of a quarter of a unit, where the exponential clamps its input.
const turning_levels = [3_156_528, -9_864_151, -10_258_717]

fn any_level(edit rng: random.Rng) -> Decibels {
  if rng.below(4) > 0 { return Decibels { bits: any_signed(edit rng) } }
  Decibels { bits: i32(turning_levels[rng.below(turning_levels.size)] + rng.below(5) - 2) }
}

// Each call gets new room, so that one that skipped an item couldn't pass on another's answer.
fn room_for_levels(size: Size) -> List<Decibels> { List.filled(size, Decibels(999)) }
fn room_for_gains(size: Size) -> List<Gain> { List.filled(size, Gain { bits: 999 }) }

fn check_gains(gains: [Gain]) {
  right = gains.map(gain => Decibels { bits: plain.level_of(gain.bits) })
  var looped = room_for_levels(gains.size), sliced = room_for_levels(gains.size)
  loops.each_to_decibels(gains, edit looped)
  decibels.gains_to_decibels(gains, edit sliced)
  compare("to_decibels", looped, right, i => "{gains[i].bits}")
  compare("gains_to_decibels", sliced, right, i => "{gains[i].bits}")
}

fn check_levels(levels: [Decibels]) {
  right = levels.map(level => Gain { bits: plain.gain_of(level.bits) })
  var looped = room_for_gains(levels.size), sliced = room_for_gains(levels.size)
  loops.each_to_gain(levels, edit looped)
  decibels.decibels_to_gains(levels, edit sliced)
  compare("to_gain", looped, right, i => "{levels[i].bits}")
  compare("decibels_to_gains", sliced, right, i => "{levels[i].bits}")
}

fn check_peaks(peaks: [u32], full_scale: u32) {
  var gains = room_for_gains(peaks.size)
  loops.each_from_ratio(peaks, full_scale, edit gains)
  right_gains = peaks.map(peak => Gain { bits: ratio(peak, full_scale) })
  compare("from_ratio", gains, right_gains, i => "{peaks[i]} of {full_scale}")

  var levels = room_for_levels(peaks.size)
  loops.each_metered(peaks, edit levels)
  right_levels = peaks.map(peak => Decibels { bits: plain.level_of(ratio(peak, 1 << 23)) })
  compare("a meter", levels, right_levels, i => "{peaks[i]}")
}

fn check_samples(gain: Gain, samples: [i32]) {
  var output = List.filled(samples.size, i32(999))
  meter = loops.each_applied(gain, samples, edit output)
  right = samples.map(sample => product(sample, gain.bits))
  compare("apply", output, right, i => "{samples[i]} times {gain.bits}")

  peak = right.map(sample => sample.abs()).max() else 0
  compare("a peak", [meter.bits], [plain.level_of(ratio(peak, 1 << 23))], _ => "{peak}")
}

// Gives a smooth fader and the plain one the same requests, between blocks of any size.
fn check_smooth_fader(edit rng: random.Rng, turns: Int) {
  setting = any_fader(edit rng)
  var fader = SmoothFader(setting), model = PlainFader(setting.step)
  for turn in 0..turns {
    take_turn(edit rng, edit fader, edit model)
    check_report(fader, model, turn)
  }
}

// Does the same for each fader of a group, and now and then nudges them all.
fn check_group(edit rng: random.Rng, turns: Int) {
  var group = List.filled_by(1 + rng.below(5), _ => SmoothFader(any_fader(edit rng)))
  var models = group.map(fader => PlainFader(fader.setting.step))
  for turn in 0..turns {
    if rng.below(3) == 0 {
      (tenths, length) = (any_amount(edit rng), any_length(edit rng))
      went = decibels.nudge(edit group, tenths, length)
      right = plain_fader.nudge(edit models, tenths, length)
      compare("nudge", [went], [right], _ => "{tenths} over {length}")
    } else {
      for i in 0..group.size { take_turn(edit rng, edit group[i], edit models[i]) }
    }

    for i, fader in group { check_report(fader, models[i], turn) }
  }
}

fn take_turn(edit rng: random.Rng, edit fader: SmoothFader, edit model: PlainFader) {
  if rng.below(2) == 0 {
    request_of_both(edit rng, edit fader, edit model)
  } else {
    check_smooth_block(edit rng, edit fader, edit model)
  }
}

fn check_report(fader: SmoothFader, model: PlainFader, turn: Int) {
  report = (Int(fader.setting.step), fader.is_muted, fader.gain().bits, Int(fader.samples_left()))
  right = (model.step, model.is_muted, model.gain, model.left)
  compare("a smooth fader's report", [report], [right], _ => "turn {turn}")
}

// Most of these are within a fader's travel, and the rest are the ends of an Int.
fn any_amount(edit rng: random.Rng) -> Int {
  if rng.below(8) == 0 { return [Int.min_value(), Int.max_value()][rng.below(2)] }
  (rng.below(4096) - 2048) >> rng.below(12)
}

// Short moves finish and have ties. Long ones get cut short, and can leave the faintest gains.
fn any_length(edit rng: random.Rng) -> u32 {
  if rng.below(3) == 0 { any_bits(edit rng) } else { u32(rng.below(256) >> rng.below(8)) }
}

fn request_of_both(edit rng: random.Rng, edit fader: SmoothFader, edit model: PlainFader) {
  length = any_length(edit rng)
  match rng.below(6) {
    0 => {
      fader.mute(length)
      model.set_muted(true, length)
    }
    1 | 2 => {
      fader.unmute(length)
      model.set_muted(false, length)
    }
    else => {
      (target, is_fade) = (any_fader(edit rng), rng.below(2) == 0)
      fader.move_to(target, if is_fade { :fade } else { :ramp }, length)
      model.move_to(target.step, is_fade, length)
    }
  }
}

// Half of these are at an end of the fader's travel.
fn any_fader(edit rng: random.Rng) -> Fader {
  if rng.below(2) == 0 { return Fader { step: rng.below(top_step + 1) } }
  Fader { step: [0, 1, top_step][rng.below(3)] }
}

fn check_smooth_block(edit rng: random.Rng, edit fader: SmoothFader, edit model: PlainFader) {
  size = rng.below(largest_block + 1) >> rng.below(4)
  right_gains = List.filled_by(size, _ => Gain { bits: model.next() })
  if rng.below(2) == 0 {
    var gains = room_for_gains(size)
    fader.fill_gains(edit gains)
    compare("fill_gains", gains, right_gains, _ => "step {model.step}")
  } else {
    samples = List.filled_by(size, _ => any_signed(edit rng))
    var output = copy samples
    fader.play(edit output)
    right = List.filled_by(size, i => product(samples[i], right_gains[i].bits))
    compare("play", output, right, i => "{samples[i]} times {right_gains[i].bits}")
  }
}

fn compare<T: Equal>(call: Str, found: [T], right: [T], input_at: fn(Int) -> Text) {
  for index, answer in right {
    if found[index] != answer {
      fail Wrong { call, input: input_at(index), index, size: right.size }
    }
  }
}
