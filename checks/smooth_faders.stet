// Gives smooth faders, alone and in groups, random requests, nudges and blocks. The plain fader
// gets the same ones, and every sample, gain and report has to agree with it.

import decibels { Fader, Gain, SmoothFader, top_step }
import random
import ./answers { compare, room_for_gains }
import ./inputs { any_bits, any_signed, largest_block }
import ../models/plain_arithmetic { product }
import ../models/plain_fader { PlainFader }

const rounds = 500

fn main() {
  var rng = random.new(1)
  for _ in 0..rounds {
    check_smooth_fader(edit rng, turns: 1000)
    check_group(edit rng, turns: 1000)
  }

  Console.print("every smooth fader agrees with the plain one")
}

// Gives a smooth fader and the plain one the same requests, between blocks of any size.
fn check_smooth_fader(edit rng: random.Rng, turns: Int) {
  setting = any_fader(edit rng)
  var fader = SmoothFader(setting), model = PlainFader(setting.step)
  for turn in 0..turns {
    take_turn(edit rng, edit fader, edit model)
    check_report(fader, model, turn)
  }
}

// Does the same for each fader of a group, and now and then nudges them all.
fn check_group(edit rng: random.Rng, turns: Int) {
  var group = List.filled_by(1 + rng.below(5), _ => SmoothFader(any_fader(edit rng)))
  var models = group.map(fader => PlainFader(fader.setting.step))
  for turn in 0..turns {
    if rng.below(3) == 0 {
      (tenths, length) = (any_amount(edit rng), any_length(edit rng))
      went = decibels.nudge(edit group, tenths, length)
      right = plain_fader.nudge(edit models, tenths, length)
      compare("nudge", [went], [right], _ => "{tenths} over {length}")
    } else {
      for i in 0..group.size { take_turn(edit rng, edit group[i], edit models[i]) }
    }

    for i, fader in group { check_report(fader, models[i], turn) }
  }
}

fn take_turn(edit rng: random.Rng, edit fader: SmoothFader, edit model: PlainFader) {
  if rng.below(2) == 0 {
    request_of_both(edit rng, edit fader, edit model)
  } else {
    check_smooth_block(edit rng, edit fader, edit model)
  }
}

fn check_report(fader: SmoothFader, model: PlainFader, turn: Int) {
  report = (Int(fader.setting.step), fader.is_muted, fader.gain().bits, Int(fader.samples_left()))
  right = (model.step, model.is_muted, model.gain, model.left)
  compare("a smooth fader's report", [report], [right], _ => "turn {turn}")
}

// Most of these are within a fader's travel, and the rest are the ends of an Int.
fn any_amount(edit rng: random.Rng) -> Int {
  if rng.below(8) == 0 { return [Int.min_value(), Int.max_value()][rng.below(2)] }
  (rng.below(4096) - 2048) >> rng.below(12)
}

// Short moves finish and have ties. Long ones get cut short, and can leave the faintest gains.
fn any_length(edit rng: random.Rng) -> u32 {
  if rng.below(3) == 0 { any_bits(edit rng) } else { u32(rng.below(256) >> rng.below(8)) }
}

fn request_of_both(edit rng: random.Rng, edit fader: SmoothFader, edit model: PlainFader) {
  length = any_length(edit rng)
  match rng.below(6) {
    0 => {
      fader.mute(length)
      model.set_muted(true, length)
    }
    1 | 2 => {
      fader.unmute(length)
      model.set_muted(false, length)
    }
    else => {
      (target, is_fade) = (any_fader(edit rng), rng.below(2) == 0)
      fader.move_to(target, if is_fade { :fade } else { :ramp }, length)
      model.move_to(target.step, is_fade, length)
    }
  }
}

// Half of these are at an end of the fader's travel.
fn any_fader(edit rng: random.Rng) -> Fader {
  if rng.below(2) == 0 { return Fader { step: rng.below(top_step + 1) } }
  Fader { step: [0, 1, top_step][rng.below(3)] }
}

fn check_smooth_block(edit rng: random.Rng, edit fader: SmoothFader, edit model: PlainFader) {
  size = rng.below(largest_block + 1) >> rng.below(4)
  right_gains = List.filled_by(size, _ => Gain { bits: model.next() })
  if rng.below(2) == 0 {
    var gains = room_for_gains(size)
    fader.fill_gains(edit gains)
    compare("fill_gains", gains, right_gains, _ => "step {model.step}")
  } else {
    samples = List.filled_by(size, _ => any_signed(edit rng))
    var output = copy samples
    fader.play(edit output)
    right = List.filled_by(size, i => product(samples[i], right_gains[i].bits))
    compare("play", output, right, i => "{samples[i]} times {right_gains[i].bits}")
  }
}
