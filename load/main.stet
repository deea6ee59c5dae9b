// Plays ten minutes of 24-bit audio through a 64-channel desk, as fast as it can. It's written as
// an ordinary caller would write it, and prints a checksum so that two builds can be compared.
//
// To play some other number of blocks, pass that number.

import decibels { Decibels, Fader, Gain, silence, top_step, zero_gain }
import random

const channel_count = 64
const block_size = 480
const blocks_in_ten_minutes = 10 * 60 * 48_000 / block_size
const full_scale = 1 << 23

// Each block is cut from a random place in a recording this long, so that no branch can be learned.
const recording_size = 1 << 15

fn main() {
  blocks = if Env.args() is [count] {
    count.to_int() else panic("the argument is a number of blocks")
  } else {
    blocks_in_ten_minutes
  }

  var rng = random.new(1)
  audio = List.filled_by(recording_size, _ => any_sample(edit rng))
  automation = List.filled_by(recording_size, _ => any_level(edit rng))
  var faders = List.filled_by(channel_count, _ => Fader { step: rng.below(top_step + 1) })

  var output = List.filled(block_size, i32(0))
  var levels = List.filled(block_size, silence)
  var gains = List.filled(block_size, zero_gain)
  var checksum: u32 = 0
  for block in 0..blocks {
    faders[block % channel_count] = Fader { step: rng.below(top_step + 1) }
    for channel, fader in faders {
      at = rng.below(recording_size - block_size)
      samples = audio[at..at + block_size]
      meter = play(fader, samples, edit output)
      checksum = checksum *% 31 +% u32.wrap(meter.bits) +% u32.wrap(output[at % block_size])
      if channel >= 16 { continue }

      wanted = automation[at..at + block_size]
      if channel < 8 {
        convert_each(samples, wanted, edit levels, edit gains)
      } else {
        convert_slices(samples, wanted, edit levels, edit gains)
      }

      for level in levels { checksum +%= u32.wrap(level.bits) }
      for gain in gains { checksum +%= gain.bits }
    }
  }

  Console.print("checksum {checksum}")
}

// Noise, whose loudness varies over 48 dB.
fn any_sample(edit rng: random.Rng) -> i32 {
  i32((rng.below(2 * full_scale) - full_scale) >> rng.below(9))
}

// A level from -96 dB to +12 dB, or one time in 16, silence.
fn any_level(edit rng: random.Rng) -> Decibels {
  if rng.below(16) == 0 { return silence }
  Decibels { bits: i32(rng.below((108 << 16) + 1) - (96 << 16)) }
}

// Applies the fader to the samples, and returns the level of their peak.
fn play(fader: Fader, samples: [i32], edit output: [i32]) -> Decibels {
  gain = fader.gain()
  var peak: u32 = 0
  for i, sample in samples {
    output[i] = gain.apply(sample)
    peak = max(peak, output[i].abs())
  }

  Gain.from_ratio(peak, full_scale).to_decibels()
}

fn magnitude(sample: i32) -> Gain { Gain.from_ratio(sample.abs(), full_scale) }

fn convert_each(samples: [i32], wanted: [Decibels], edit levels: [Decibels], edit gains: [Gain]) {
  for i, sample in samples { levels[i] = magnitude(sample).to_decibels() }
  for i, level in wanted { gains[i] = level.to_gain() }
}

fn convert_slices(samples: [i32], wanted: [Decibels], edit levels: [Decibels], edit gains: [Gain]) {
  for i, sample in samples { gains[i] = magnitude(sample) }
  decibels.gains_to_decibels(gains, edit levels)
  decibels.decibels_to_gains(wanted, edit gains)
}
