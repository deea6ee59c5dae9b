// Times ten million conversions each way, and as many samples of a smooth fader. It fails if a run
// takes more than a few seconds.

import decibels { Decibels, Fader, Gain, Shape, SmoothFader }
import random

const conversions = 10_000_000
const sample_count = 10_000_000
const time_limit = 3s

fn main() {
  // Random inputs, so that no branch is predictable: gains of every size, and levels in range.
  var rng = random.new(1)
  var gains =
    List.filled_by(conversions, _ => Gain { bits: u32(rng.below(1 << 32) >> rng.below(32)) })
  var levels = List.filled(conversions, decibels.silence)

  time("gains to decibels, in a plain loop", () => {
    for i, gain in gains { levels[i] = gain.to_decibels() }
  })

  time("decibels to gains, in a plain loop", () => {
    for i, level in levels { gains[i] = level.to_gain() }
  })

  time("gains to decibels, as a block", () => decibels.gains_to_decibels(gains, edit levels))
  time("decibels to gains, as a block", () => decibels.decibels_to_gains(levels, edit gains))

  // Using the answers keeps the compiler from dropping the work.
  Console.print("checksum {gains.sum(gain => Int(gain.bits))}")

  resting = SmoothFader(Fader.nearest(Decibels(6)))
  time_fader("at rest", resting)
  for shape in Shape.all {
    var moving = copy resting
    moving.move_to(decibels.off, shape, sample_count)
    time_fader("in a {shape.name}", moving)
  }
}

// Blocks of one sample show what each call costs.
fn time_fader(name: Str, start: SmoothFader) {
  var rng = random.new(1)
  for size in [480, 1] {
    var samples = List.filled_by(sample_count, _ => i32(rng.below(1 << 24) - (1 << 23)))
    var gains = List.filled(sample_count, decibels.max_gain)
    var player = copy start, filler = copy start
    time("playing {name}, in blocks of {size}", () => {
      for at in 0..sample_count by size {
        player.play(edit samples[at..min(at + size, sample_count)])
      }
    })

    time("filling gains {name}, in blocks of {size}", () => {
      for at in 0..sample_count by size {
        filler.fill_gains(edit gains[at..min(at + size, sample_count)])
      }
    })

    checksum = samples.sum(sample => Int(sample)) + gains.sum(gain => Int(gain.bits))
    Console.print("checksum {checksum}")
  }
}

fn time(name: Str, work: fn()) {
  start = Clock.monotonic()
  work()
  elapsed = Clock.monotonic() - start
  Console.print("{name}: {elapsed.ms()} ms")
  if elapsed > time_limit { panic("too slow") }
}
