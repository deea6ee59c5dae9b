// Times ten million conversions each way, and fails if a run takes more than a few seconds.

import decibels { Decibels, Gain }
import random

const conversions = 10_000_000
const time_limit = 3s

fn main() {
  // Random inputs, so that no branch is predictable: gains of every size, and levels in range.
  var rng = random.new(1)
  var gains =
    List.filled_by(conversions, _ => Gain { bits: u32(rng.below(1 << 32) >> rng.below(32)) })
  var levels = List.filled(conversions, decibels.silence)

  time("gains to decibels, in a plain loop", () => {
    for i, gain in gains { levels[i] = gain.to_decibels() }
  })

  time("decibels to gains, in a plain loop", () => {
    for i, level in levels { gains[i] = level.to_gain() }
  })

  time("gains to decibels, as a block", () => decibels.gains_to_decibels(gains, edit levels))
  time("decibels to gains, as a block", () => decibels.decibels_to_gains(levels, edit gains))

  // Using the answers keeps the compiler from dropping the work.
  Console.print("checksum {gains.sum(gain => Int(gain.bits))}")
}

fn time(name: Str, work: fn()) {
  start = Clock.monotonic()
  work()
  elapsed = Clock.monotonic() - start
  Console.print("{name}: {elapsed.ms()} ms")
  if elapsed > time_limit { panic("too slow") }
}
