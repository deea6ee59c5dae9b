import random
import ./decibels { Decibels, Gain, silence, zero_gain }

// Sizes run from empty to past three whole rows, so every lane and every size of tail is used.
const largest_block = 100

test "a block of gains converts as its items do" (seed: u32) {
  var rng = random.new(seed)
  for size in 0..=largest_block {
    // A shift of 32 makes a zero.
    gains = List.filled_by(size, _ => Gain { bits: u32(rng.below(1 << 32) >> rng.below(33)) })
    var levels = List.filled(size, Decibels(999))
    decibels.gains_to_decibels(gains, edit levels)
    expect levels == gains.map(gain => gain.to_decibels())
  }
}

test "a block of levels converts as its items do" (seed: u32) {
  var rng = random.new(seed)
  for size in 0..=largest_block {
    // The shift puts about half of them between silence and saturation.
    levels =
      List.filled_by(size, _ => Decibels { bits: i32.wrap(rng.below(1 << 32)) >> rng.below(16) })
    var gains = List.filled(size, Gain { bits: 999 })
    decibels.decibels_to_gains(levels, edit gains)
    expect gains == levels.map(level => level.to_gain())
  }
}

test "silence and saturation keep to their own lanes" {
  at = each(0..33)
  (level, gain) = each((silence, zero_gain), (Decibels(40_000), decibels.max_gain))
  var levels = [Decibels(0); 33], gains = [zero_gain; 33]
  levels[at] = level
  decibels.decibels_to_gains(levels, edit gains)
  for i, found in gains {
    expect found == if i == at { gain } else { decibels.unity_gain }
  }

  decibels.gains_to_decibels(gains, edit levels)
  for i, found in levels {
    expect found == if i == at { gain.to_decibels() } else { Decibels(0) }
  }
}
