// One ramp or fade of a smooth fader, and how far it has got.
//
// Each gain is worked out afresh from the sample's place in its move. So no rounding builds up in a
// move, and it doesn't matter where a block ends.

part of decibels

type Move {
  start: Gain,
  target: Fader,
  shape: Shape,
  length: u32,
  played: u32,
  // The levels that a fade runs between. They're kept so that no sample needs a logarithm.
  first: Decibels,
  last: Decibels,
} where played <= length
  claim @start.bits < 4 << 24
  claim @first == fade_end(@start.to_decibels()) or @first.to_gain() == @start
  claim -1 << 26 <= @first.bits <= 1 << 26
  claim @last == fade_end(@target.level())

fn Move.new(start: Gain, target: Fader, shape: Shape, length: u32) -> Move {
  proved require start.bits < 4 << 24

  (first, last) = (fade_end(start.to_decibels()), fade_end(target.level()))
  Move { start, target, shape, length, played: 0, first, last }
}

// Returns the move that takes over from where this one has got to.
fn Move.redirected(self, target: Fader, shape: Shape, length: u32) -> Move {
  start = @gain_at(@played)

  // A quiet gain stands for many levels, so a fade that went by the gain would lose its progress.
  if shape is :fade and @is_fading() {
    (first, last) = (@level_at(@played), fade_end(target.level()))

    // The level runs on while the gain is held, as it is in a fade to off from below -96 dB.
    if first.to_gain() == start {
      return Move { start, target, shape, length, played: 0, first, last }
    }
  }

  Move(start, target, shape, length)
}

fn Move.is_fading(self) -> Bool { @shape is :fade and @played < @length }

// Silence is infinitely far down, so a fade counts it as the fader's lowest mark.
fn fade_end(level: Decibels) -> Decibels {
  if level == silence { Decibels(-96) } else { level }
}

// Returns the gain once k samples have been played.
inline fn Move.gain_at(self, k: Int) -> Gain {
  require k >= 0
  claim result.bits < 4 << 24

  target = @target.gain()
  if k >= @length { return target }

  // A fade's first level needn't convert back to the gain that it came from.
  if k == 0 { return @start }

  match @shape {
    :ramp => Gain { bits: u32(interpolate(@start.bits, target.bits, k, @length)) }
    :fade => {
      gain = @level_at(k).to_gain()
      Gain { bits: gain.bits.clamp(min(@start.bits, target.bits), max(@start.bits, target.bits)) }
    }
  }
}

// Returns a fade's level once k samples have been played.
inline fn Move.level_at(self, k: Int) -> Decibels {
  require 0 <= k < @length

  Decibels { bits: i32(interpolate(@first.bits, @last.bits, k, @length)) }
}

// Returns the number that's k / length of the way from first to last, rounded to the nearest.
inline fn interpolate(first: Int, last: Int, k: Int, length: u32) -> Int {
  // A fader's gains and levels are this small, so even the longest move needs only 64 bits.
  require -1 << 26 <= first <= 1 << 26, -1 << 26 <= last <= 1 << 26
  require 0 <= k < length
  claim result == first + nearest((last - first) * k, length)
  claim min(first, last) <= result <= max(first, last)

  first + ((last - first) * k + length / 2).floor_div(length)
}
