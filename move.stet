// One ramp or fade of a smooth fader, and how far it has got.
//
// Each gain is worked out afresh from the sample's place in its move. So no rounding builds up in a
// move, and it doesn't matter where a block ends.

part of decibels

type Move {
  start: Gain,
  target: Fader,
  shape: Shape,
  length: u32,
  played: u32,
  // The levels that a fade runs between. They're kept so that no sample needs a logarithm.
  first: Decibels,
  last: Decibels,
} where played <= length
  // Every gain lies between two of a fader's, so it leaves callers the same two bits of headroom.
  claim @start.bits < 4 << 24
  // The first level stands for the starting gain, so a fade doesn't jump or turn as it sets off.
  claim @first == fade_end(@start.to_decibels()) or @first.to_gain() == @start
  // `interpolate` needs this, and the claim above doesn't give it for a level that was taken over.
  claim -point_limit <= @first.bits <= point_limit
  // The last level is never stale, so a fade's levels head for the gain that it lands on.
  claim @last == fade_end(@target.level())

fn Move.new(start: Gain, first: Decibels, target: Fader, shape: Shape, length: u32) -> Move {
  proved require start.bits < 4 << 24
  proved require first == fade_end(start.to_decibels()) or first.to_gain() == start
  proved require -point_limit <= first.bits <= point_limit

  Move { start, target, shape, length, played: 0, first, last: fade_end(target.level()) }
}

// Returns a move of no length, which has already landed on this step.
fn Move.at_rest(setting: Fader) -> Move {
  gain = setting.gain()
  Move(gain, fade_end(gain.to_decibels()), setting, :ramp, 0)
}

// Returns the move that takes over from where this one has got to, for a move, mute or unmute.
fn Move.redirected(self, target: Fader, shape: Shape, length: u32) -> Move {
  start = @gain_at(@played)
  Move(start, @next_first_level(start, shape), target, shape, length)
}

// Returns the first level of the move that takes over, which is usually that of the present gain.
//
// But a quiet gain stands for many levels, so a fade that replaced a fade would lose its progress.
// It starts from the level that was reached instead, if that converts to the present gain. It may
// not, since the level runs on while the gain is held, as in a fade to off from below -96 dB.
inline fn Move.next_first_level(self, present: Gain, next_shape: Shape) -> Decibels {
  reached = if next_shape is :fade and @is_fading() { @level_at(@played) } else { none }
  if reached is some(level) and level.to_gain() == present { return level }
  fade_end(present.to_decibels())
}

fn Move.is_fading(self) -> Bool { @shape is :fade and @played < @length }

// Silence is infinitely far down, so a fade counts it as the fader's lowest mark.
fn fade_end(level: Decibels) -> Decibels {
  if level == silence { lowest_level } else { level }
}

// Returns the gain once k samples have been played.
inline fn Move.gain_at(self, k: Int) -> Gain {
  require k >= 0
  claim result.bits < 4 << 24

  target = @target.gain()
  if k >= @length { return target }

  // A fade's first level needn't convert back to the gain that it came from.
  if k == 0 { return @start }

  match @shape {
    :ramp => Gain { bits: u32(interpolate(@start.bits, target.bits, k, @length)) }
    :fade => {
      gain = @level_at(k).to_gain()
      Gain { bits: gain.bits.clamp(min(@start.bits, target.bits), max(@start.bits, target.bits)) }
    }
  }
}

// Returns a fade's level once k samples have been played.
inline fn Move.level_at(self, k: Int) -> Decibels {
  require 0 <= k < @length

  Decibels { bits: i32(interpolate(@first.bits, @last.bits, k, @length)) }
}

// A fader's gains and levels are this small, so even the longest move needs only 64 bits.
const point_limit = 1 << 26

// A point on a move's line: the bits of a ramp's gain, or of a fade's level.
type Point = Int where -point_limit <= it <= point_limit

// Returns the number that's k / length of the way from first to last, rounded to the nearest.
inline fn interpolate(first: Point, last: Point, k: Int, length: u32) -> Int {
  require 0 <= k < length
  claim result == first + nearest((last - first) * k, length)
  claim min(first, last) <= result <= max(first, last)

  first + ((last - first) * k + length / 2).floor_div(length)
}
