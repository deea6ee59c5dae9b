// A fader whose gain changes a sample at a time, so that moving it doesn't click.
//
// Each gain is worked out afresh from the sample's place in its move. So no rounding builds up in a
// move, and it doesn't matter where a block ends.
//
// The claims spell out the formulas, so that they don't share a mistake with the code.

part of decibels

// A ramp is straight in gain, for hiding clicks. A fade is even in decibels, for the ear.
pub type Shape = ramp | fade

pub type SmoothFader {
  // The step that was last asked for, which the gain may not have reached.
  pub readonly setting: Fader,
  // This is true from the moment that it's asked for, while the gain is still on its way down.
  pub readonly is_muted: Bool,
  move: Move,
}
  claim @move.target.step == if @is_muted { 0 } else { @setting.step }

// Returns a fader that's at rest at this step, and unmuted.
pub fn SmoothFader.new(setting: Fader) -> SmoothFader {
  claim result.setting == setting and not result.is_muted
  claim result.gain() == setting.gain() and result.samples_left() == 0
  claim never allocates

  SmoothFader { setting, is_muted: false, move: Move(setting.gain(), setting, :ramp, 0) }
}

// Returns the gain of the last sample, or the gain that it rests at.
pub fn SmoothFader.gain(self) -> Gain {
  claim result == @gain_after(0)
  claim never allocates

  @move.gain_at(@move.played)
}

// Returns how many samples of its move remain, which is 0 at rest.
pub fn SmoothFader.samples_left(self) -> u32 {
  claim never allocates

  @move.length - @move.played
}

// Sets off from the present gain, to reach the target's in `length` samples. This replaces any move
// that's under way. While the fader is muted, it changes only the setting.
pub fn SmoothFader.move_to(edit self, target: Fader, shape: Shape, length: u32) {
  claim @setting == target and @is_muted == old @is_muted
  claim if @is_muted { @move == old @move }
  claim if not @is_muted { @is_starting(old self, target, shape, length) }
  claim never allocates

  if not @is_muted { @move = @move.redirected(target, shape, length) }
  @setting = target
}

// Ramps to zero gain in place of any move, and keeps the setting. A muted fader is left as it is,
// unless this would silence it sooner.
pub fn SmoothFader.mute(edit self, length: u32) {
  claim @is_muted and @setting == old @setting
  claim if old @is_muted and length >= (old self).samples_left() {
    self == old self
  } else {
    @is_starting(old self, Fader { step: 0 }, :ramp, length)
  }

  // Whatever it was doing, it's silent on time, both for this mute and for any earlier one.
  claim every k: Size {
    if k >= length { @gain_after(k).bits == 0 }
  }

  claim if old @is_muted { @samples_left() <= (old self).samples_left() }
  claim never allocates

  if @is_muted and @samples_left() <= length { return }
  @move = Move(@gain(), Fader { step: 0 }, :ramp, length)
  @is_muted = true
}

// Ramps to the setting's gain, even if the mute hasn't finished. An unmuted fader is left as it is.
pub fn SmoothFader.unmute(edit self, length: u32) {
  claim not @is_muted and @setting == old @setting
  claim if not old @is_muted { self == old self }
  claim if old @is_muted { @is_starting(old self, @setting, :ramp, length) }
  claim never allocates

  if not @is_muted { return }
  @move = Move(@gain(), @setting, :ramp, length)
  @is_muted = false
}

// Scales each sample by its own gain, as `Gain.apply` does, and passes that much time.
pub fn SmoothFader.play(edit self, edit samples: [i32]) {
  claim every i in 0..samples.size {
    samples[i] == (old self).gain_after(i + 1).apply((old samples)[i])
  }

  claim self == (old self).after(samples.size)
  claim never allocates

  moving = min(samples.size, Int(@samples_left()))
  for i in 0..moving {
    samples[i] = @move.gain_at(@move.played + i + 1).apply(samples[i])
  }

  // The rest all have one gain, so a loop of their own is vector code.
  resting = @move.target.gain()
  for i in moving..samples.size { samples[i] = resting.apply(samples[i]) }
  @move.played += u32(moving)
}

// Fills a block with the gains that `play` would use, and passes the same time. Applying them to
// each side lets one fader drive a stereo pair.
pub fn SmoothFader.fill_gains(edit self, edit gains: [Gain]) {
  claim every i in 0..gains.size { gains[i] == (old self).gain_after(i + 1) }
  claim self == (old self).after(gains.size)
  claim never allocates

  moving = min(gains.size, Int(@samples_left()))
  for i in 0..moving { gains[i] = @move.gain_at(@move.played + i + 1) }
  gains[moving..].fill(@move.target.gain())
  @move.played += u32(moving)
}

// This fader once that many more samples have passed, with no request in between.
pub spec fn SmoothFader.after(self, count: Int) -> SmoothFader {
  require count >= 0

  played = u32(min(@move.played + count, Int(@move.length)))
  SmoothFader { ..self, move: Move { ..@move, played } }
}

// And its gain then.
pub spec fn SmoothFader.gain_after(self, count: Int) -> Gain {
  require count >= 0

  @move.gain_at(min(@move.played + count, Int(@move.length)))
}

// Whether it's in a fade that has samples left.
internal spec fn SmoothFader.is_fading(self) -> Bool {
  @move.shape is :fade and @samples_left() > 0
}

// Whether all of this move lies ahead of the fader, from where it was before.
spec fn SmoothFader.is_starting(
  self,
  before: SmoothFader,
  target: Fader,
  shape: Shape,
  length: u32,
) -> Bool {
  // The next request goes by the shape, and by a fade's levels.
  is_remembered = @move.shape == shape
    and @move.played == 0
    and (shape is :ramp or @move.first.bits == first_level(before))

  is_remembered and @samples_left() == length and every k: Size {
    @gain_after(k).bits == gain_in_move(before, target, shape, length, k)
  }
}

// The gain that a move should have after k samples.
spec fn gain_in_move(
  before: SmoothFader,
  target: Fader,
  shape: Shape,
  length: u32,
  k: Size,
) -> Int {
  (from, to) = (Int(before.gain().bits), Int(target.gain().bits))
  if k >= length { return to }
  if k == 0 { return from }
  if shape is :ramp { return from + nearest((to - from) * k, length) }

  first = first_level(before)
  last = if target.step == 0 { -96 << 16 } else { Int(target.level().bits) }
  level = Decibels { bits: i32(first + nearest((last - first) * k, length)) }
  Int(level.to_gain().bits).clamp(min(from, to), max(from, to))
}

// The level that a fade should start from, if this fader is asked for one.
spec fn first_level(fader: SmoothFader) -> Int {
  (move, gain) = (fader.move, fader.gain())
  if fader.is_fading() {
    (first, last) = (Int(move.first.bits), Int(move.last.bits))
    reached = first + nearest((last - first) * move.played, move.length)
    if (Decibels { bits: i32(reached) }).to_gain() == gain { return reached }
  }

  if gain.bits == 0 { -96 << 16 } else { Int(gain.to_decibels().bits) }
}

type Move {
  start: Gain,
  target: Fader,
  shape: Shape,
  length: u32,
  played: u32,
  // The levels that a fade runs between. They're kept so that no sample needs a logarithm.
  first: Decibels,
  last: Decibels,
} where played <= length
  claim @start.bits < 4 << 24
  claim @first == fade_end(@start.to_decibels()) or @first.to_gain() == @start
  claim -1 << 26 <= @first.bits <= 1 << 26
  claim @last == fade_end(@target.level())

fn Move.new(start: Gain, target: Fader, shape: Shape, length: u32) -> Move {
  proved require start.bits < 4 << 24

  (first, last) = (fade_end(start.to_decibels()), fade_end(target.level()))
  Move { start, target, shape, length, played: 0, first, last }
}

// Returns the move that takes over from where this one has got to.
fn Move.redirected(self, target: Fader, shape: Shape, length: u32) -> Move {
  start = @gain_at(@played)

  // A quiet gain stands for many levels, so a fade that went by the gain would lose its progress.
  if shape is :fade and @is_fading() {
    (first, last) = (@level_at(@played), fade_end(target.level()))

    // The level runs on while the gain is held, as it is in a fade to off from below -96 dB.
    if first.to_gain() == start {
      return Move { start, target, shape, length, played: 0, first, last }
    }
  }

  Move(start, target, shape, length)
}

fn Move.is_fading(self) -> Bool { @shape is :fade and @played < @length }

// Silence is infinitely far down, so a fade counts it as the fader's lowest mark.
fn fade_end(level: Decibels) -> Decibels {
  if level == silence { Decibels(-96) } else { level }
}

// Returns the gain once k samples have been played.
inline fn Move.gain_at(self, k: Int) -> Gain {
  require k >= 0
  claim result.bits < 4 << 24

  target = @target.gain()
  if k >= @length { return target }

  // A fade's first level needn't convert back to the gain that it came from.
  if k == 0 { return @start }

  match @shape {
    :ramp => Gain { bits: u32(interpolate(@start.bits, target.bits, k, @length)) }
    :fade => {
      gain = @level_at(k).to_gain()
      Gain { bits: gain.bits.clamp(min(@start.bits, target.bits), max(@start.bits, target.bits)) }
    }
  }
}

// Returns a fade's level once k samples have been played.
inline fn Move.level_at(self, k: Int) -> Decibels {
  require 0 <= k < @length

  Decibels { bits: i32(interpolate(@first.bits, @last.bits, k, @length)) }
}

// Returns the number that's k / length of the way from first to last, rounded to the nearest.
inline fn interpolate(first: Int, last: Int, k: Int, length: u32) -> Int {
  // A fader's gains and levels are this small, so even the longest move needs only 64 bits.
  require -1 << 26 <= first <= 1 << 26, -1 << 26 <= last <= 1 << 26
  require 0 <= k < length
  claim result == first + nearest((last - first) * k, length)
  claim min(first, last) <= result <= max(first, last)

  first + ((last - first) * k + length / 2).floor_div(length)
}
