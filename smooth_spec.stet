// The terms that the claims on a smooth fader are written in.
//
// They spell out the formulas, and their numbers, so that they don't share a mistake with the code
// in move.stet. Keep them apart from that code, however alike they look.

part of decibels

// This fader once that many more samples have passed, with no request in between.
pub spec fn SmoothFader.after(self, count: Int) -> SmoothFader {
  require count >= 0

  played = u32(min(@move.played + count, Int(@move.length)))
  SmoothFader { ..self, move: Move { ..@move, played } }
}

// And its gain then.
pub spec fn SmoothFader.gain_after(self, count: Int) -> Gain {
  require count >= 0

  @move.gain_at(min(@move.played + count, Int(@move.length)))
}

// Whether it's in a fade that has samples left.
internal spec fn SmoothFader.is_fading(self) -> Bool {
  @move.shape is :fade and @samples_left() > 0
}

// Whether all of this move lies ahead of the fader, from where it was before.
spec fn SmoothFader.is_starting(
  self,
  before: SmoothFader,
  target: Fader,
  shape: Shape,
  length: u32,
) -> Bool {
  // The next request goes by the shape, and by a fade's levels.
  is_remembered = @move.shape == shape
    and @move.played == 0
    and (shape is :ramp or @move.first.bits == first_level(before))

  is_remembered and @samples_left() == length and every k: Size {
    @gain_after(k).bits == gain_in_move(before, target, shape, length, k)
  }
}

// The gain that a move should have after k samples.
spec fn gain_in_move(
  before: SmoothFader,
  target: Fader,
  shape: Shape,
  length: u32,
  k: Size,
) -> Int {
  (from, to) = (Int(before.gain().bits), Int(target.gain().bits))
  if k >= length { return to }
  if k == 0 { return from }
  if shape is :ramp { return part_way(from, to, k, length) }

  first = first_level(before)
  last = if target.step == 0 { -96 << 16 } else { Int(target.level().bits) }
  level = Decibels { bits: i32(part_way(first, last, k, length)) }
  Int(level.to_gain().bits).clamp(min(from, to), max(from, to))
}

// The level that a fade should start from, if this fader is asked for one.
spec fn first_level(fader: SmoothFader) -> Int {
  (move, gain) = (fader.move, fader.gain())
  if fader.is_fading() {
    reached = part_way(move.first.bits, move.last.bits, move.played, move.length)
    if (Decibels { bits: i32(reached) }).to_gain() == gain { return reached }
  }

  if gain.bits == 0 { -96 << 16 } else { Int(gain.to_decibels().bits) }
}

// The whole number that's nearest to k / length of the way from first to last.
spec fn part_way(first: Int, last: Int, k: Int, length: Int) -> Int {
  require 0 <= k < length

  // This shows once that a fade's levels fit an i32, which is slow to find again in each proof.
  claim min(first, last) <= result <= max(first, last)

  first + nearest((last - first) * k, length)
}
