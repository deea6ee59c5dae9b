// Why a nudge against a fade's direction never puts it ahead.
//
// The new fade starts no further on, has no further to go, and takes at least as long. So its
// levels stay behind those of the rest of the old fade, which are within a unit of the old fade's
// own.

part of decibels

internal proof fn holds_a_fade_back(
  before: SmoothFader,
  after: SmoothFader,
  went: Int,
  length: u32,
  k: Size,
  level: Decibels,
) {
  require before.is_fading(), after.is_nudged_from(before, went, length)

  spec was = before.gain_after(k).bits
  spec now = after.gain_after(k).bits

  claim if went <= 0 and before.gain().bits <= before.setting.gain().bits {
    not (was < level.to_gain().bits < now)
  }

  claim if went >= 0 and before.gain().bits >= before.setting.gain().bits {
    not (was > level.to_gain().bits > now)
  }

  (fade, next) = (before.move, after.move)
  if next != fade {
    keeps_its_direction(before, 0, k)
    keeps_its_direction(after, 0, k)
    gains_keep_order(fade.last, next.last)
    prove after.gain_after(0) == before.gain()
    if 0 < k < before.samples_left() and before.gain() != before.setting.gain() {
      reached = fade.level_at(fade.played)
      starts_no_further_on(before)
      line_keeps_its_direction(
        fade.first.bits,
        fade.last.bits,
        fade.played,
        fade.played + k,
        fade.length,
      )
      rest_of_a_line(fade.first.bits, fade.last.bits, fade.played, k, fade.length)
      longer_line_lags(reached.bits, fade.last.bits, k, before.samples_left(), next.length)
      lines_keep_order(
        next.first.bits, next.last.bits, reached.bits, fade.last.bits, k, next.length,
      )
      gains_keep_order(fade.level_at(fade.played + k), level)
      gains_keep_order(level, next.level_at(k))
      gains_keep_order(level, fade.last)
    }
  }
}

// Short of its target's gain, a fade's level only fails to convert if it's held at its start.
proof fn starts_no_further_on(fader: SmoothFader) {
  require fader.is_fading(), fader.move.target.step > 0, fader.gain() != fader.move.target.gain()

  spec fade = fader.move

  claim first_level(fader) == fade.level_at(fade.played).bits
    or first_level(fader) == fade.first.bits

  gains_keep_order(fade.first, fade.level_at(fade.played))
  gains_keep_order(fade.level_at(fade.played), fade.last)
}

proof fn rest_of_a_line(first: Point, last: Point, played: u32, k: Int, length: u32) {
  require k >= 0, played + k < length

  spec rest = interpolate(interpolate(first, last, played, length), last, k, length - played)

  claim -1 <= rest - interpolate(first, last, played + k, length) <= 1

  // Three roundings come between them, and each adds at most half a unit.
  left = length - played
  gap = rest - interpolate(first, last, played + k, length)
  at_cut = error(first, last, played, length)
  in_rest = error(interpolate(first, last, played, length), last, k, left)
  in_whole = error(first, last, played + k, length)
  prove gap * length * left == at_cut * (left - k) + in_rest * length - in_whole * left
  prove -3 * length * left <= 2 * gap * length * left <= 3 * length * left
}

// How far a line's rounded point is above its exact one, times its length.
spec fn error(first: Point, last: Point, k: Int, length: u32) -> Int {
  require 0 <= k < length
  claim -length < 2 * result <= length

  (interpolate(first, last, k, length) - first) * length - (last - first) * k
}

proof fn longer_line_lags(first: Point, last: Point, k: Int, short: u32, long: u32) {
  require 0 <= k < short <= long
  claim is_between(first, interpolate(first, last, k, long), interpolate(first, last, k, short))
}

proof fn lines_keep_order(a: Point, b: Point, c: Point, d: Point, k: Int, length: u32) {
  require 0 <= k < length
  claim if a <= c and b <= d { interpolate(a, b, k, length) <= interpolate(c, d, k, length) }
  claim if a >= c and b >= d { interpolate(a, b, k, length) >= interpolate(c, d, k, length) }

  gap = interpolate(c, d, k, length) - interpolate(a, b, k, length)
  exact = (c - a) * (length - k) + (d - b) * k
  prove gap * length == exact + error(c, d, k, length) - error(a, b, k, length)
  prove if a <= c and b <= d { exact >= 0 }
  prove if a >= c and b >= d { exact <= 0 }  // The prover finds this half by itself.
}
