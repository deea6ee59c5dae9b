// Why a nudge against a fade's direction never puts it ahead.
//
// The new fade starts no further on, has no further to go, and takes at least as long. So its
// levels stay behind those of the rest of the old fade, which are within a unit of the old fade's
// own.

part of decibels

internal proof fn holds_a_fade_back(
  before: SmoothFader,
  after: SmoothFader,
  went: Int,
  length: u32,
  k: Size,
  level: Decibels,
) {
  require before.is_fading(), after.is_nudged_from(before, went, length)

  spec was = before.gain_after(k).bits
  spec now = after.gain_after(k).bits

  claim if went <= 0 and before.gain().bits <= before.setting.gain().bits {
    not (was < level.to_gain().bits < now)
  }

  claim if went >= 0 and before.gain().bits >= before.setting.gain().bits {
    not (was > level.to_gain().bits > now)
  }

  (fade, next) = (before.move, after.move)
  if next != fade {
    // Both fades go from the present gain to their targets, and the new one has no further to go.
    // That settles it at the start, and wherever the old fade has its target's gain.
    keeps_its_direction(before, 0, k)
    keeps_its_direction(after, 0, k)
    gain_rises_with_level(fade.last, next.last)
    prove after.gain_after(0) == before.gain()
    if 0 < k < before.samples_left() and before.gain() != before.setting.gain() {
      (first, last) = (fade.first.bits, fade.last.bits)
      reached = fade.level_at(fade.played).bits

      // The new fade starts no further on than the level that the old one had reached.
      starts_no_further_on(before)
      line_keeps_its_direction(first, last, fade.played, fade.played + k, fade.length)

      // A line from there to the old end is within a unit of the old fade. Stretched to the new
      // length it lags, and the new fade is no further on than that, since neither of its ends is.
      rest_of_a_line_stays_close(first, last, fade.played, k, fade.length)
      longer_line_lags(reached, last, k, before.samples_left(), next.length)
      lines_keep_order(next.first.bits, next.last.bits, reached, last, k, next.length)

      // So the new fade's level is at most a unit ahead, and `level` can't be strictly between the
      // two. Gains keep that order, and the old fade's stop at that of its last level.
      gain_rises_with_level(fade.level_at(fade.played + k), level)
      gain_rises_with_level(level, next.level_at(k))
      gain_rises_with_level(level, fade.last)
    }
  }
}

// Short of its target's gain, a fade's level only fails to convert if it's held at its start.
proof fn starts_no_further_on(fader: SmoothFader) {
  require fader.is_fading(), fader.move.target.step > 0, fader.gain() != fader.move.target.gain()

  spec fade = fader.move

  claim first_level(fader) == fade.level_at(fade.played).bits
    or first_level(fader) == fade.first.bits

  gain_rises_with_level(fade.first, fade.level_at(fade.played))
  gain_rises_with_level(fade.level_at(fade.played), fade.last)
}
