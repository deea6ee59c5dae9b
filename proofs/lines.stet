// Facts about `interpolate`, whose rounded lines are a ramp's gains and a fade's levels.

part of decibels

spec fn is_between(from: Int, middle: Int, to: Int) -> Bool {
  from <= middle <= to or from >= middle >= to
}

// How far a line's rounded point is above its exact one, times its length.
spec fn rounding_error(first: Point, last: Point, k: Int, length: u32) -> Int {
  require 0 <= k < length
  claim -length < 2 * result <= length

  (interpolate(first, last, k, length) - first) * length - (last - first) * k
}

// Each point lies between any earlier one and the line's end.
proof fn line_keeps_its_direction(first: Point, last: Point, j: Int, k: Int, length: u32) {
  require 0 <= j <= k < length
  claim is_between(interpolate(first, last, j, length), interpolate(first, last, k, length), last)
}

// If a line is stretched over more samples, none of its points is further on than before.
proof fn longer_line_lags(first: Point, last: Point, k: Int, short: u32, long: u32) {
  require 0 <= k < short <= long
  claim is_between(first, interpolate(first, last, k, long), interpolate(first, last, k, short))
}

// A line that's no higher than another at both ends is no higher anywhere, and likewise for lower.
proof fn lines_keep_order(a: Point, b: Point, c: Point, d: Point, k: Int, length: u32) {
  require 0 <= k < length
  claim if a <= c and b <= d { interpolate(a, b, k, length) <= interpolate(c, d, k, length) }
  claim if a >= c and b >= d { interpolate(a, b, k, length) >= interpolate(c, d, k, length) }

  gap = interpolate(c, d, k, length) - interpolate(a, b, k, length)
  exact = (c - a) * (length - k) + (d - b) * k
  prove gap * length == exact + rounding_error(c, d, k, length) - rounding_error(a, b, k, length)

  // The exact gap is a weighted sum of the gaps at the ends, so it has their sign.
  prove if a <= c and b <= d { exact >= 0 }
  prove if a >= c and b >= d { exact <= 0 }  // The prover finds this half by itself.
}

// A new line from any point to the same end, in the samples left, is within a unit of the old one.
proof fn rest_of_a_line_stays_close(first: Point, last: Point, played: u32, k: Int, length: u32) {
  require k >= 0, played + k < length

  spec rest = interpolate(interpolate(first, last, played, length), last, k, length - played)

  claim -1 <= rest - interpolate(first, last, played + k, length) <= 1

  // Three roundings come between them, and each adds at most half a unit.
  left = length - played
  gap = rest - interpolate(first, last, played + k, length)
  at_cut = rounding_error(first, last, played, length)
  in_rest = rounding_error(interpolate(first, last, played, length), last, k, left)
  in_whole = rounding_error(first, last, played + k, length)
  prove gap * length * left == at_cut * (left - k) + in_rest * length - in_whole * left
  prove -3 * length * left <= 2 * gap * length * left <= 3 * length * left
}
