// Why a move never turns back.
//
// A ramp's gains, and a fade's levels, go one way. But a fade's levels can go against its gains, as
// they do in a fade to off from below -96 dB. Then every one of them converts to a gain that's at
// or beyond the same end, so the fade holds still until it lands.

part of decibels

internal proof fn keeps_its_direction(fader: SmoothFader, sooner: Size, later: Size) {
  require sooner <= later
  claim is_between(
    fader.gain_after(sooner).bits,
    fader.gain_after(later).bits,
    fader.move.target.gain().bits,
  )

  move = fader.move
  (j, k) = (move.played + sooner, move.played + later)
  if k < move.length {
    match move.shape {
      :ramp => line_keeps_its_direction(move.start.bits, move.target.gain().bits, j, k, move.length)
      :fade => fade_keeps_its_direction(move, j, k)
    }
  }
}

spec fn is_between(from: Int, middle: Int, to: Int) -> Bool {
  from <= middle <= to or from >= middle >= to
}

proof fn line_keeps_its_direction(first: Point, last: Point, j: Int, k: Int, length: u32) {
  require 0 <= j <= k < length
  claim is_between(interpolate(first, last, j, length), interpolate(first, last, k, length), last)
}

proof fn fade_keeps_its_direction(move: Move, j: Int, k: Int) {
  require move.shape is :fade, 0 <= j <= k < move.length
  claim is_between(move.gain_at(j).bits, move.gain_at(k).bits, move.target.gain().bits)

  // The levels go one way, and their gains keep that order.
  line_keeps_its_direction(move.first.bits, move.last.bits, j, k, move.length)
  (sooner, later) = (move.level_at(j), move.level_at(k))
  gains_keep_order(move.first, sooner)
  gains_keep_order(sooner, later)
  gains_keep_order(later, move.last)
  faint_gains_come_back(move.start)
}

proof fn gains_keep_order(a: Decibels, b: Decibels) {
  claim if a.bits <= b.bits { a.to_gain().bits <= b.to_gain().bits }
  claim if a.bits >= b.bits { a.to_gain().bits >= b.to_gain().bits }

  if a.bits <= b.bits { base2.power_rises(exponent_of(a), exponent_of(b)) }
  if a.bits >= b.bits { base2.power_rises(exponent_of(b), exponent_of(a)) }
}

// If a gain below -96 dB came back lower from its level, a fade to off would dip and then rise.
proof fn faint_gains_come_back(gain: Gain) {
  claim if is_faint(gain.bits) { round_trip(gain.bits) == gain.bits }

  if gain.bits >= faint_gains.count { base2.logarithm_rises(faint_gains.count, gain.bits) }
}

// There are few enough such gains for the build to try them all, as it makes `faint_gains`.
type FaintGains { count: u32 }
  where not is_faint(count) and every bits in 0..count { round_trip(u32(bits)) == bits }

const faint_gains: FaintGains = FaintGains { count: 266 }

fn is_faint(bits: u32) -> Bool { Gain { bits }.to_decibels().bits < -96 << 16 }
fn round_trip(bits: u32) -> u32 { Gain { bits }.to_decibels().to_gain().bits }
