// Facts about the two conversions, for the proofs about moves and the laws in proved.stet.

part of decibels

// A higher level never has a lower gain. It takes the two in either order, since a move can go
// either way.
internal proof fn gain_rises_with_level(a: Decibels, b: Decibels) {
  claim if a.bits <= b.bits { a.to_gain().bits <= b.to_gain().bits }
  claim if a.bits >= b.bits { a.to_gain().bits >= b.to_gain().bits }

  if a.bits <= b.bits { base2.power_rises(exponent_of(a), exponent_of(b)) }
  if a.bits >= b.bits { base2.power_rises(exponent_of(b), exponent_of(a)) }
}

// If a gain below -96 dB came back lower from its level, a fade to off would dip and then rise.
proof fn faint_gains_come_back(gain: Gain) {
  claim if is_faint(gain.bits) { gain_after_round_trip(gain.bits) == gain.bits }

  if gain.bits >= faint_gains.count { base2.logarithm_rises(faint_gains.count, gain.bits) }
}

// There are few enough such gains for the build to try them all, as it makes `faint_gains`.
type FaintGains { count: u32 }
  where not is_faint(count) and every bits in 0..count { gain_after_round_trip(u32(bits)) == bits }

const faint_gains: FaintGains = FaintGains { count: 266 }

fn is_faint(bits: u32) -> Bool { Gain { bits }.to_decibels().bits < -96 << 16 }

fn gain_after_round_trip(bits: u32) -> u32 { Gain { bits }.to_decibels().to_gain().bits }
