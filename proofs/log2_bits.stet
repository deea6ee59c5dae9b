// Why log2's masks and shifts find the same bits as the plain squaring in log2_rises.stet.
//
// The two functions here are opaque so that a proof about a loop doesn't reason about their bits.

part of base2

// The plain state after k fraction bits, as log2 holds it: with its last bit `at` places up.
spec fn held(n: u32, k: Int, at: Int) -> (u64, u64) {
  opaque

  require n > 0, 0 <= k <= fraction_bits, 32 <= at <= 56 - k
  claim result.0 < 1 << 32

  (extracted(n, k).0, extracted(n, k).1 <<% at)
}

// What extract_bit does, in exact arithmetic.
spec fn stepped(mantissa: Mantissa, found: u64, place: u64) -> (u64, u64) {
  opaque

  square = mantissa * mantissa
  if square < 1 << 63 { (square >> 31, found) } else { (square >> 32, found | place) }
}

proof fn compares_with_root_two(mantissa: Mantissa, place: u64) {
  require place & 0x7fff_ffff_0000_0000 == place

  spec comparison = mantissa +% ((1 << 63) - root_two)

  claim comparison >> 58 == if mantissa < root_two { 31 } else { 32 } by bits
  claim ~comparison & place == if mantissa < root_two { 0 } else { place } by bits
}

proof fn extracts_the_next_bit(n: u32, k: Int, at: Int) {
  require n > 0, 0 <= k < fraction_bits, 32 <= at <= 55 - k
  claim stepped(held(n, k, at + 1).0, held(n, k, at + 1).1, u64(1) << at) == held(n, k + 1, at)

  appends_a_bit(extracted(n, k).1, at)
}

proof fn appends_a_bit(exponent: u64, at: Int) {
  require exponent < 16 << fraction_bits, 32 <= at <= 55
  claim exponent <<% (at + 1) == (2 * exponent) <<% at by bits
  claim (exponent <<% (at + 1)) | (u64(1) << at) == (2 * exponent + 1) <<% at by bits
}

proof fn makes_room(n: u32, k: Int, places: Int) {
  require n > 0, k >= 0, places >= 0, k + places <= fraction_bits
  claim held(n, k, 32 + places) == (held(n, k, 32).0, held(n, k, 32).1 <<% places)
}
