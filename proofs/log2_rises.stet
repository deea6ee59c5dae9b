// Why log2 never falls as its input rises.
//
// Order the loop's states by exponent, and then by mantissa. Normalizing puts two inputs in that
// order, and a truncated square keeps them in it.

part of base2

pub type Mantissa = u64 where it < 1 << 32

// It's opaque so that a proof about a loop doesn't reason about the multiplication.
spec fn next_state(mantissa: Mantissa, exponent: u64) -> (Mantissa, u64) {
  opaque

  require exponent < 16 << fraction_bits
  claim result.1 <= 2 * exponent + 1

  square = mantissa * mantissa
  if square < 1 << 63 { (square >> 31, 2 * exponent) } else { (square >> 32, 2 * exponent + 1) }
}

// The mantissa and the exponent once k fraction bits have been extracted.
pub spec fn extracted(n: u32, k: Int) -> (Mantissa, u64) {
  require n > 0, 0 <= k <= fraction_bits
  claim result.1 < 32 << k

  if k == 0 {
    return (u64(n << n.leading_zeros()), u64(31 - n.leading_zeros()))
  }

  (mantissa, exponent) = extracted(n, k - 1)
  next_state(mantissa, exponent)
}

pub spec fn logarithm(n: u32) -> Int {
  require n > 0

  extracted(n, fraction_bits).1
}

spec fn is_in_order(low: (Mantissa, u64), high: (Mantissa, u64)) -> Bool {
  low.1 < high.1 or (low.1 == high.1 and low.0 <= high.0)
}

proof fn states_keep_order(low: u32, high: u32, k: Int) {
  require 0 < low <= high, 0 <= k <= fraction_bits
  claim is_in_order(extracted(low, k), extracted(high, k))

  if k > 0 { states_keep_order(low, high, k - 1) }
}

pub proof fn logarithm_rises(low: u32, high: u32) {
  require 0 < low <= high
  claim logarithm(low) <= logarithm(high)

  states_keep_order(low, high, fraction_bits)
}
