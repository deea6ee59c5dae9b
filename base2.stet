// The base-2 logarithm and exponential of whole numbers, worked out a bit at a time.
//
// An exponent is a fixed-point number with 24 fraction bits. Both directions work on a mantissa in
// Q1.31, so that the product of two fits in 64 bits. Its 7 extra bits are guard bits, which soak up
// the rounding of the 24 multiplications.

pub const fraction_bits = 24

// Returns log2(n), rounded down. The truncated squares can cost one more unit in the last place.
pub inline fn log2(n: u32) -> Int {
  require n > 0

  var (mantissa, exponent) = normalize(n)
  for _ in 0..fraction_bits { (mantissa, exponent) = extract_bit(mantissa, exponent) }

  Int(exponent)
}

// Splits n into a mantissa from 1 up to 2, and the whole part of its logarithm.
inline fn normalize(n: u32) -> (u32, u32) {
  require n > 0

  zeros = n.leading_zeros()
  (n << zeros, u32(31 - zeros))
}

// Squaring a mantissa doubles its logarithm, so the next fraction bit is 1 if the square reaches 2.
// This appends that bit to the exponent, and brings the square back below 2.
inline fn extract_bit(mantissa: u32, exponent: u32) -> (u32, u32) {
  square = u64(mantissa) * u64(mantissa)
  bit = square >> 63
  (u32((square >> 31) >> Int(bit)), 2 * exponent + u32(bit))
}
