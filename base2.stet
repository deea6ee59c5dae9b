// The base-2 logarithm and exponential of whole numbers, worked out a bit at a time.
//
// An exponent is a fixed-point number with 24 fraction bits. Both directions work on a mantissa in
// Q1.31, so that the product of two fits in 64 bits. Its 7 extra bits are guard bits, which soak up
// the rounding of the 24 multiplications.
//
// Neither direction has a branch, so a caller's plain loop over them becomes vector code, and
// `simd512.enable` gets that loop a version for AVX-512. test/vectors.sh fails if an edit loses
// the vector code. The steps go in bytes and in digits because, without AVX-512, single loops of 24
// make load/main.stet about 4% slower.

import cpu/simd512

part proofs/exp2_rises, proofs/log2_bits, proofs/log2_rises

pub const fraction_bits = 24

// Returns log2(n), rounded down. The truncated squares can cost one more unit in the last place.
pub inline fn log2(n: u32) -> u32 {
  require n > 0
  claim result == logarithm(n)

  simd512.enable()
  var (mantissa, found) = normalize(n)
  for byte in 0..fraction_bits / 8 {
    invariant (mantissa, found) == held(n, 8 * byte, 32)

    // Making room for a byte at a time needs only eight masks, which can stay in registers.
    proof makes_room(n, 8 * byte, 8)
    found = found <<% 8
    for k in 0..8 {
      invariant (mantissa, found) == held(n, 8 * byte + k, 40 - k)

      proof extracts_the_next_bit(n, 8 * byte + k, 39 - k)
      (mantissa, found) = extract_bit(mantissa, found, u64(1) << (39 - k))
    }
  }

  u32(found >> 32)
}

// Splits n into a mantissa from 1 up to 2, and the whole part of its logarithm.
//
// The mantissa is kept as wide as its square, so that vector code doesn't repack it at each step.
// The bits that have been found are kept in the top half of a u64, where `extract_bit` sets them.
inline fn normalize(n: u32) -> (u64, u64) {
  require n > 0

  zeros = n.leading_zeros()
  (u64(n << zeros), u64(31 - zeros) << 32)
}

// The lowest mantissa whose square reaches 2.
const root_two = 0xb504_f334

// Squaring a mantissa doubles its logarithm, so the next fraction bit is 1 if the square reaches 2.
// If it does, this halves the square and sets that bit at the given place.
inline fn extract_bit(mantissa: u64, found: u64, place: u64) -> (u64, u64) {
  // So nothing below wraps. With plain operators, each caller's build would have to prove that
  // again, and a guard that it left behind would keep the caller's loop from vectors.
  proved require mantissa < 1 << 32
  proved require place & 0x7fff_ffff_0000_0000 == place
  claim result == stepped(mantissa, found, place)

  // Narrowing first lets vector code use a single 32-bit multiplication.
  square = u64(u32.wrap(mantissa)) * u64(u32.wrap(mantissa))

  // The top half of this is 0x7fff_ffff below root_two, and 0x8000_0000 from there on. So it's a
  // mask for the bit, and its top six bits are the shift, 31 or 32. Neither waits for the square.
  comparison = mantissa +% ((1 << 63) - root_two)
  proof compares_with_root_two(mantissa, place)
  (square >> Int(comparison >> 58), found | (~comparison & place))
}

// Item k is 2^(-1/2^(k + 1)) in Q0.32: the factor for the fraction bit that's k places from the
// top. They're all below 1, so a product of them only shrinks and can't overflow.
const factors: [u32; fraction_bits] = [
  0xb504_f334, 0xd744_fccb, 0xeac0_c6e8, 0xf525_7d15, 0xfa83_b2db, 0xfd3e_0c0d,
  0xfe9e_115c, 0xff4e_cb59, 0xffa7_5652, 0xffd3_a752, 0xffe9_d2b3, 0xfff4_e91c,
  0xfffa_747f, 0xfffd_3a3b, 0xfffe_9d1d, 0xffff_4e8e, 0xffff_a747, 0xffff_d3a3,
  0xffff_e9d2, 0xffff_f4e9, 0xffff_fa74, 0xffff_fd3a, 0xffff_fe9d, 0xffff_ff4f,
]

const mantissa_one: u32 = 1 << 31

// How far an exponent is below 32, which is the first that a u32 can't hold. By 34, the power is 0.
pub type Drop = u64 where it <= 34 << fraction_bits

// Returns 2^exponent, rounded to a whole number. It saturates at the largest u32.
pub inline fn exp2(exponent: Int) -> u32 {
  claim result == power(exponent)

  simd512.enable()
  drop = drop_of(exponent)
  var wide = u64(mantissa_one) << 32
  for digit in 0..fraction_bits / 4 {
    invariant wide >> 32 == product(drop, 4 * digit)

    for k in 0..4 {
      invariant wide >> 32 == product(drop, 4 * digit + k)

      wide = apply_bit(wide, drop, 4 * digit + k)
    }
  }

  shift_into_range(u32(wide >> 32), drop)
}

pub inline fn drop_of(exponent: Int) -> Drop {
  u64((32 << fraction_bits) - exponent.clamp(-2 << fraction_bits, 32 << fraction_bits))
}

// Multiplies the mantissa by factor k, if that bit of the drop's fraction is set.
//
// The mantissa stays in the top half of the last product, and the drop is just as wide, so that
// vector code doesn't repack them at each step.
inline fn apply_bit(wide: u64, drop: Drop, k: Int) -> u64 {
  require 0 <= k < fraction_bits
  claim result >> 32 == next_product(u32(wide >> 32), drop, k)

  next = (wide >> 32) * u64(factors[k]) + (1 << 31)
  if (drop & (u64(1) << (fraction_bits - 1 - k))) != 0 { next } else { wide }
}

// Halves 2^32 times the mantissa once for each whole unit of the drop, and rounds to the nearest.
inline fn shift_into_range(mantissa: u32, drop: Drop) -> u32 {
  halves = (u64(mantissa) << 2) >> Int(drop >> fraction_bits)
  u32(min((halves + 1) >> 1, u64(u32.max_value())))
}

// Each multiplication above waits for the one before. These two give the same answers for a row of
// numbers, and take them through each step side by side, so a `simd fn` can use vectors for them.

pub const lanes = 32

pub inline fn log2_row(numbers: [u32; lanes]) -> [u32; lanes] {
  require every lane in 0..lanes { numbers[lane] > 0 }
  claim every lane in 0..lanes { result[lane] == logarithm(numbers[lane]) }

  var mantissas = [u64(0); lanes], found = [u64(0); lanes]
  for lane in 0..lanes {
    (mantissa, whole) = normalize(numbers[lane])
    (mantissas[lane], found[lane]) = (mantissa, whole <<% fraction_bits)
  }

  // A `for` here would be unrolled, and would then run out of AVX2's registers.
  var place: u64 = 1 << (31 + fraction_bits)
  spec var k = 0
  while place >= 1 << 32 {
    invariant 0 <= k <= fraction_bits and place == u64(1) << (55 - k)
    invariant every i in 0..lanes { (mantissas[i], found[i]) == held(numbers[i], k, 56 - k) }
    decreases place

    for lane in 0..lanes {
      invariant every i in 0..lane { (mantissas[i], found[i]) == held(numbers[i], k + 1, 55 - k) }
      invariant every i in lane..lanes { (mantissas[i], found[i]) == held(numbers[i], k, 56 - k) }

      proof extracts_the_next_bit(numbers[lane], k, 55 - k)
      (mantissas[lane], found[lane]) = extract_bit(mantissas[lane], found[lane], place)
    }

    place >>= 1
    spec k += 1
  }

  var logarithms = [u32(0); lanes]
  for lane in 0..lanes { logarithms[lane] = u32(found[lane] >> 32) }

  logarithms
}

pub inline fn exp2_row(exponents: [Int; lanes]) -> [u32; lanes] {
  claim every lane in 0..lanes { result[lane] == power(exponents[lane]) }

  var drops: [Drop; lanes] = [0; lanes], wides = [u64(mantissa_one) << 32; lanes]
  for lane in 0..lanes { drops[lane] = drop_of(exponents[lane]) }
  for k in 0..fraction_bits {
    invariant every i in 0..lanes { wides[i] >> 32 == product(drops[i], k) }

    for lane in 0..lanes { wides[lane] = apply_bit(wides[lane], drops[lane], k) }
  }

  var powers = [u32(0); lanes]
  for lane in 0..lanes {
    powers[lane] = shift_into_range(u32(wides[lane] >> 32), drops[lane])
  }

  powers
}
