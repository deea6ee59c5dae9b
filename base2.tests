// The reference is double-precision floating point, which has 29 more bits than an exponent.

import ./models/plain

const one = 1 << 24

fn log2_error(n: u32) -> F64 { F64(n).log2() * F64(one) - F64(log2(n)) }

test "the logarithm of a power of two is exact" {
  power = each(0..32)
  expect log2(u32(1) << power) == power * one
}

test "the logarithm just below a power of two stays below it" {
  power = each(1..=32)
  expect log2(u32((1 << power) - 1)) < power * one
}

test "the logarithm is rounded down, at every size" (bits: u32) {
  for zeros in 0..32 {
    expect 0.0 <= log2_error((bits | 0x8000_0000) >> zeros) < 1.02
  }
}

test "the logarithm is the plain version's, at every size" (bits: u32) {
  for zeros in 0..32 {
    n = (bits | 0x8000_0000) >> zeros
    expect log2(n) == plain.log2(n)
  }
}

test "the logarithm is the plain version's on each side of the square root of 2" {
  n = u32(0xb504_f334 + each(-2..=2))
  expect log2(n) == plain.log2(n)
}

test "each factor is the nearest number to its root of one half" {
  k = each(0..fraction_bits)
  expect F64(factors[k]) == (F64(0.5).pow(F64(0.5).powi(k + 1)) * F64(1 << 32)).round()
}

test "the exponential of a whole number is exact" {
  power = each(0..32)
  expect exp2(power * one) == u32(1) << power
}

test "the exponential is rounded to the nearest, at every size" (bits: u32) {
  for whole in -3..32 {
    exponent = whole * one + Int(bits) % one
    exact = F64(2.0).pow(F64(exponent) / F64(one))
    expect (F64(exp2(exponent)) - exact).abs() <= 0.5 + exact * 1.5e-8
  }
}

test "the exponential is the plain version's, at every size" (bits: u32, any: Int) {
  expect exp2(any) == plain.exp2(any)
  for whole in -3..=32 {
    exponent = whole * one + Int(bits) % one
    expect exp2(exponent) == plain.exp2(exponent)
  }
}

test "the exponential saturates at both ends" {
  expect exp2(each(32 * one, 32 * one + 1, 64 * one, Int.max_value())) == u32.max_value()
  expect exp2(32 * one - 1) < u32.max_value()
  expect exp2(-one) == 1
  expect exp2(each(-one - 1, -2 * one, -64 * one, Int.min_value())) == 0
}
