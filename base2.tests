// The reference is double-precision floating point, which has 29 more bits than an exponent.

const one = 1 << 24

fn log2_error(n: u32) -> F64 { F64(n).log2() * F64(one) - F64(log2(n)) }

test "the logarithm of a power of two is exact" {
  power = each(0..32)
  expect log2(u32(1) << power) == power * one
}

test "the logarithm just below a power of two stays below it" {
  power = each(1..=32)
  expect log2(u32((1 << power) - 1)) < power * one
}

test "the logarithm is rounded down, at every size" (bits: u32) {
  for zeros in 0..32 {
    expect 0.0 <= log2_error((bits | 0x8000_0000) >> zeros) < 1.02
  }
}
