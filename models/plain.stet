// Both conversions in their plainest form. The package has to give exactly these answers, however
// it's tuned, so this shares nothing with it. Gains and levels are given as their bits.
//
// proved.stet proves that the two agree. That would leave out any input on which this one panicked,
// so it claims that there's none.

pub fn level_of(gain: u32) -> i32 {
  claim never panics

  if gain == 0 { return i32.min_value() }
  i32(shift_rounded((log2(gain) - (24 << 24)) * 1_616_142_483, 36))
}

pub fn gain_of(level: i32) -> u32 {
  claim never panics

  exp2((24 << 24) + shift_rounded(Int(level) * 1_426_757_253, 25))
}

pub fn log2(n: u32) -> Int {
  require n > 0
  claim 0 <= result < 32 << 24
  claim never panics

  zeros = n.leading_zeros()
  var mantissa = u64(n << zeros), exponent = 31 - zeros
  for k in 0..24 {
    invariant mantissa < 1 << 32 and 0 <= exponent < 32 << k

    square = mantissa * mantissa
    bit = Int(square >> 63)
    mantissa = (square >> 31) >> bit
    exponent = 2 * exponent + bit
  }

  exponent
}

const factors: [u64; 24] = [
  0xb504_f334, 0xd744_fccb, 0xeac0_c6e8, 0xf525_7d15, 0xfa83_b2db, 0xfd3e_0c0d,
  0xfe9e_115c, 0xff4e_cb59, 0xffa7_5652, 0xffd3_a752, 0xffe9_d2b3, 0xfff4_e91c,
  0xfffa_747f, 0xfffd_3a3b, 0xfffe_9d1d, 0xffff_4e8e, 0xffff_a747, 0xffff_d3a3,
  0xffff_e9d2, 0xffff_f4e9, 0xffff_fa74, 0xffff_fd3a, 0xffff_fe9d, 0xffff_ff4f,
]

pub fn exp2(exponent: Int) -> u32 {
  drop = (32 << 24) - exponent.clamp(-2 << 24, 32 << 24)
  var mantissa: u64 = 1 << 31
  for k, factor in factors {
    if (drop >> (23 - k)) & 1 == 1 { mantissa = (mantissa * factor + (1 << 31)) >> 32 }
  }

  halves = (mantissa << 2) >> (drop >> 24)
  u32(min((halves + 1) >> 1, 0xffff_ffff))
}

fn shift_rounded(n: Int, places: Int) -> Int { (n + (1 << (places - 1))) >> places }
