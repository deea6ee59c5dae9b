// The answers of `from_ratio` and `apply`, worked out in 128 bits, straight from the formats. This
// shares nothing with the package or its claims. Gains are given as their bits.

pub fn ratio(peak: u32, full_scale: u32) -> u32 {
  u32(min(((i128(peak) << 25) + i128(full_scale)) / (2 * i128(full_scale)), 0xffff_ffff))
}

pub fn product(sample: i32, gain: u32) -> i32 {
  i32(((i128(sample) * i128(gain) + (1 << 23)) >> 24).clamp(-1 << 31, (1 << 31) - 1))
}
