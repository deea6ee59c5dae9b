import ./decibels { Decibels, Gain, max_gain, silence, unity_gain, zero_gain }
import ./models/plain_arithmetic

const half = Gain { bits: 1 << 23 }

test "a gain scales a sample, and rounds to the nearest" {
  expect half.apply(1000) == 500
  expect Decibels(-20).to_gain().apply(-1236) == -124
  expect (half.apply(3), half.apply(-3)) == (2, -1)
}

test "unity gain changes nothing, and zero gain leaves nothing" (sample: i32, gain: Gain) {
  expect unity_gain.apply(sample) == sample
  expect zero_gain.apply(sample) == 0
  expect gain.times(unity_gain) == gain
  expect gain.times(zero_gain) == zero_gain
}

test "a sample, a gain or a level that's too large saturates" {
  expect max_gain.apply(each(1 << 24, i32.max_value())) == i32.max_value()
  expect max_gain.apply(each(-1 << 24, i32.min_value())) == i32.min_value()
  expect max_gain.times(max_gain) == max_gain
  expect Gain.from_ratio(each(256, u32.max_value()), 1) == max_gain
  expect Decibels(30_000).plus(Decibels(30_000)).bits == i32.max_value()
  expect Decibels(-30_000).plus(Decibels(-30_000)) == silence
}

test "a ratio of amplitudes is a gain" {
  expect Gain.from_ratio(16_384, 32_768) == half
  expect Gain.from_ratio(2, 3).bits == 11_184_811
  expect Gain.from_ratio(0, 32_768) == zero_gain
}

fn reading_of_32_bits(peak: u32) -> Text { "{Gain.from_ratio(peak, 1 << 31).to_decibels()}" }

// A gain's unit is 128 of these, so the faintest peaks meter coarsely.
test reading_of_32_bits {
  63          => "-inf dB"
  64          => "-144.49 dB"
  191         => "-144.49 dB"
  192         => "-138.47 dB"
  0x8000_0000 => "0.00 dB"
}

test "a gain of any size scales a sample of any size" (gain: u32, sample: i32, shift: u8) {
  small = sample >> Int(shift % 32)
  for zeros in 0..32 {
    bits = (gain | 0x8000_0000) >> zeros
    expect Gain { bits }.apply(small) == plain_arithmetic.product(small, bits)
  }
}

test "a ratio is the nearest gain, whether or not full scale is a power of two" (amplitude: u32) {
  for power in 0..32 {
    for full_scale in max((1 << power) - 1, 1)..=(1 << power) + 1 {
      right = plain_arithmetic.ratio(amplitude, u32(full_scale))
      expect Gain.from_ratio(amplitude, u32(full_scale)).bits == right
    }
  }
}

test "a sample or a ratio saturates just where it stops fitting" {
  double = Gain { bits: 1 << 25 }
  expect double.apply((1 << 30) - 1) == i32.max_value() - 1
  expect double.apply(1 << 30) == i32.max_value()
  expect double.apply((-1 << 30) + 1) == i32.min_value() + 2
  expect double.apply(each(-1 << 30, (-1 << 30) - 1)) == i32.min_value()
  expect Gain { bits: (1 << 24) + 1 }.apply(i32.max_value()) == i32.max_value()
  expect Gain.from_ratio((1 << 31) - 1, 1 << 23).bits == 0xffff_fffe
  expect Gain.from_ratio(1 << 31, 1 << 23) == max_gain
}

test "levels add, but nothing lifts silence" (boost: Decibels) {
  expect Decibels(-6).plus(Decibels(1.5)) == Decibels(-4.5)
  expect silence.plus(boost) == silence
  expect boost.plus(silence) == silence
}
