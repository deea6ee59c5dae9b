import ./models/plain
import ./models/plain_arithmetic
import ./models/reference

fn level_bits(gain: u32) -> i32 { Gain { bits: gain }.to_decibels().bits }
fn gain_bits(decibels: i32) -> u32 { Decibels { bits: decibels * 65_536 }.to_gain().bits }

// The answers in these two tables were worked out to 60 digits, and rounded.
test level_bits {
  1           => -9_469_585
  2           => -9_075_019
  1000        => -5_537_425
  0x0080_0000 => -394_566
  0x00ff_ffff => 0
  0x0100_0000 => 0
  0x0a00_0000 => 1_310_720
  0xffff_ffff => 3_156_528
}

test gain_bits {
  -151 => 0
  -150 => 1
  -96  => 266
  -60  => 16_777
  -20  => 1_677_722
  -6   => 8_408_526
  0    => 16_777_216
}

test "zero gain and silence are each other's conversions" {
  expect zero_gain.to_decibels() == silence
  expect silence.to_gain() == zero_gain
  expect silence < Gain { bits: 1 }.to_decibels()
}

test "a level is within the stated error, for gains of every size" (bits: u32) {
  for zeros in 0..32 {
    gain = Gain { bits: (bits | 0x8000_0000) >> zeros }
    expect reference.is_level_of(gain.to_decibels().bits, gain.bits)
  }
}

test "a gain is within the stated error, for any level" (level: Decibels) {
  expect reference.is_gain_of(level.to_gain().bits, level.bits)
}

test "a gain is within the stated error, and rises, across the whole range" (offset: u16) {
  for decibels in -152..50 {
    level = Decibels { bits: i32(decibels * 65_536 + offset) }
    expect reference.is_gain_of(level.to_gain().bits, level.bits)
    expect level.to_gain() <= Decibels { bits: level.bits + 1 }.to_gain()
  }
}

test "both conversions give the plain version's answers, at every size" (bits: u32) {
  for shift in 0..32 {
    gain = Gain { bits: bits >> shift }
    level = Decibels { bits: i32.wrap(bits) >> shift }
    expect gain.to_decibels().bits == plain.level_of(gain.bits)
    expect level.to_gain().bits == plain.gain_of(level.bits)
  }
}

test "a level that's too loud saturates" {
  expect Decibels { bits: 3_156_528 }.to_gain() < max_gain
  expect Decibels { bits: each(3_156_529, 100 << 16, i32.max_value()) }.to_gain() == max_gain
}

test "a written number becomes the nearest level" {
  expect Decibels(0) == unity_gain.to_decibels()
  expect Decibels(-6.5).bits == -425_984
  expect Decibels(0.1).bits == 6554
  expect Decibels(-0.1).bits == -6554
}

test "a written number reads back the same" (units: i32) {
  number = Number.units(units % 327_680_000)
  expect Decibels(number).number() == number
}

fn number_of(bits: i32) -> Number? { Decibels { bits }.number() }

// 2,048 units are exactly 0.03125 dB and 6,144 are 0.09375 dB, so both are ties.
test number_of {
  2047  => 0.0312
  2048  => 0.0313
  6144  => 0.0938
  -2048 => -0.0312
  -2049 => -0.0313
  -6144 => -0.0937
}

test "the levels at the ends of the range have numbers" {
  expect number_of(i32.max_value()) == 32_768
  expect number_of(i32.min_value() + 1) == -32_768
}

test "a written number that doesn't fit saturates" {
  expect Decibels(each(32_768, Number.units(Int.max_value()))).bits == i32.max_value()
  expect Decibels(each(-32_768, Number.units(Int.min_value()))) == silence
  expect silence.number() is none
}

test "a level prints to two places" {
  expect "{Gain { bits: 1 << 23 }.to_decibels()}" == "-6.02 dB"
  expect "{max_gain.to_decibels()}" == "+48.16 dB"
  expect "{Decibels(2.996)}" == "+3.00 dB"
  expect "{Decibels(-0.004)}" == "0.00 dB"
  expect "{Decibels(-0.05)}" == "-0.05 dB"
  expect "{silence}" == "-inf dB"
}

fn printed(bits: i32) -> Text { "{Decibels { bits }}" }

// 8,192 units are exactly 0.125 dB and 24,576 are 0.375 dB, so both are ties.
test printed {
  8191           => "+0.12 dB"
  8192           => "+0.13 dB"
  24_576         => "+0.38 dB"
  -8191          => "-0.12 dB"
  -8192          => "-0.13 dB"
  -24_576        => "-0.38 dB"
  327            => "0.00 dB"
  328            => "+0.01 dB"
  -327           => "0.00 dB"
  -328           => "-0.01 dB"
  2_147_483_647  => "+32768.00 dB"
  -2_147_483_647 => "-32768.00 dB"
}

type Hundredths = Decimal(2)

test "a level of any size prints as std's decimals round and print it" (any: i32) {
  for shift in 0..32 {
    bits = any >> shift
    if bits == silence.bits { continue }
    rounded = Hundredths.from_ratio(bits, 65_536, :half_up) else panic("any level fits")
    expect printed(bits) == if rounded > 0 { "+{rounded} dB" } else { "{rounded} dB" }
  }
}

const half = Gain { bits: 1 << 23 }

test "a gain scales a sample, and rounds to the nearest" {
  expect half.apply(1000) == 500
  expect Decibels(-20).to_gain().apply(-1236) == -124
  expect (half.apply(3), half.apply(-3)) == (2, -1)
}

test "unity gain changes nothing, and zero gain leaves nothing" (sample: i32, gain: Gain) {
  expect unity_gain.apply(sample) == sample
  expect zero_gain.apply(sample) == 0
  expect gain.times(unity_gain) == gain
  expect gain.times(zero_gain) == zero_gain
}

test "a sample, a gain or a level that's too large saturates" {
  expect max_gain.apply(each(1 << 24, i32.max_value())) == i32.max_value()
  expect max_gain.apply(each(-1 << 24, i32.min_value())) == i32.min_value()
  expect max_gain.times(max_gain) == max_gain
  expect Gain.from_ratio(each(256, u32.max_value()), 1) == max_gain
  expect Decibels(30_000).plus(Decibels(30_000)).bits == i32.max_value()
  expect Decibels(-30_000).plus(Decibels(-30_000)) == silence
}

test "a ratio of amplitudes is a gain" {
  expect Gain.from_ratio(16_384, 32_768) == half
  expect Gain.from_ratio(2, 3).bits == 11_184_811
  expect Gain.from_ratio(0, 32_768) == zero_gain
}

fn reading_of_32_bits(peak: u32) -> Text { "{Gain.from_ratio(peak, 1 << 31).to_decibels()}" }

// A gain's unit is 128 of these, so the faintest peaks meter coarsely.
test reading_of_32_bits {
  63          => "-inf dB"
  64          => "-144.49 dB"
  191         => "-144.49 dB"
  192         => "-138.47 dB"
  0x8000_0000 => "0.00 dB"
}

test "a gain of any size scales a sample of any size" (gain: u32, sample: i32, shift: u8) {
  small = sample >> Int(shift % 32)
  for zeros in 0..32 {
    bits = (gain | 0x8000_0000) >> zeros
    expect Gain { bits }.apply(small) == plain_arithmetic.product(small, bits)
  }
}

test "a ratio is the nearest gain, whether or not full scale is a power of two" (amplitude: u32) {
  for power in 0..32 {
    for full_scale in max((1 << power) - 1, 1)..=(1 << power) + 1 {
      right = plain_arithmetic.ratio(amplitude, u32(full_scale))
      expect Gain.from_ratio(amplitude, u32(full_scale)).bits == right
    }
  }
}

test "a sample or a ratio saturates just where it stops fitting" {
  double = Gain { bits: 1 << 25 }
  expect double.apply((1 << 30) - 1) == i32.max_value() - 1
  expect double.apply(1 << 30) == i32.max_value()
  expect double.apply((-1 << 30) + 1) == i32.min_value() + 2
  expect double.apply(each(-1 << 30, (-1 << 30) - 1)) == i32.min_value()
  expect Gain { bits: (1 << 24) + 1 }.apply(i32.max_value()) == i32.max_value()
  expect Gain.from_ratio((1 << 31) - 1, 1 << 23).bits == 0xffff_fffe
  expect Gain.from_ratio(1 << 31, 1 << 23) == max_gain
}

test "levels add, but nothing lifts silence" (boost: Decibels) {
  expect Decibels(-6).plus(Decibels(1.5)) == Decibels(-4.5)
  expect silence.plus(boost) == silence
  expect boost.plus(silence) == silence
}
