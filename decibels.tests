import ./models/plain
import ./models/reference

fn level_bits(gain: u32) -> i32 { Gain { bits: gain }.to_decibels().bits }
fn gain_bits(decibels: i32) -> u32 { Decibels { bits: decibels * 65_536 }.to_gain().bits }

// The answers in these two tables were worked out to 60 digits, and rounded.
test level_bits {
  1           => -9_469_585
  2           => -9_075_019
  1000        => -5_537_425
  0x0080_0000 => -394_566
  0x00ff_ffff => 0
  0x0100_0000 => 0
  0x0a00_0000 => 1_310_720
  0xffff_ffff => 3_156_528
}

test gain_bits {
  -151 => 0
  -150 => 1
  -96  => 266
  -60  => 16_777
  -20  => 1_677_722
  -6   => 8_408_526
  0    => 16_777_216
}

test "zero gain and silence are each other's conversions" {
  expect zero_gain.to_decibels() == silence
  expect silence.to_gain() == zero_gain
  expect silence < Gain { bits: 1 }.to_decibels()
}

test "a level is within the stated error, for gains of every size" (bits: u32) {
  for zeros in 0..32 {
    gain = Gain { bits: (bits | 0x8000_0000) >> zeros }
    expect reference.is_level_of(gain.to_decibels().bits, gain.bits)
  }
}

test "a gain is within the stated error, for any level" (level: Decibels) {
  expect reference.is_gain_of(level.to_gain().bits, level.bits)
}

test "a gain is within the stated error, and rises, across the whole range" (offset: u16) {
  for decibels in -152..50 {
    level = Decibels { bits: i32(decibels * 65_536 + offset) }
    expect reference.is_gain_of(level.to_gain().bits, level.bits)
    expect level.to_gain() <= Decibels { bits: level.bits + 1 }.to_gain()
  }
}

test "both conversions give the plain version's answers, at every size" (bits: u32) {
  for shift in 0..32 {
    gain = Gain { bits: bits >> shift }
    level = Decibels { bits: i32.wrap(bits) >> shift }
    expect gain.to_decibels().bits == plain.level_of(gain.bits)
    expect level.to_gain().bits == plain.gain_of(level.bits)
  }
}

test "a level that's too loud saturates" {
  expect Decibels { bits: 3_156_528 }.to_gain() < max_gain
  expect Decibels { bits: each(3_156_529, 100 << 16, i32.max_value()) }.to_gain() == max_gain
}

test "a written number becomes the nearest level" {
  expect Decibels(0) == unity_gain.to_decibels()
  expect Decibels(-6.5).bits == -425_984
  expect Decibels(0.1).bits == 6554
  expect Decibels(-0.1).bits == -6554
}

test "a written number reads back the same" (units: i32) {
  number = Number.units(units % 327_680_000)
  expect Decibels(number).number() == number
}

fn number_of(bits: i32) -> Number? { Decibels { bits }.number() }

// 2,048 units are exactly 0.03125 dB and 6,144 are 0.09375 dB, so both are ties.
test number_of {
  2047  => 0.0312
  2048  => 0.0313
  6144  => 0.0938
  -2048 => -0.0312
  -2049 => -0.0313
  -6144 => -0.0937
}

test "the levels at the ends of the range have numbers" {
  expect number_of(i32.max_value()) == 32_768
  expect number_of(i32.min_value() + 1) == -32_768
}

test "a written number that doesn't fit saturates" {
  expect Decibels(each(32_768, Number.units(Int.max_value()))).bits == i32.max_value()
  expect Decibels(each(-32_768, Number.units(Int.min_value()))) == silence
  expect silence.number() is none
}

test "a level prints to two places" {
  expect "{Gain { bits: 1 << 23 }.to_decibels()}" == "-6.02 dB"
  expect "{max_gain.to_decibels()}" == "+48.16 dB"
  expect "{Decibels(2.996)}" == "+3.00 dB"
  expect "{Decibels(-0.004)}" == "0.00 dB"
  expect "{Decibels(-0.05)}" == "-0.05 dB"
  expect "{silence}" == "-inf dB"
}

fn printed(bits: i32) -> Text { "{Decibels { bits }}" }

// 8,192 units are exactly 0.125 dB and 24,576 are 0.375 dB, so both are ties.
test printed {
  8191           => "+0.12 dB"
  8192           => "+0.13 dB"
  24_576         => "+0.38 dB"
  -8191          => "-0.12 dB"
  -8192          => "-0.13 dB"
  -24_576        => "-0.38 dB"
  327            => "0.00 dB"
  328            => "+0.01 dB"
  -327           => "0.00 dB"
  -328           => "-0.01 dB"
  2_147_483_647  => "+32768.00 dB"
  -2_147_483_647 => "-32768.00 dB"
}

type Hundredths = Decimal(2)

test "a level of any size prints as std's decimals round and print it" (any: i32) {
  for shift in 0..32 {
    bits = any >> shift
    if bits == silence.bits { continue }
    rounded = Hundredths.from_ratio(bits, 65_536, :half_up) else panic("any level fits")
    expect printed(bits) == if rounded > 0 { "+{rounded} dB" } else { "{rounded} dB" }
  }
}
