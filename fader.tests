import ./models/plain
import ./decibels { Decibels, Fader, Number, silence, top_step, unity_gain, zero_gain }

test "the fader is off, and then marked from -96 dB to +12 dB in tenths" {
  expect Fader { step: 0 }.level() == silence
  for step in 1..=top_step {
    expect Fader { step }.level() == Decibels(Number.units(-960_000 + 1000 * (step - 1)))
  }

  expect Fader { step: top_step }.level() == Decibels(12)
}

test "off is step 0 and has zero gain, and 0 dB is unity" {
  expect decibels.off == Fader { step: 0 }
  expect decibels.off.gain() == zero_gain
  expect Fader { step: decibels.unity_step }.gain() == unity_gain
}

test "every step has the plain version's gain for its level" {
  for step in 0..=top_step {
    expect Fader { step }.gain().bits == plain.gain_of(Fader { step }.level().bits)
  }
}

test "every step converted to a gain and back is the same step" {
  for step in 0..=top_step {
    expect Fader.nearest(Fader { step }.gain().to_decibels()) == Fader { step }
  }
}

test "every step has more gain than the one below" {
  for step in 1..=top_step {
    expect Fader { step }.gain() > Fader { step: step - 1 }.gain()
  }
}

fn nearest_mark(number: Number) -> Text { "{Fader.nearest(Decibels(number)).level()}" }

test nearest_mark {
  -0.049  => "0.00 dB"
  -0.051  => "-0.10 dB"
  0.25    => "+0.30 dB"
  -0.25   => "-0.20 dB"
  -96.049 => "-96.00 dB"
  -96.051 => "-inf dB"
  -40_000 => "-inf dB"
  12.051  => "+12.00 dB"
  40_000  => "+12.00 dB"
}

fn nearest_step(bits: i32) -> Int { Fader.nearest(Decibels { bits }).step }

// 16,384 units are exactly 0.25 dB, which is a tie. The fader goes off at -6,294,732.8 units.
test nearest_step {
  16_383     => 963
  16_384     => 964
  -16_384    => 959
  -16_385    => 958
  -6_294_732 => 1
  -6_294_733 => 0
}

test "a number that's written halfway between steps goes the way that its level was rounded" {
  expect nearest_mark(0.05) == "+0.10 dB"  // 3,276.8 units become 3,277.
  expect nearest_mark(0.15) == "+0.10 dB"  // 9,830.4 units become 9,830.
}

test "a fader stops at its ends" (fader: Fader) {
  expect fader.moved(Int.max_value()).step == top_step
  expect fader.moved(Int.min_value()).step == 0
  expect Fader.nearest(Decibels(-6)).moved(-15).level() == Decibels(-7.5)
}
