import random

fn steady(sample: Sample) -> Block { [sample; block_size] }

fn on_first_channel(sample: Sample) -> [Block; channel_count] {
  [steady(sample), steady(0), steady(0), steady(0)]
}

test "at unity, the output is the sum of the channels" {
  var desk = Desk {}
  expect desk.mix([steady(1), steady(20), steady(-300), steady(4000)]) == steady(3721)
}

test "faders in a row add their decibels" {
  var desk = Desk {}
  desk.channels[0].fader = SmoothFader(Fader.nearest(Decibels(-26)))
  desk.master.fader = SmoothFader(Fader.nearest(Decibels(6)))

  // Each fader rounds. The channel's 50,118.72 becomes 50,119, which the master makes 100,000.55.
  expect desk.mix(on_first_channel(1_000_000)) == steady(100_001)
}

test "with a full-scale input, the meter reads what the fader is set to" {
  for step in 0..=decibels.top_step {
    var desk = Desk {}
    desk.channels[0].fader = SmoothFader(Fader { step })
    _ = desk.mix(on_first_channel(-full_scale))
    expect Fader.nearest(desk.channels[0].meter).step == step
  }
}

test "a fader that's off lets nothing through" (sample: Sample) {
  var desk = Desk {}
  desk.channels[0].fader = SmoothFader(decibels.off)
  desk.master.fader = SmoothFader(Fader { step: decibels.top_step })
  expect desk.mix(on_first_channel(sample)) == steady(0)
  expect desk.channels[0].meter == silence and desk.master.meter == silence
}

test "with everything at the top, the output clips and the meter shows the overload" {
  sample: Sample = each(-full_scale, full_scale - 1)
  top = Strip { fader: SmoothFader(Fader { step: decibels.top_step }) }
  var desk = Desk { channels: [top; channel_count], master: top }
  expect desk.mix([steady(sample); channel_count]) == steady(sample)
  expect "{desk.master.meter}" == "+36.04 dB"
}

test "an overload of 7 leaves the master's meter on 0 dB, and one of 8 moves it a unit" {
  (second, units) = each((8, 0), (9, 1))
  var desk = Desk {}
  output = desk.mix([steady(8_388_607), steady(i32(second)), steady(0), steady(0)])
  expect output == steady(8_388_607)
  expect desk.master.meter.bits == units
}

test "a meter falls by 20 dB a second, and ends at silence" {
  var desk = Desk {}
  _ = desk.mix(on_first_channel(-full_scale))
  for _ in 0..100 { _ = desk.mix(on_first_channel(0)) }
  expect "{desk.master.meter}" == "-20.00 dB"
  for _ in 0..400 { _ = desk.mix(on_first_channel(0)) }
  expect desk.master.meter == silence
}

test "a meter falls as far as -96 dB before it goes out" {
  var desk = Desk {}
  _ = desk.mix(on_first_channel(-full_scale))
  for _ in 0..480 { _ = desk.mix(on_first_channel(0)) }
  expect "{desk.master.meter}" == "-96.00 dB"

  // Each fall is a little under 0.2 dB, so it takes one more to pass the floor.
  for _ in 0..2 { _ = desk.mix(on_first_channel(0)) }
  expect desk.master.meter == silence
}

// A block that goes in a straight line, and reaches its end on its last sample.
fn slope(from: Int, to: Int) -> Block {
  var block = steady(0)
  for i in 0..block_size { block[i] = i32(from + (to - from) * (i + 1) / 480) }
  block
}

test "a move, a mute and an unmute each ramp over 480 samples, on a channel or the master" {
  is_master = each(false, true)
  var desk = Desk {}
  for (request, from, to) in [("mute", 4800, 0), ("unmute", 0, 4800), ("move", 4800, 0)] {
    edit strip = if is_master { desk.master } else { desk.channels[0] }
    match request {
      "mute" => strip.mute()
      "unmute" => strip.unmute()
      else => strip.move_to(decibels.off)
    }

    expect desk.mix(on_first_channel(4800)) == slope(from, to)
    expect desk.mix(on_first_channel(4800)) == steady(i32(to))
  }
}

test "a meter follows a timed fade" {
  var desk = Desk {}
  desk.master.fader.move_to(Fader.nearest(Decibels(-10)), :fade, 100 * block_size)
  for block in 0..=100 {
    // A block's peak is its first sample, and each block takes off one more step.
    _ = desk.mix(on_first_channel(-full_scale))
    expect Fader.nearest(desk.master.meter).step == decibels.unity_step - block
  }
}

fn any_strip(edit rng: random.Rng) -> Strip {
  Strip { fader: SmoothFader(Fader { step: rng.below(decibels.top_step + 1) }) }
}

fn noise(edit rng: random.Rng) -> Block {
  var block = steady(0)
  for i in 0..block_size { block[i] = i32(rng.below(2 * full_scale) - full_scale) }
  block
}

fn peak_level(samples: [i32]) -> Decibels {
  peak = samples.map(sample => sample.abs()).max() else panic("a block has samples")
  Gain.from_ratio(peak, full_scale).to_decibels()
}

test "each sample is mixed in its own place, and each meter finds its own peak" (seed: u32) {
  var rng = random.new(seed), desk = Desk {}, inputs = on_first_channel(0)
  desk.master = any_strip(edit rng)
  for channel in 0..channel_count {
    desk.channels[channel] = any_strip(edit rng)
    inputs[channel] = noise(edit rng)
  }

  faded = List.filled_by(channel_count, channel => {
    inputs[channel].map(sample => desk.channels[channel].fader.gain().apply(sample))
  })

  mixed = List.filled_by(block_size, i => {
    desk.master.fader.gain().apply(i32(faded.sum(samples => Int(samples[i]))))
  })

  output = desk.mix(inputs)
  for i, sample in mixed {
    expect output[i] == sample.clamp(-full_scale, full_scale - 1)
  }

  for channel, samples in faded { expect desk.channels[channel].meter == peak_level(samples) }
  expect desk.master.meter == peak_level(mixed)
}
