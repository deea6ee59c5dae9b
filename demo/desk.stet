// A small mixing desk for 24-bit audio. Each channel goes through its fader and its meter to one
// bus, which goes through the master's.

import decibels { Decibels, Fader, Gain, SmoothFader, silence }

pub const channel_count = 4
pub const block_size = 480  // 10 ms at 48 kHz.
pub const full_scale = 1 << 23

pub type Sample = i32 where -full_scale <= it < full_scale
pub type Block = [Sample; block_size]

// A meter jumps to each peak, and falls back at 20 dB a second until it's off the scale.
const fall_per_block: Decibels = Decibels(-0.2)
const meter_floor: Decibels = Decibels(-96)

// An ordinary move or mute takes 10 ms, which hides its click and still feels immediate.
const ramp_length = 480

pub data Strip {
  fader: SmoothFader = SmoothFader(Fader { step: decibels.unity_step }),
  meter: Decibels = silence,
}

pub fn Strip.move_to(edit self, target: Fader) { @fader.move_to(target, :ramp, ramp_length) }
pub fn Strip.mute(edit self) { @fader.mute(ramp_length) }
pub fn Strip.unmute(edit self) { @fader.unmute(ramp_length) }

// Applies the fader, and meters what comes out. The samples may go past full scale.
fn Strip.pass(edit self, edit samples: [i32]) {
  // No sample grows more than four times, which is what keeps the bus from overflowing.
  claim every i in 0..samples.size { Int(samples[i]).abs() <= 4 * Int((old samples)[i]).abs() }

  @fader.play(edit samples)
  var peak = 0
  for sample in samples { peak = max(peak, Int(sample).abs()) }

  fallen = if @meter > meter_floor { @meter.plus(fall_per_block) } else { silence }
  @meter = max(fallen, Gain.from_ratio(u32(peak), full_scale).to_decibels())
}

pub data Desk {
  channels: [Strip; channel_count] = [Strip {}; channel_count],
  master: Strip = Strip {},
}

// Mixes one block. The output clips at full scale, and the master's meter shows how far over it
// was.
pub fn Desk.mix(edit self, inputs: [Block; channel_count]) -> Block {
  claim never allocates
  claim never panics

  // Four channels at +12 dB need 4 of the bus's 8 spare bits.
  var bus = [i32(0); block_size]
  for channel, input in inputs {
    invariant every i in 0..block_size { Int(bus[i]).abs() <= channel * 4 * full_scale }

    var samples = [i32(0); block_size]
    for i, sample in input { samples[i] = sample }
    @channels[channel].pass(edit samples)
    for i, sample in samples { bus[i] += sample }
  }

  @master.pass(edit bus)
  var output: Block = [0; block_size]
  for i, sample in bus { output[i] = sample.clamp(-full_scale, full_scale - 1) }
  output
}
