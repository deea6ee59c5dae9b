// Plays four tones through the desk while an engineer moves the faders, and prints the meters.

import decibels { Decibels, Fader }
import ./desk { Block, Desk, Strip, block_size, channel_count, full_scale }

const sample_rate = 48_000

// A triangle wave. Its period is in samples, and divides a block, so one block can be repeated.
data Source { name: Str, period: Int, peak: Decibels }

const sources: [Source; channel_count] = [
  Source { name: "bass", period: 480, peak: Decibels(-12) },
  Source { name: "keys", period: 160, peak: Decibels(-18) },
  Source { name: "voice", period: 96, peak: Decibels(-24) },
  Source { name: "bell", period: 32, peak: Decibels(-36) },
]

fn Source.block(self) -> Block {
  gain = @peak.to_gain()
  var block: Block = [0; block_size]
  for i in 0..block_size {
    distance = (2 * (i % @period) - @period).abs()
    block[i] = gain.apply(i32((2 * distance - @period) * full_scale / @period))
  }

  block
}

fn main() {
  var mixer = Desk {}
  play("Every fader is at 0 dB", edit mixer)

  mixer.channels[0].move_to(Fader.nearest(Decibels(-6)))
  mixer.channels[2].move_to(Fader.nearest(Decibels(9.5)))
  mixer.channels[3].move_to(decibels.off)
  play("The bass comes down, the voice goes up and the bell is off", edit mixer)

  mixer.master.move_to(mixer.master.fader.setting.moved(1000))
  play("The master is pushed as far as it goes", edit mixer)

  mixer.master.move_to(Fader.nearest(Decibels(-30)))
  play("The master is pulled down", edit mixer)

  mixer.master.fader.move_to(Fader.nearest(Decibels(0)), :fade, 3 * sample_rate)
  for second in 1..=3 {
    play("The master fades back to 0 dB: {second} of 3 seconds", edit mixer, seconds: 1)
  }

  mixer.channels[2].mute()
  play("The voice is muted", edit mixer)

  mixer.channels[2].unmute()
  play("The voice is unmuted", edit mixer)
}

// Mixes some audio, and then prints the meters. Five seconds lets them settle.
fn play(title: Str, edit mixer: Desk, seconds: Int = 5) {
  var inputs: [Block; channel_count] = [[0; block_size]; channel_count]
  for i, source in sources { inputs[i] = source.block() }
  for _ in 0..seconds * sample_rate / block_size { _ = mixer.mix(inputs) }

  Console.print(title)
  Console.print("             fader      meter  -60       -40       -20       0")
  for i, source in sources { print_strip(source.name, mixer.channels[i]) }
  print_strip("master", mixer.master)
  Console.print("")
}

fn print_strip(name: Str, strip: Strip) {
  // One light for every 2 dB.
  var lights = ""
  for mark in -60..=0 by 2 {
    lights.push(if strip.meter >= Decibels(decibels.Number(mark)) { '#' } else { '.' })
  }

  if strip.meter > Decibels(0) { lights.add(" CLIP") }
  if strip.fader.is_muted { lights.add(" MUTE") }

  fader = "{strip.fader.setting.level()}".pad_start(10)
  meter = "{strip.meter}".pad_start(10)
  Console.print("  {name.pad_end(6)}{fader} {meter}  {lights}")
}
