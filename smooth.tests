import random
import ./decibels { Decibels, Fader, Gain, Shape, SmoothFader, off, top_step, zero_gain }
import ./helpers { mark, play }

const longest: u32 = 4_294_967_295

fn take_gains(edit fader: SmoothFader, size: Size) -> List<u32> {
  var gains = List.filled(size, Gain { bits: 999 })
  fader.fill_gains(edit gains)
  gains.map(gain => gain.bits)
}

test "a smooth fader starts at rest" (setting: Fader, sample: i32) {
  var fader = SmoothFader(setting)
  expect fader.setting == setting and fader.gain() == setting.gain() and fader.samples_left() == 0
  expect play(edit fader, 2, sample) == List.filled(2, setting.gain().apply(sample))
  expect take_gains(edit fader, 2) == List.filled(2, setting.gain().bits)
}

test "a ramp carries on from block to block, and reports where it is" {
  var fader = SmoothFader(mark(0))
  fader.move_to(off, :ramp, 4)
  expect play(edit fader, 2) == [15_000, 10_000]
  expect fader.setting == off and fader.gain().bits == 8_388_608 and fader.samples_left() == 2

  before = fader
  expect play(edit fader, 0).is_empty() and take_gains(edit fader, 0).is_empty()
  expect fader == before

  expect play(edit fader, 3) == [5000, 0, 0]
  expect fader.samples_left() == 0
}

test "a ramp saturates, and a move of no length lands at once" {
  var fader = SmoothFader(mark(0))
  fader.move_to(mark(12), :ramp, 2)
  var samples: [i32; 2] = [1_000_000_000, -1_000_000_000]
  fader.play(edit samples)
  expect samples == [2_147_483_647, -2_147_483_648]

  fader.move_to(off, each(Shape.all), 0)
  expect fader.gain() == zero_gain and fader.samples_left() == 0
}

test "the longest ramp creeps up a unit at a time" {
  var fader = SmoothFader(off)
  fader.move_to(mark(0), :ramp, longest)
  gains = take_gains(edit fader, 1000)
  expect gains[..127].all(gain => gain == 0)
  expect gains[127] == 1 and gains.find(2) == 383 and gains[999] == 4
  expect fader.samples_left() == 4_294_966_295
}

test "a ramp's ties go up, whichever way it's going" {
  var fader = SmoothFader(off)
  fader.move_to(mark(-96), :ramp, 4)
  expect take_gains(edit fader, 4) == [67, 133, 200, 266]
  fader.move_to(off, :ramp, 4)
  expect take_gains(edit fader, 4) == [200, 133, 67, 0]
}

test "a fade is even in decibels, as one block or as four" {
  size = each(4, 1)
  var fader = SmoothFader(mark(0)), heard = List<i32>()
  fader.move_to(mark(-60), :fade, 3)
  for _ in 0..4 / size { heard += play(edit fader, size) }
  expect heard == [2000, 200, 20, 20]
}

test "a fade counts silence at either end as -96 dB" {
  var fader = SmoothFader(mark(0))
  fader.move_to(off, :fade, 4)
  expect play(edit fader, 4, 1_000_000) == [63_096, 3981, 251, 0]
  fader.move_to(mark(0), :fade, 4)
  expect fader.gain() == zero_gain
  expect play(edit fader, 4, 1_000_000) == [251, 3981, 63_096, 1_000_000]
}

test "a fade takes over from where a ramp has got to" {
  var fader = SmoothFader(mark(0))
  fader.move_to(off, :ramp, 4)
  _ = play(edit fader, 2)
  fader.move_to(mark(0), :fade, 2)
  expect play(edit fader, 3) == [14_142, 20_000, 20_000]
}

test "a ramp takes over from where a fade has got to" {
  var fader = SmoothFader(mark(0))
  fader.move_to(mark(-60), :fade, 3)
  expect play(edit fader, 1) == [2000]
  fader.move_to(mark(-40), :ramp, 2)
  expect play(edit fader, 3) == [1100, 200, 200]
}

test "a fade to off never rises, even from below -96 dB" {
  var fader = SmoothFader(off)
  fader.move_to(mark(-96), :ramp, 4)
  expect take_gains(edit fader, 1) == [67]
  fader.move_to(off, :fade, 3)
  expect take_gains(edit fader, 3) == [67, 67, 0]
  fader.move_to(off, :fade, 4)
  expect fader.samples_left() == 4
  expect take_gains(edit fader, 4) == [0, 0, 0, 0]
}

test "a fade up from below -96 dB starts at its own level" {
  var fader = SmoothFader(off)
  fader.move_to(mark(-96), :ramp, 266)
  expect take_gains(edit fader, 1) == [1]
  fader.move_to(mark(0), :fade, 3)
  expect take_gains(edit fader, 3) == [1 << 8, 1 << 16, 1 << 24]
}

test "asking for the rest of a quiet fade after each sample doesn't stall it" {
  asks_again = each(false, true)
  var fader = SmoothFader(mark(-96)), gains = List<u32>()
  fader.move_to(mark(-95.9), :fade, 10)
  for _ in 0..10 {
    gains += take_gains(edit fader, 1)
    if asks_again { fader.move_to(mark(-95.9), :fade, fader.samples_left()) }
  }

  expect gains == [266, 267, 267, 267, 267, 268, 268, 268, 269, 269]
}

test "a fade doesn't take over a level that isn't the present gain's" {
  var fader = SmoothFader(off)
  fader.move_to(mark(-96), :ramp, 4)
  expect take_gains(edit fader, 1) == [67]
  fader.move_to(off, :fade, 3)
  expect take_gains(edit fader, 2) == [67, 67]
  fader.move_to(mark(-60), :fade, 2)
  expect take_gains(edit fader, 2) == [1060, 16_777]
}

test "a fade that's asked for again before it has gone half a unit waits, but lands on time" {
  var fader = SmoothFader(mark(0)), gains = List<u32>()
  for left in reverse 1..=20_000 {
    fader.move_to(mark(0.1), :fade, u32(left))
    gains += take_gains(edit fader, 1)
  }

  // It has 6,554 units to go, which is half a unit a sample once 13,108 are left.
  expect gains.find_where(gain => gain != 1 << 24) == 20_000 - 13_108
  expect fader.gain() == mark(0.1).gain() and fader.samples_left() == 0
}

// Many of these are off or near -96 dB, where gains are coarse.
fn any_step(edit rng: random.Rng) -> Fader {
  Fader { step: rng.below(top_step + 1) >> (5 * rng.below(3)) }
}

// Returns a fader that's about to fade. A ramp that's cut short can leave it at any gain.
fn any_fade(edit rng: random.Rng) -> SmoothFader {
  var fader = SmoothFader(any_step(edit rng))
  fader.move_to(any_step(edit rng), :ramp, u32(rng.below(300)))
  _ = take_gains(edit fader, rng.below(4))
  fader.move_to(any_step(edit rng), :fade, u32(rng.below(1 << 32) >> rng.below(32)))
  fader
}

// Returns the gain that's some units of level above a fade's course, after k of its samples.
fn gain_near_course(fade: SmoothFader, k: Int, units: Int) -> u32 {
  (start, target) = (fade.gain().bits, fade.setting.gain().bits)
  first = if start == 0 { Decibels(-96) } else { fade.gain().to_decibels() }
  last = if target == 0 { Decibels(-96) } else { fade.setting.level() }
  level = first.bits + ((Int(last.bits) - first.bits) * k).floor_div(fade.samples_left()) + units
  Decibels { bits: i32(level) }.to_gain().bits.clamp(min(start, target), max(start, target))
}

test "each request for the rest of a fade moves it by at most half a unit of level" (seed: u32) {
  var rng = random.new(seed)
  for _ in 0..20 {
    fade = any_fade(edit rng)
    var fader = copy fade, requests = 0
    samples_per_request = 1 << rng.below(8)
    for k in 1..min(Int(fade.samples_left()), 300) {
      if rng.below(samples_per_request) == 0 {
        fader.move_to(fader.setting, :fade, fader.samples_left())
        requests += 1
      }

      // The extra unit is for the rounding of this sample's own level.
      slack = requests / 2 + 1
      heard = take_gains(edit fader, 1)[0]
      expect gain_near_course(fade, k, -slack) <= heard <= gain_near_course(fade, k, slack)
    }
  }
}

test "while it's muted, a move changes only the step that it will come back to" {
  var fader = SmoothFader(mark(0))
  expect not fader.is_muted
  fader.mute(4)
  expect fader.is_muted and fader.setting == mark(0)
  expect play(edit fader, 2) == [15_000, 10_000]

  fader.move_to(mark(-6), each(Shape.all), 0)
  fader.mute(100)
  expect play(edit fader, 3) == [5000, 0, 0]
  expect fader.is_muted and fader.setting == mark(-6)

  fader.unmute(2)
  expect not fader.is_muted
  expect play(edit fader, 3) == [5012, 10_024, 10_024]
}

test "an instant mute cuts a slow one short" {
  var fader = SmoothFader(mark(0))
  fader.mute(480_000)
  _ = play(edit fader, 480)
  fader.mute(0)
  expect fader.gain() == zero_gain and fader.samples_left() == 0
  if each(false, true) { expect play(edit fader, 1) == [0] }
  fader.unmute(2)
  expect play(edit fader, 2) == [10_000, 20_000]
}

test "muting again starts a new ramp only if it's shorter, and keeps the step" {
  var fader = SmoothFader(mark(0))
  fader.mute(8)
  expect play(edit fader, 2) == [17_500, 15_000]
  fader.move_to(mark(-6), each(Shape.all), 0)

  before = fader
  fader.mute(each(100, 6))
  expect fader == before and fader.samples_left() == 6

  fader.mute(3)
  expect play(edit fader, 3) == [10_000, 5000, 0]
  expect fader.is_muted and fader.setting == mark(-6)
}

test "a mute replaces a fade, and an unmute replaces a mute" {
  var fader = SmoothFader(mark(0))
  fader.move_to(mark(-60), :fade, 3)
  expect play(edit fader, 1) == [2000]
  fader.mute(4)
  expect play(edit fader, 2) == [1500, 1000]
  fader.unmute(2)
  expect play(edit fader, 3) == [510, 20, 20]
}

test "unmuting skips the rest of a fade-in" {
  var fader = SmoothFader(mark(-60))
  fader.move_to(mark(0), :fade, 6)
  expect play(edit fader, 2) == [63, 200]
  fader.mute(2)
  expect play(edit fader, 2) == [100, 0]
  fader.unmute(2)
  expect play(edit fader, 3) == [10_000, 20_000, 20_000]
}

test "unmuting an unmuted fader leaves its move alone" (length: u32) {
  var fader = SmoothFader(mark(0))
  fader.move_to(mark(-60), :fade, 3)
  fader.unmute(length)
  expect play(edit fader, 3) == [2000, 200, 20]
}
