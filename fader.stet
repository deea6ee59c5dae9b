// A fader that runs from -96 dB to +12 dB in steps of 0.1 dB, with an off position below those.
//
// The range stops at -96 dB because gains get coarse. There a gain is 266 units, and its rounding
// moves its level by at most 0.017 dB, which is well inside half a step.
//
// The claims spell out the marks, so that they don't share a mistaken constant with the code.

part of decibels

const steps_per_decibel = 10

// The lowest step that's on, which is marked -96 dB. Only off is below it.
const lowest_step = 1

pub const unity_step = lowest_step + 96 * steps_per_decibel
pub const top_step = unity_step + 12 * steps_per_decibel

pub type Step = Int where 0 <= it <= top_step

pub data Fader { step: Step }

pub Fader is Ordered

// The position below the lowest step. Its level is silence, and its gain is zero.
pub const off: Fader = Fader { step: 0 }

const lowest_level: Decibels = Fader { step: lowest_step }.level()

// Returns the step nearest to a level, or the higher one in a tie. A level above the top gives the
// top, and one that's more than half a step below -96 dB gives off.
pub fn Fader.nearest(level: Decibels) -> Fader {
  claim result.step == (961 + nearest(Int(level.bits) * 10, 1 << 16)).clamp(0, 1081)

  // It's never set more than half a step (3,276.8 units) louder than was asked, so silence is off.
  // Nor is it set that much quieter, if the level is one that it can reach.
  claim result.level().bits <= level.bits + 3277
  claim if -96 << 16 <= level.bits <= 12 << 16 { result.level().bits >= level.bits - 3277 }
  claim never allocates

  steps = shift_rounded(Int(level.bits) * steps_per_decibel, level_fraction_bits)
  Fader { step: (unity_step + steps).clamp(off.step, top_step) }
}

// Returns the level that's marked at this step, which for off is silence.
pub fn Fader.level(self) -> Decibels {
  claim (result == silence) == (@step == 0)
  claim if @step > 0 { result.bits == nearest((@step - 961) * (1 << 16), 10) }
  claim never allocates

  if self == off { return silence }
  scaled = (@step - unity_step) * (1 << level_fraction_bits)
  Decibels { bits: i32((scaled + steps_per_decibel / 2).floor_div(steps_per_decibel)) }
}

// Returns the gain of this step's level.
pub fn Fader.gain(self) -> Gain {
  claim result == @level().to_gain()

  // It's under 4, so a caller needs just two bits of headroom for a fader.
  claim result.bits < 4 << 24
  claim never allocates

  proof base2.power_rises(exponent_of(@level()), exponent_of(Decibels { bits: 12 << 16 }))
  step_gains.gains[@step]
}

// The build converts each step's level in advance. The answers take 4 KB.
type StepGains { gains: [Gain; top_step + 1] }
  claim every step in 0..=top_step { @gains[step] == Fader { step }.level().to_gain() }

const step_gains: StepGains = convert_steps()

fn convert_steps() -> StepGains {
  var gains = [zero_gain; top_step + 1]
  for step in 0..=top_step { gains[step] = Fader { step }.level().to_gain() }
  StepGains { gains }
}

// Returns this fader moved up by some steps, or down if they're negative. It stops at either end.
pub fn Fader.moved(self, steps: Int) -> Fader {
  claim result.step == (@step + steps).clamp(0, top_step)
  claim never allocates

  Fader { step: @step + steps.clamp(off.step - @step, top_step - @step) }
}
