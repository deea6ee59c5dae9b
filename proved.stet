// Laws that relate several calls.

import ./decibels { Fader, Step, top_step }

// A fader has few enough steps to try them all. The build does that as it makes `tried`, since it
// tests this `where` then, and it stops if any step fails.
type Tried { last: Step } where every step in 0..=last { round_trip(step) == step }

const tried: Tried = Tried { last: top_step }

fn round_trip(step: Step) -> Int { Fader.nearest(Fader { step }.gain().to_decibels()).step }

// Every step converted to a gain and back rounds to the same step.
pub proof fn a_step_survives_the_round_trip(fader: Fader) {
  claim Fader.nearest(fader.gain().to_decibels()) == fader

  prove tried.last == top_step
  prove round_trip(fader.step) == fader.step
}
