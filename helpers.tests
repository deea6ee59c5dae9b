// What the tests of smooth faders and of nudges share.

import ./decibels { Decibels, Fader, Number, SmoothFader }

// Returns the step that's marked with this many decibels.
pub fn mark(number: Number) -> Fader { Fader.nearest(Decibels(number)) }

// Plays one block, whose samples are all the same.
pub fn play(edit fader: SmoothFader, size: Size, sample: i32 = 20_000) -> List<i32> {
  var samples = List.filled(size, sample)
  fader.play(edit samples)
  samples
}
