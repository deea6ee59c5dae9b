#!/bin/sh
# A program that adds the package can prove that its own audio callback never panics or allocates.
# That proves the package's lemmas again, and one can fail there although it passes here.
set -e
package=$PWD
program=$(mktemp -d)
trap 'rm -rf "$program"' EXIT
cd "$program"
stet new . tool empty
stet add "$package" audio/decibels
rm -f src/*.tests
cat > src/main.stet <<'END'
import audio/decibels { Fader, Gain, Shape, SmoothFader, nudge, off }

pub fn callback(edit fader: SmoothFader, edit samples: [i32], to: Fader, shape: Shape, n: u32) {
  claim never panics
  claim never allocates

  fader.move_to(to, shape, n)
  fader.play(edit samples)
  fader.mute(fader.samples_left())
  var gains: [Gain; 8] = [fader.gain(); 8]
  fader.fill_gains(edit gains)
  fader.unmute(n)
}

pub fn nudge_in_callback(edit group: [SmoothFader], tenths: Int, n: u32) -> Int {
  claim never panics
  claim never allocates

  nudge(edit group, tenths, n)
}

// Faders that aren't side by side can go through an array.
pub fn nudge_pair(edit kick: SmoothFader, edit snare: SmoothFader, tenths: Int, n: u32) {
  claim never panics
  claim never allocates

  var pair = [kick, snare]
  _ = nudge(edit pair, tenths, n)
  kick = pair[0]
  snare = pair[1]
}

fn main() {
  var fader = SmoothFader(off), samples = [i32(1); 8]
  callback(edit fader, edit samples, Fader { step: 1 }, :fade, 100)
  var group = [fader; 8]
  _ = nudge_in_callback(edit group, 20, 100)
  nudge_pair(edit fader, edit group[3], 20, 100)
}
END
stet prove --thorough
