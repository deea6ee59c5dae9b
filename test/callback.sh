#!/bin/sh
# A program that adds the package can prove that its own audio callback never panics or allocates.
# That proves the package's lemmas again, and one can fail there although it passes here.
set -e
package=$PWD
program=$(mktemp -d)
trap 'rm -rf "$program"' EXIT
cd "$program"
stet new . tool empty
stet add "$package" audio/decibels
rm -f src/*.tests
cat > src/main.stet <<'END'
import audio/decibels { Fader, Gain, Shape, SmoothFader }

pub fn callback(edit fader: SmoothFader, edit samples: [i32], to: Fader, shape: Shape, n: u32) {
  claim never panics
  claim never allocates

  fader.move_to(to, shape, n)
  fader.play(edit samples)
  fader.mute(fader.samples_left())
  var gains: [Gain; 8] = [fader.gain(); 8]
  fader.fill_gains(edit gains)
  fader.unmute(n)
}

fn main() {
  var fader = SmoothFader(Fader { step: 0 }), samples = [i32(1); 8]
  callback(edit fader, edit samples, Fader { step: 1 }, :fade, 100)
}
END
stet prove --thorough
