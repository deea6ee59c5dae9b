# Notes

## Open questions
- **May a table stand in for some of the squarings or multiplications?** SPEC.md names both methods, so the answer has been taken to be no: the logarithm finds its bits one at a time by squaring, and the exponential multiplies once for each set bit. Those steps are over four fifths of the time of load/main.stet. Only the fader's gains are worked out in advance, by that same exponential.
- **Do meters have to be accurate for the faintest 32-bit audio?** The answer has been taken to be no. A peak becomes a `Gain` on its way to a level, and that rounds it to 24 fraction bits. Against a full scale of 2^31, peaks of 1 to 63 read as silence, 64 reads 6 dB high, and one at -120 dB can be 0.26 dB out. With a full scale of 2^15 or 2^23, nothing is rounded. The alternative is a new call that goes straight from a ratio to a level.
- **Should a written half step always round up?** The answer has been taken to be no, since a tie is judged on the stored level. So `Fader.nearest` takes `Decibels(0.15)` to +0.1 dB, but `Decibels(0.35)` to +0.4 dB. The alternative is a new call that sets a fader from the written number.
- **Does the limit on time apply to JavaScript builds?** The answer has been taken to be no. They give the right answers, but take about 45 s for ten million conversions, where Wasm takes under 5 s.

## Rules that must always hold
1. **The numbers are right.** Every conversion is within the error that README.md states of a slower and more precise calculation.
2. **A fader stays where I put it.** Every step, converted to a gain and back, rounds to the same step.
3. **Raising a fader never lowers its gain,** and a louder signal never reads lower on a meter.
4. **Off is off.** Zero gain means silence, silence means zero gain, and no boost brings either back.
5. **Too loud stays loud.** A value that's too large to represent saturates. It never wraps around or panics.
6. **It's safe in an audio callback.** A conversion allocates nothing, and ten million take a few seconds at most.
7. **Integers alone.** The package uses no floating point.

## Other rules that a user would notice
- A tie rounds up, toward plus infinity: half gain turns a sample of 3 into 2, and -3 into -1. Printing is the exception, and rounds a tie away from zero.
- A tie is judged on the stored level, and not on the number that was written.
- `Fader.nearest` gives off for a level that's more than half a step below -96 dB, so a fader is never set more than half a step louder than was asked.
- A written number or a sum of levels at or below -32,768 dB becomes silence.
- `Gain.from_ratio` rounds a ratio below 2^-25 (-150.515 dB) to zero, so the faintest 32-bit samples meter as silence.
- A level that prints as zero has no sign.
- The demo's meters come after their faders, and fall by 20 dB a second until they reach -96 dB. Its output clips at 24 bits, and the master's meter reads the level before that. An overload too small to move that meter off 0 dB, which is 7 in 2^23, doesn't light CLIP.
