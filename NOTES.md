# Notes

## Open questions
- **May a table stand in for some of the squarings or multiplications?** SPEC.md names both methods, so the answer has been taken to be no: the logarithm finds its bits one at a time by squaring, and the exponential multiplies once for each set bit. Those steps are over four fifths of the time of load/main.stet. Only the fader's gains are worked out in advance, by that same exponential.

## Rules that must always hold
1. **The numbers are right.** Every conversion is within the error that README.md states of a slower and more precise calculation.
2. **A fader stays where I put it.** Every step, converted to a gain and back, rounds to the same step.
3. **Raising a fader never lowers its gain,** and a louder signal never reads lower on a meter.
4. **Off is off.** Zero gain means silence, silence means zero gain, and no boost brings either back.
5. **Too loud stays loud.** A value that's too large to represent saturates. It never wraps around or panics.
6. **It's safe in an audio callback.** A conversion allocates nothing, and ten million take a few seconds at most.
7. **Integers alone.** The package uses no floating point.

## Other rules that a user would notice
- A tie rounds up, toward plus infinity: half gain turns a sample of 3 into 2, and -3 into -1. Printing is the exception, and rounds a tie away from zero.
- A tie is judged on the stored level, and not on the number that was written. `Decibels(0.15)` is just under 0.15 dB, so its nearest fader step is +0.1 dB.
- `Fader.nearest` gives off for a level that's more than half a step below -96 dB, so a fader is never set more than half a step louder than was asked.
- A written number or a sum of levels at or below -32,768 dB becomes silence.
- `Gain.from_ratio` rounds a ratio below 2^-25 (-150.51 dB) to zero, so the faintest 32-bit samples meter as silence.
- A level that prints as zero has no sign.
- The demo's meters come after their faders, and fall by 20 dB a second until they reach -96 dB. Its output clips at 24 bits, and the master's meter reads the level before that.
