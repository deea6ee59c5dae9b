# Notes

## Open questions
None.

## Rules that must always hold
1. **The numbers are right.** Every conversion is within the error that README.md states of a slower and more precise calculation.
2. **A fader stays where I put it.** Every step, converted to a gain and back, rounds to the same step.
3. **Raising a fader never lowers its gain,** and a louder signal never reads lower on a meter.
4. **Off is off.** Zero gain means silence, silence means zero gain, and no boost brings either back.
5. **Too loud stays loud.** A value that's too large to represent saturates. It never wraps around or panics.
6. **It's safe in an audio callback.** A conversion allocates nothing, and ten million take a few seconds at most. The limit on time is for native builds only.
7. **Integers alone.** The package uses no floating point.
8. **A bit at a time.** No table stands in for the logarithm's squarings or the exponential's multiplications. The fader's table of gains is fine.

## Other rules that a user would notice
- A tie rounds up, toward plus infinity: half gain turns a sample of 3 into 2, and -3 into -1. Printing is the exception, and rounds a tie away from zero.
- A tie is judged on the stored level, and not on the number that was written. So `Fader.nearest` takes `Decibels(0.15)` to +0.1 dB, but `Decibels(0.35)` to +0.4 dB.
- `Fader.nearest` gives off for a level that's more than half a step below -96 dB, so a fader is never set more than half a step louder than was asked.
- A written number or a sum of levels at or below -32,768 dB becomes silence.
- The faintest 32-bit peaks may meter coarsely, within the limit that README.md gives. `Gain.from_ratio` rounds a ratio below 2^-25 (-150.515 dB) to zero.
- A level that prints as zero has no sign.
- The demo's meters come after their faders, and fall by 20 dB a second until they reach -96 dB. Its output clips at 24 bits, and the master's meter reads the level before that. An overload too small to move that meter off 0 dB, which is 7 in 2^23, doesn't light CLIP.
