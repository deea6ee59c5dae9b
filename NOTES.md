# Notes

## Rules that must always hold
1. **The numbers are right.** Every conversion is within the error that README.md states of a slower and more precise calculation.
2. **A fader stays where I put it.** Every step, converted to a gain and back, rounds to the same step.
3. **Raising a fader never lowers its gain,** and a louder signal never reads lower on a meter.
4. **Off is off.** Zero gain means silence, silence means zero gain, and no boost brings either back.
5. **Too loud stays loud.** A value that's too large to represent saturates. It never wraps around or panics.
6. **It's safe in an audio callback.** No conversion or smooth fader allocates or panics, and nor does a nudge of any amount. Ten million conversions take a few seconds at most, and so do ten million samples of a ramp or a fade. The limit on time is for native builds only.
7. **Integers alone.** The package uses no floating point.
8. **A bit at a time.** No table stands in for the logarithm's squarings or the exponential's multiplications. The fader's table of gains is fine.
9. **Blocks don't matter.** How the audio is cut into blocks never changes a smooth fader's samples, given the same requests at the same samples.
10. **A move goes straight there.** It starts from the present gain, never turns back or overshoots, and lands exactly on its target, on time.
11. **A mute is on time, and stays.** A fader that's muted over N samples is silent from sample N on, whatever it was doing, until it's unmuted. No move raises its gain, and neither a move nor another mute delays that silence.
12. **A nudge keeps the group's balance,** and never goes further than was asked or the other way.
13. **A nudge against a fade never hurries it.** Apart from rounding, a nudge down never makes a fade-in louder than it would have been, nor a nudge up a fade-out quieter.
14. **A fade keeps its course.** Asking for the rest of a fade leaves it on its course, however quiet it is, apart from the rounding of a stored level.

## Other rules that a user would notice
- A tie rounds up, toward plus infinity: half gain turns a sample of 3 into 2, and -3 into -1. Printing is the exception, and rounds a tie away from zero.
- A written number or a sum of levels at or below -32,768 dB becomes silence.
- A level that prints as zero has no sign.
- A move to the present gain still counts down its samples.
- A move's direction comes from the present gain, and not from the last step. So one that cuts a fall short still falls, if its step is above the old target but below the present gain.
- The demo's meters come after their faders, and fall by 20 dB a second until they reach -96 dB.
- The demo's output clips at 24 bits, and the master's meter reads the level before that. An overload too small to move that meter off 0 dB, which is 7 in 2^23, doesn't light CLIP.
