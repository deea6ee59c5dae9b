# Notes

## Rules that must always hold
1. **The numbers are right.** Every conversion is within the error that README.md states of a slower and more precise calculation.
2. **A fader stays where I put it.** Every step, converted to a gain and back, rounds to the same step.
3. **Raising a fader never lowers its gain,** and a louder signal never reads lower on a meter.
4. **Off is off.** Zero gain means silence, silence means zero gain, and no boost brings either back.
5. **Too loud stays loud.** A value that's too large to represent saturates. It never wraps around or panics.
6. **It's safe in an audio callback.** No conversion or smooth fader allocates or panics, and nor does a nudge of any amount. Ten million conversions take a few seconds at most, and so do ten million samples of a ramp or a fade. The limit on time is for native builds only.
7. **Integers alone.** The package uses no floating point.
8. **A bit at a time.** No table stands in for the logarithm's squarings or the exponential's multiplications. The fader's table of gains is fine.
9. **Blocks don't matter.** How the audio is cut into blocks never changes a smooth fader's samples, given the same requests at the same samples.
10. **A move goes straight there.** It starts from the present gain, never turns back or overshoots, and lands exactly on its target, on time.
11. **Muted stays muted.** No move raises a muted fader's gain, or holds up its ramp to zero.
12. **A nudge keeps the group's balance,** and never goes further than was asked or the other way.
13. **A nudge against a fade never hurries it.** Apart from rounding, a nudge down never makes a fade-in louder than it would have been, nor a nudge up a fade-out quieter.
14. **A fade keeps its course.** Asking for the rest of a fade leaves it on its course, however quiet it is, apart from the rounding of a stored level.
15. **A mute is on time.** A fader that's muted over N samples is silent from sample N on, whatever it was doing, until it's unmuted. Muting again never delays that.

## Other rules that a user would notice
- A tie rounds up, toward plus infinity: half gain turns a sample of 3 into 2, and -3 into -1. Printing is the exception, and rounds a tie away from zero.
- A tie is judged on the stored level, and not on the number that was written. So `Fader.nearest` takes `Decibels(0.15)` to +0.1 dB, but `Decibels(0.35)` to +0.4 dB.
- `Fader.nearest` gives off for a level that's more than half a step below -96 dB, so a fader is never set more than half a step louder than was asked.
- A written number or a sum of levels at or below -32,768 dB becomes silence.
- The faintest 32-bit peaks may meter coarsely, within the limit that README.md gives. `Gain.from_ratio` rounds a ratio below 2^-25 (-150.515 dB) to zero.
- A level that prints as zero has no sign.
- A smooth fader starts at rest and unmuted. Only playing a block, or filling one with gains, passes time. It reports the last step that was asked for, and the gain of the last sample or of where it rests.
- A move of N samples, from 0 to 4,294,967,295, replaces any that's under way. Sample N and all later ones have the target's gain, and with N = 0 it rests there at once. A move to the present gain still counts down its N samples.
- Before that, sample k of a ramp has the gain start + (target - start) × k / N, rounded once.
- Sample k of a fade has the level first + (last - first) × k / N, rounded once, from the starting gain's level to the target step's. Silence at either end counts as -96 dB, but a level that's merely below -96 dB counts as itself. The gain is that level's, held between the starting and target gains.
- A fade that replaces a fade with samples left, by a request or a nudge, starts instead from the level that the old one had reached: that of its last sample, or its first level if it has played none. It only does so if that level converts to the present gain.
- A move's direction comes from the present gain, and not from the last step. So one that cuts a fall short still falls, if its step is above the old target but below the present gain.
- Muting is a ramp to zero that keeps the step, and unmuting is a ramp to the step's gain. Each replaces any move, and counts from the moment it's asked. A move that's asked for while muted changes only the step. Muting a muted fader starts a new ramp if its length is less than the samples left, and otherwise changes nothing. Unmuting an unmuted one changes nothing.
- A nudge counts in tenths of a decibel from each fader's step, and the whole group stops when any fader, muted or not, reaches +12 dB or -96 dB. So it never turns one off. It reports how far the group went, and if that's zero, nothing changes.
- A nudge leaves a fader whose step is off alone, even on its way there, and that fader limits nothing. A group that's all off reports zero, as an empty one does.
- A nudged fader fades to its new step if it's in a fade that has samples left, and otherwise ramps. It takes the nudge's length or the samples left, whichever is more. That goes for a long ramp or unmute, as well as a fade.
- A nudge's balance and direction are those of the steps. The gains match them once every move has landed.
- The demo's ordinary moves, mutes and unmutes are ramps of 480 samples.
- The demo's meters come after their faders, and fall by 20 dB a second until they reach -96 dB. Its output clips at 24 bits, and the master's meter reads the level before that. An overload too small to move that meter off 0 dB, which is 7 in 2^23, doesn't light CLIP.
