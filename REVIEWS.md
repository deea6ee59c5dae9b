# Reviews

## 2027-01-06, at 50c57d7
**No bug found.**

### What was tried
From a separate program that adds the package:
- 400,000 random operations against a model in Python, which also checked each conversion's error against floating point. They mixed moves, mutes, unmutes, blocks of 0 to 140 and 86,000 nudges with the conversions, the slice forms, the arithmetic and printing. The inputs favored ties, powers of two, off, both ends of the fader, the largest and smallest Int, parts of a group, and a nudge's length within one of the samples left. Every answer matched, with and without AVX-512, and in a development build.
- The whole of a ramp and a fade of 4,294,967,295 samples, from +12 dB to off. Neither turned back, and both ended at zero with no samples left.
- Nudges of 100,000 to ten million fading faders. Each fader took 50 to 120 ns, whatever the group's size or the amount.
- A full scale of zero, a step out of range and slices of different sizes. Each panics, as README.md says.
- Releasing that program, and proving that its own callback of conversions never panics.

In the package, the tests pass as Wasm and as JavaScript, nudges included. The demo's meters follow its faders, and the benchmark is near README.md's times. The code for arm64 wasn't run, and nor was the full sweep.

### For the owner to decide
Each of these follows from a ticket, README.md or NOTES.md, but could hurt a user. In the first three, two faders start at 0 dB, and the second is 4,800 samples into a fade of 480,000. The pair is then nudged by -200 over 480.

1. **A nudge doesn't turn down a fader that's fading to off.** It reports -200. After 480 samples the first is heard at -20 dB, and the second at -1.06 dB. This is the open question in NOTES.md.
2. **A nudge reaches a fader in a long fade only slowly.** With the fade going to -1 dB, it reports -200. After 480 samples the first is heard at -20 dB, and the second at -0.03 dB. At 48 kHz, the balance takes ten seconds to come back.
3. **A fade to -96 dB stops the whole group from going down.** It reports 0, though the faders are heard at 0 and -0.96 dB.
4. **A slow mute can't be hurried.** From 0 dB, `mute(480_000)` and play 480 samples. After `mute(0)`, and even a move to off over 0, the next sample is still at -0.01 dB.
5. **The faintest 32-bit peaks meter coarsely.** Against 2^31, 63 reads as silence, and 64 and 191 both read -144.49 dB, though they're 9.5 dB apart. The smooth fader's ticket accepted this.

### A gap in the claims
No claim says that a fader remembers the shape it was asked for, and the nudge's claim trusts what it remembers. In a scratch copy, a fade to the present gain was stored as a ramp, and all 99 claims were still proved. A fade from 0 dB to 0 dB over 3, nudged by -600 over 1, then turned samples of 20,000 into 13,340, 6,680, 20. The committed code rightly gives 2,000, 200, 20, and the tests catch that slip.
