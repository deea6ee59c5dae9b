# Reviews

## 2027-01-06, at 50c57d7
**No bug found.**

### What was tried
From a separate program that adds the package:
- 400,000 random operations against a model in Python, which also checked each conversion's error against floating point. They mixed moves, mutes, unmutes, blocks of 0 to 140 and 86,000 nudges with the conversions, the slice forms, the arithmetic and printing. The inputs favored ties, powers of two, off, both ends of the fader, the largest and smallest Int, parts of a group, and a nudge's length within one of the samples left. Every answer matched, with and without AVX-512, and in a development build.
- The whole of a ramp and a fade of 4,294,967,295 samples, from +12 dB to off. Neither turned back, and both ended at zero with no samples left.
- Nudges of 100,000 to ten million fading faders. Each fader took 50 to 120 ns, whatever the group's size or the amount.
- A full scale of zero, a step out of range and slices of different sizes. Each panics, as README.md says.
- Releasing that program, and proving that its own callback of conversions never panics.

In the package, the tests pass as Wasm and as JavaScript, nudges included. The demo's meters follow its faders, and the benchmark is near README.md's times. The code for arm64 wasn't run, and nor was the full sweep.

### For the owner to decide
Each of these follows from a ticket, README.md or NOTES.md, but could hurt a user. In the first three, two faders start at 0 dB, and the second is 4,800 samples into a fade of 480,000. The pair is then nudged by -200 over 480.

1. **A nudge doesn't turn down a fader that's fading to off.** It reports -200. After 480 samples the first is heard at -20 dB, and the second at -1.06 dB. This is the open question in NOTES.md.
2. **A nudge reaches a fader in a long fade only slowly.** With the fade going to -1 dB, it reports -200. After 480 samples the first is heard at -20 dB, and the second at -0.03 dB. At 48 kHz, the balance takes ten seconds to come back.
3. **A fade to -96 dB stops the whole group from going down.** It reports 0, though the faders are heard at 0 and -0.96 dB.
4. **A slow mute can't be hurried.** From 0 dB, `mute(480_000)` and play 480 samples. After `mute(0)`, and even a move to off over 0, the next sample is still at -0.01 dB.
5. **The faintest 32-bit peaks meter coarsely.** Against 2^31, 63 reads as silence, and 64 and 191 both read -144.49 dB, though they're 9.5 dB apart. The smooth fader's ticket accepted this.

### A gap in the claims
No claim says that a fader remembers the shape it was asked for, and the nudge's claim trusts what it remembers. In a scratch copy, a fade to the present gain was stored as a ramp, and all 99 claims were still proved. A fade from 0 dB to 0 dB over 3, nudged by -600 over 1, then turned samples of 20,000 into 13,340, 6,680, 20. The committed code rightly gives 2,000, 200, 20, and the tests catch that slip.

## 2027-01-06, at b98fcdd
**No bug found.** This is a second review of the same code, which looked where the first didn't.

### What was tried
- The full sweep of every gain and level, with and without AVX-512. Both pass.
- A program that adds the package, checked in Python against exact integers and 28-digit logarithms. Its output was right, and was the same as JavaScript, as WASI Wasm, with `--min`, with `--dev` and without AVX-512. It builds for arm64, but there was nothing to run that on. It covered:
  - all 42,025 pairs of 205 edge values, in a loop over interleaved stereo, and in loops that convert the answer of `from_ratio`, `times` or `plus`
  - 20,000 moves that a nudge interrupts, with lengths around each power of two
  - slices of 0 to 99 items at 17 offsets, with nothing written outside them
  - sorting, printing, huge written numbers, and README.md's meter on the lowest i32
  - fades and nudges worked out in a `const`, which match those at run time
- Releasing a callback as a library for C, Wasm and JavaScript. From C, four threads at once gave the same answers, and valgrind saw no bad access, and no allocation by any call.
- Changing a smooth fader's `setting` or `is_muted` from outside, in four ways. None compiles.
- 200,000 blocks of noise and silence through the demo's desk, with random moves and mutes. Its output and meters matched a plain model.
- load/main.stet, which took 4.5 s, or 10.5 s without AVX-512.

### For the owner to decide
These are besides the five above. Each is what the tickets' rules give, but could hurt a user. Times are at 48 kHz.

1. **Unmuting skips the rest of a fade-in.** Fade from -60 dB to 0 dB over 480,000, and play 48,000 samples. Mute over 480 and then unmute over 480, playing each out. It's now at 0 dB, where the fade would have been at -53.88 dB. A fade that's asked for while muted is skipped too.
2. **A slow nudge down holds up a quick cut.** Ramp from 0 dB to -60 dB over 480, play 240 samples, and nudge by -10 over 48,000. After 240 more it's at -6.06 dB, where it would have been at -60 dB. Half a second after the nudge, it's still at -12.02 dB.
3. **A nudge down can make a fade-in much louder,** by turning it into a ramp. Fade from -60 dB to 0 dB over 48,000, and at once nudge by -10 over 48,000. After 4,800 samples it's at -20.91 dB. With a nudge over 47,999, it's at -54.10 dB.
4. **A nudge in every block stalls a slow, quiet fade.** Each new move starts from a rounded gain, so progress of under half a unit is lost. Fade two faders over two minutes, from -96 and -76 dB to -20 and 0 dB. After each block of 480, nudge them by 1 and -1 in turn, over 480. Halfway, they're at -96.00 and -38.04 dB, where they'd have been at -58 and -38 dB. Both still land on time, and nudging in every tenth block doesn't stall them. Asking again in every block for the rest of a fade can stall it too.
5. **A muted fader that's parked at -96 dB stops its group from going down,** though nobody can hear it. With the other fader at 0 dB, a nudge of -60 reports 0.
