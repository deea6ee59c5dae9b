# decibels
This package converts between decibels and gains, for the faders and meters of a mixing desk. A fader is marked in decibels, but audio is multiplied by a gain, and a meter needs the opposite conversion. The package also has smooth faders, which move without clicks and can be nudged as a group. It uses integers alone, and it's safe to call from an audio callback.

## Getting started
Add it to a program with `stet add PATH/TO/THIS/FOLDER audio/decibels`. This program turns a sample down by 6 dB, and then meters it:

```stet
import audio/decibels { Decibels, Fader, Gain }

fn main() {
  // A fader gives the gain to multiply the audio by.
  fader = Fader.nearest(Decibels(-6))
  sample = fader.gain().apply(20_000)
  Console.print("{sample}")  // 10024

  // A meter shows a peak as a level, here against 16-bit full scale.
  level = Gain.from_ratio(u32(sample.abs()), 32_768).to_decibels()
  Console.print("{level}")  // -10.29 dB
}
```

demo/ is a four-channel desk that plays tones through smooth faders, and prints its meters as they move, fade and mute. You can run it with `stet build demo/main.stet -o tmp/demo && tmp/demo`.

## What you can rely on
**It's proved** that raising a fader never lowers its gain, that every step survives the trip to a gain and back, that off is silent, and that a result that's too large saturates. It's also proved that smooth faders follow their formulas and land on time, however the audio is cut into blocks, and that a nudge keeps the balance of the settings that are on. The package's own native build is checked never to allocate, apart from printing.

**It's only tested** that the two conversions are as accurate as stated below, though that test tries every input. The speed, the printing and the machine code that a build makes are also only tested, and the code for arm64 has never been run.

**Your program panics** if it converts between slices of different sizes, makes a `Fader` with a step that's out of range, or gives `from_ratio` a full scale of zero. It's proved that no call panics otherwise.

[What's proved](#whats-proved) and [What's only tested](#whats-only-tested) have the details. Read the [warnings](#warnings) before you use mutes or nudges with long moves.

## Gains, levels and faders
Gains and levels are fixed-point numbers, and a *unit* on this page is 1 in their `bits`.

| Type | Field | Range |
|-|-|-|
| `Gain` | `bits`, unsigned Q8.24 | From `zero_gain`, through `unity_gain`, to `max_gain`, just under 256. Apart from zero, they run from -144.49 dB to +48.16 dB. |
| `Decibels` | `bits`, signed Q16.16 | ±32,768 dB. The lowest value is `silence`, which prints as `-inf dB`. |
| `Fader` | `step`, from 0 to `top_step` (1,081) | Step 0 is `off`. The rest run from -96 dB to +12 dB in steps of 0.1 dB, with 0 dB at `unity_step`. |

All three compare with `<` and `==`.

| Call | What it does |
|-|-|
| `gain.to_decibels()` | Converts, to **within 0.53 of a unit** (0.000009 dB). Zero gain is silence. |
| `level.to_gain()` | Converts, to **within half a unit plus 4 parts in 100 million**. It saturates above +48.1648 dB, and rounds to zero below -150.515 dB. |
| `gains_to_decibels(gains, edit levels)`, `decibels_to_gains(levels, edit gains)` | Convert a whole slice, with vector instructions. The two slices have to be the same size. |
| `Decibels(-6.5)`, `level.number()` | Go from and to a decimal number with four places. Silence has no number. |
| `gain.apply(sample)` | Scales an i32 sample. |
| `gain.times(other)`, `level.plus(other)` | Combine two stages. Silence plus anything is silence. |
| `Gain.from_ratio(amplitude, full_scale)` | Turns a peak into a gain, for a meter. |
| `Fader.nearest(level)`, `fader.moved(steps)` | Set a fader. It stops at its ends. |
| `fader.level()`, `fader.gain()` | Read a fader. |

A result that's too large saturates. A gain's unit is 2^-24, so very small gains are coarse: half a unit is 0.0003 dB at -60 dB, and 0.017 dB at -96 dB.

That limits a meter on 32-bit audio, since `from_ratio` rounds a peak to a gain, and a ratio below 2^-25 (-150.515 dB) to zero. Against a full scale of 2^31, peaks of 1 to 63 read as silence, 64 reads 6 dB high, and one at -120 dB can be 0.26 dB out. With a full scale of 2^15 or 2^23, nothing is rounded.

## The smooth fader
A gain that jumps makes a click. A `SmoothFader` changes its gain a sample at a time:

```stet
import audio/decibels { Decibels, Fader, SmoothFader }

fn main() {
  var fader = SmoothFader(Fader.nearest(Decibels(0)))

  // Lengths are in samples. These are tiny, so that you can see each one.
  fader.move_to(Fader.nearest(Decibels(-60)), :fade, 3)
  var block = [i32(20_000); 4]
  fader.play(edit block)
  Console.print("{block}")  // [2000, 200, 20, 20]

  fader.mute(4)
  block.fill(20_000)
  fader.play(edit block)
  Console.print("{block}")  // [15, 10, 5, 0]
}
```

| Call | What it does |
|-|-|
| `SmoothFader(setting)` | Starts at rest at a `Fader`'s step, unmuted. |
| `move_to(target, shape, length)` | Moves to a `Fader`'s step, as a `:ramp` or a `:fade`. While it's muted, this changes only the setting. |
| `mute(length)`, `unmute(length)` | Ramp to zero gain, or back to the setting's, in place of any move. Both keep the setting. Neither changes a fader that's already that way, except that a mute replaces one that has more than `length` samples left. |
| `play(edit samples)` | Scales each i32 of a block by its own gain, as `apply` does. |
| `fill_gains(edit gains)` | Fills a block with those gains instead, so that one fader can drive a stereo pair. |
| `setting`, `is_muted` | What was last asked for, even if the gain hasn't got there. |
| `gain()`, `samples_left()` | The gain of the last sample, or of where it rests, and how much of its move remains. |

Only `play` and `fill_gains` pass time, and their blocks can be any size. A move starts from the present gain, and replaces any that's under way. Its length N is a u32. Sample N and all later ones have exactly the target's gain, and with N = 0 it rests there at once. Before that, at sample k, counting from 1:
- A **ramp** is straight in gain, for hiding clicks: start + (target - start) × k / N. The demo's ordinary moves, mutes and unmutes are ramps of 480 samples, or 10 ms.
- A **fade** is even in decibels, for the ear. Its level is first + (last - first) × k / N, from the starting gain's level to the target's, and silence at either end counts as -96 dB. A level that's merely below that counts as itself. Its gain is that level's, held between the starting and target gains.

Each formula is rounded once, to the nearest unit, with ties going up.

When a fade replaces a fade that has samples left, by a request or a nudge, its first level is the one that the old fade had reached, so long as that converts to the present gain. That's the level of the old fade's last sample, or its first level if it has played none. So asking for the rest of a fade leaves it on its course, however quiet it is.

Rounding limits a fade that's replaced very often, by requests or by nudges. Each time can shift it by half a unit of level (0.000008 dB), and those shifts can add up. At 48 kHz, that's up to 0.0008 dB a second if it's replaced in every block of 480, and 0.37 dB a second if it's replaced after every sample. A fade that's slower than that stands still until what's left of it is that steep. It still lands on time.

## Nudging a group
`nudge(edit group, tenths, length)` makes a slice of smooth faders louder by some tenths of a decibel, or quieter if they're negative, and keeps their balance. It returns how far the group went, in tenths.

```stet
import audio/decibels { Decibels, Fader, SmoothFader, nudge }

fn main() {
  var drums = [SmoothFader(Fader.nearest(Decibels(10))), SmoothFader(Fader.nearest(Decibels(-6)))]

  // Ask for 5 dB more, over 480 samples. The first fader only has room for 2 dB.
  went = nudge(edit drums, 50, 480)
  Console.print("{went}")  // 20
  Console.print("{drums[0].setting.level()}, {drums[1].setting.level()}")  // +12.00 dB, -4.00 dB
}
```

- The amount is any Int. It counts from each fader's `setting`, so quick nudges add up.
- The whole group stops when one fader reaches +12 dB or -96 dB, so a nudge never turns a fader off.
- A fader that's in a fade, with samples left, fades to its new step. Any other ramps. It takes `length` samples, or those that its move has left, whichever is more. So the settings keep their balance at once, and the gains have it when every move has landed.
- A muted fader is nudged with the rest, and can limit the group. Only its setting changes.
- A fader whose setting is off is left as it is, even if it's still on its way there, and doesn't limit the group.
- If the result is zero, nothing changes, and moves under way carry on. A group that's empty, or all off, gives zero.

For some of a desk's faders, pass a part of their array, as in `edit faders[8..16]`. If they aren't side by side, copy them into an array, nudge that and copy them back, which allocates nothing.

## Warnings
- **A mute ends a fade, so unmuting ramps all the way to the fade's target.** Mute and unmute a tenth of the way through a fade from -60 dB to 0 dB, and it comes back at 0 dB, which is 54 dB louder than it was.
- **A long nudge replaces a quick move that's under way, and so slows it.** Halfway through a 10 ms ramp from 0 dB to -60 dB, nudge down by 1 dB over a second. Half a second later, it's still at -12 dB.
- **A quick nudge reaches a fader in a long fade only over the rest of that fade.** If ten seconds of it are left, the group is out of balance for those ten seconds.

## Speed
bench/main.stet gives these times for ten million conversions, on one core of a Xeon with AVX-512:

| | In a plain loop | As a slice |
|-|-:|-:|
| Gains to decibels | 0.05 s | 0.04 s |
| Decibels to gains | 0.04 s | 0.035 s |

load/main.stet plays ten minutes of a 64-channel desk in about 5 s, or 9 s without AVX-512. The fader's gains are worked out by the build, and take 4 KB.

A plain loop is that fast because the conversions have no branches, so the compiler turns the loop into vector code. Silence therefore takes as long as any other value. A conversion by itself takes 30 to 50 ns, so if your loop converts through a helper of your own, mark the helper `inline`.

On the same machine, ten million samples through a smooth fader's `play` take this long:

| | In blocks of 480 | One at a time |
|-|-:|-:|
| At rest | 0.006 s | 0.1 s |
| In a ramp | 0.065 s | 0.17 s |
| In a fade | 0.6 s | 0.75 s |

`fill_gains` takes about as long. Only a fader at rest uses vector code, so each sample of a fade costs a division and a conversion by itself.

These times are for native builds. For a browser, build as Wasm. A JavaScript build takes about 5 µs for each conversion.

## What's proved
The proofs are about the source. The machine code that a build makes of it is only tested. So is the accuracy of the two conversions, which faders, fades and meters all rely on.

### Conversions and meters
- Raising any level never lowers its gain. A higher gain never reads as a lower level, and nor does a louder peak through `from_ratio`.
- Zero gain, and no other, converts to silence. It turns every sample into 0.
- Silence and the levels below -150.515 dB convert to zero gain, and no others do.
- The levels above +48.1648 dB convert to `max_gain`, and no others do.
- A peak at full scale reads exactly 0 dB.
- Converting a slice gives exactly what converting its items does.
- Both conversions give exactly the answers of the plain, untuned version in models/plain.stet.

### Arithmetic
- `apply`, `times`, `from_ratio`, `plus` and `Decibels(number)` give the nearest answer that fits, so they never wrap. `plus` keeps silence silent.
- `number()` gives the nearest number, or the higher one in a tie, for every level but silence. A number strictly between ±32,768 reads back as it was written.

### Faders
- Every step, converted to a gain and back, rounds to the same step. The build shows this by trying each step.
- Each step has more gain than those below it, and only off has zero gain. None has a gain of 4 or more.
- Each step has the level nearest to its mark, and its gain is exactly what converting that level gives.
- A fader at 0 dB leaves every sample as it is.
- `Fader.nearest` gives the nearest step, or off for a level more than half a step below -96 dB. A tie goes up, but it's judged on the stored level: `Decibels(0.15)` is stored a little low, and gives +0.1 dB.
- `moved` stops at +12 dB going up, and at off going down.

### Smooth faders
- Moves, mutes and unmutes have exactly the gains that the formulas in "The smooth fader" give, including where a fade replaces a fade. `play` applies each gain to its own sample, and `fill_gains` gives the same ones.
- Cutting a block in two changes no sample or gain, and leaves the fader just the same.
- A move never turns back or overshoots. For a fade to off from below -96 dB, the proof has the build try each gain that's so faint.
- From its last sample on, a move has exactly its target's gain. A muted fader's target is zero, whatever moves are asked for.
- A fader that's muted over N samples is silent from sample N on, whatever it was doing, until it's unmuted. Muting again never delays that.

### Nudges
- A nudge moves the setting of every fader that's on by just what it reports, so the settings keep their balance. The gains that you hear may be out of balance until every move has landed.
- It never goes further than was asked or the other way. It only stops short if that puts a fader on +12 dB going up or -96 dB going down, or if no fader is on.
- Each fader gets the move that "Nudging a group" describes.
- A nudge down never makes a fade-in louder than it would have been, nor a nudge up a fade-out quieter, by more than rounding: at any sample, no level has a gain that's strictly between the two.
- A muted fader changes only its setting, and one that's set to off doesn't change at all. A nudge that reports zero changes nothing.

### In an audio callback
- No call of the package panics, given slices of the same size, a step that's in range and a full scale above zero. Nor does the demo's `mix`, so its bus never overflows.
- Apart from printing, no call of the package allocates, and nor does the demo's `mix`. That's checked for native code that's built here, and not again in your program or for JavaScript.

## What's only tested
- **The two error bounds** are tested by test/sweep.sh, which checks all 2^32 gains and all 2^32 levels against double-precision floating point.
- **The built code's answers** are tested in three ways.
  - The sweep converts every input both as a slice and in a caller's plain loop, with the widest vectors that the machine has. slow/sweep-no-avx512.sh does the same without AVX-512, and has to be run by hand.
  - test/edges.sh mixes extreme and random values in blocks of up to 100, with and without AVX-512. It also covers loops over `apply` and `from_ratio`.
  - test/smooth_faders.sh gives random requests and nudges to smooth faders and to the plain ones in models/plain_fader.stet, also with and without AVX-512.
- **Only some processors are covered.** The scripts run the testing machine's own code, which is x86-64 with AVX2 or AVX-512. The code for x86-64 without AVX2 is only swept by hand, and `stet test --wasm` and `stet test --js` are only run by hand. The code for arm64 has never been run.
- **The speed** is tested by test/speed.sh, which allows 3 s for ten million conversions, or ten million samples of a smooth fader. test/vectors.sh reads the x86-64 machine code of the slice forms and of some typical callers' loops, and fails if one isn't vector code. It wouldn't notice vector code that had become slower.
- A test on random fades checks that asking for the rest of a fade keeps it within half a unit of level of its course, for each request.
- Tests cover printing, including its ties, and what the demo's desk plays and shows.
- test/integers.sh searches the package's source for floating point.
- test/readme.sh checks that the examples above print what their comments say.
- test/callback.sh checks that a program which adds the package can prove that its own callback, with smooth faders and nudges, never panics or allocates.

## Working on the package
The logarithm counts leading zeros, and then finds 24 fraction bits by repeated squaring. The exponential multiplies a constant for each set fraction bit, and shifts the result into range.

| Where | What's there |
|-|-|
| decibels.stet, base2.stet | The two conversions, and the logarithm and exponential under them |
| arithmetic.stet, blocks.stet, fader.stet | Sums on gains and levels, the slice forms, and the fader's steps |
| smooth.stet, nudge.stet | The calls on smooth faders |
| move.stet, smooth_spec.stet | The code that works out a move's gains, and the formulas that it's proved to follow |
| proved.stet, proofs/ | The laws that relate several calls, and the lemmas behind them |
| models/ | Slow, plain versions to compare with, which share nothing with the package |
| checks/ | Programs that compare built code with those models |
| demo/, bench/, load/ | The demo's desk, and two programs for timing |
| test/, slow/ | Scripts that build and run those programs |

NOTES.md has the rules that must always hold. To check a change, run `stet prove --thorough`, and then `stet test --thorough --scripts`.
