// Laws that relate several calls.
//
// One more, that a higher level never has a lower gain, is `gain_rises_with_level` in
// proofs/conversions.stet. It's there because the package's own proofs need it.

import ./base2
import ./decibels { Decibels, Fader, FullScale, Gain, Number, SmoothFader, Step, top_step }
import ./proofs/same_as_plain
import ./models/plain

// ---- Conversions and meters ----

// However the package is tuned, every gain has the level that the plain version gives it.
pub proof fn levels_are_the_plain_versions(gain: Gain) {
  claim gain.to_decibels().bits == plain.level_of(gain.bits)

  if gain.bits > 0 { same_as_plain.logarithms_agree(gain.bits) }
}

// And every level has the gain that the plain version gives it.
pub proof fn gains_are_the_plain_versions(level: Decibels) {
  claim level.to_gain().bits == plain.gain_of(level.bits)

  same_as_plain.powers_agree(decibels.exponent_of(level))
}

// A higher gain never reads as a lower level.
pub proof fn level_rises_with_gain(low: Gain, high: Gain) {
  require low.bits <= high.bits
  claim low.to_decibels().bits <= high.to_decibels().bits

  if low.bits > 0 { base2.logarithm_rises(low.bits, high.bits) }
}

// A level is muted only if its gain is under half a unit, which is at -9,864,150.9 units.
pub proof fn only_the_faintest_levels_have_zero_gain(level: Decibels) {
  claim (level.to_gain().bits == 0) == (level.bits <= -9_864_151)

  // The last muted level rounds to zero, so all those below it do. The prover finds the other half.
  spec last = Decibels { bits: -9_864_151 }
  if level.bits <= last.bits { decibels.gain_rises_with_level(level, last) }
}

// A level saturates only if its gain is over 256, which is at 3,156,528.3 units.
pub proof fn only_the_loudest_levels_saturate(level: Decibels) {
  claim (level.to_gain().bits == 0xffff_ffff) == (level.bits > 3_156_528)
}

// A number that's in range reads back just as it was written.
pub proof fn a_number_survives_the_round_trip(number: Number) {
  require -32_768 < number < 32_768
  claim Decibels(number).number() == number
}

// A louder peak never reads lower on a meter, whatever its full scale is.
pub proof fn a_louder_peak_never_reads_lower(low: u32, high: u32, full_scale: FullScale) {
  require low <= high

  spec quiet = Gain.from_ratio(low, full_scale)
  spec loud = Gain.from_ratio(high, full_scale)

  claim quiet.to_decibels().bits <= loud.to_decibels().bits

  level_rises_with_gain(quiet, loud)
}

// A peak at full scale reads exactly 0 dB.
pub proof fn full_scale_reads_0_db(full_scale: FullScale) {
  claim Gain.from_ratio(full_scale, full_scale).to_decibels().bits == 0

  prove Gain.from_ratio(full_scale, full_scale).bits == 1 << 24
  prove base2.logarithm(1 << 24) == 24 << 24
}

// ---- Faders ----

// A fader has few enough steps to try them all. The build does that as it makes `tried_steps`,
// since it tests this `where` then, and it stops if any step fails.
type TriedSteps { last: Step } where every step in 0..=last { step_after_round_trip(step) == step }

const tried_steps: TriedSteps = TriedSteps { last: top_step }

fn step_after_round_trip(step: Step) -> Int {
  Fader.nearest(Fader { step }.gain().to_decibels()).step
}

// Every step converted to a gain and back rounds to the same step.
pub proof fn a_step_survives_the_round_trip(fader: Fader) {
  claim Fader.nearest(fader.gain().to_decibels()) == fader

  prove tried_steps.last == top_step
}

// Raising a fader never lowers its gain.
pub proof fn raising_a_fader_never_lowers_its_gain(fader: Fader, steps: Int) {
  require steps >= 0
  claim fader.gain().bits <= fader.moved(steps).gain().bits

  decibels.gain_rises_with_level(fader.level(), fader.moved(steps).level())
}

// Each step has more gain than those below it, so no part of a fader's travel is dead.
pub proof fn a_higher_step_has_more_gain(low: Fader, high: Fader) {
  require low.step < high.step
  claim low.gain().bits < high.gain().bits

  decibels.gain_rises_with_level(low.level(), high.level())

  // If two steps had the same gain, they couldn't both come back from it.
  a_step_survives_the_round_trip(low)
  a_step_survives_the_round_trip(high)  // The prover finds this half by itself.
}

// A fader has zero gain when it's off, and only then.
pub proof fn only_off_has_zero_gain(fader: Fader) {
  claim (fader.gain().bits == 0) == (fader.step == 0)

  // Zero gain reads as silence, which comes back as off. So no other step can have it.
  a_step_survives_the_round_trip(fader)
}

// A fader at 0 dB leaves the audio exactly as it is.
pub proof fn a_fader_at_0_db_changes_nothing(sample: i32) {
  claim Fader.nearest(Decibels(0)).gain().apply(sample) == sample
}

// ---- Smooth faders ----

// Cutting a block in two changes no sample, and leaves the fader just the same. So nor does any
// other way of cutting it.
pub fn a_cut_changes_no_sample(fader: SmoothFader, samples: [i32], at: Size) -> Bool {
  require at <= samples.size
  claim result

  var whole = copy fader, as_one = copy samples
  whole.play(edit as_one)
  var cut = copy fader, as_two = copy samples
  cut.play(edit as_two[..at])
  cut.play(edit as_two[at..])
  cut == whole and as_two == as_one
}

// The same goes for a block of gains.
pub fn a_cut_changes_no_gain(fader: SmoothFader, room: [Gain], at: Size) -> Bool {
  require at <= room.size
  claim result

  var whole = copy fader, as_one = copy room
  whole.fill_gains(edit as_one)
  var cut = copy fader, as_two = copy room
  cut.fill_gains(edit as_two[..at])
  cut.fill_gains(edit as_two[at..])
  cut == whole and as_two == as_one
}

// The gain that a smooth fader is heading for, going by what it reports.
spec fn goal(fader: SmoothFader) -> Int {
  if fader.is_muted { 0 } else { fader.setting.gain().bits }
}

// A fader counts its samples down, and from the last one on it has exactly its target's gain.
pub proof fn a_move_lands_on_time(fader: SmoothFader, count: Size) {
  claim fader.after(count).samples_left() == max(fader.samples_left() - count, 0)
  claim fader.after(count).gain() == fader.gain_after(count)
  claim if count >= fader.samples_left() { fader.gain_after(count).bits == goal(fader) }
}

// Each gain lies between any earlier one and the target's.
pub proof fn a_move_never_turns_back_or_overshoots(fader: SmoothFader, sooner: Size, later: Size) {
  require sooner <= later

  spec before = fader.gain_after(sooner).bits
  spec after = fader.gain_after(later).bits

  claim before <= after <= goal(fader) or before >= after >= goal(fader)

  decibels.keeps_its_direction(fader, sooner, later)
}

// ---- Nudges ----

// Any two faders that are on stay as far apart in level, to within a level's rounding.
pub fn a_nudge_keeps_the_balance(
  group: [SmoothFader],
  tenths: Int,
  length: u32,
  a: Size,
  b: Size,
) -> Bool {
  require a < group.size, b < group.size
  require group[a].setting.step > 0, group[b].setting.step > 0
  claim result

  var nudged = copy group
  _ = decibels.nudge(edit nudged, tenths, length)
  (level_above(nudged[a], nudged[b]) - level_above(group[a], group[b])).abs() <= 1
}

fn level_above(fader: SmoothFader, other: SmoothFader) -> Int {
  Int(fader.setting.level().bits) - other.setting.level().bits
}

// No fader goes further than was asked or the other way, and none is turned on or off.
pub fn a_nudge_does_no_more_than_was_asked(
  group: [SmoothFader],
  tenths: Int,
  length: u32,
  at: Size,
) -> Bool {
  require at < group.size
  claim result

  var nudged = copy group
  _ = decibels.nudge(edit nudged, tenths, length)
  (before, after) = (group[at].setting.step, nudged[at].setting.step)
  min(tenths, 0) <= after - before <= max(tenths, 0) and (after == 0) == (before == 0)
}

// A nudge down never makes a fade-in louder than it would have been, nor a nudge up a fade-out
// quieter, by more than rounding: no level has a gain that's strictly between the two.
//
// `level` is the one that might lie between. It's a parameter so that the claim covers every level,
// and the lemma can be given it. The answer is a ProofOnly because it's worked out by spec
// functions such as `gain_after`, which can't be run.
pub fn a_nudge_against_a_fade_never_hurries_it(
  group: [SmoothFader],
  tenths: Int,
  length: u32,
  at: Size,
  count: Size,
  level: Decibels,
) -> ProofOnly<Bool> {
  require at < group.size
  proved require group[at].is_fading()
  claim result

  var nudged = copy group
  went = decibels.nudge(edit nudged, tenths, length)
  proof decibels.holds_a_fade_back(group[at], nudged[at], went, length, count, level)
  spec rise = goal(group[at]) - group[at].gain().bits
  spec would_be = group[at].gain_after(count).bits
  spec heard = nudged[at].gain_after(count).bits
  spec is_too_loud = tenths <= 0 and rise >= 0 and heard > level.to_gain().bits > would_be
  spec is_too_quiet = tenths >= 0 and rise <= 0 and heard < level.to_gain().bits < would_be
  proof_only(not is_too_loud and not is_too_quiet)
}
