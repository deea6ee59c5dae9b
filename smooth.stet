// A fader whose gain changes a sample at a time, so that moving it doesn't click.
//
// These are the calls that a user makes. move.stet works out the gains, and smooth_spec.stet has
// the formulas that the claims hold them to. The claims spell out that off is step 0, so that they
// don't share a mistaken constant with the code.

part of decibels

// A ramp is straight in gain, for hiding clicks. A fade is even in decibels, for the ear.
pub type Shape = ramp | fade

pub type SmoothFader {
  // The step that was last asked for, which the gain may not have reached.
  pub readonly setting: Fader,
  // This is true from the moment that it's asked for, while the gain is still on its way down.
  pub readonly is_muted: Bool,
  move: Move,
}
  claim @move.target.step == if @is_muted { 0 } else { @setting.step }

// Returns a fader that's at rest at this step, and unmuted.
pub fn SmoothFader.new(setting: Fader) -> SmoothFader {
  claim result.setting == setting and not result.is_muted
  claim result.gain() == setting.gain() and result.samples_left() == 0
  claim never allocates

  SmoothFader { setting, is_muted: false, move: Move.at_rest(setting) }
}

// Returns the gain of the last sample, or the gain that it rests at.
pub fn SmoothFader.gain(self) -> Gain {
  claim result == @gain_after(0)
  claim never allocates

  @move.gain_at(@move.played)
}

// Returns how many samples of its move remain, which is 0 at rest.
pub fn SmoothFader.samples_left(self) -> u32 {
  claim never allocates

  @move.length - @move.played
}

// Sets off from the present gain, to reach the target's in `length` samples. This replaces any move
// that's under way. A fade that replaces a fade carries on from the level that it had reached, if
// that converts to the present gain. While the fader is muted, this changes only the setting.
pub fn SmoothFader.move_to(edit self, target: Fader, shape: Shape, length: u32) {
  claim @setting == target and @is_muted == old @is_muted
  claim if @is_muted { @move == old @move }
  claim if not @is_muted { @is_starting(old self, target, shape, length) }
  claim never allocates

  if not @is_muted { @move = @move.redirected(target, shape, length) }
  @setting = target
}

// Ramps to zero gain in place of any move, and keeps the setting. A muted fader is left as it is,
// unless this would silence it sooner.
pub fn SmoothFader.mute(edit self, length: u32) {
  claim @is_muted and @setting == old @setting
  claim if old @is_muted and length >= (old self).samples_left() {
    self == old self
  } else {
    @is_starting(old self, Fader { step: 0 }, :ramp, length)
  }

  // Whatever it was doing, it's silent on time, both for this mute and for any earlier one.
  claim every k: Size {
    if k >= length { @gain_after(k).bits == 0 }
  }

  claim if old @is_muted { @samples_left() <= (old self).samples_left() }
  claim never allocates

  if @is_muted and @samples_left() <= length { return }
  @move = @move.redirected(off, :ramp, length)
  @is_muted = true
}

// Ramps to the setting's gain, even if the mute hasn't finished. An unmuted fader is left as it is.
pub fn SmoothFader.unmute(edit self, length: u32) {
  claim not @is_muted and @setting == old @setting
  claim if not old @is_muted { self == old self }
  claim if old @is_muted { @is_starting(old self, @setting, :ramp, length) }
  claim never allocates

  if not @is_muted { return }
  @move = @move.redirected(@setting, :ramp, length)
  @is_muted = false
}

// Scales each sample by its own gain, as `Gain.apply` does, and passes that much time.
pub fn SmoothFader.play(edit self, edit samples: [i32]) {
  claim every i in 0..samples.size {
    samples[i] == (old self).gain_after(i + 1).apply((old samples)[i])
  }

  claim self == (old self).after(samples.size)
  claim never allocates

  moving = min(samples.size, Int(@samples_left()))
  for i in 0..moving {
    samples[i] = @move.gain_at(@move.played + i + 1).apply(samples[i])
  }

  // The rest all have one gain, so a loop of their own is vector code.
  resting = @move.target.gain()
  for i in moving..samples.size { samples[i] = resting.apply(samples[i]) }
  @move.played += u32(moving)
}

// Fills a block with the gains that `play` would use, and passes the same time. Applying them to
// each side lets one fader drive a stereo pair.
pub fn SmoothFader.fill_gains(edit self, edit gains: [Gain]) {
  claim every i in 0..gains.size { gains[i] == (old self).gain_after(i + 1) }
  claim self == (old self).after(gains.size)
  claim never allocates

  moving = min(gains.size, Int(@samples_left()))
  for i in 0..moving { gains[i] = @move.gain_at(@move.played + i + 1) }
  gains[moving..].fill(@move.target.gain())
  @move.played += u32(moving)
}
