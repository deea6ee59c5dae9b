// Moves a group of smooth faders by the same number of steps, so that they keep their balance.
//
// The claims spell out the marks, so that they don't share a mistaken constant with the code.

part of decibels

// Makes the group louder by some tenths of a decibel, or quieter if they're negative, and returns
// how far it went. They all stop when one reaches +12 dB or -96 dB. Each takes `length` samples, or
// the rest of its move if that's longer. It fades if it's in a fade, and otherwise ramps. A fader
// that's off is left as it is.
pub fn nudge(edit group: [SmoothFader], tenths: Int, length: u32) -> Int {
  claim is_as_far_as_allowed(old group, tenths, result)
  claim every i in 0..group.size { group[i].is_nudged_from((old group)[i], result, length) }
  claim never allocates

  steps = allowed_steps(group, tenths)
  if steps == 0 { return 0 }
  for i in 0..group.size {
    invariant every j in 0..i { group[j].is_nudged_from((old group)[j], steps, length) }

    group[i].nudge(steps, length)
  }

  steps
}

// Returns as much of the amount as every fader that's on has room for, or 0 if none is on. A step
// is a tenth of a decibel.
fn allowed_steps(group: [SmoothFader], tenths: Int) -> Int {
  claim is_as_far_as_allowed(group, tenths, result)

  var steps = tenths, is_any_on = false
  for at, fader in group {
    // This would be the answer if the group ended here.
    invariant is_as_far_as_allowed(group[..at], tenths, if is_any_on { steps } else { 0 })
    invariant is_any_on == group[..at].any(earlier => earlier.setting.step > 0)
    invariant is_any_on or steps == tenths

    if fader.setting == off { continue }
    step = fader.setting.step
    steps = steps.clamp(lowest_step - step, top_step - step)
    is_any_on = true
  }

  if is_any_on { steps } else { 0 }
}

fn SmoothFader.nudge(edit self, steps: Int, length: u32) {
  // Off is silence, and no boost brings that back.
  if @setting == off { return }

  shape: Shape = if @move.is_fading() { :fade } else { :ramp }
  @move_to(@setting.moved(steps), shape, max(@samples_left(), length))
}

// Whether this is how far the group should go.
spec fn is_as_far_as_allowed(group: [SmoothFader], tenths: Int, went: Int) -> Bool {
  if group.all(fader => fader.setting.step == 0) { return went == 0 }

  end = if tenths > 0 { 1081 } else { 1 }
  all_fit = every fader in group {
    if fader.setting.step > 0 { 1 <= fader.setting.step + went <= 1081 }
  }

  is_at_end = any fader in group { fader.setting.step > 0 and fader.setting.step + went == end }
  min(tenths, 0) <= went <= max(tenths, 0) and all_fit and (went == tenths or is_at_end)
}

// Whether this is what a fader should become when its group goes that far.
spec fn SmoothFader.is_nudged_from(self, before: SmoothFader, went: Int, length: u32) -> Bool {
  if went == 0 or before.setting.step == 0 { return self == before }
  if @setting.step != before.setting.step + went or @is_muted != before.is_muted { return false }
  if @is_muted { return @move == before.move }
  shape: Shape = if before.is_fading() { :fade } else { :ramp }
  @is_starting(before, @setting, shape, max(before.samples_left(), length))
}
