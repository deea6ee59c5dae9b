// Moves a group of smooth faders by the same number of steps, so that they keep their balance.

part of decibels

// Makes the group louder by some tenths of a decibel, or quieter if they're negative, and returns
// how far it went. They all stop when one reaches +12 dB or -96 dB. Each ramps to its new step in
// `length` samples, unless a longer move is under way. A fader that's off is left as it is.
pub fn nudge(edit group: [SmoothFader], tenths: Int, length: u32) -> Int {
  steps = allowed_steps(group, tenths)
  if steps == 0 { return 0 }
  for edit fader in group { fader.nudge(steps, length) }
  steps
}

// Returns as much of the amount as every fader that's on has room for, or 0 if none is on. A step
// is a tenth of a decibel.
fn allowed_steps(group: [SmoothFader], tenths: Int) -> Int {
  var steps = tenths, is_any_on = false
  for fader in group {
    step = fader.setting.step
    if step == 0 { continue }
    steps = steps.clamp(1 - step, top_step - step)
    is_any_on = true
  }

  if is_any_on { steps } else { 0 }
}

fn SmoothFader.nudge(edit self, steps: Int, length: u32) {
  // Off is silence, and no boost brings that back.
  if @setting.step == 0 { return }

  left = @samples_left()
  shape: Shape = if left > length { @move.shape } else { :ramp }
  @move_to(@setting.moved(steps), shape, max(left, length))
}
