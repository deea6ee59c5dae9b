// The smooth fader in its plainest form, which takes one sample at a time and works in 128 bits.
// It's written from the rules in README.md, and shares nothing with the package.

import ./plain

pub type PlainFader {
  pub readonly step: Int,
  pub readonly gain: u32,
  pub readonly is_muted: Bool = false,
  pub readonly left: Int = 0,
  start: u32 = 0,
  target_step: Int = 0,
  is_fade: Bool = false,
  length: Int = 0,
  // A fade's first level, and that of its last sample.
  first: Int = 0,
  reached: Int = 0,
}

pub fn PlainFader.new(step: Int) -> PlainFader { PlainFader { step, gain: gain_of_step(step) } }

pub fn PlainFader.move_to(edit self, step: Int, is_fade: Bool, length: Int) {
  @step = step
  if not @is_muted { @set_off(step, is_fade, length) }
}

pub fn PlainFader.set_muted(edit self, is_muted: Bool, length: Int) {
  if is_muted != @is_muted or (is_muted and length < @left) {
    @set_off(if is_muted { 0 } else { @step }, is_fade: false, length)
  }

  @is_muted = is_muted
}

// Goes a tenth of a decibel at a time, for as long as every fader that's on can follow.
pub fn nudge(edit group: [PlainFader], tenths: Int, length: Int) -> Int {
  marks = group.filter(fader => fader.step != 0).map(fader => fader.step - 961)
  var went = 0
  while went != tenths and not marks.is_empty() {
    next = went + tenths.sign()
    if marks.any(mark => mark + next > 120 or mark + next < -960) { break }
    went = next
  }

  for edit fader in group {
    if went == 0 or fader.step == 0 { continue }
    fader.move_to(fader.step + went, fader.is_fade and fader.left > 0, max(fader.left, length))
  }

  went
}

fn PlainFader.set_off(edit self, target_step: Int, is_fade: Bool, length: Int) {
  goes_on = is_fade and @is_fade and @left > 0 and plain.gain_of(i32(@reached)) == @gain
  if not goes_on {
    @reached = if @gain == 0 { -96 * 65_536 } else { Int(plain.level_of(@gain)) }
  }

  @first = @reached
  self = PlainFader { ..self, start: @gain, target_step, is_fade, length, left: length }
  if length == 0 { @gain = gain_of_step(target_step) }
}

// Passes one sample, and returns its gain.
pub fn PlainFader.next(edit self) -> u32 {
  if @left == 0 { return @gain }
  @left -= 1
  target = gain_of_step(@target_step)
  @gain = if @left == 0 {
    target
  } else if @is_fade {
    last = if @target_step == 0 { -96 * 65_536 } else { level_of_step(@target_step) }
    @reached = @between(@first, last)
    plain.gain_of(i32(@reached)).clamp(min(@start, target), max(@start, target))
  } else {
    u32(@between(@start, target))
  }

  @gain
}

// Weighs the two ends by how much of the move is left, and how much is done.
fn PlainFader.between(self, first: Int, last: Int) -> Int {
  rounded(i128(first) * i128(@left) + i128(last) * i128(@length - @left), @length)
}

fn level_of_step(step: Int) -> Int { rounded(i128(step - 961) * 65_536, 10) }

fn gain_of_step(step: Int) -> u32 {
  if step == 0 { 0 } else { plain.gain_of(i32(level_of_step(step))) }
}

fn rounded(n: i128, divisor: i128) -> Int { Int((2 * n + divisor).floor_div(2 * divisor)) }
