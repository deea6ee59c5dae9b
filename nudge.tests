import ./decibels { Decibels, Number, Shape, SmoothFader, nudge, off }
import ./helpers { mark, play }

fn group_at(marks: [Number]) -> List<SmoothFader> { marks.map(number => SmoothFader(mark(number))) }

fn rests_at(group: [SmoothFader], marks: [Number]) -> Bool {
  group.map(fader => fader.setting) == marks.map(mark)
    and group.all(fader => fader.samples_left() == 0 and fader.gain() == fader.setting.gain())
}

test "a nudge ramps each fader by the same amount" {
  var group = group_at([0, -6, -20])
  expect nudge(edit group, -60, 2) == -60
  expect group.map(fader => fader.setting) == [mark(-6), mark(-12), mark(-26)]
  expect play(edit group[0], 3) == [15_012, 10_024, 10_024]
  expect play(edit group[2], 3) == [1501, 1002, 1002]
}

test "the group stops when its loudest fader reaches +12 dB" {
  var group = group_at([10, 0, -6])
  expect nudge(edit group, 50, 0) == 20
  expect rests_at(group, [12, 2, -4])
  expect nudge(edit group, 10, 0) == 0
  expect nudge(edit group, -20, 0) == -20
  expect rests_at(group, [10, 0, -6])
}

test "the group stops when its quietest fader reaches -96 dB" {
  var group = group_at([-90, 0])
  expect nudge(edit group, -100, 0) == -60
  expect rests_at(group, [-96, -6])
  expect nudge(edit group, -1, 0) == 0
  expect nudge(edit group, 1_000_000_000, 0) == 180
  expect rests_at(group, [-78, 12])
}

test "the largest amounts take a fader from one end to the other" {
  var group = group_at([12])
  expect nudge(edit group, Int.min_value(), 0) == -1080
  expect nudge(edit group, Int.max_value(), u32.max_value()) == 1080
  expect group[0].setting == mark(12) and group[0].samples_left() == u32.max_value()
}

test "a group with a fader at each end can't move" (tenths: Int, length: u32) {
  var group = group_at([12, 0, -96])
  expect nudge(edit group, tenths, length) == 0
  expect rests_at(group, [12, 0, -96])
}

test "only the faders in a part of an array are nudged, or limit the nudge" {
  var faders = [
    SmoothFader(mark(12)),
    SmoothFader(mark(0)),
    SmoothFader(mark(-6)),
    SmoothFader(mark(-96)),
  ]
  expect nudge(edit faders[1..3], 30, 0) == 30
  expect nudge(edit faders[1..3], -60, 0) == -60
  expect rests_at(faders, [12, -3, -9, -96])
}

test "quick nudges add up" {
  var group = group_at([0])
  expect nudge(edit group, -30, 4) == -30
  expect play(edit group[0], 2) == [18_540, 17_079]
  expect nudge(edit group, -30, 2) == -30
  expect group[0].setting == mark(-6)
  expect play(edit group[0], 3) == [13_552, 10_024, 10_024]
}

test "a muted fader limits the group, and only its step changes" {
  var group = group_at([0, 11])
  group[1].mute(0)
  expect nudge(edit group, 30, 2) == 10
  expect play(edit group[0], 2) == [21_220, 22_440]
  expect play(edit group[1], 2) == [0, 0]
  group[1].unmute(0)
  expect play(edit group[1], 1) == [79_621]
}

test "a muted fader at -96 dB stops the group from going down, until it's set to off" {
  var group = group_at([0, -96])
  group[1].mute(0)
  expect nudge(edit group, -60, 0) == 0
  group[1].move_to(off, each(Shape.all), 0)
  expect nudge(edit group, -60, 0) == -60
  expect play(edit group[0], 1) == [10_024]
}

test "a nudge doesn't hold up a mute" (length: u32) {
  var group = group_at([0])
  group[0].mute(4)
  expect play(edit group[0], 2) == [15_000, 10_000]
  expect nudge(edit group, 30, length) == 30
  expect play(edit group[0], 3) == [5000, 0, 0]
}

// Returns one fader, which has two samples left of its fade to -60 dB.
fn fading_group() -> List<SmoothFader> {
  var group = group_at([0])
  group[0].move_to(mark(-60), :fade, 3)
  expect play(edit group[0], 1) == [2000]
  group
}

test "a nudged fade stays a fade, and takes its samples left or the nudge's length if that's more" {
  length: u32 = each(0, 1, 2, 4)
  var group = fading_group()
  expect nudge(edit group, 200, length) == 200
  expect group[0].setting == mark(-40)
  heard = play(edit group[0], 4)
  expect heard == if length <= 2 { [632, 200, 200, 200] } else { [1125, 632, 356, 200] }
}

test "a long nudge down doesn't make a fade-in louder" {
  (length, level, left) = each((48_000, "-54.10 dB", 43_200), (96_000, "-57.05 dB", 91_200))
  var group = group_at([-60])
  group[0].move_to(mark(0), :fade, 48_000)
  expect nudge(edit group, -10, u32(length)) == -10
  _ = play(edit group[0], 4800)
  expect "{group[0].gain().to_decibels()}" == level
  expect group[0].samples_left() == left
}

test "a fade to the present gain is still a fade when it's nudged" {
  var group = group_at([0])
  group[0].move_to(mark(0), :fade, 3)
  expect nudge(edit group, -600, 1) == -600
  expect play(edit group[0], 3) == [2000, 200, 20]
}

test "a fader whose fade has landed is nudged by a ramp" {
  var group = fading_group()
  expect play(edit group[0], 2) == [200, 20]
  expect nudge(edit group, 200, 2) == 200
  expect play(edit group[0], 2) == [110, 200]
}

test "a ramp stays a ramp through a longer nudge" {
  var group = group_at([0])
  group[0].move_to(mark(-60), :ramp, 2)
  expect play(edit group[0], 1) == [10_010]
  expect nudge(edit group, 200, 2) == 200
  expect play(edit group[0], 2) == [5105, 200]
}

test "a long nudge slows a quick ramp" {
  var group = group_at([0])
  group[0].move_to(mark(-60), :ramp, 2)
  expect play(edit group[0], 1) == [10_010]
  expect nudge(edit group, -200, 4) == -200
  expect play(edit group[0], 4) == [7508, 5006, 2504, 2]
}

test "a slow, quiet fade keeps its pace and its balance while it's nudged in every block" {
  set_time_limit(5m)  // As JavaScript, its 11 million samples take longer than the usual limit.
  var group = group_at([-96, -76])
  group[0].move_to(mark(-20), :fade, 5_760_000)
  group[1].move_to(mark(0), :fade, 5_760_000)
  for block in 1..=12_000 {
    for edit fader in group { _ = play(edit fader, 480) }
    (quiet, loud) = (group[0].gain().to_decibels(), group[1].gain().to_decibels())
    expect quiet.plus(Decibels(19.95)) <= loud <= quiet.plus(Decibels(20.05))
    if block == 6000 { expect "{quiet}, {loud}" == "-57.96 dB, -37.96 dB" }

    tenths = if block % 2 == 1 { 1 } else { -1 }
    expect nudge(edit group, tenths, 480) == tenths
  }
}

test "a longer ramp keeps its time too, and doesn't slow the other faders" {
  var group = group_at([0, 0])
  group[0].mute(0)
  group[0].unmute(4)
  expect nudge(edit group, -60, 2) == -60
  expect play(edit group[0], 4) == [2506, 5012, 7518, 10_024]
  expect play(edit group[1], 2) == [15_012, 10_024]
}

test "a nudge of zero lets a move carry on" {
  var group = fading_group()
  expect nudge(edit group, 0, 100) == 0
  expect play(edit group[0], 3) == [200, 20, 20]
}

test "a nudge that has no room lets a move carry on" {
  var group = fading_group() + group_at([12])
  expect nudge(edit group, 30, 100) == 0
  expect play(edit group[0], 3) == [200, 20, 20]
}

test "a fader that's off stays off, and doesn't limit the group" {
  var group = [SmoothFader(off), SmoothFader(mark(0))]
  tenths = each(30, -30)
  expect nudge(edit group, tenths, 2) == tenths
  expect group[0] == SmoothFader(off) and group[1].setting == mark(0).moved(tenths)
}

test "a fade to off carries on through a nudge" (length: u32) {
  var group = group_at([0, 0])
  group[0].move_to(off, :fade, 4)
  expect play(edit group[0], 1) == [1262]
  expect nudge(edit group, 30, length) == 30
  expect play(edit group[0], 3) == [80, 5, 0]
}

test "a group that's empty, or all off, reports zero" {
  before = List.filled(each(0, 2), SmoothFader(off))
  var group = copy before
  expect nudge(edit group, each(30, -30), 2) == 0
  expect group == before
}
