test "a smooth fader agrees with the plain one, however its audio is cut into blocks" (seed: u32) {
  var rng = random.new(seed)
  expect check_smooth_fader(edit rng, turns: 200) succeeds
}

test "a nudged group agrees with plain faders, whatever each is doing" (seed: u32) {
  var rng = random.new(seed)
  expect check_group(edit rng, turns: 100) succeeds
}
