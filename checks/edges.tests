// This runs the loops unoptimized. test/edges.sh runs their vector code.
test "loops and slices of every size give the plain answers" (seed: u32) {
  var rng = random.new(seed)
  expect check_each_size(edit rng) succeeds
}
