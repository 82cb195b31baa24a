import ./model

test "crowding after a flip is that of the flipped pattern" (
  pattern: u64,
  offsets: List<u16>,
  square: u8,
) {
  taken = offsets.map(offset => pattern ^ u64(offset).rotate_left(56))
  bit = Int(square) % 64
  expect measure_crowding(8, taken, pattern).after_flip[bit]
    == measure_crowding(8, taken, pattern ^ (u64(1) << bit)).now
  expect (measure_crowding(8, taken, pattern).now == 0)
    == taken.all(form => model.wrong_squares(form, pattern) >= 8)
}

test "a walk alone finds patterns that stay apart" (grid: Grid, seed: u64) {
  var rng = random.new(seed), patterns = List<u64>()
  distance = rng.between(1, grid.area() / 2)
  for _ in 0..4 {
    taken = patterns.flat_map(pattern => model.forms(grid.side, pattern))
    if walk(grid, distance, taken, edit rng, 20) is some(found) { patterns.push(found) }
  }

  expect patterns.all(pattern => grid.holds(pattern))
  expect model.are_apart(grid.side, distance, patterns)
}
