import ./model

fn crowd_of(grid: Grid, distance: Int, forms: [u64]) -> Crowd {
  var crowd = Crowd.new(grid.area(), distance)
  for form in forms { crowd.push(form) }
  crowd
}

test "a walk alone finds patterns that stay apart" (grid: Grid, parity: Parity, seed: u64) {
  var rng = random.new(seed), patterns = List<u64>()
  distance = rng.between(1, grid.area() / 2)
  for _ in 0..4 {
    taken = patterns.flat_map(pattern => model.forms(grid.side, pattern))
    var crowd = crowd_of(grid, distance, taken)
    if walk(grid, distance, parity, edit crowd, edit rng, 20) is some(found) {
      patterns.push(found)
    }
  }

  expect patterns.all(pattern => grid.holds(pattern))
  expect model.are_apart(grid.side, distance, patterns)
}

// The total penalty for a pattern's own forms and for those that are taken.
fn plain_crowding(grid: Grid, distance: Int, taken: [u64], pattern: u64) -> Int {
  var total = 0
  for form in grid.forms(pattern)[1..] + taken {
    total += max(0, distance - (form ^ pattern).count_ones()).pow(2)
  }

  total
}

// The walk as it's described, with everything counted afresh for every square of every step.
fn plain_walk(
  grid: Grid,
  distance: Int,
  parity: Parity,
  taken: [u64],
  edit rng: random.Rng,
  max_steps: Size,
) -> u64? {
  var pattern = rng.next() & grid.all_squares(), frozen_until = [0; 64]
  for step in 0..max_steps {
    opposite = if pattern.count_ones() % 2 == 0 { Parity.odd } else { Parity.even }
    if plain_crowding(grid, distance, taken, pattern) == 0 and parity != opposite { return pattern }

    var best = 0, best_rank = Int.max_value()
    for square in 0..grid.area() {
      if frozen_until[square] > step { continue }
      after = plain_crowding(grid, distance, taken, pattern ^ (u64(1) << square))
      rank = after * 256 + Int(rng.next() >> 56)
      if rank < best_rank { (best, best_rank) = (square, rank) }
    }

    pattern ^= u64(1) << best
    frozen_until[best] = step + rng.between(2, 7)
  }

  none
}

test "a walk takes the plain walk's steps" (grid: Grid, parity: Parity, seed: u64) {
  var rng = random.new(seed)
  distance = rng.between(1, grid.area() / 2 + 2)
  taken = List.filled_by(rng.below(30), _ => rng.next() & grid.all_squares())
  var crowd = crowd_of(grid, distance, taken), plain_rng = copy rng
  for _ in 0..2 {
    expect walk(grid, distance, parity, edit crowd, edit rng, 8)
      == plain_walk(grid, distance, parity, taken, edit plain_rng, 8)
    expect rng.next() == plain_rng.next()
  }
}
