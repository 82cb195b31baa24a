import ./model
import ./support/samples { random_bits }

fn walker_among(forms: [u64], grid: Grid, distance: Int, promise: Promise?) -> Walker {
  var walker = Walker.new(grid, distance, promise)
  for form in forms { walker.push(form) }
  walker
}

test "a walk alone finds patterns that stay apart" (grid: Grid, parity: Parity, seed: u64) {
  var rng = random.new(seed), patterns = List<u64>()
  distance = rng.between(1, grid.area() / 2)
  for _ in 0..4 {
    taken = model.all_forms(grid.side, patterns)
    var walker = walker_among(taken, grid, distance, none)
    found = walker.find_gap(parity, edit rng, 20, _ => false)
    if found is some(pattern) { patterns.push(pattern) }
  }

  expect patterns.all(pattern => grid.holds(pattern))
  expect model.are_apart(grid.side, distance, patterns)
}

// The total penalty for a pattern's own forms and for those that are taken.
fn plain_crowding(grid: Grid, distance: Int, taken: [u64], pattern: u64, zone: u64 = 0) -> Int {
  var total = 0
  for form in grid.forms(pattern)[1..] + taken {
    total += max(0, distance - ((form ^ pattern) & ~zone).count_ones()).pow(2)
  }

  total
}

// The same for a promise, under each of these forms of its zone.
fn wrap_crowding(grid: Grid, promise: Promise?, zones: [u64], taken: [u64], pattern: u64) -> Int {
  made = promise else return 0
  zones.sum(zone => plain_crowding(grid, made.distance, taken, pattern, zone))
}

// The walk as it's described, with everything counted afresh for every square of every step.
fn plain_walk(
  grid: Grid,
  distance: Int,
  promise: Promise?,
  parity: Parity,
  taken: [u64],
  edit rng: random.Rng,
  max_steps: Size,
) -> u64? {
  var zones = List<u64>()
  if promise is some(made) {
    for zone in model.forms(grid.side, made.zone) { zones.push_unique(zone) }
  }

  var pattern = rng.next() & grid.all_squares(), frozen_until = [0; 64]
  for step in 0..max_steps {
    opposite = if pattern.count_ones() % 2 == 0 { Parity.odd } else { Parity.even }
    is_apart = plain_crowding(grid, distance, taken, pattern) == 0
    if is_apart
        and wrap_crowding(grid, promise, zones, taken, pattern) == 0
        and parity != opposite {
      return pattern
    }

    free =
      List.filled_by(grid.area(), square => square).filter(square => frozen_until[square] <= step)
    helpful = free.filter(square => zones.any(zone => (zone >> square) & 1 == 0))
    choices = if is_apart and not helpful.is_empty() { helpful } else { free }

    var best = 0, best_rank = Int.max_value()
    for square in choices {
      flipped = pattern ^ (u64(1) << square)
      after = plain_crowding(grid, distance, taken, flipped)
        + wrap_crowding(grid, promise, zones, taken, flipped)
      rank = after * 256 + Int(rng.next() >> 56)
      if rank < best_rank { (best, best_rank) = (square, rank) }
    }

    pattern ^= u64(1) << best
    frozen_until[best] = step + rng.between(2, 7)
  }

  none
}

fn expect_plain_steps(edit rng: random.Rng, grid: Grid, promise: Promise?, parity: Parity) {
  distance = rng.between(1, grid.area() / 2 + 2)
  taken = List.filled_by(rng.below(30), _ => rng.next() & grid.all_squares())
  var walker = walker_among(taken, grid, distance, promise), plain_rng = copy rng
  for _ in 0..2 {
    expect walker.find_gap(parity, edit rng, 8, _ => false)
      == plain_walk(grid, distance, promise, parity, taken, edit plain_rng, 8)
    expect rng.next() == plain_rng.next()
  }
}

test "a walk takes the plain walk's steps" (grid: Grid, parity: Parity, seed: u64) {
  var rng = random.new(seed)
  expect_plain_steps(edit rng, grid, none, parity)
}

test "a walk takes the plain walk's steps under a promise" (grid: Grid, parity: Parity, seed: u64) {
  var rng = random.new(seed)
  zone = random_bits(edit rng, grid.all_squares(), rng.between(0, grid.area()))
  distance = rng.between(1, (grid.area() - zone.count_ones()) / 2 + 1)
  expect_plain_steps(edit rng, grid, Promise { zone, distance }, parity)
}
