// Checks how long growing takes, by comparing one way of growing with another on the same machine.
// test/growing.sh builds and runs it. In test/, it would also be run unoptimized.

import markers { Dictionary, Distance, Grid, Side, WrapPromise }
import random
import /support/dictionaries { checksum }
import /support/samples { bottom_rows, random_bits }

// `promised` is the distance outside the zone, which is the bottom two rows unless it's given.
data Job {
  side: Side = 8,
  distance: Distance,
  promised: Distance? = none,
  zone: u64? = none,
  both_prints: Bool = false,
  seed: u64 = 0,
  size: Size,
}

fn Job.start(self) -> Dictionary {
  distance = @promised else return Dictionary.new(@side, @distance)
  zone = @zone else bottom_rows(Grid { side: @side }, 2)
  Dictionary.new_wrapped(@side, @distance, WrapPromise { zone, distance })
}

data Grown { patterns: List<u64>, time: Duration }

// Grows `step` markers in each call, until there are enough or there's no room.
fn Job.run(self, step: Size) -> Grown {
  var dictionary = @start()
  start = Clock.monotonic()
  while dictionary.size() < @size {
    next = min(@size, dictionary.size() + step)
    dictionary.grow_to(next, @seed, both_prints: @both_prints) catch _ { break }
  }

  Grown { time: Clock.monotonic() - start, patterns: dictionary.patterns() }
}

// Other programs can hold up either side of a comparison, so it gets this many tries.
const tries = 5

// Growing in steps has to give the same markers as growing at once, in at most twice the time.
fn check_steps(job: Job, step: Size) {
  for _ in 0..tries {
    (at_once, in_steps) = (job.run(job.size), job.run(step))
    Console.print("{job}: {at_once.time} at once, {in_steps.time} in steps of {step}")
    if in_steps.patterns != at_once.patterns { panic("steps gave other markers") }
    if in_steps.time <= at_once.time * 2 { return }
  }

  panic("growing in steps took over twice as long")
}

// Its dictionary has room for thousands of markers, and the larger sizes use that up.
fn random_job(edit rng: random.Rng) -> Job {
  (side, distance) = [(5, 5), (6, 9), (6, 10), (7, 14), (7, 15), (8, 21)][rng.below(6)]
  Job {
    side,
    distance,
    promised: if rng.chance(0.5) { rng.between(1, distance / 2 + 1) } else { none },
    both_prints: rng.chance(0.5),
    seed: rng.next(),
    size: rng.between(500, 8_000),
  }
}

// A tight promise refuses hundreds of patterns for each marker, and still has to take at most eight
// times as long as a light one. Returns a checksum of the markers.
fn check_tight(job: Job) -> u64 {
  for _ in 0..tries {
    (light, tight) = (Job { ..job, promised: 1 }.run(job.size), job.run(job.size))
    Console.print("{job}: {tight.time}, and {light.time} with a light promise")
    if tight.time <= light.time * 8 { return checksum(tight.patterns) }
  }

  panic("a tight promise took over eight times as long")
}

// Its zone is three rows, three columns or as many squares anywhere.
fn random_tight_job(edit rng: random.Rng, shape: Int) -> Job {
  (grid, first) = (Grid { side: 8 }, rng.below(6))
  zone = match shape {
    0 => grid.squares_where((row, _) => first <= row < first + 3)
    1 => grid.squares_where((_, column) => first <= column < first + 3)
    else => random_bits(edit rng, grid.all_squares(), 24)
  }

  // A zone with no symmetry is just as tight with half as many markers.
  size = 32_000 / Set.of(grid.forms(zone)).size
  Job { distance: rng.between(9, 14), promised: 8, zone, seed: rng.next(), size }
}

fn main() {
  var rng = random.new(1)
  for _ in 0..16 {
    check_steps(random_job(edit rng), step: [1, 1, 2, 10][rng.below(4)])
  }

  check_steps(Job { distance: 20, size: 6_000 }, step: 1)
  check_steps(Job { distance: 20, promised: 9, size: 6_000 }, step: 1)

  for i in 0..6 { _ = check_tight(random_tight_job(edit rng, shape: i % 3)) }

  // The checksum is of what a search that compares each pattern with every marker grew.
  sum = check_tight(Job { distance: 14, promised: 10, size: 25_000 })
  if sum != 0x1c43_c5fd_c910_d483 { panic("the seed grew other markers") }
}
