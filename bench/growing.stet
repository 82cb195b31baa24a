// Checks how long growing takes, by comparing one way of growing with another on the same machine.
// test/growing.sh runs it.

import markers { Dictionary, Distance, Side, WrapPromise }
import random

// `promised` is the distance outside the bottom two rows.
data Job {
  side: Side = 8,
  distance: Distance,
  promised: Distance? = none,
  both_prints: Bool = false,
  seed: u64 = 0,
  size: Size,
}

fn Job.start(self) -> Dictionary {
  distance = @promised else return Dictionary.new(@side, @distance)
  zone = markers.Grid { side: @side }.squares_where((row, _) => row >= @side - 2)
  Dictionary.new_wrapped(@side, @distance, WrapPromise { zone, distance })
}

data Grown { patterns: List<u64>, time: Duration }

// Grows `step` markers in each call, until there are enough or there's no room.
fn Job.run(self, step: Size) -> Grown {
  var dictionary = @start()
  start = Clock.monotonic()
  while dictionary.size() < @size {
    next = min(@size, dictionary.size() + step)
    dictionary.grow_to(next, @seed, both_prints: @both_prints) catch _ { break }
  }

  Grown { time: Clock.monotonic() - start, patterns: dictionary.patterns() }
}

// Other programs can hold up either side of a comparison, so it gets this many tries.
const tries = 5

// Growing in steps has to give the same markers as growing at once, in at most twice the time.
fn check_steps(job: Job, step: Size) {
  for _ in 0..tries {
    (at_once, in_steps) = (job.run(job.size), job.run(step))
    Console.print("{job}: {at_once.time} at once, {in_steps.time} in steps of {step}")
    if in_steps.patterns != at_once.patterns { panic("steps gave other markers") }
    if in_steps.time <= at_once.time * 2 { return }
  }

  panic("growing in steps took over twice as long")
}

// Its dictionary has room for thousands of markers, and the larger sizes use that up.
fn random_job(edit rng: random.Rng) -> Job {
  (side, distance) = [(5, 5), (6, 9), (6, 10), (7, 14), (7, 15), (8, 21)][rng.below(6)]
  Job {
    side,
    distance,
    promised: if rng.chance(0.5) { rng.between(1, distance / 2 + 1) } else { none },
    both_prints: rng.chance(0.5),
    seed: rng.next(),
    size: rng.between(500, 8_000),
  }
}

// A tight promise refuses hundreds of patterns for each marker, and still has to take at most eight
// times as long as a light one. The checksum is of the markers that the first, plain search grew.
fn check_tight(job: Job, expected: u64) {
  for _ in 0..tries {
    (light, tight) = (Job { ..job, promised: 1 }.run(job.size), job.run(job.size))
    Console.print("{job}: {tight.time}, and {light.time} with a light promise")
    var checksum: u64 = 0
    for pattern in tight.patterns { checksum = checksum *% 31 +% pattern }
    if checksum != expected { panic("the seed grew other markers: {checksum.hex(16)}") }
    if tight.time <= light.time * 8 { return }
  }

  panic("a tight promise took over eight times as long")
}

fn main() {
  var rng = random.new(1)
  for _ in 0..16 {
    check_steps(random_job(edit rng), step: [1, 1, 2, 10][rng.below(4)])
  }

  check_steps(Job { distance: 20, size: 6_000 }, step: 1)
  check_steps(Job { distance: 20, promised: 9, size: 6_000 }, step: 1)

  check_tight(Job { distance: 14, promised: 10, size: 25_000 }, expected: 0x1c43_c5fd_c910_d483)
}
