// Times growing, reloading and identifying, for dictionaries of several sizes.

import markers { Dictionary, Distance, Rotation, Sample, Side }
import random
import extra/timing
import /support/samples { random_band, worn_under }

data Case { side: Side, distance: Distance, size: Size }

const cases = [
  Case { side: 5, distance: 8, size: 30 },
  Case { side: 6, distance: 11, size: 100 },
  Case { side: 7, distance: 14, size: 1_000 },
  Case { side: 6, distance: 7, size: 5_000 },
  Case { side: 8, distance: 17, size: 5_000 },
  Case { side: 8, distance: 13, size: 100_000 },
  Case { side: 8, distance: 9, size: 1_000_000 },
]

// Hides a run of squares, as a band of wrap would, and flips some of the others.
fn worn_samples(dictionary: Dictionary, wrong: Size, hidden: Size) -> List<Sample> {
  grid = dictionary.grid
  patterns = dictionary.patterns()
  var rng = random.new(1)
  List.filled_by(4096, _ => {
    seen = grid.turn(patterns[rng.below(patterns.size)], Rotation.all[rng.below(4)])
    band = random_band(edit rng, grid.area(), hidden)
    worn_under(edit rng, grid, seen, wrong, band)
  })
}

fn time_identify(dictionary: Dictionary) {
  limit = dictionary.distance - 1
  var rng = random.new(2)
  noise = List.filled_by(4096, _ => Sample { dark: rng.next() & dictionary.grid.all_squares() })
  loads = [
    ("clean", worn_samples(dictionary, 0, 0)),
    ("most hidden", worn_samples(dictionary, 0, limit)),
    ("most wrong", worn_samples(dictionary, limit / 2, 0)),
    ("half of each", worn_samples(dictionary, limit / 4, limit - limit / 4 * 2)),
    ("noise", noise),
  ].map(((name, samples)) => (name, timing.inputs(samples)))

  report = timing.run(timing.Options { time_per_case: 100ms, rounds: 10 }, (edit bench) => {
    for (name, samples) in loads {
      bench.time(name, samples, sample => some(dictionary.identify(sample)) catch _ { none })
    }
  })

  times = report.cases.map(case => "{case.name} {(case.median() / 1000.0).to_fixed(2)}")
  Console.print("  identify, in microseconds: {times.join(", ")}")
}

fn main() {
  for case in cases {
    start = Clock.monotonic()
    var dictionary = Dictionary.new(case.side, case.distance)
    dictionary.grow_to(case.size)
    grown = Clock.monotonic()
    reloaded = Dictionary.of(case.side, case.distance, dictionary.patterns())
    Console.print("{case.side} by {case.side}, distance {case.distance}, {reloaded.size()} markers")
    Console.print("  grow {grown - start}, reload {Clock.monotonic() - grown}")
    time_identify(reloaded)
  }
}
