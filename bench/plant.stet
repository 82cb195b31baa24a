// Times a plant's whole load: it grows four dictionaries, rebuilds each from its saved patterns,
// and identifies a mix of samples in each. The times go to the log, and checksums of the patterns
// and the answers are printed, so that two builds can be compared.

import markers { Dictionary, Distance, Rotation, Sample, Side }
import random
import /support/dictionaries { checksum, mixed }
import /support/samples { random_band }

data Case { side: Side, distance: Distance, size: Size }

const cases = [
  Case { side: 6, distance: 12, size: 150 },
  Case { side: 6, distance: 10, size: 1_500 },
  Case { side: 8, distance: 20, size: 6_000 },
  Case { side: 8, distance: 14, size: 50_000 },
]

const sample_count = 100_000
const passes = 100

// Eight samples in ten are a marker, one is a reflection and one is random squares. Seven in ten
// have a band of wrap, and each has up to as many wrong squares as that leaves room for. The
// checksums of the answers depend on just these draws.
fn random_sample(edit rng: random.Rng, dictionary: Dictionary) -> Sample {
  grid = dictionary.grid
  pattern = dictionary.pattern(rng.below(dictionary.size())) else panic("the id is in range")
  turned = grid.turn(pattern, Rotation.all[rng.below(4)])
  seen = match rng.below(10) {
    0 => grid.mirror(turned)
    1 => rng.next() & grid.all_squares()
    else => turned
  }

  run = if rng.below(10) < 7 { rng.below(dictionary.distance) } else { 0 }
  hidden = random_band(edit rng, grid.area(), run)
  wrong = rng.between(0, (dictionary.distance - 1 - run) / 2)
  var flips: u64 = 0
  while flips.count_ones() < wrong { flips |= (u64(1) << rng.below(grid.area())) & ~hidden }
  Sample { dark: (seen ^ flips) & ~hidden, hidden }
}

pub fn different_samples(dictionary: Dictionary) -> List<Sample> {
  var rng = random.new(1), samples = Set<Sample>()
  while samples.size < sample_count { samples.add(random_sample(edit rng, dictionary)) }
  samples.keys()
}

fn identify_all(dictionary: Dictionary, samples: [Sample]) -> u64 {
  var sum: u64 = 0
  for _ in 0..passes {
    for sample in samples {
      found = dictionary.identify(sample) catch refusal {
        sum = mixed(sum, u64(Int(refusal)))
        continue
      }

      answer = ((found.id * 4 + Int(found.rotation)) * 64 + found.wrong) * 64 + found.margin
      sum = mixed(sum, u64(answer))
    }
  }

  sum
}

fn grown_patterns(case: Case) -> List<u64> {
  var dictionary = Dictionary.new(case.side, case.distance)
  dictionary.grow_to(case.size)
  dictionary.patterns()
}

fn main() {
  for case in cases {
    name = "{case.size} of {case.side} by {case.side} at distance {case.distance}"
    start = Clock.monotonic()
    saved = grown_patterns(case)
    grown = Clock.monotonic()
    dictionary = Dictionary.of(case.side, case.distance, saved)
    rebuilt = Clock.monotonic()
    samples = different_samples(dictionary)
    sampled = Clock.monotonic()
    answers = identify_all(dictionary, samples)
    identifying = Clock.monotonic() - sampled

    Console.print("{name}: patterns {checksum(saved).hex(16)}, answers {answers.hex(16)}")
    Log.line("  grow {grown - start}, rebuild {rebuilt - grown}, identify {identifying}")
  }
}
