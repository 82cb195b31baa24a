// Measures what MEASUREMENTS.md says about negatives: how many markers and samples are ambiguous,
// how long identifying in either print takes, and how many markers fit for both prints.

import markers { Dictionary, Distance, Refusal, Sample, Side }
import ./plant

fn refusal(dictionary: Dictionary, sample: Sample) -> Refusal? {
  _ = dictionary.identify_either_print(sample) catch given { return given }
  none
}

// Describes the mean time of a call, and the sum of its answers, which keeps it from being skipped.
fn timed(samples: [Sample], call: fn(Sample) -> Size) -> Text {
  start = Clock.monotonic()
  var total = 0, calls = 0
  while Clock.monotonic() - start < 500ms {
    for sample in samples { total += call(sample) }
    calls += samples.size
  }

  micros = F64((Clock.monotonic() - start).micros()) / F64(calls)
  "{micros.to_fixed(3)}us (sum {total})"
}

fn report(side: Side, distance: Distance, size: Size) {
  var dictionary = Dictionary.new(side, distance)
  dictionary.grow_to(size)
  all = dictionary.grid.all_squares()
  var mixed = plant.different_samples(dictionary)
  for i in 0..mixed.size by 2 { mixed[i].dark ^= all }

  clean =
    dictionary.patterns().count(dark => refusal(dictionary, Sample { dark }) == Refusal.ambiguous)
  worn = mixed.count(sample => refusal(dictionary, sample) == Refusal.ambiguous)
  Console.print("{size} of {side} by {side} at distance {distance}")
  Console.print("  ambiguous: {clean} clean markers, {worn} of {mixed.size} samples")

  for is_accepted in [true, false] {
    samples = mixed[..10_000].filter(sample => (refusal(dictionary, sample) is none) == is_accepted)
    time = timed(samples, sample => dictionary.identify_either_print(sample).margin catch _ { 1 })
    Console.print("  {if is_accepted { "accepted" } else { "refused" }}: {time}")
  }
}

fn count_markers(side: Side, distance: Distance) {
  counts = [false, true].map(both_prints => {
    var dictionary = Dictionary.new(side, distance)
    dictionary.grow_to(1_000_000, both_prints: both_prints) catch _ {}
    dictionary.size()
  })

  Console.print(
    "{side} by {side} at distance {distance} fits {counts[0]}, or {counts[1]} for both prints"
  )
}

fn main() {
  report(side: 4, distance: 4, size: 100)
  report(side: 5, distance: 8, size: 50)
  report(side: 6, distance: 12, size: 100)
  report(side: 6, distance: 10, size: 1_500)
  report(side: 8, distance: 20, size: 6_000)
  report(side: 8, distance: 14, size: 50_000)
  report(side: 8, distance: 9, size: 200_000)

  for (side, distance) in [(4, 2), (4, 4), (5, 8), (6, 10), (6, 12), (8, 20)] {
    count_markers(side, distance)
  }
}
