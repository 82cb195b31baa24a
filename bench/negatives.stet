// Measures what README.md says about negatives: how many markers and samples are ambiguous, and how
// long identifying in either print takes.

import markers { Dictionary, Distance, Refusal, Sample, Side }
import ./plant

fn is_ambiguous(dictionary: Dictionary, sample: Sample) -> Bool {
  _ = dictionary.identify_either_print(sample) catch refusal { return refusal == Refusal.ambiguous }
  false
}

const passes = 30

// Describes the mean time of a call, and the sum of its answers, which keeps it from being skipped.
fn timed(samples: [Sample], call: fn(Sample) -> Size) -> Text {
  start = Clock.monotonic()
  var total = 0
  for _ in 0..passes {
    for sample in samples { total += call(sample) }
  }

  micros = F64((Clock.monotonic() - start).micros()) / F64(passes * samples.size)
  "{micros.to_fixed(3)}us (sum {total})"
}

fn report(side: Side, distance: Distance, size: Size) {
  var dictionary = Dictionary.new(side, distance)
  dictionary.grow_to(size)
  all = dictionary.grid.all_squares()
  labeled = plant.different_samples(dictionary)
  var mixed = copy labeled
  for i in 0..mixed.size by 2 { mixed[i].dark ^= all }

  clean = dictionary.patterns().count(dark => is_ambiguous(dictionary, Sample { dark }))
  worn = mixed.count(sample => is_ambiguous(dictionary, sample))
  Console.print("{size} of {side} by {side} at distance {distance}")
  Console.print("  ambiguous: {clean} clean markers, {worn} of {mixed.size} samples")

  once = timed(labeled, sample => dictionary.identify(sample).id catch _ { 0 })
  twice = timed(mixed, sample => {
    swapped = Sample { ..sample, dark: sample.dark ^ all }
    first = dictionary.identify(sample).id catch _ { 0 }
    first + (dictionary.identify(swapped).id catch _ { 0 })
  })

  either = timed(mixed, sample => dictionary.identify_either_print(sample).id catch _ { 0 })
  Console.print("  identify, labels only: {once}")
  Console.print("  identify, once for each print: {twice}")
  Console.print("  identify_either_print: {either}")
}

fn main() {
  report(side: 4, distance: 4, size: 100)
  report(side: 5, distance: 8, size: 50)
  report(side: 6, distance: 12, size: 100)
  report(side: 6, distance: 10, size: 1_500)
  report(side: 8, distance: 20, size: 6_000)
  report(side: 8, distance: 14, size: 50_000)
  report(side: 8, distance: 9, size: 1_000_000)
}
