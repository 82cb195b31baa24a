// Checks the rules on dictionaries that are too large for the other tests, where the lookup tables
// do nearly all of the searching.

import markers { Dictionary, Distance, Match, Refusal, Rotation, Sample, Side }
import random

// Compares each pattern with every earlier form, without the tables.
simd fn least_difference(forms: [u64]) -> Int {
  var least = 64
  for at in 0..forms.size by 8 {
    for other in forms[..at] { least = min(least, (forms[at] ^ other).count_ones()) }
    for own in forms[at + 1..at + 8] { least = min(least, (forms[at] ^ own).count_ones()) }
  }

  least
}

// Shows each form with as many wrong squares as its hidden ones leave room for.
fn check_samples(dictionary: Dictionary, forms: [u64]) {
  squares = List.filled_by(dictionary.grid.area(), bit => u64(1) << bit)
  var rng = random.new(1)
  for at, form in forms {
    hidden = rng.below(dictionary.distance)
    wrong = (dictionary.distance - 1 - hidden) / 2
    chosen = rng.sample(squares, wrong + hidden)
    covered = chosen[wrong..].sum()
    sample = Sample { dark: form ^ chosen[..wrong].sum() ^ (rng.next() & covered), hidden: covered }
    found = dictionary.identify(sample) catch refusal {
      if at % 8 >= 4 and refusal == Refusal.mirrored { continue }
      panic("form {at} was refused: {refusal}")
    }

    rotation = Rotation.all.get(at % 8) else panic("reflection {at} was accepted")
    margin = dictionary.distance - 1 - 2 * wrong - hidden
    if found != (Match { id: at / 8, rotation, wrong, margin }) { panic("form {at} was misread") }
  }
}

fn check(side: Side, distance: Distance, size: Size) {
  var dictionary = Dictionary.new(side, distance)
  dictionary.grow_to(size / 2)
  printed = dictionary.patterns()
  dictionary.grow_to(size, seed: 1)
  if dictionary.patterns()[..printed.size] != printed { panic("a pattern changed") }

  forms = dictionary.patterns().flat_map(pattern => copy dictionary.grid.forms(pattern)[..])
  if least_difference(forms) < distance { panic("two forms are too close") }
  check_samples(dictionary, forms)
}

fn main() {
  check(side: 4, distance: 2, size: 3_500)
  check(side: 5, distance: 5, size: 1_700)
  check(side: 6, distance: 7, size: 10_000)
  check(side: 6, distance: 11, size: 250)
  check(side: 7, distance: 12, size: 10_000)
  check(side: 8, distance: 15, size: 20_000)
}
