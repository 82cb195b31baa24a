// Draws dictionaries and sums them up, for the tests and benchmarks.

import markers { Dictionary, Distance, Grid, Side, WrapPromise }
import random
import ./samples { random_bits }

// Grows from none, with the default seed and effort.
pub fn grown_dictionary(side: Side, distance: Distance, size: Size) -> Dictionary {
  var dictionary = Dictionary.new(side, distance)
  dictionary.grow_to(size)
  dictionary
}

// Has a random distance, and no markers. With `may_promise`, half of them have a wrap promise.
//
// negatives.tests keeps some seeds for the zones that they give, so don't reorder the draws.
pub fn empty_dictionary(edit rng: random.Rng, side: Side, may_promise: Bool) -> Dictionary {
  grid = Grid { side }
  distance = rng.between(1, grid.area() / 3)
  if not may_promise or rng.chance(0.5) { return Dictionary.new(side, distance) }

  zone = random_bits(edit rng, grid.all_squares(), rng.below(grid.area() / 2))
  Dictionary.new_wrapped(side, distance, WrapPromise { zone, distance: rng.between(1, distance) })
}

// Adds whichever of some random patterns fit, which may be none.
pub fn add_random(edit rng: random.Rng, edit dictionary: Dictionary, tries: Size) {
  for _ in 0..tries {
    _ = dictionary.add(rng.next() & dictionary.grid.all_squares()) catch _ { continue }
  }
}

// Has no promise, and up to `most` markers, at distances of all kinds.
pub fn random_dictionary(edit rng: random.Rng, side: Side, most: Size) -> Dictionary {
  var dictionary = empty_dictionary(edit rng, side, may_promise: false)
  tries = rng.between(1, most)
  add_random(edit rng, edit dictionary, tries)
  dictionary
}

// Depends on each pattern, and on their order.
pub fn checksum(patterns: [u64]) -> u64 {
  var sum: u64 = 0
  for pattern in patterns { sum = mixed(sum, pattern) }
  sum
}

// Takes one more number into a checksum.
pub fn mixed(sum: u64, number: u64) -> u64 { sum *% 31 +% number }
