// Checks the rules on dictionaries that are too large for the other tests, where the lookup tables
// do nearly all of the searching.

import markers { Dictionary, Distance, Match, Refusal, Rotation, Side }
import random
import /support/dictionaries { checksum }
import /support/forms { all_forms, first_within }
import /support/samples { random_band, random_bits, worn, worn_under }

// Compares each pattern with every earlier form, without the tables.
simd fn least_difference(forms: [u64]) -> Int {
  var least = 64
  for at in 0..forms.size by 8 {
    for other in forms[..at] { least = min(least, (forms[at] ^ other).count_ones()) }
    for own in forms[at + 1..at + 8] { least = min(least, (forms[at] ^ own).count_ones()) }
  }

  least
}

// Shows each form with as many wrong squares as its hidden ones leave room for.
fn check_samples(dictionary: Dictionary, forms: [u64]) {
  var rng = random.new(1)
  for at, form in forms {
    hidden = rng.below(dictionary.distance)
    wrong = (dictionary.distance - 1 - hidden) / 2
    sample = worn(edit rng, dictionary.grid, form, wrong, hidden)
    found = dictionary.identify(sample) catch refusal {
      if at % 8 >= 4 and refusal == Refusal.mirrored { continue }
      panic("form {at} was refused: {refusal}")
    }

    rotation = Rotation.all.get(at % 8) else panic("reflection {at} was accepted")
    margin = dictionary.distance - 1 - 2 * wrong - hidden
    if found != (Match { id: at / 8, rotation, wrong, margin }) { panic("form {at} was misread") }
  }
}

// Shows forms under a band of wrap with one wrong square too many, which may fit another form.
fn check_refusals(dictionary: Dictionary, forms: [u64]) {
  var rng = random.new(2)
  for _ in 0..2000 {
    count = rng.below(dictionary.distance)
    hidden = random_band(edit rng, dictionary.grid.area(), count)
    most = (dictionary.distance - 1 - count) / 2
    sample = worn_under(edit rng, dictionary.grid, forms[rng.below(forms.size)], most + 1, hidden)
    at = first_within(forms, sample, most)
    found = dictionary.identify(sample) catch refusal {
      is_right = match at {
        some(form) => form % 8 >= 4 and refusal == Refusal.mirrored
        none => refusal == Refusal.unknown
      }

      if is_right { continue }
      panic("a sample was wrongly refused: {refusal}")
    }

    if at != found.id * 8 + Int(found.rotation) { panic("a sample past the limit was accepted") }
  }
}

// A pattern that's one square short of the distance from a form can't be added.
fn check_clashes(edit dictionary: Dictionary, forms: [u64]) {
  var rng = random.new(3)
  for i in 0..2000 {
    apart = dictionary.distance - 1 - i % 2
    flips = random_bits(edit rng, dictionary.grid.all_squares(), apart)
    _ = dictionary.add(forms[rng.below(forms.size)] ^ flips) catch _ { continue }
    panic("a pattern was added {apart} squares from a form")
  }
}

pub fn check_answers(edit dictionary: Dictionary, forms: [u64]) {
  check_samples(dictionary, forms)
  check_refusals(dictionary, forms)
  check_clashes(edit dictionary, forms)
}

pub fn check(side: Side, distance: Distance, size: Size) {
  var dictionary = Dictionary.new(side, distance)
  dictionary.grow_to(size / 2)
  printed = dictionary.patterns()
  dictionary.grow_to(size, seed: 1)
  if dictionary.patterns()[..printed.size] != printed { panic("a pattern changed") }

  forms = all_forms(dictionary.grid, dictionary.patterns())
  if least_difference(forms) < distance { panic("two forms are too close") }
  check_samples(dictionary, forms)
  check_refusals(Dictionary.of(side, distance, dictionary.patterns()), forms)
  check_clashes(edit dictionary, forms)
}

// Offers every pattern at distance 1, which gives the fullest tables that a grid can have. Those
// that are kept have to stand for each pattern with no symmetry.
fn check_filling(side: Side) {
  var dictionary = Dictionary.new(side, 1), lopsided = 0
  grid = dictionary.grid
  for pattern in 0..=grid.all_squares() {
    if not grid.forms(pattern)[1..].has(pattern) { lopsided += 1 }
    _ = dictionary.add(pattern) catch _ { continue }
  }

  if dictionary.size() * 8 != lopsided { panic("{dictionary.size()} markers filled the grid") }
  check_samples(dictionary, all_forms(grid, dictionary.patterns()))
}

// Extends a plant's own markers until the search gives up, and then offers every pattern. Some of
// its own have an even number of dark squares, and some an odd number. Returns the size.
fn check_extending(side: Side, distance: Distance, even: Size, odd: Size) -> Size {
  var dictionary = Dictionary.new(side, distance), rng = random.new(4)
  for _ in 0..100_000 {
    if dictionary.size() == even + odd { break }
    pattern = rng.next() & dictionary.grid.all_squares()
    if (pattern.count_ones() % 2 == 0) != (dictionary.size() < even) { continue }
    _ = dictionary.add(pattern) catch _ { continue }
  }

  if dictionary.size() < even + odd { panic("only {dictionary.size()} of its own markers fit") }
  dictionary.grow_to(1 << dictionary.grid.area()) catch _ {}
  for pattern in 0..=dictionary.grid.all_squares() {
    _ = dictionary.add(pattern) catch _ { continue }
    panic("the search left room beside {even} even markers and {odd} odd ones")
  }

  dictionary.size()
}

// The checksums are of what the first, plain search grew with the default seed and effort.
fn check_repeats(side: Side, distance: Distance, size: Size, expected: u64) {
  var dictionary = Dictionary.new(side, distance)
  dictionary.grow_to(size)
  if checksum(dictionary.patterns()) != expected {
    panic("the seed grew other markers at distance {distance}")
  }
}

fn main() {
  check(side: 4, distance: 2, size: 3_500)
  check(side: 5, distance: 5, size: 1_700)
  check(side: 6, distance: 7, size: 10_000)
  check(side: 6, distance: 11, size: 250)
  check(side: 7, distance: 12, size: 10_000)
  check(side: 8, distance: 15, size: 20_000)
  check(side: 8, distance: 16, size: 12_000)
  check(side: 8, distance: 20, size: 4_000)
  check(side: 8, distance: 28, size: 17)
  check_filling(side: 3)
  check_filling(side: 4)

  for (even, odd) in [(60, 0), (25, 12), (12, 25), (0, 60)] {
    _ = check_extending(side: 4, distance: 4, even, odd)
  }

  // An empty dictionary grows to 106, and one that's nearly all of either kind does about as well.
  for (even, odd) in [(20, 0), (20, 1), (1, 20), (0, 20)] {
    size = check_extending(side: 4, distance: 4, even, odd)
    if size < 95 {
      panic("{even} even markers and {odd} odd ones only grew to {size}")
    }
  }

  check_repeats(side: 6, distance: 12, size: 150, expected: 0xa779_eb68_5440_42a5)
  check_repeats(side: 6, distance: 10, size: 1_500, expected: 0x26a4_c573_bd83_8a79)
  check_repeats(side: 8, distance: 20, size: 6_000, expected: 0xcb8c_9cf9_e23a_9213)
  check_repeats(side: 8, distance: 14, size: 50_000, expected: 0x833e_3ec1_88d6_f8cc)
}
