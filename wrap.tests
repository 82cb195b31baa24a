import random
import ./markers {
  Dictionary, Match, NoRoom, Refusal, Rotation, Sample, Side, UnfitPattern, ZoneOutsideGrid,
}
import ./model
import ./support/dictionaries { add_random, checksum, grown_dictionary, random_dictionary }
import ./support/samples { random_bits, worn_under }

// A 4 by 4 dictionary with distance 6, and its bottom two rows.
const four_by_four: List<u64> = [0xf508, 0x51f2]
const bottom: u64 = 0xff00

// Marker 1 at 90 degrees, with no wear.
const pallet = Sample { dark: 0x00c7, hidden: bottom }

fn as_pallet(wrong: Size, margin: Size) -> Match {
  Match { id: 1, rotation: :clockwise, wrong, margin }
}

test "a pallet that's too hidden to identify is read, if it has the least margin" {
  dictionary = Dictionary.of(4, 6, four_by_four)
  expect dictionary.read_wrapped(pallet, each(0, 2)) == as_pallet(wrong: 0, margin: 2)
  expect dictionary.read_wrapped(pallet, 3) fails :too_weak
  expect dictionary.identify(pallet) fails :too_hidden
}

test "a wrapped reading's margin comes from the form's own clearance" {
  dictionary = Dictionary.of(4, 6, four_by_four)
  worn = Sample { dark: 0x00c6, hidden: bottom }
  expect dictionary.read_wrapped(worn, 0) == as_pallet(wrong: 1, margin: 0)

  one_row = Sample { dark: 0x05c7, hidden: 0xf000 }
  expect dictionary.read_wrapped(one_row, 0) == as_pallet(wrong: 0, margin: 4)
  expect dictionary.identify(one_row) == as_pallet(wrong: 0, margin: 1)
}

test "a wrapped reading's refusal says why" {
  dictionary = Dictionary.of(4, 6, four_by_four)
  expect dictionary.read_wrapped(
    Sample { dark: 0x0039, hidden: bottom },
    each(0, 9),
  ) fails :mirrored
  expect dictionary.read_wrapped(Sample { dark: 0x0038, hidden: bottom }, 0) fails :mirrored
  expect dictionary.read_wrapped(Sample { dark: 0x0066, hidden: bottom }, 0) fails :unknown
  expect dictionary.read_wrapped(Sample { dark: 0x100c7, hidden: bottom }, 0) fails :outside_grid
  expect dictionary.read_wrapped(Sample { dark: 0x00c7, hidden: 0x1ff00 }, 0) fails :outside_grid

  covered = Sample { dark: 0, hidden: 0xffff }
  expect dictionary.read_wrapped(covered, 0) fails :too_hidden
  expect Dictionary.new(4, 6).read_wrapped(covered, 0) fails :unknown
}

test "a dictionary that lacks the newest markers can take a wrapped one for an old one" {
  original = grown_dictionary(6, 12, size: 100)
  var extended = copy original
  extended.grow_to(150, seed: 43)
  sample = Sample { dark: 0x7_a9d8_7cd4, hidden: 0xf_ff00_0000 }
  expect extended.grid.turn(extended.patterns()[145], :upside_down) == sample.dark
  expect extended.read_wrapped(sample, 0)
    == Match { id: 145, rotation: :upside_down, wrong: 0, margin: 1 }
  expect original.read_wrapped(sample, 0)
    == Match { id: 59, rotation: :upright, wrong: 2, margin: 1 }
  expect original.identify(Sample { dark: sample.dark }) fails :unknown
}

test "a blank label under wrap can be read as a pallet, at a least margin of 0" {
  dictionary = grown_dictionary(6, 12, size: 100)
  blank = Sample { dark: 0, hidden: 0x7ffe }
  expect dictionary.read_wrapped(blank, 0)
    == Match { id: 75, rotation: :upside_down, wrong: 2, margin: 0 }
  expect dictionary.read_wrapped(blank, 1) fails :too_weak
  expect dictionary.identify(blank) fails :too_hidden
}

// Anything from none of the squares to all of them.
fn random_zone(edit rng: random.Rng, grid: Grid) -> u64 {
  random_bits(edit rng, grid.all_squares(), rng.between(0, grid.area()))
}

// Works out the clearance of every form, and takes the first answer that applies.
fn plain_reading(forms: [u64], sample: Sample, least_margin: Int) -> Match fails Refusal {
  wrongs = forms.map(form => model.wrong_squares(form, sample.dark, sample.hidden))
  for at, wrong in wrongs {
    clearance = model.clearance(forms, at, sample.hidden)
    if 2 * wrong >= clearance { continue }
    if at % 8 >= 4 { fail :mirrored }

    margin = clearance - 1 - 2 * wrong
    if margin < least_margin { fail :too_weak }
    return Match { id: at / 8, rotation: Rotation.all[at % 8], wrong, margin }
  }

  if wrongs.count(wrong => wrong == 0) >= 2 { fail :too_hidden }
  fail :unknown
}

test "a wrapped reading gets the plain answer, however much is hidden" (side: Side, seed: u64) {
  var rng = random.new(seed)
  dictionary = random_dictionary(edit rng, side, most: 4)
  forms = model.all_forms(side, dictionary.patterns())
  for _ in 0..3 {
    hidden = random_zone(edit rng, dictionary.grid)
    (form, wrong) = (rng.choice(forms) else 0, rng.below(side))
    sample = worn_under(edit rng, dictionary.grid, form, wrong, hidden)
    least_margin = rng.below(side)
    expected = plain_reading(forms, sample, least_margin) catch refusal {
      _ = dictionary.read_wrapped(sample, least_margin) catch given {
        expect given == refusal
        continue
      }

      panic("a sample was read, though {refusal}")
    }

    expect dictionary.read_wrapped(sample, least_margin) == expected
  }
}

test "the wrapped distance falls as the zone grows" {
  (zone, distance) = each((0, 6), (0xf000, 3), (0xff00, 2), (0xfff0, 0))
  expect Dictionary.of(4, 6, four_by_four).wrapped_distance(u64(zone)) == distance
  expect Dictionary.new(4, 6).wrapped_distance(u64(zone)) is none
}

test "a zone beyond the grid can't be measured" {
  dictionary = Dictionary.of(4, 6, four_by_four[..each(0, 2)])
  expect dictionary.wrapped_distance(0x10000) fails ZoneOutsideGrid { zone: 0x10000 }
  expect "{ZoneOutsideGrid { zone: 0x10000 }}" == "zone 0x10000 has a square outside the grid"
}

test "without a promise, a new marker can lower a clearance" {
  var dictionary = Dictionary.of(4, 6, four_by_four)
  expect dictionary.add(0x057c) == 2
  expect dictionary.wrapped_distance(bottom) == 1
  expect dictionary.read_wrapped(pallet, 0) == as_pallet(wrong: 0, margin: 1)
}

test "the wrapped distance is the plain one" (side: Side, seed: u64) {
  var rng = random.new(seed)
  dictionary = random_dictionary(edit rng, side, most: 4)
  zone = random_zone(edit rng, dictionary.grid)
  expect dictionary.wrapped_distance(zone)
    == model.wrapped_distance(side, dictionary.patterns(), zone)
}

test "a promise refuses the patterns that would break it, after the other flaws" {
  promise = Promise { zone: bottom, distance: 2 }
  var dictionary = Dictionary.of_wrapped(4, 6, four_by_four, promise)
  expect dictionary.add(0x057c) fails UnfitPattern { flaw: :too_close_under_wrap(1), .. }
  expect dictionary.add(0x03fc) fails UnfitPattern { flaw: :too_symmetric_under_wrap, .. }
  expect dictionary.add(0x51f2) fails UnfitPattern { flaw: :too_close(1), .. }
  expect dictionary.add(0) fails UnfitPattern { flaw: :too_symmetric, .. }
  expect dictionary.add(0x10000) fails UnfitPattern { flaw: :outside_grid, .. }
  expect dictionary.add(0x02b1) == 2
  expect dictionary.promise == promise and Dictionary.of(4, 6, four_by_four).promise is none
}

test "rebuilding names the first pattern that breaks the promise" {
  expect Dictionary.of_wrapped(4, 6, four_by_four, Promise {
    zone: bottom,
    distance: 3,
  }) fails UnfitPattern { pattern: 0xf508, flaw: :too_symmetric_under_wrap }

  expect Dictionary.of_wrapped(4, 6, four_by_four + [0x057c, 0], Promise {
    zone: bottom,
    distance: 2,
  }) fails UnfitPattern { pattern: 0x057c, flaw: :too_close_under_wrap(1) }
}

test "a flaw under wrap is named in the message" {
  expect "{UnfitPattern { pattern: 0x57c, flaw: :too_close_under_wrap(1) }}"
    == "pattern 0x57c is too like marker 1 under wrap"
  expect "{UnfitPattern { pattern: 0x3fc, flaw: :too_symmetric_under_wrap }}"
    == "pattern 0x3fc is too like its own forms under wrap"
}

test "a zone beyond the grid can't be promised" {
  promise = Promise { zone: 0x10000, distance: 1 }
  expect Dictionary.new_wrapped(4, 6, promise) fails ZoneOutsideGrid { zone: 0x10000 }
  expect Dictionary.of_wrapped(4, 6, [0], promise) fails ZoneOutsideGrid { zone: 0x10000 }
}

fn plainly_keeps(side: Side, patterns: [u64], promise: Promise) -> Bool {
  distance = model.wrapped_distance(side, patterns, promise.zone) else return true
  distance >= promise.distance
}

// Its distance is about as far as a few random patterns can keep.
fn random_promise(edit rng: random.Rng, grid: Grid) -> Promise {
  zone = random_zone(edit rng, grid)
  Promise { zone, distance: max(1, (grid.area() - zone.count_ones()) / 3 - rng.below(3)) }
}

test "a pattern is added exactly when the promise is kept too" (side: Side, seed: u64) {
  var rng = random.new(seed), kept = List<u64>()
  distance = rng.between(1, side * side / 3)
  promise = random_promise(edit rng, Grid { side })
  var dictionary = Dictionary.new_wrapped(side, distance, promise)
  for _ in 0..4 {
    pattern = rng.next() & dictionary.grid.all_squares()
    is_apart = model.are_apart(side, distance, kept + [pattern])
    id = dictionary.add(pattern) catch unfit {
      expect match unfit.flaw {
        :outside_grid | :too_like_own_negative | :too_like_negative(_) => false
        :too_symmetric | :too_close(_) => not is_apart
        :too_symmetric_under_wrap => is_apart and not plainly_keeps(side, [pattern], promise)
        :too_close_under_wrap(other) => is_apart
          and plainly_keeps(side, [pattern], promise)
          and not plainly_keeps(side, [kept[other], pattern], promise)
      }

      continue
    }

    expect id == kept.size and is_apart
    kept.push(pattern)
  }

  expect dictionary.patterns() == kept and plainly_keeps(side, kept, promise)
}

test "growing keeps the promise, whether or not it finds room" (side: Side, seed: u64) {
  var rng = random.new(seed)
  distance = rng.between(1, side * side / 2)
  promise = random_promise(edit rng, Grid { side })
  var dictionary = Dictionary.new_wrapped(side, distance, promise)
  dictionary.grow_to(4, seed, effort: 20) catch no_room { expect no_room.size == dictionary.size() }
  expect model.are_apart(side, distance, dictionary.patterns())
  expect plainly_keeps(side, dictionary.patterns(), promise) and dictionary.promise == promise
}

// The bottom two rows of a 6 by 6 grid.
const two_rows = Promise { zone: 0xf_ff00_0000, distance: 5 }

test "80 markers that are grown under a promise are read with any two squares wrong" {
  var dictionary = Dictionary.new_wrapped(6, 12, two_rows), rng = random.new(1)
  dictionary.grow_to(80)
  patterns = dictionary.patterns()
  expect patterns.size == 80
  expect Dictionary.of_wrapped(6, 12, patterns, two_rows).patterns() == patterns

  // test/wrapped.stet tries every pair of squares.
  for id, pattern in patterns {
    for rotation in Rotation.all {
      form = dictionary.grid.turn(pattern, rotation)
      sample = worn_under(edit rng, dictionary.grid, form, wrong: 2, two_rows.zone)
      found = dictionary.read_wrapped(sample, 0)
      expect (found.id, found.rotation, found.wrong) == (id, rotation, 2)
    }
  }
}

test "a seed repeats its markers under a promise, even if they're saved and grown later" {
  var at_once = Dictionary.new_wrapped(6, 12, two_rows)
  at_once.grow_to(60, seed: 7)
  var later = Dictionary.of_wrapped(6, 12, at_once.patterns()[..each(0, 45)], two_rows)
  later.grow_to(60, seed: 7)
  expect later.patterns() == at_once.patterns()
}

// A dictionary keeps its search from one call to the next, and a rebuilt one starts afresh.
test "what's grown next doesn't depend on how the markers so far were made" (seed: u64) {
  var rng = random.new(seed)
  (side, distance) = [(4, 4), (5, 8), (6, 13)][rng.below(3)]
  promise = random_promise(edit rng, Grid { side })
  var dictionary = Dictionary.new_wrapped(side, distance, promise)
  for _ in 0..6 {
    add_random(edit rng, edit dictionary, tries: 1)
    var rebuilt = Dictionary.of_wrapped(side, distance, dictionary.patterns(), promise)
    (size, next_seed, both_prints) = (dictionary.size() + rng.below(8), rng.next(), rng.chance(0.5))
    dictionary.grow_to(size, next_seed, effort: 20, both_prints) catch _ {}
    rebuilt.grow_to(size, next_seed, effort: 20, both_prints) catch _ {}
    expect dictionary.patterns() == rebuilt.patterns()
  }
}

test "the default seed fills a dictionary under a promise with the markers that it always has" {
  (both_prints, size, sum) =
    each<(Bool, Size, u64)>((false, 123, 0x49d6_7e25_af2b_87a8), (true, 119, 0x056a_8c94_e529_10f5))

  var dictionary = Dictionary.new_wrapped(6, 12, Promise { ..two_rows, distance: 6 })
  expect dictionary.grow_to(1000, both_prints: both_prints) fails NoRoom { size }
  expect dictionary.size() == size and checksum(dictionary.patterns()) == sum
}

test "a promise that no pattern can keep gives no markers" {
  promise = each(Promise { zone: 0xffff, distance: 1 }, Promise { zone: 0, distance: 64 })
  var dictionary = Dictionary.new_wrapped(4, 2, promise)
  expect dictionary.grow_to(1, effort: 100) fails NoRoom { size: 0 }
}

test "growing under a promise leaves no room on a 3 by 3 grid, of either parity" (seed: u64) {
  var rng = random.new(seed)
  promise = Promise {
    zone: random_bits(edit rng, 0x1ff, rng.below(5)),
    distance: rng.between(1, 2),
  }

  var dictionary = Dictionary.new_wrapped(3, rng.between(1, 2), promise)
  expect dictionary.grow_to(100, seed, effort: 1000) fails NoRoom { .. }
  for pattern in 0..=dictionary.grid.all_squares() {
    expect dictionary.add(pattern) fails UnfitPattern { .. }
  }
}

// A walk that kept flipping the border's squares would reach about 50.
test "the search fills a dictionary whose zone hides some squares at every turn" {
  var dictionary =
    Dictionary.new_wrapped(8, 12, Promise { zone: 0xff81_8181_8181_81ff, distance: 12 })
  expect dictionary.grow_to(80) succeeds
}
