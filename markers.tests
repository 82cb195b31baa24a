import random
import ./model

// This is ##.
//         ...
//         ...
const flag: u64 = 0b000_000_011

test "a pattern that's added gets the next id, and can be read back" {
  var dictionary = Dictionary.new(3, 2)
  expect dictionary.add(flag) == 0
  expect dictionary.add(0b111_111_100) == 1
  expect dictionary.size() == 2 and dictionary.patterns() == [flag, 0b111_111_100]
  expect dictionary.pattern(0) == flag
  expect dictionary.pattern(each(-1, 2, Int.max_value())) is none
}

test "a turned or mirrored copy of a marker can't be added" {
  var dictionary = Dictionary.of(3, 2, [0b111_111_100, flag])
  form = model.forms(3, flag)[each(0..8)]
  expect dictionary.add(form) fails UnfitPattern { flaw: :too_close(1), .. }
  expect dictionary.size() == 2
}

test "a pattern has to fit the grid, and differ from its own forms" {
  expect Dictionary.of(3, 2, [flag | 0x200]) fails UnfitPattern { flaw: :outside_grid, .. }
  expect Dictionary.of(3, 1, [0]) fails UnfitPattern { flaw: :too_symmetric, .. }
  expect Dictionary.of(3, 3, [flag]) fails UnfitPattern { flaw: :too_symmetric, .. }
}

test "an unfit pattern is named in the message" {
  unfit = UnfitPattern { pattern: 0x1b, flaw: :too_close(4) }
  expect "{unfit}" == "pattern 0x1b is too much like marker 4"
}

test "a pattern is added exactly when all the forms stay apart" (side: Side, seed: u64) {
  var rng = random.new(seed), kept = List<u64>()
  distance = rng.between(1, side * side / 2)
  var dictionary = Dictionary.new(side, distance)
  for _ in 0..5 {
    pattern = rng.next() & dictionary.grid.all_squares()
    if model.are_apart(side, distance, kept + [pattern]) {
      expect dictionary.add(pattern) == kept.size
      kept.push(pattern)
    } else {
      expect dictionary.add(pattern) fails UnfitPattern { .. }
    }

    expect dictionary.patterns() == kept and dictionary.distance == distance
  }
}
