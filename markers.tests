import random
import ./calls { Reader, grow_briefly }
import ./model
import ./support/dictionaries { checksum, grown_dictionary, random_dictionary }
import ./support/samples { random_bits, worn }

// This is ##.
//         ...
//         ...
const flag: u64 = 0b000_000_011

test "a pattern that's added gets the next id, and can be read back" {
  var dictionary = Dictionary.new(3, 2)
  expect dictionary.add(flag) == 0
  expect dictionary.add(0b111_111_100) == 1
  expect dictionary.size() == 2 and dictionary.patterns() == [flag, 0b111_111_100]
  expect dictionary.pattern(0) == flag
  expect dictionary.pattern(each(-1, 2, Int.max_value())) is none
}

test "a turned or mirrored copy of a marker can't be added" {
  var dictionary = Dictionary.of(3, 2, [0b111_111_100, flag])
  form = model.forms(3, flag)[each(0..8)]
  expect dictionary.add(form) fails UnfitPattern { flaw: :too_close(1), .. }
  expect dictionary.size() == 2
}

test "a pattern has to fit the grid, and differ from its own forms" {
  expect Dictionary.of(3, 2, [flag | 0x200]) fails UnfitPattern { flaw: :outside_grid, .. }
  expect Dictionary.of(3, 1, [0]) fails UnfitPattern { flaw: :too_symmetric, .. }
  expect Dictionary.of(3, 3, [flag]) fails UnfitPattern { flaw: :too_symmetric, .. }
}

test "a damaged list is refused at its first unfit pattern" {
  turned = model.forms(3, flag)[1]
  expect Dictionary.of(3, 2, [0b111_111_100, flag, turned, 0x200]) fails UnfitPattern {
    pattern: turned,
    flaw: :too_close(1),
  }
}

test "a list that has lost a pattern, or changed its order, still rebuilds" {
  expect Dictionary.of(3, 2, [0b111_111_100, flag]).pattern(1) == flag
  expect Dictionary.of(3, 2, [flag]).pattern(0) == flag
  expect Dictionary.of(3, 2, [flag, 0b111_111_100]).pattern(0) == flag
}

test "an unfit pattern is named in the message" {
  unfit = UnfitPattern { pattern: 0x1b, flaw: :too_close(4) }
  expect "{unfit}" == "pattern 0x1b is too much like marker 4"
  expect "{UnfitPattern { ..unfit, flaw: :outside_grid }}"
    == "pattern 0x1b has a square outside the grid"
  expect "{UnfitPattern { ..unfit, flaw: :too_symmetric }}"
    == "pattern 0x1b is too much like its own turned or mirrored form"
}

test "a pattern is added exactly when all the forms stay apart" (side: Side, seed: u64) {
  var rng = random.new(seed), kept = List<u64>()
  distance = rng.between(1, side * side / 2)
  var dictionary = Dictionary.new(side, distance)
  for _ in 0..5 {
    pattern = rng.next() & dictionary.grid.all_squares()
    if model.are_apart(side, distance, kept + [pattern]) {
      expect dictionary.add(pattern) == kept.size
      kept.push(pattern)
    } else {
      expect dictionary.add(pattern) fails UnfitPattern { .. }
    }

    expect dictionary.patterns() == kept and dictionary.distance == distance
  }
}

// A 6 by 6 dictionary with distance 11.
const six_by_six: List<u64> = [0x9_d2c5_680b, 0x9_2265_b1f5]

test "a worn and covered marker gives its id, rotation and margin" {
  dictionary = Dictionary.of(6, 11, six_by_six)
  seen = dictionary.grid.turn(six_by_six[1], :counterclockwise)
  expect dictionary.identify(Sample { dark: seen })
    == Match { id: 1, rotation: :counterclockwise, wrong: 0, margin: 10 }

  // The top row is hidden, and two other squares are wrong. One more of either is too many.
  expect dictionary.identify(Sample { dark: seen ^ 0x33f, hidden: 0x3f })
    == Match { id: 1, rotation: :counterclockwise, wrong: 2, margin: 0 }
  expect dictionary.identify(Sample { dark: seen ^ 0x33f, hidden: 0x7f }) fails :unknown
  expect dictionary.identify(Sample { dark: seen ^ 0x73f, hidden: 0x3f }) fails :unknown
}

test "a refusal says why" {
  dictionary = Dictionary.of(6, 11, six_by_six)
  expect dictionary.identify(Sample { dark: dictionary.grid.mirror(six_by_six[0]) }) fails :mirrored
  expect dictionary.identify(Sample { dark: six_by_six[0], hidden: 0x7ff }) fails :too_hidden
  expect dictionary.identify(Sample { dark: six_by_six[0] | (1 << 36) }) fails :outside_grid
  expect dictionary.identify(Sample { dark: six_by_six[0], hidden: 1 << 63 }) fails :outside_grid
  expect dictionary.identify(Sample { dark: each(0, 0xf_ffff_ffff) }) fails :unknown
  expect Dictionary.new(6, 11).identify(Sample { dark: six_by_six[0] }) fails :unknown
  expect "{Refusal.mirrored}" == "the sample is a marker's mirror image"
  expect "{Refusal.outside_grid}" == "the sample has a square outside the grid"
  expect "{Refusal.too_hidden}" == "too many squares are hidden to tell markers apart"
  expect "{Refusal.unknown}" == "no marker is close enough to the sample"
  expect "{Refusal.too_weak}" == "a marker fits the sample, but with too little margin"
}

test "a marker is identified under any damage within the limit" (side: Side, seed: u64) {
  var rng = random.new(seed)
  dictionary = random_dictionary(edit rng, side, most: 40)
  for id, pattern in dictionary.patterns() {
    rotation = Rotation.all[rng.below(4)]
    hidden = rng.below(dictionary.distance)
    most_wrong = (dictionary.distance - 1 - hidden) / 2
    wrong = if rng.chance(0.5) { most_wrong } else { rng.between(0, most_wrong) }
    form = model.forms(side, pattern)[rotation.degrees / 90]
    expect dictionary.identify(worn(edit rng, dictionary.grid, form, wrong, hidden))
      == Match { id, rotation, wrong, margin: dictionary.distance - 1 - 2 * wrong - hidden }
  }
}

test "a clean reflection is refused, however much is hidden" (side: Side, seed: u64) {
  var rng = random.new(seed)
  dictionary = random_dictionary(edit rng, side, most: 40)
  for pattern in dictionary.patterns() {
    reflection = model.forms(side, pattern)[rng.between(4, 7)]
    hidden = rng.between(0, dictionary.distance + 1)
    sample = worn(edit rng, dictionary.grid, reflection, 0, hidden)
    if hidden < dictionary.distance {
      expect dictionary.identify(sample) fails :mirrored
    } else {
      expect dictionary.identify(sample) fails :too_hidden
    }
  }
}

// Tries every form of every marker, as the spec words it.
fn expect_plain_answer(dictionary: Dictionary, forms: [u64], sample: Sample) {
  hidden = model.wrong_squares(sample.hidden, 0)
  for at, form in forms {
    wrong = model.wrong_squares(form, sample.dark, sample.hidden)
    if 2 * wrong + hidden >= dictionary.distance { continue }
    if at % 8 >= 4 {
      expect dictionary.identify(sample) fails :mirrored
    } else {
      margin = dictionary.distance - 1 - 2 * wrong - hidden
      expect dictionary.identify(sample)
        == Match { id: at / 8, rotation: Rotation.all[at % 8], wrong, margin }
    }

    return
  }

  if hidden >= dictionary.distance {
    expect dictionary.identify(sample) fails :too_hidden
  } else {
    expect dictionary.identify(sample) fails :unknown
  }
}

test "damage on either side of the limit gets the plain answer" (side: Side, seed: u64) {
  var rng = random.new(seed)
  dictionary = random_dictionary(edit rng, side, most: 40)
  forms = model.all_forms(side, dictionary.patterns())
  for _ in 0..4 {
    form = rng.choice(forms) else 0
    wrong = rng.between(0, dictionary.distance)
    sample = worn(edit rng, dictionary.grid, form, wrong, rng.between(0, dictionary.distance))
    expect_plain_answer(dictionary, forms, sample)
  }
}

test "every sample of a 3 by 3 grid gets the plain answer" {
  pattern: u64 = 0b111_111_100
  dictionary = Dictionary.of(3, 2, [flag, pattern])
  forms = model.forms(3, flag) + model.forms(3, pattern)
  for dark in 0..512 {
    for hidden in [0, 1, 2, 4, 8, 16, 32, 64, 128, 256, 3] {
      expect_plain_answer(dictionary, forms, Sample { dark: u64(dark), hidden: u64(hidden) })
    }
  }
}

test "growing keeps the old markers, and the distance" (side: Side, seed: u64) {
  var rng = random.new(seed)
  distance = rng.between(1, side * side / 2)
  var dictionary = Dictionary.new(side, distance)
  for _ in 0..3 {
    before = dictionary.patterns()
    size = rng.between(0, 6)
    grow_briefly(edit dictionary, size, rng.next())
    expect dictionary.patterns()[..before.size] == before
    expect dictionary.size() <= max(size, before.size) and dictionary.distance == distance
  }

  expect dictionary.patterns().all(pattern => dictionary.grid.holds(pattern))
  expect model.are_apart(side, distance, dictionary.patterns())
}

test "a dictionary that's saved and grown later is the same as one grown at once" {
  var at_once = Dictionary.new(6, 9), first = Dictionary.new(6, 9), other = Dictionary.new(6, 9)
  at_once.grow_to(60, seed: 7)
  first.grow_to(25, seed: 7)
  var later = Dictionary.of(6, 9, first.patterns())
  later.grow_to(60, seed: 7)
  expect later.size() == 60 and later.patterns() == at_once.patterns()

  other.grow_to(1, seed: 8)
  expect other.pattern(0) != at_once.pattern(0)
}

test "growing on after too little effort gives the same markers as growing at once" {
  var dictionary = Dictionary.new(6, 12)
  expect dictionary.grow_to(100, effort: 0) fails NoRoom { size: 14 }
  dictionary.grow_to(100)
  expect checksum(dictionary.patterns()) == 0xce0c_cbac_1af6_9f20
  expect dictionary.patterns() == grown_dictionary(6, 12, size: 100).patterns()
}

test "a dictionary and its copy grow apart, each as a rebuilt one would" {
  var original = grown_dictionary(6, 12, size: 150), copied = copy original
  saved = original.patterns()
  original.grow_to(170, seed: 1)
  copied.grow_to(170, seed: 2)
  expect checksum(original.patterns()) == 0x8b33_7a5d_2aed_7167
  expect checksum(copied.patterns()) == 0xcd95_0499_490b_d506

  for (seed, expected) in [(u64(1), original.patterns()), (u64(2), copied.patterns())] {
    var rebuilt = Dictionary.of(6, 12, saved)
    rebuilt.grow_to(170, seed)
    expect rebuilt.patterns() == expected
  }
}

test "a full dictionary says so, and keeps what it found" {
  var dictionary = Dictionary.new(4, 6)
  expect dictionary.grow_to(1000, effort: 500) fails NoRoom { .. }
  expect dictionary.size() >= 5 and model.are_apart(4, 6, dictionary.patterns())
}

test "a distance that no pattern can keep gives no markers" {
  var dictionary = Dictionary.new(3, each(7, 64))
  expect dictionary.grow_to(1, effort: 100) fails NoRoom { size: 0 }
  expect "{NoRoom { size: 1 }}" == "found no room after 1 marker: try more effort or another seed"
}

test "a dictionary that's large enough for tables gets the plain answers" {
  (side, distance) = each((4, 3), (6, 9), (8, 13))
  var dictionary = Dictionary.new(side, distance), rng = random.new(side)
  dictionary.grow_to(130)
  forms = model.all_forms(side, dictionary.patterns())
  for _ in 0..10 {
    hidden = rng.below(distance)
    wrong = (distance - 1 - hidden) / 2 + rng.below(2)
    sample = worn(edit rng, dictionary.grid, forms[rng.below(forms.size)], wrong, hidden)
    expect_plain_answer(dictionary, forms, sample)
  }
}

// Random patterns alone reach about 25 here, in a million tries each.
test "the search fills a crowded dictionary" {
  var dictionary = Dictionary.new(6, 14)
  dictionary.grow_to(28)
  expect model.are_apart(6, 14, dictionary.patterns())
}

test "a dictionary of patterns with odd numbers of dark squares can be filled" {
  var grown = Dictionary.new(3, 2)
  grown.grow_to(18)

  // Flipping the center changes no difference between forms, so there's room for the other nine.
  center = grown.grid.square(1, 1)
  var own = Dictionary.of(3, 2, grown.patterns()[..9].map(pattern => pattern ^ center))
  own.grow_to(18)
  expect model.are_apart(3, 2, own.patterns())
}

test "growing leaves no room on a 3 by 3 grid, whatever was added first" (seed: u64) {
  var rng = random.new(seed), dictionary = Dictionary.new(3, rng.between(1, 2))
  share_of_odd = [0.0, 0.3, 0.7, 1.0][rng.below(4)]
  for _ in 0..rng.below(30) {
    var pattern = rng.next() & dictionary.grid.all_squares()
    if (pattern.count_ones() % 2 == 1) != rng.chance(share_of_odd) { pattern ^= 1 }
    _ = dictionary.add(pattern) catch _ { continue }
  }

  expect dictionary.grow_to(100, seed, effort: 1000) fails NoRoom { .. }
  for pattern in 0..=dictionary.grid.all_squares() {
    expect dictionary.add(pattern) fails UnfitPattern { .. }
  }
}

// The worst damage is in the squares that tell a sample from some look, so each look gets a turn.
test "damage within any call's margin leaves its answer as it was" (side: Side, seed: u64) {
  var rng = random.new(seed)
  dictionary = random_dictionary(edit rng, side, most: 40)
  looks = model.all_looks(dictionary.grid.side, dictionary.patterns())
  seen = rng.choice(looks.filter(look => look.nth < 4 and not look.is_negative))?.dark else 0
  wear = dictionary.distance / 4
  sample = worn(edit rng, dictionary.grid, seen, rng.between(0, wear), rng.between(0, wear))
  for reader in Reader.all {
    (answer, margin) = reader.read(dictionary, sample) else continue
    for look in looks {
      telling = (look.dark ^ sample.dark) & ~sample.hidden
      flips = random_bits(edit rng, telling, rng.between(0, margin / 2))
      covered = random_bits(edit rng, telling & ~flips, margin - 2 * flips.count_ones())
      later = Sample { dark: sample.dark ^ flips, hidden: sample.hidden | covered }
      expect reader.read(dictionary, later)?.0 == answer
    }
  }
}
