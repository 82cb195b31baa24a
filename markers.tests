import random
import ./model
import ./support/dictionaries { random_dictionary }
import ./support/samples { random_bits, worn }

// This is ##.
//         ...
//         ...
const flag: u64 = 0b000_000_011

test "a pattern that's added gets the next id, and can be read back" {
  var dictionary = Dictionary.new(3, 2)
  expect dictionary.add(flag) == 0
  expect dictionary.add(0b111_111_100) == 1
  expect dictionary.size() == 2 and dictionary.patterns() == [flag, 0b111_111_100]
  expect dictionary.pattern(0) == flag
  expect dictionary.pattern(each(-1, 2, Int.max_value())) is none
}

test "a turned or mirrored copy of a marker can't be added" {
  var dictionary = Dictionary.of(3, 2, [0b111_111_100, flag])
  form = model.forms(3, flag)[each(0..8)]
  expect dictionary.add(form) fails UnfitPattern { flaw: :too_close(1), .. }
  expect dictionary.size() == 2
}

test "a pattern has to fit the grid, and differ from its own forms" {
  expect Dictionary.of(3, 2, [flag | 0x200]) fails UnfitPattern { flaw: :outside_grid, .. }
  expect Dictionary.of(3, 1, [0]) fails UnfitPattern { flaw: :too_symmetric, .. }
  expect Dictionary.of(3, 3, [flag]) fails UnfitPattern { flaw: :too_symmetric, .. }
}

test "a damaged list is refused at its first unfit pattern" {
  turned = model.forms(3, flag)[1]
  expect Dictionary.of(3, 2, [0b111_111_100, flag, turned, 0x200]) fails UnfitPattern {
    pattern: turned,
    flaw: :too_close(1),
  }
}

test "a list that has lost a pattern, or changed its order, still rebuilds" {
  expect Dictionary.of(3, 2, [0b111_111_100, flag]).pattern(1) == flag
  expect Dictionary.of(3, 2, [flag]).pattern(0) == flag
  expect Dictionary.of(3, 2, [flag, 0b111_111_100]).pattern(0) == flag
}

test "an unfit pattern is named in the message" {
  unfit = UnfitPattern { pattern: 0x1b, flaw: :too_close(4) }
  expect "{unfit}" == "pattern 0x1b is too much like marker 4"
  expect "{UnfitPattern { ..unfit, flaw: :outside_grid }}"
    == "pattern 0x1b has a square outside the grid"
  expect "{UnfitPattern { ..unfit, flaw: :too_symmetric }}"
    == "pattern 0x1b is too much like its own turned or mirrored form"
}

test "a pattern is added exactly when all the forms stay apart" (side: Side, seed: u64) {
  var rng = random.new(seed), kept = List<u64>()
  distance = rng.between(1, side * side / 2)
  var dictionary = Dictionary.new(side, distance)
  for _ in 0..5 {
    pattern = rng.next() & dictionary.grid.all_squares()
    if model.are_apart(side, distance, kept + [pattern]) {
      expect dictionary.add(pattern) == kept.size
      kept.push(pattern)
    } else {
      expect dictionary.add(pattern) fails UnfitPattern { .. }
    }

    expect dictionary.patterns() == kept and dictionary.distance == distance
  }
}

// A 6 by 6 dictionary with distance 11.
const printed: List<u64> = [0x9_d2c5_680b, 0x9_2265_b1f5]

test "a worn and covered marker gives its id, rotation and margin" {
  dictionary = Dictionary.of(6, 11, printed)
  seen = dictionary.grid.turn(printed[1], :counterclockwise)
  expect dictionary.identify(Sample { dark: seen })
    == Match { id: 1, rotation: :counterclockwise, wrong: 0, margin: 10 }

  // The top row is hidden, and two other squares are wrong. One more of either is too many.
  expect dictionary.identify(Sample { dark: seen ^ 0x33f, hidden: 0x3f })
    == Match { id: 1, rotation: :counterclockwise, wrong: 2, margin: 0 }
  expect dictionary.identify(Sample { dark: seen ^ 0x33f, hidden: 0x7f }) fails :unknown
  expect dictionary.identify(Sample { dark: seen ^ 0x73f, hidden: 0x3f }) fails :unknown
}

test "a refusal says why" {
  dictionary = Dictionary.of(6, 11, printed)
  expect dictionary.identify(Sample { dark: dictionary.grid.mirror(printed[0]) }) fails :mirrored
  expect dictionary.identify(Sample { dark: printed[0], hidden: 0x7ff }) fails :too_hidden
  expect dictionary.identify(Sample { dark: printed[0] | (1 << 36) }) fails :outside_grid
  expect dictionary.identify(Sample { dark: printed[0], hidden: 1 << 63 }) fails :outside_grid
  expect dictionary.identify(Sample { dark: each(0, 0xf_ffff_ffff) }) fails :unknown
  expect Dictionary.new(6, 11).identify(Sample { dark: printed[0] }) fails :unknown
  expect "{Refusal.mirrored}" == "the sample is a marker's mirror image"
  expect "{Refusal.outside_grid}" == "the sample has a square outside the grid"
  expect "{Refusal.too_hidden}" == "too many squares are hidden to tell markers apart"
  expect "{Refusal.unknown}" == "no marker is close enough to the sample"
  expect "{Refusal.too_weak}" == "a marker fits the sample, but with too little margin"
}

test "a marker is identified under any damage within the limit" (side: Side, seed: u64) {
  var rng = random.new(seed)
  dictionary = random_dictionary(edit rng, side, most: 40)
  for id, pattern in dictionary.patterns() {
    rotation = Rotation.all[rng.below(4)]
    hidden = rng.below(dictionary.distance)
    most_wrong = (dictionary.distance - 1 - hidden) / 2
    wrong = if rng.chance(0.5) { most_wrong } else { rng.between(0, most_wrong) }
    form = model.forms(side, pattern)[rotation.degrees / 90]
    expect dictionary.identify(worn(edit rng, dictionary.grid, form, wrong, hidden))
      == Match { id, rotation, wrong, margin: dictionary.distance - 1 - 2 * wrong - hidden }
  }
}

test "a clean reflection is refused, however much is hidden" (side: Side, seed: u64) {
  var rng = random.new(seed)
  dictionary = random_dictionary(edit rng, side, most: 40)
  for pattern in dictionary.patterns() {
    reflection = model.forms(side, pattern)[rng.between(4, 7)]
    hidden = rng.between(0, dictionary.distance + 1)
    sample = worn(edit rng, dictionary.grid, reflection, 0, hidden)
    if hidden < dictionary.distance {
      expect dictionary.identify(sample) fails :mirrored
    } else {
      expect dictionary.identify(sample) fails :too_hidden
    }
  }
}

// Tries every form of every marker, as the spec words it.
fn expect_plain_answer(dictionary: Dictionary, forms: [u64], sample: Sample) {
  hidden = model.wrong_squares(sample.hidden, 0)
  for at, form in forms {
    wrong = model.wrong_squares(form, sample.dark, sample.hidden)
    if 2 * wrong + hidden >= dictionary.distance { continue }
    if at % 8 >= 4 {
      expect dictionary.identify(sample) fails :mirrored
    } else {
      margin = dictionary.distance - 1 - 2 * wrong - hidden
      expect dictionary.identify(sample)
        == Match { id: at / 8, rotation: Rotation.all[at % 8], wrong, margin }
    }

    return
  }

  if hidden >= dictionary.distance {
    expect dictionary.identify(sample) fails :too_hidden
  } else {
    expect dictionary.identify(sample) fails :unknown
  }
}

test "damage on either side of the limit gets the plain answer" (side: Side, seed: u64) {
  var rng = random.new(seed)
  dictionary = random_dictionary(edit rng, side, most: 40)
  forms = model.all_forms(side, dictionary.patterns())
  for _ in 0..4 {
    form = rng.choice(forms) else 0
    wrong = rng.between(0, dictionary.distance)
    sample = worn(edit rng, dictionary.grid, form, wrong, rng.between(0, dictionary.distance))
    expect_plain_answer(dictionary, forms, sample)
  }
}

test "every sample of a 3 by 3 grid gets the plain answer" {
  pattern: u64 = 0b111_111_100
  dictionary = Dictionary.of(3, 2, [flag, pattern])
  forms = model.forms(3, flag) + model.forms(3, pattern)
  for dark in 0..512 {
    for hidden in [0, 1, 2, 4, 8, 16, 32, 64, 128, 256, 3] {
      expect_plain_answer(dictionary, forms, Sample { dark: u64(dark), hidden: u64(hidden) })
    }
  }
}

// Grows as far as a short search goes.
fn grow_briefly(edit dictionary: Dictionary, size: Size, seed: u64) {
  dictionary.grow_to(size, seed, effort: 50) catch e {
    expect e.size == dictionary.size() and e.size < size
    return
  }

  expect dictionary.size() >= size
}

test "growing keeps the old markers, and the distance" (side: Side, seed: u64) {
  var rng = random.new(seed)
  distance = rng.between(1, side * side / 2)
  var dictionary = Dictionary.new(side, distance)
  for _ in 0..3 {
    before = dictionary.patterns()
    size = rng.between(0, 6)
    grow_briefly(edit dictionary, size, rng.next())
    expect dictionary.patterns()[..before.size] == before
    expect dictionary.size() <= max(size, before.size) and dictionary.distance == distance
  }

  expect dictionary.patterns().all(pattern => dictionary.grid.holds(pattern))
  expect model.are_apart(side, distance, dictionary.patterns())
}

test "a dictionary that's saved and grown later is the same as one grown at once" {
  var at_once = Dictionary.new(6, 9), first = Dictionary.new(6, 9), other = Dictionary.new(6, 9)
  at_once.grow_to(60, seed: 7)
  first.grow_to(25, seed: 7)
  var later = Dictionary.of(6, 9, first.patterns())
  later.grow_to(60, seed: 7)
  expect later.size() == 60 and later.patterns() == at_once.patterns()

  other.grow_to(1, seed: 8)
  expect other.pattern(0) != at_once.pattern(0)
}

test "a full dictionary says so, and keeps what it found" {
  var dictionary = Dictionary.new(4, 6)
  expect dictionary.grow_to(1000, effort: 500) fails NoRoom { .. }
  expect dictionary.size() >= 5 and model.are_apart(4, 6, dictionary.patterns())
}

test "a distance that no pattern can keep gives no markers" {
  var dictionary = Dictionary.new(3, each(7, 64))
  expect dictionary.grow_to(1, effort: 100) fails NoRoom { size: 0 }
  expect "{NoRoom { size: 1 }}" == "found no room after 1 marker: try more effort or another seed"
}

test "a dictionary that's large enough for tables gets the plain answers" {
  (side, distance) = each((4, 3), (6, 9), (8, 13))
  var dictionary = Dictionary.new(side, distance), rng = random.new(side)
  dictionary.grow_to(130)
  forms = model.all_forms(side, dictionary.patterns())
  for _ in 0..10 {
    hidden = rng.below(distance)
    wrong = (distance - 1 - hidden) / 2 + rng.below(2)
    sample = worn(edit rng, dictionary.grid, forms[rng.below(forms.size)], wrong, hidden)
    expect_plain_answer(dictionary, forms, sample)
  }
}

// Random patterns alone reach about 25 here, in a million tries each.
test "the search fills a crowded dictionary" {
  var dictionary = Dictionary.new(6, 14)
  dictionary.grow_to(28)
  expect model.are_apart(6, 14, dictionary.patterns())
}

test "a dictionary of patterns with odd numbers of dark squares can be filled" {
  var grown = Dictionary.new(3, 2)
  grown.grow_to(18)

  // Flipping the center changes no difference between forms, so there's room for the other nine.
  center = grown.grid.square(1, 1)
  var own = Dictionary.of(3, 2, grown.patterns()[..9].map(pattern => pattern ^ center))
  own.grow_to(18)
  expect model.are_apart(3, 2, own.patterns())
}

test "growing leaves no room on a 3 by 3 grid, whatever was added first" (seed: u64) {
  var rng = random.new(seed), dictionary = Dictionary.new(3, rng.between(1, 2))
  share_of_odd = [0.0, 0.3, 0.7, 1.0][rng.below(4)]
  for _ in 0..rng.below(30) {
    var pattern = rng.next() & dictionary.grid.all_squares()
    if (pattern.count_ones() % 2 == 1) != rng.chance(share_of_odd) { pattern ^= 1 }
    _ = dictionary.add(pattern) catch _ { continue }
  }

  expect dictionary.grow_to(100, seed, effort: 1000) fails NoRoom { .. }
  for pattern in 0..=dictionary.grid.all_squares() {
    expect dictionary.add(pattern) fails UnfitPattern { .. }
  }
}

// A 5 by 5 dictionary with distance 8.
const etched: List<u64> = [0x197239c, 0x161823f]

test "a marker has the same id and rotation in either print" {
  dictionary = Dictionary.of(5, 8, etched)
  labeled = PrintMatch { id: 1, rotation: :clockwise, wrong: 0, margin: 7, is_negative: false }
  expect dictionary.identify_either_print(Sample { dark: 0x198467a }) == labeled
  expect dictionary.identify_either_print(Sample { dark: 0x067b985 })
    == PrintMatch { ..labeled, is_negative: true }
  expect dictionary.identify(Sample { dark: 0x067b985 }) fails :unknown
}

test "a worn negative is identified up to the limit" {
  dictionary = Dictionary.of(5, 8, etched)
  expect dictionary.identify_either_print(Sample { dark: 0x18c762b })
    == PrintMatch { id: 0, rotation: :upside_down, wrong: 3, margin: 1, is_negative: true }
  expect dictionary.identify_either_print(Sample { dark: 0x18c7623 }) fails :unknown
}

test "a negative's hidden squares stay hidden, whatever the sample says of them" {
  dictionary = Dictionary.of(5, 8, etched)
  covered = Sample { dark: each(0x007b984, 0x1f7b984), hidden: 0x1f00000 }
  expect dictionary.identify_either_print(covered)
    == PrintMatch { id: 1, rotation: :clockwise, wrong: 1, margin: 0, is_negative: true }
  expect dictionary.identify_either_print(Sample { dark: 0x0fbd000, hidden: 0x7f })
    == PrintMatch { id: 0, rotation: :counterclockwise, wrong: 0, margin: 0, is_negative: true }
  expect dictionary.identify_either_print(Sample {
    dark: 0x0fbd000,
    hidden: 0xff,
  }) fails :too_hidden
}

test "a refusal in either print says why" {
  dictionary = Dictionary.of(5, 8, etched)
  stray = Sample { dark: 0x267b985, hidden: each(0, 0xff) }
  expect dictionary.identify_either_print(stray) fails :outside_grid
  expect dictionary.identify_either_print(Sample { dark: 0, hidden: 1 << 25 }) fails :outside_grid
  expect dictionary.identify_either_print(Sample { dark: each(0, 0x1ffffff) }) fails :unknown
  expect Dictionary.new(5, 8).identify_either_print(Sample { dark: 0x067b985 }) fails :unknown

  reflection = dictionary.grid.mirror(each(0x198467a, 0x067b985))
  expect dictionary.identify_either_print(Sample { dark: reflection }) fails :mirrored
  expect "{Refusal.ambiguous}" == "the sample fits both as a negative and as an ordinary print"
}

test "a marker isn't told from another's negative or its reflection, even if it's nearer" {
  // Marker 1 is up to three squares from the negative of one of marker 0's forms.
  nth = each(0..8)
  form = model.forms(5, etched[0])[nth]
  rival = model.negative(5, model.forms(5, etched[0] ^ each(0, 0x1000, 0xb))[nth])
  dictionary = Dictionary.of(5, 8, [etched[0], rival])
  for dark in [form, rival, model.negative(5, form), model.negative(5, rival)] {
    expect dictionary.identify_either_print(Sample { dark }) fails :ambiguous
  }
}

test "a marker that's its own negative when it's upside down has no sure rotation" {
  pattern: u64 = 0b0000_0001_0111_1111
  expect model.forms(4, pattern)[2] == model.negative(4, pattern)
  dictionary = Dictionary.of(4, 4, [pattern])
  expect dictionary.identify_either_print(Sample { dark: pattern }) fails :ambiguous
}

test "a sample that's a reflection in both prints is refused as mirrored" {
  dictionary = Dictionary.of(5, 8, [etched[0], model.negative(5, etched[0])])
  reflection = Sample { dark: dictionary.grid.mirror(etched[0]) }
  expect dictionary.identify_either_print(reflection) fails :mirrored
}

test "a marker that one hidden square makes ambiguous has no margin in either print" {
  dictionary = Dictionary.of(6, 12, [0x6cb75f2b5, 0xda541af4])
  clean = Sample { dark: 0x6cb75f2b5 }
  labeled = PrintMatch { id: 0, rotation: :upright, wrong: 0, margin: 0, is_negative: false }
  expect dictionary.identify_either_print(clean) == labeled
  expect dictionary.identify_either_print(Sample { dark: 0x9348a0d4a })
    == PrintMatch { ..labeled, is_negative: true }

  covered = Sample { ..clean, hidden: 0x1 }
  expect dictionary.identify_either_print(covered) fails :ambiguous
  expect dictionary.identify(clean).margin == 11 and dictionary.identify(covered).margin == 10
}

test "a worn label that passes for an etched pallet has no margin" {
  dictionary = Dictionary.of(6, 12, [0x563714eaf, 0x1e81f0395])
  expect dictionary.identify_either_print(Sample { dark: 0x563f07e87 })
    == PrintMatch { id: 1, rotation: :upside_down, wrong: 0, margin: 0, is_negative: true }
}

test "grown markers have margins in either print that go by the nearest negative" {
  var dictionary = Dictionary.new(6, 12)
  dictionary.grow_to(100)
  margins =
    dictionary.patterns().map(dark => dictionary.identify_either_print(Sample { dark }).margin)
  expect [0, 4, 8].map(margin => margins.count(found => found == margin)) == [8, 64, 28]
}

// One of a marker's forms, in one print.
data Look { id: Size, nth: Size, is_negative: Bool, dark: u64 }

fn all_looks(dictionary: Dictionary) -> List<Look> {
  side = dictionary.grid.side
  var looks = List<Look>()
  for id, pattern in dictionary.patterns() {
    for nth, form in model.forms(side, pattern) {
      looks.push(Look { id, nth, is_negative: false, dark: form })
      looks.push(Look { id, nth, is_negative: true, dark: model.negative(side, form) })
    }
  }

  looks
}

// Tries every form of every marker, in both prints.
fn expect_plain_print(dictionary: Dictionary, looks: [Look], sample: Sample) {
  hidden = model.wrong_squares(sample.hidden, 0)
  near = looks.filter(look => {
    2 * model.wrong_squares(look.dark, sample.dark, sample.hidden) + hidden < dictionary.distance
  })

  if hidden >= dictionary.distance {
    expect dictionary.identify_either_print(sample) fails :too_hidden
  } else if near.is_empty() {
    expect dictionary.identify_either_print(sample) fails :unknown
  } else if near.all(look => look.nth >= 4) {
    expect dictionary.identify_either_print(sample) fails :mirrored
  } else if near is [Look { id, nth, is_negative, dark }] {
    wrong = model.wrong_squares(dark, sample.dark, sample.hidden)
    var margin = dictionary.distance - 1 - 2 * wrong - hidden
    for rival in looks.filter(look => look.is_negative != is_negative) {
      rival_wrong = model.wrong_squares(rival.dark, sample.dark, sample.hidden)
      margin = min(margin, 2 * rival_wrong + hidden - dictionary.distance)
    }

    expect dictionary.identify_either_print(sample)
      == PrintMatch { id, rotation: Rotation.all[nth], wrong, margin, is_negative }
  } else {
    expect dictionary.identify_either_print(sample) fails :ambiguous
  }
}

test "damage to either print gets the plain answer" (side: Side, seed: u64) {
  var rng = random.new(seed)
  dictionary = random_dictionary(edit rng, side, most: 40)
  looks = all_looks(dictionary)
  for _ in 0..4 {
    hidden = rng.between(0, dictionary.distance)
    wrong = rng.between(0, (dictionary.distance + 1 - hidden) / 2)
    seen = rng.choice(looks)?.dark else 0
    expect_plain_print(dictionary, looks, worn(edit rng, dictionary.grid, seen, wrong, hidden))
  }
}

test "every sample of a 3 by 3 grid gets the plain answer in either print" {
  // The second is the negative of the first.
  dictionary = Dictionary.of(3, 2, [flag, 0b111_111_100, 0b000_101_011])
  looks = all_looks(dictionary)
  for dark in 0..512 {
    for hidden in [0, 1, 2, 16, 3] {
      expect_plain_print(dictionary, looks, Sample { dark: u64(dark), hidden: u64(hidden) })
    }
  }
}

type Reader = identify | either_print | wrapped

// Returns which look a sample is taken for, as an id, a rotation and a print, and the margin.
fn Reader.read(self, dictionary: Dictionary, sample: Sample) -> ((Size, Rotation, Bool), Size)? {
  {
    if self is :either_print {
      found = dictionary.identify_either_print(sample)
      return ((found.id, found.rotation, found.is_negative), found.margin)
    }

    plain = if self is :wrapped {
      dictionary.read_wrapped(sample, 0)
    } else {
      dictionary.identify(sample)
    }

    some(((plain.id, plain.rotation, false), plain.margin))
  } catch _ {
    none
  }
}

// The worst damage is in the squares that tell a sample from some look, so each look gets a turn.
test "damage within any call's margin leaves its answer as it was" (side: Side, seed: u64) {
  var rng = random.new(seed)
  dictionary = random_dictionary(edit rng, side, most: 40)
  looks = all_looks(dictionary)
  seen = rng.choice(looks.filter(look => look.nth < 4 and not look.is_negative))?.dark else 0
  wear = dictionary.distance / 4
  sample = worn(edit rng, dictionary.grid, seen, rng.between(0, wear), rng.between(0, wear))
  for reader in Reader.all {
    (answer, margin) = reader.read(dictionary, sample) else continue
    for look in looks {
      telling = (look.dark ^ sample.dark) & ~sample.hidden
      flips = random_bits(edit rng, telling, rng.between(0, margin / 2))
      covered = random_bits(edit rng, telling & ~flips, margin - 2 * flips.count_ones())
      later = Sample { dark: sample.dark ^ flips, hidden: sample.hidden | covered }
      expect reader.read(dictionary, later)?.0 == answer
    }
  }
}

test "the margin in either print is the most squares that could be hidden" (seed: u64) {
  var rng = random.new(seed), dictionary = Dictionary.new(4, rng.between(1, 4))
  grow_briefly(edit dictionary, rng.between(1, 6), seed)
  seen = rng.choice(all_looks(dictionary).filter(look => look.nth < 4))?.dark else 0
  sample = worn(edit rng, dictionary.grid, seen, rng.below(2), rng.below(2))
  (answer, margin) = Reader.either_print.read(dictionary, sample) else return

  var fewest = 16
  for covered in u64(1)..=0xffff {
    if covered.count_ones() >= fewest { continue }
    later = Sample { ..sample, hidden: sample.hidden | covered }
    if Reader.either_print.read(dictionary, later)?.0 != answer { fewest = covered.count_ones() }
  }

  expect margin == fewest - 1
}
