import random
import ./calls { Reader, grow_briefly }
import ./markers {
  Dictionary, Flaw, NoRoom, PrintMatch, Refusal, Rotation, Sample, Side, UnfitPattern, WrapPromise,
}
import ./model { Look }
import ./support/dictionaries {
  add_random, checksum, empty_dictionary, grown_dictionary, random_dictionary,
}
import ./support/samples { random_bits, worn }

// A 5 by 5 dictionary with distance 8.
const five_by_five: List<u64> = [0x197239c, 0x161823f]

// Marker 1 at 90 degrees, with no wear.
const pallet = Sample { dark: 0x198467a }

// Identifying in either print.

test "a marker has the same id and rotation in either print" {
  dictionary = Dictionary.of(5, 8, five_by_five)
  labeled = PrintMatch { id: 1, rotation: :clockwise, wrong: 0, margin: 7, is_negative: false }
  expect dictionary.identify_either_print(Sample { dark: 0x198467a }) == labeled
  expect dictionary.identify_either_print(Sample { dark: 0x067b985 })
    == PrintMatch { ..labeled, is_negative: true }
  expect dictionary.identify(Sample { dark: 0x067b985 }) fails :unknown
}

test "a worn negative is identified up to the limit" {
  dictionary = Dictionary.of(5, 8, five_by_five)
  expect dictionary.identify_either_print(Sample { dark: 0x18c762b })
    == PrintMatch { id: 0, rotation: :upside_down, wrong: 3, margin: 1, is_negative: true }
  expect dictionary.identify_either_print(Sample { dark: 0x18c7623 }) fails :unknown
}

test "a negative's hidden squares stay hidden, whatever the sample says of them" {
  dictionary = Dictionary.of(5, 8, five_by_five)
  covered = Sample { dark: each(0x007b984, 0x1f7b984), hidden: 0x1f00000 }
  expect dictionary.identify_either_print(covered)
    == PrintMatch { id: 1, rotation: :clockwise, wrong: 1, margin: 0, is_negative: true }
  expect dictionary.identify_either_print(Sample { dark: 0x0fbd000, hidden: 0x7f })
    == PrintMatch { id: 0, rotation: :counterclockwise, wrong: 0, margin: 0, is_negative: true }
  expect dictionary.identify_either_print(Sample {
    dark: 0x0fbd000,
    hidden: 0xff,
  }) fails :too_hidden
}

test "a refusal in either print says why" {
  dictionary = Dictionary.of(5, 8, five_by_five)
  stray = Sample { dark: 0x267b985, hidden: each(0, 0xff) }
  expect dictionary.identify_either_print(stray) fails :outside_grid
  expect dictionary.identify_either_print(Sample { dark: 0, hidden: 1 << 25 }) fails :outside_grid
  expect dictionary.identify_either_print(Sample { dark: each(0, 0x1ffffff) }) fails :unknown
  expect Dictionary.new(5, 8).identify_either_print(Sample { dark: 0x067b985 }) fails :unknown

  reflection = dictionary.grid.mirror(each(0x198467a, 0x067b985))
  expect dictionary.identify_either_print(Sample { dark: reflection }) fails :mirrored
  expect "{Refusal.ambiguous}" == "the sample fits both as a negative and as an ordinary print"
}

test "a marker isn't told from another's negative or its reflection, even if it's nearer" {
  // Marker 1 is up to three squares from the negative of one of marker 0's forms.
  nth = each(0..8)
  form = model.forms(5, five_by_five[0])[nth]
  rival = model.negative(5, model.forms(5, five_by_five[0] ^ each(0, 0x1000, 0xb))[nth])
  dictionary = Dictionary.of(5, 8, [five_by_five[0], rival])
  for dark in [form, rival, model.negative(5, form), model.negative(5, rival)] {
    expect dictionary.identify_either_print(Sample { dark }) fails :ambiguous
  }
}

test "a marker that's its own negative when it's upside down has no sure rotation" {
  pattern: u64 = 0b0000_0001_0111_1111
  expect model.forms(4, pattern)[2] == model.negative(4, pattern)
  dictionary = Dictionary.of(4, 4, [pattern])
  expect dictionary.identify_either_print(Sample { dark: pattern }) fails :ambiguous
}

test "a sample that's a reflection in both prints is refused as mirrored" {
  dictionary = Dictionary.of(5, 8, [five_by_five[0], model.negative(5, five_by_five[0])])
  reflection = Sample { dark: dictionary.grid.mirror(five_by_five[0]) }
  expect dictionary.identify_either_print(reflection) fails :mirrored
}

test "a marker that one hidden square makes ambiguous has no margin in either print" {
  dictionary = Dictionary.of(6, 12, [0x6cb75f2b5, 0xda541af4])
  clean = Sample { dark: 0x6cb75f2b5 }
  labeled = PrintMatch { id: 0, rotation: :upright, wrong: 0, margin: 0, is_negative: false }
  expect dictionary.identify_either_print(clean) == labeled
  expect dictionary.identify_either_print(Sample { dark: 0x9348a0d4a })
    == PrintMatch { ..labeled, is_negative: true }

  covered = Sample { ..clean, hidden: 0x1 }
  expect dictionary.identify_either_print(covered) fails :ambiguous
  expect dictionary.identify(clean).margin == 11 and dictionary.identify(covered).margin == 10
}

test "a worn label that passes for an etched pallet has no margin" {
  dictionary = Dictionary.of(6, 12, [0x563714eaf, 0x1e81f0395])
  expect dictionary.identify_either_print(Sample { dark: 0x563f07e87 })
    == PrintMatch { id: 1, rotation: :upside_down, wrong: 0, margin: 0, is_negative: true }
}

test "grown markers have margins in either print that go by the nearest negative" {
  dictionary = grown_dictionary(6, 12, size: 100)
  margins =
    dictionary.patterns().map(dark => dictionary.identify_either_print(Sample { dark }).margin)
  expect [0, 4, 8].map(margin => margins.count(found => found == margin)) == [8, 64, 28]
}

test "a dictionary that lacks the newest markers can take one for an old one's negative" {
  original = grown_dictionary(6, 12, size: 100)
  var extended = copy original
  extended.grow_to(150, seed: 14)
  sample = Sample { dark: 0xb_2d90_c209 }
  expect extended.pattern(139) == sample.dark
  expect original.identify_either_print(sample)
    == PrintMatch { id: 47, rotation: :upright, wrong: 4, margin: 3, is_negative: true }
  expect original.identify(sample) fails :unknown
}

// Tries every form of every marker, in both prints.
fn expect_plain_print(dictionary: Dictionary, looks: [Look], sample: Sample) {
  hidden = model.wrong_squares(sample.hidden, 0)
  near = looks.filter(look => {
    2 * model.wrong_squares(look.dark, sample.dark, sample.hidden) + hidden < dictionary.distance
  })

  if hidden >= dictionary.distance {
    expect dictionary.identify_either_print(sample) fails :too_hidden
  } else if near.is_empty() {
    expect dictionary.identify_either_print(sample) fails :unknown
  } else if near.all(look => look.nth >= 4) {
    expect dictionary.identify_either_print(sample) fails :mirrored
  } else if near is [Look { id, nth, is_negative, dark }] {
    wrong = model.wrong_squares(dark, sample.dark, sample.hidden)
    var margin = dictionary.distance - 1 - 2 * wrong - hidden
    for rival in looks.filter(look => look.is_negative != is_negative) {
      rival_wrong = model.wrong_squares(rival.dark, sample.dark, sample.hidden)
      margin = min(margin, 2 * rival_wrong + hidden - dictionary.distance)
    }

    expect dictionary.identify_either_print(sample)
      == PrintMatch { id, rotation: Rotation.all[nth], wrong, margin, is_negative }
  } else {
    expect dictionary.identify_either_print(sample) fails :ambiguous
  }
}

test "damage to either print gets the plain answer" (side: Side, seed: u64) {
  var rng = random.new(seed)
  dictionary = random_dictionary(edit rng, side, most: 40)
  looks = model.all_looks(dictionary.grid.side, dictionary.patterns())
  for _ in 0..4 {
    hidden = rng.between(0, dictionary.distance)
    wrong = rng.between(0, (dictionary.distance + 1 - hidden) / 2)
    seen = rng.choice(looks)?.dark else 0
    expect_plain_print(dictionary, looks, worn(edit rng, dictionary.grid, seen, wrong, hidden))
  }
}

test "every sample of a 3 by 3 grid gets the plain answer in either print" {
  // The second is the negative of the first.
  dictionary = Dictionary.of(3, 2, [0b000_000_011, 0b111_111_100, 0b000_101_011])
  looks = model.all_looks(dictionary.grid.side, dictionary.patterns())
  for dark in 0..512 {
    for hidden in [0, 1, 2, 16, 3] {
      expect_plain_print(dictionary, looks, Sample { dark: u64(dark), hidden: u64(hidden) })
    }
  }
}

test "the margin in either print is the most squares that could be hidden" (seed: u64) {
  var rng = random.new(seed), dictionary = Dictionary.new(4, rng.between(1, 4))
  grow_briefly(edit dictionary, rng.between(1, 6), seed)
  looks = model.all_looks(4, dictionary.patterns())
  seen = rng.choice(looks.filter(look => look.nth < 4))?.dark else 0
  sample = worn(edit rng, dictionary.grid, seen, rng.below(2), rng.below(2))
  (answer, margin) = Reader.either_print.read(dictionary, sample) else return

  var fewest = 16
  for covered in u64(1)..=0xffff {
    if covered.count_ones() >= fewest { continue }
    later = Sample { ..sample, hidden: sample.hidden | covered }
    if Reader.either_print.read(dictionary, later)?.0 != answer { fewest = covered.count_ones() }
  }

  expect margin == fewest - 1
}

// Extending for both prints.

test "adding for both prints refuses a pattern that's too like a negative, and changes nothing" {
  var dictionary = Dictionary.of(5, 8, five_by_five)
  (pattern, flaw) = each<(u64, Flaw)>(
    (0x067b985, :too_like_negative(1)),
    (0x1689ce3, :too_like_negative(0)),
    (0x0f4f181, :too_like_own_negative),
    (0x161823f, :too_close(1)),
  )

  expect dictionary.add(pattern, both_prints: true) fails UnfitPattern { pattern, flaw }
  expect dictionary.patterns() == five_by_five
  expect dictionary.identify_either_print(pallet)
    == PrintMatch { id: 1, rotation: :clockwise, wrong: 0, margin: 7, is_negative: false }
}

test "a pattern that's too close to its own forms and a marker's is too symmetric, for any print" {
  var dictionary = Dictionary.of(5, 8, five_by_five)
  both_prints = each(false, true)
  expect dictionary.add(0x223d10, both_prints) fails UnfitPattern { flaw: :too_symmetric, .. }
}

test "a flaw under wrap is named before one about negatives" {
  (pattern, under_wrap) =
    each<(u64, Flaw)>((0x1d639e6, :too_symmetric_under_wrap), (0x0cf3914, :too_close_under_wrap(0)))

  unwrapped = Dictionary.of(5, 8, five_by_five)
  wrapped = Dictionary.of_wrapped(5, 8, five_by_five, WrapPromise { zone: 0x1f08421, distance: 3 })
  expect flaw_of(unwrapped, pattern, both_prints: true) == Flaw.too_like_negative(1)
  expect flaw_of(wrapped, pattern, both_prints: true) == under_wrap
}

test "ordinary adding and rebuilding take no notice of negatives" {
  var dictionary = Dictionary.of(5, 8, five_by_five)
  expect dictionary.add(0x067b985) == 2
  expect Dictionary.of(5, 8, dictionary.patterns()).patterns() == five_by_five + [0x067b985]
}

test "a negative that's just half the distance from a form is far enough, but leaves no margin" {
  var dictionary = Dictionary.of(5, 8, five_by_five)
  clean = Sample { dark: five_by_five[0] }
  before = PrintMatch { id: 0, rotation: :upright, wrong: 0, margin: 7, is_negative: false }
  expect dictionary.identify_either_print(clean) == before
  expect dictionary.add(0x0319646, both_prints: true) == 2
  expect dictionary.identify_either_print(clean) == PrintMatch { ..before, margin: 0 }
}

test "a flaw about negatives is named in the message" {
  expect "{UnfitPattern { pattern: 0xf4f181, flaw: :too_like_own_negative }}"
    == "pattern 0xf4f181 is too like its own negative"
  expect "{UnfitPattern { pattern: 0x67b985, flaw: :too_like_negative(1) }}"
    == "pattern 0x67b985 is too like marker 1's negative"
}

// Is usually about half the distance from the negative of a marker's form.
fn risky_pattern(edit rng: random.Rng, dictionary: Dictionary) -> u64 {
  (side, all) = (dictionary.grid.side, dictionary.grid.all_squares())
  marker = dictionary.pattern(rng.below(dictionary.size() + 1)) else return rng.next() & all
  flips = random_bits(edit rng, all, dictionary.distance / 2 + rng.below(2))
  model.negative(side, model.forms(side, marker)[rng.below(8)]) ^ flips
}

fn flaw_of(take dictionary: Dictionary, pattern: u64, both_prints: Bool) -> Flaw? {
  _ = dictionary.add(pattern, both_prints) catch unfit { return unfit.flaw }
  none
}

test "both prints add just their two flaws, after all the others" (side: Side, seed: u64) {
  var rng = random.new(seed), dictionary = empty_dictionary(edit rng, side, may_promise: true)
  distance = dictionary.distance
  for _ in 0..12 {
    pattern = risky_pattern(edit rng, dictionary)
    kept = dictionary.patterns()
    flaw = flaw_of(dictionary, pattern, both_prints: true)
    if flaw_of(dictionary, pattern, both_prints: false) is some(earlier) {
      expect flaw == earlier
      continue
    }

    if model.is_like_negative(side, distance, pattern, pattern) {
      expect flaw == Flaw.too_like_own_negative
    } else if kept.any(other => model.is_like_negative(side, distance, pattern, other)) {
      expect flaw is some(:too_like_negative(id))
        and model.is_like_negative(side, distance, pattern, kept[id])
    } else {
      expect flaw is none
    }

    // It's added either way, so that some markers are already ambiguous.
    _ = dictionary.add(pattern)
  }
}

// Whether a clean marker is read as itself at every rotation, in both prints.
fn is_read(dictionary: Dictionary, id: Size) -> Bool {
  grid = dictionary.grid
  pattern = dictionary.pattern(id) else panic("there's no marker {id}")
  for rotation in Rotation.all {
    for is_negative in [false, true] {
      dark = grid.turn(pattern, rotation) ^ if is_negative { grid.all_squares() } else { 0 }
      found = dictionary.identify_either_print(Sample { dark }) catch _ { return false }
      if (found.id, found.rotation, found.is_negative) != (id, rotation, is_negative) {
        return false
      }
    }
  }

  true
}

fn unread_ids(dictionary: Dictionary) -> List<Int> {
  List.filled_by(dictionary.size(), id => id).filter(id => not is_read(dictionary, id))
}

test "growing for both prints keeps every marker readable" {
  var dictionary = Dictionary.of(5, 8, five_by_five)
  dictionary.grow_to(50, seed: 5, both_prints: true)
  expect dictionary.identify_either_print(pallet) is PrintMatch { id: 1, rotation: :clockwise, .. }
  expect dictionary.size() == 50 and unread_ids(dictionary).is_empty()
  expect checksum(dictionary.patterns()) == 0x4247_379c_95f7_e53b
}

test "ordinary growing takes no notice of negatives" {
  var dictionary = Dictionary.of(5, 8, five_by_five)
  dictionary.grow_to(50, seed: 5)
  expect checksum(dictionary.patterns()) == 0xa274_0d62_8b36_86c2
  expect dictionary.identify_either_print(pallet) fails :ambiguous
}

test "extending for both prints leaves just the same markers unread" (side: Side, seed: u64) {
  var rng = random.new(seed), dictionary = empty_dictionary(edit rng, side, may_promise: true)
  for _ in 0..rng.below(6) {
    _ = dictionary.add(risky_pattern(edit rng, dictionary)) catch _ { continue }
  }

  unread = unread_ids(dictionary)
  for _ in 0..3 {
    _ = dictionary.add(risky_pattern(edit rng, dictionary), both_prints: true) catch _ { 0 }
    size = dictionary.size() + rng.below(4)
    dictionary.grow_to(size, rng.next(), effort: 20, both_prints: true) catch no_room {
      expect no_room.size == dictionary.size() < size
    }
  }

  expect unread_ids(dictionary) == unread
}

test "a seed repeats its markers for both prints, even if they're saved and grown later" {
  var at_once = Dictionary.new(5, 8)
  at_once.grow_to(60, seed: 7, both_prints: true)
  var later = Dictionary.of(5, 8, at_once.patterns()[..each(0, 45)])
  later.grow_to(60, seed: 7, both_prints: true)
  expect later.patterns() == at_once.patterns()
}

fn expect_no_room_left(seed: u64) {
  var rng = random.new(seed), dictionary = empty_dictionary(edit rng, 3, may_promise: true)
  tries = rng.below(10)
  add_random(edit rng, edit dictionary, tries)
  expect dictionary.grow_to(100, seed, effort: 1000, both_prints: true) fails NoRoom { .. }
  for pattern in 0..=dictionary.grid.all_squares() {
    expect dictionary.add(pattern, both_prints: true) fails UnfitPattern { .. }
  }
}

test "growing for both prints leaves no room on a 3 by 3 grid" (seed: u64) {
  expect_no_room_left(seed)
}

// Each of these zones hides the center, which has to be flipped to get clear of a negative.
test "growing for both prints can flip a square that's under wrap at every turn" {
  expect_no_room_left(each(274877907008, 174, 878))
}
