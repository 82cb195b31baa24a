import random
import ./markers { Dictionary, Flaw, NoRoom, PrintMatch, Rotation, Sample, Side, UnfitPattern }
import ./model
import ./support/dictionaries { add_random, checksum, empty_dictionary }
import ./support/samples { random_bits }

// A 5 by 5 dictionary with distance 8.
const printed: List<u64> = [0x197239c, 0x161823f]

// Marker 1 at 90 degrees, with no wear.
const pallet = Sample { dark: 0x198467a }

test "adding for both prints refuses a pattern that's too like a negative, and changes nothing" {
  var dictionary = Dictionary.of(5, 8, printed)
  (pattern, flaw) = each<(u64, Flaw)>(
    (0x067b985, :too_like_negative(1)),
    (0x1689ce3, :too_like_negative(0)),
    (0x0f4f181, :too_like_own_negative),
    (0x161823f, :too_close(1)),
  )

  expect dictionary.add(pattern, both_prints: true) fails UnfitPattern { pattern, flaw }
  expect dictionary.patterns() == printed
  expect dictionary.identify_either_print(pallet)
    == PrintMatch { id: 1, rotation: :clockwise, wrong: 0, margin: 7, is_negative: false }
}

test "ordinary adding and rebuilding take no notice of negatives" {
  var dictionary = Dictionary.of(5, 8, printed)
  expect dictionary.add(0x067b985) == 2
  expect Dictionary.of(5, 8, dictionary.patterns()).patterns() == printed + [0x067b985]
}

test "a negative that's just half the distance from a form is far enough, but leaves no margin" {
  var dictionary = Dictionary.of(5, 8, printed)
  clean = Sample { dark: printed[0] }
  before = PrintMatch { id: 0, rotation: :upright, wrong: 0, margin: 7, is_negative: false }
  expect dictionary.identify_either_print(clean) == before
  expect dictionary.add(0x0319646, both_prints: true) == 2
  expect dictionary.identify_either_print(clean) == PrintMatch { ..before, margin: 0 }
}

test "a flaw about negatives is named in the message" {
  expect "{UnfitPattern { pattern: 0xf4f181, flaw: :too_like_own_negative }}"
    == "pattern 0xf4f181 is too like its own negative"
  expect "{UnfitPattern { pattern: 0x67b985, flaw: :too_like_negative(1) }}"
    == "pattern 0x67b985 is too like marker 1's negative"
}

// Is usually about half the distance from the negative of a marker's form.
fn risky_pattern(edit rng: random.Rng, dictionary: Dictionary) -> u64 {
  (side, all) = (dictionary.grid.side, dictionary.grid.all_squares())
  marker = dictionary.pattern(rng.below(dictionary.size() + 1)) else return rng.next() & all
  flips = random_bits(edit rng, all, dictionary.distance / 2 + rng.below(2))
  model.negative(side, model.forms(side, marker)[rng.below(8)]) ^ flips
}

fn flaw_of(take dictionary: Dictionary, pattern: u64, both_prints: Bool) -> Flaw? {
  _ = dictionary.add(pattern, both_prints) catch unfit { return unfit.flaw }
  none
}

test "both prints add just their two flaws, after all the others" (side: Side, seed: u64) {
  var rng = random.new(seed), dictionary = empty_dictionary(edit rng, side, may_promise: true)
  distance = dictionary.distance
  for _ in 0..12 {
    pattern = risky_pattern(edit rng, dictionary)
    kept = dictionary.patterns()
    flaw = flaw_of(dictionary, pattern, both_prints: true)
    if flaw_of(dictionary, pattern, both_prints: false) is some(earlier) {
      expect flaw == earlier
      continue
    }

    if model.is_like_negative(side, distance, pattern, pattern) {
      expect flaw == Flaw.too_like_own_negative
    } else if kept.any(other => model.is_like_negative(side, distance, pattern, other)) {
      expect flaw is some(:too_like_negative(id))
        and model.is_like_negative(side, distance, pattern, kept[id])
    } else {
      expect flaw is none
    }

    // It's added either way, so that some markers are already ambiguous.
    _ = dictionary.add(pattern)
  }
}

// Whether a clean marker is read as itself at every rotation, in both prints.
fn is_read(dictionary: Dictionary, id: Size) -> Bool {
  grid = dictionary.grid
  pattern = dictionary.pattern(id) else panic("there's no marker {id}")
  for rotation in Rotation.all {
    for is_negative in [false, true] {
      dark = grid.turn(pattern, rotation) ^ if is_negative { grid.all_squares() } else { 0 }
      found = dictionary.identify_either_print(Sample { dark }) catch _ { return false }
      if (found.id, found.rotation, found.is_negative) != (id, rotation, is_negative) {
        return false
      }
    }
  }

  true
}

fn unread_ids(dictionary: Dictionary) -> List<Int> {
  List.filled_by(dictionary.size(), id => id).filter(id => not is_read(dictionary, id))
}

test "growing for both prints keeps every marker readable" {
  var dictionary = Dictionary.of(5, 8, printed)
  dictionary.grow_to(50, seed: 5, both_prints: true)
  expect dictionary.identify_either_print(pallet) is PrintMatch { id: 1, rotation: :clockwise, .. }
  expect dictionary.size() == 50 and unread_ids(dictionary).is_empty()
}

test "ordinary growing takes no notice of negatives" {
  var dictionary = Dictionary.of(5, 8, printed)
  dictionary.grow_to(50, seed: 5)
  expect checksum(dictionary.patterns()) == 0xa274_0d62_8b36_86c2
  expect dictionary.identify_either_print(pallet) fails :ambiguous
}

test "extending for both prints leaves just the same markers unread" (side: Side, seed: u64) {
  var rng = random.new(seed), dictionary = empty_dictionary(edit rng, side, may_promise: true)
  for _ in 0..rng.below(6) {
    _ = dictionary.add(risky_pattern(edit rng, dictionary)) catch _ { continue }
  }

  unread = unread_ids(dictionary)
  for _ in 0..3 {
    _ = dictionary.add(risky_pattern(edit rng, dictionary), both_prints: true) catch _ { 0 }
    size = dictionary.size() + rng.below(4)
    dictionary.grow_to(size, rng.next(), effort: 20, both_prints: true) catch no_room {
      expect no_room.size == dictionary.size() < size
    }
  }

  expect unread_ids(dictionary) == unread
}

test "a seed repeats its markers for both prints, even if they're saved and grown later" {
  var at_once = Dictionary.new(5, 8)
  at_once.grow_to(60, seed: 7, both_prints: true)
  var later = Dictionary.of(5, 8, at_once.patterns()[..each(0, 45)])
  later.grow_to(60, seed: 7, both_prints: true)
  expect later.patterns() == at_once.patterns()
}

fn expect_no_room_left(seed: u64) {
  var rng = random.new(seed), dictionary = empty_dictionary(edit rng, 3, may_promise: true)
  tries = rng.below(10)
  add_random(edit rng, edit dictionary, tries)
  expect dictionary.grow_to(100, seed, effort: 1000, both_prints: true) fails NoRoom { .. }
  for pattern in 0..=dictionary.grid.all_squares() {
    expect dictionary.add(pattern, both_prints: true) fails UnfitPattern { .. }
  }
}

test "growing for both prints leaves no room on a 3 by 3 grid" (seed: u64) {
  expect_no_room_left(seed)
}

// Each of these zones hides the center, which has to be flipped to get clear of a negative.
test "growing for both prints can flip a square that's under wrap at every turn" {
  expect_no_room_left(each(274877907008, 174, 878))
}
