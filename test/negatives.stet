// Checks identifying in either print against a look at every form, with each kind of table, and
// that growing for both prints makes no more markers ambiguous.

import markers { Dictionary, Distance, PrintMatch, Refusal, Rotation, Sample, Side }
import random
import /support/forms { all_forms, fewest_wrong, first_within }
import /support/samples { worn }

type Answer = found(PrintMatch) | refused(Refusal)

fn answer(dictionary: Dictionary, sample: Sample) -> Answer {
  found = dictionary.identify_either_print(sample) catch refusal { return :refused(refusal) }
  :found(found)
}

// `prints` has every ordinary form, and then every negative one.
fn plain_answer(prints: [List<u64>], distance: Distance, sample: Sample) -> Answer {
  allowance = distance - 1 - sample.hidden.count_ones()
  var refusal = Refusal.unknown
  for print, forms in prints {
    at = first_within(forms, sample, allowance / 2) else continue
    refusal = :mirrored
    rotation = Rotation.all.get(at % 8) else continue
    rival_wrong = fewest_wrong(prints[1 - print], sample.dark, sample.hidden)
    beyond_limit = 2 * rival_wrong + sample.hidden.count_ones() - distance
    if beyond_limit < 0 { return :refused(:ambiguous) }

    wrong = ((forms[at] ^ sample.dark) & ~sample.hidden).count_ones()
    margin = min(allowance - 2 * wrong, beyond_limit)
    return :found(PrintMatch { id: at / 8, rotation, wrong, margin, is_negative: print == 1 })
  }

  :refused(refusal)
}

// Shows forms with as many wrong squares as their hidden ones leave room for, or one more.
fn check(side: Side, distance: Distance, size: Size) {
  var dictionary = Dictionary.new(side, distance), rng = random.new(1)
  grid = dictionary.grid

  // Some markers are the negatives of others, or a large grid would have no ambiguous samples.
  dictionary.grow_to(size / 10)
  for pattern in dictionary.patterns() {
    _ = dictionary.add(grid.all_squares() - pattern) catch _ { continue }
  }

  dictionary.grow_to(size)
  forms = all_forms(grid, dictionary.patterns())
  prints = [forms, forms.map(form => grid.all_squares() - form)]
  var refusals = Set<Refusal>()
  for _ in 0..2000 {
    hidden = rng.below(distance)
    wrong = (distance - 1 - hidden) / 2 + rng.below(2)
    seen = prints[rng.below(2)][rng.below(forms.size)]
    sample = worn(edit rng, grid, seen, wrong, hidden)
    expected = plain_answer(prints, distance, sample)
    if answer(dictionary, sample) != expected { panic("{sample} should be {expected}") }
    if expected is :refused(refusal) { refusals.add(refusal) }
  }

  if refusals.size < 3 { panic("the samples were only refused as {refusals.keys()}") }
}

fn ambiguous_patterns(dictionary: Dictionary) -> List<u64> {
  dictionary.patterns().filter(dark => answer(dictionary, Sample { dark }) is :refused(:ambiguous))
}

// Grows some markers the ordinary way, of which `ambiguous` are never read, and then the rest.
fn check_growing(side: Side, distance: Distance, printed: Size, ambiguous: Size, size: Size) {
  var dictionary = Dictionary.new(side, distance)
  dictionary.grow_to(printed)
  before = ambiguous_patterns(dictionary)
  if before.size != ambiguous { panic("{before.size} of the first {printed} are ambiguous") }

  dictionary.grow_to(size, both_prints: true)
  if ambiguous_patterns(dictionary) != before { panic("growing to {size} made a marker ambiguous") }
}

fn main() {
  check(side: 4, distance: 2, size: 1_000)
  check(side: 5, distance: 8, size: 40)
  check(side: 6, distance: 11, size: 200)
  check(side: 7, distance: 12, size: 3_000)
  check(side: 8, distance: 15, size: 10_000)

  check_growing(side: 6, distance: 10, printed: 500, ambiguous: 7, size: 1_500)
  check_growing(side: 4, distance: 2, printed: 0, ambiguous: 0, size: 1_800)
  check_growing(side: 5, distance: 5, printed: 0, ambiguous: 0, size: 1_700)
}
