// Checks the rules about wrap on more markers and samples than the other tests have time for.

import markers { Dictionary, Distance, Match, Refusal, Rotation, Sample, Side, WrapPromise }
import random
import /support/forms { all_forms, fewest_wrong }
import /support/samples { random_bits }

fn plain_distance(forms: [u64], zone: u64) -> Int? {
  List.filled_by(forms.size, at => fewest_wrong(forms[..at], forms[at], zone)).min()
}

type Answer = read(Match) | refused(Refusal)

// Tries each form that no other is nearer than.
fn plain_answer(forms: [u64], sample: Sample, least_margin: Size) -> Answer {
  wrong = fewest_wrong(forms, sample.dark, sample.hidden)
  for at, form in forms {
    if ((form ^ sample.dark) & ~sample.hidden).count_ones() != wrong { continue }

    clearance = min(
      fewest_wrong(forms[..at], form, sample.hidden),
      fewest_wrong(forms[at + 1..], form, sample.hidden),
    )

    margin = clearance - 1 - 2 * wrong
    if margin < 0 { continue }
    if at % 8 >= 4 { return :refused(:mirrored) }
    if margin < least_margin { return :refused(:too_weak) }
    return :read(Match { id: at / 8, rotation: Rotation.all[at % 8], wrong, margin })
  }

  agreeing = forms.count(form => (form ^ sample.dark) & ~sample.hidden == 0)
  :refused(if agreeing >= 2 { :too_hidden } else { :unknown })
}

// Shows worn forms with anything up to all but eight of their squares hidden. The wear falls
// under the wrap too, so a sample with few visible squares has few wrong ones.
fn check_readings(dictionary: Dictionary) {
  grid = dictionary.grid
  forms = all_forms(grid, dictionary.patterns())
  var rng = random.new(1)
  for _ in 0..1000 {
    hidden = random_bits(edit rng, grid.all_squares(), rng.between(0, grid.area() - 8))
    flips = random_bits(edit rng, grid.all_squares(), rng.below(dictionary.distance))
    sample = Sample { dark: forms[rng.below(forms.size)] ^ flips, hidden }
    least_margin = rng.below(3)
    answer = Answer.read(dictionary.read_wrapped(sample, least_margin)) catch refusal {
      Answer.refused(refusal)
    }

    if answer != plain_answer(forms, sample, least_margin) {
      panic("{sample} was answered {answer}")
    }
  }
}

// Does as a plant would: it measures its printed markers, promises that, and grows more.
fn check_plant(side: Side, distance: Distance, zone: u64, printed: Size, size: Size) {
  var first = Dictionary.new(side, distance)
  first.grow_to(printed)
  measured = first.wrapped_distance(zone) else panic("there are markers")
  if plain_distance(all_forms(first.grid, first.patterns()), zone) != measured {
    panic("{measured} isn't the wrapped distance")
  }

  promise = WrapPromise { zone, distance: measured }
  var later = Dictionary.of_wrapped(side, distance, first.patterns(), promise)
  later.grow_to(size)
  if later.patterns()[..printed] != first.patterns() { panic("a pattern changed") }
  if plain_distance(all_forms(later.grid, later.patterns()), zone) != measured {
    panic("growing broke the promise")
  }

  check_readings(Dictionary.of_wrapped(side, distance, later.patterns(), promise))
}

// Shows every marker at every rotation, with two rows hidden and each pair of other squares wrong.
fn check_every_pair() {
  promise = WrapPromise { zone: 0xf_ff00_0000, distance: 5 }
  var dictionary = Dictionary.new_wrapped(6, 12, promise)
  dictionary.grow_to(80)
  for at, form in all_forms(dictionary.grid, dictionary.patterns()) {
    rotation = Rotation.all.get(at % 8) else continue
    for first in 0..24 {
      for second in 0..first {
        dark = form ^ (u64(1) << first) ^ (u64(1) << second)
        found = dictionary.read_wrapped(Sample { dark, hidden: promise.zone }, 0)
        if (found.id, found.rotation, found.wrong) != (at / 8, rotation, 2) {
          panic("form {at} was misread")
        }
      }
    }
  }
}

fn main() {
  check_every_pair()
  check_plant(side: 5, distance: 5, zone: 0x10_8421, printed: 3, size: 40)
  check_plant(side: 6, distance: 12, zone: 0xf_ff00_0000, printed: 100, size: 170)
  check_plant(side: 7, distance: 13, zone: 0x1_c78f, printed: 50, size: 2_000)
  check_plant(side: 8, distance: 14, zone: 0xffff_0000_0000_0000, printed: 200, size: 8_000)
}
