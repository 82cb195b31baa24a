import random
import ./markers { WrapPromise }
import ./support/samples { random_bits, random_cover, worn, worn_under }

// Hides fewer squares than the distance. Half the time the rest are clean, and otherwise as many
// are wrong as the limit allows.
fn within_limit(edit rng: random.Rng, dictionary: Dictionary, form: u64) -> Sample {
  covered = rng.below(dictionary.distance)
  hidden = random_cover(edit rng, dictionary.grid.area(), covered)
  wrong = if rng.chance(0.5) { (dictionary.distance - 1 - covered) / 2 } else { 0 }
  worn_under(edit rng, dictionary.grid, form, wrong, hidden)
}

test "the laws hold of a dictionary that was grown" (seed: u64, rotation: Rotation) {
  var rng = random.new(seed), dictionary = Dictionary.new(6, 9)
  dictionary.grow_to(rng.between(1, 20), seed)
  id = rng.below(dictionary.size())
  forms = dictionary.grid.forms(dictionary.patterns()[id])
  sample = within_limit(edit rng, dictionary, forms[Int(rotation)])
  expect marker_is_identified(dictionary, id, rotation, sample)
  expect marker_is_never_mistaken(dictionary, id, rotation, sample)
  expect identified_sample_is_read(dictionary, sample)
  expect saved_markers_keep_their_ids(dictionary)

  reflection = within_limit(edit rng, dictionary, forms[real_form_count + Int(rotation)])
  expect reflection_is_refused(dictionary, id, rotation, reflection)
}

test "the laws hold of a dictionary that was grown under a promise" (
  seed: u64,
  rotation: Rotation,
) {
  var rng = random.new(seed)
  all: u64 = 0xf_ffff_ffff
  zone = random_bits(edit rng, all, 12)
  var dictionary = Dictionary.new_wrapped(6, 9, WrapPromise { zone, distance: 5 })
  dictionary.grow_to(rng.between(1, 20), seed)
  expect saved_promise_is_kept(dictionary)

  id = rng.below(dictionary.size())
  forms = dictionary.grid.forms(dictionary.patterns()[id])
  wrong = rng.below(3)
  hidden = random_bits(edit rng, zone, rng.between(9, 12))
    | random_bits(edit rng, all & ~zone, 4 - 2 * wrong)
  sample = worn_under(edit rng, dictionary.grid, forms[Int(rotation)], wrong, hidden)
  expect promised_marker_is_read(dictionary, id, rotation, sample)

  for nth, form in forms {
    covered = rng.between(0, 36)
    clean = worn(edit rng, dictionary.grid, form, wrong: 0, covered)
    expect clean_form_is_never_misread(dictionary, id, nth, clean, 0)
  }
}

// This grid is crowded enough for some samples to fit in both prints.
test "the laws hold in either print" (seed: u64, rotation: Rotation, is_negative: Bool) {
  var rng = random.new(seed), dictionary = Dictionary.new(4, 4)
  dictionary.grow_to(rng.between(1, 40), seed)
  id = rng.below(dictionary.size())
  all = dictionary.grid.all_squares()
  forms = dictionary.grid.forms(dictionary.patterns()[id] ^ if is_negative { all } else { 0 })
  samples = forms.map(form => within_limit(edit rng, dictionary, form))
  for nth, sample in samples {
    expect neither_print_is_mistaken(dictionary, id, nth, is_negative, sample)
  }

  seen = samples[Int(rotation)]
  other_print = Sample { ..seen, dark: seen.dark ^ if is_negative { 0 } else { all } }
  has_rival = {
    _ = dictionary.identify(other_print)
    true
  } catch e {
    e == Refusal.mirrored
  }

  expect only_a_rival_stops_a_marker(dictionary, id, rotation, is_negative, seen)
    == if has_rival { Refusal.ambiguous } else { none }
}

test "the laws hold of a margin, and of extending for both prints" (
  seed: u64,
  rotation: Rotation,
  is_negative: Bool,
) {
  var rng = random.new(seed), dictionary = Dictionary.new(5, 6)
  dictionary.grow_to(rng.between(1, 40), seed)
  (id, all) = (rng.below(dictionary.size()), dictionary.grid.all_squares())
  expect growing_keeps_both_prints(dictionary, 45, seed, 20, rng.below(45), rotation, is_negative)

  dark = dictionary.patterns()[id] ^ if is_negative { all } else { 0 }
  pattern = dark ^ random_bits(edit rng, all, rng.below(5))
  expect adding_keeps_both_prints(dictionary, pattern, id, rotation, is_negative)

  later = Sample {
    dark: dark ^ random_bits(edit rng, all, rng.below(2)),
    hidden: random_bits(edit rng, all, rng.below(3)),
  }

  expect margin_is_really_there(dictionary, Sample { dark }, later)
}
