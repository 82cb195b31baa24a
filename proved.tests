import random
import ./markers { WrapPromise }
import ./plain { borderline_query, random_bits }

test "the laws hold of a dictionary that was grown" (seed: u64, rotation: Rotation) {
  var rng = random.new(seed), dictionary = Dictionary.new(6, 9)
  dictionary.grow_to(rng.between(1, 20), seed)
  id = rng.below(dictionary.size())
  forms = dictionary.grid.forms(dictionary.patterns()[id])
  damage = borderline_query(edit rng, 0, 36, 9, [dictionary.grid.all_squares()])
  hidden = ~damage.visible
  flips = if damage.accepts(0) { damage.bits } else { 0 }
  worn = Sample { dark: forms[Int(rotation)] ^ flips, hidden }
  expect marker_is_identified(dictionary, id, rotation, worn)
  expect marker_is_never_mistaken(dictionary, id, rotation, worn)
  expect identified_sample_is_read(dictionary, worn)
  expect saved_markers_keep_their_ids(dictionary)
  expect reflection_is_refused(dictionary, id, rotation, Sample {
    dark: forms[4 + Int(rotation)] ^ flips,
    hidden,
  })
}

test "the laws hold of a dictionary that was grown under a promise" (
  seed: u64,
  rotation: Rotation,
) {
  var rng = random.new(seed)
  all: u64 = 0xf_ffff_ffff
  zone = random_bits(edit rng, all, 12)
  var dictionary = Dictionary.new_wrapped(6, 9, WrapPromise { zone, distance: 5 })
  dictionary.grow_to(rng.between(1, 20), seed)
  expect saved_promise_is_kept(dictionary)

  id = rng.below(dictionary.size())
  forms = dictionary.grid.forms(dictionary.patterns()[id])
  wrong = rng.below(3)
  hidden = random_bits(edit rng, zone, rng.between(9, 12))
    | random_bits(edit rng, all & ~zone, 4 - 2 * wrong)
  dark = forms[Int(rotation)] ^ random_bits(edit rng, all & ~hidden, wrong)
  expect promised_marker_is_read(dictionary, id, rotation, Sample { dark, hidden })

  for nth, form in forms {
    clean = Sample { dark: form, hidden: random_bits(edit rng, all, rng.between(0, 36)) }
    expect clean_form_is_never_misread(dictionary, id, nth, clean, 0)
  }
}

// This grid is crowded enough for some samples to fit in both prints.
test "the laws hold in either print" (seed: u64, rotation: Rotation, is_negative: Bool) {
  var rng = random.new(seed), dictionary = Dictionary.new(4, 4)
  dictionary.grow_to(rng.between(1, 40), seed)
  id = rng.below(dictionary.size())
  all = dictionary.grid.all_squares()
  forms = dictionary.grid.forms(dictionary.patterns()[id] ^ if is_negative { all } else { 0 })
  damage = borderline_query(edit rng, 0, 16, 4, [all])
  flips = if damage.accepts(0) { damage.bits } else { 0 }
  samples = forms.map(form => Sample { dark: form ^ flips, hidden: ~damage.visible })
  for nth, sample in samples {
    expect neither_print_is_mistaken(dictionary, id, nth, is_negative, sample)
  }

  worn = samples[Int(rotation)]
  other_print = Sample { ..worn, dark: worn.dark ^ if is_negative { 0 } else { all } }
  has_rival = {
    _ = dictionary.identify(other_print)
    true
  } catch e {
    e == Refusal.mirrored
  }

  expect only_a_rival_stops_a_marker(dictionary, id, rotation, is_negative, worn)
    == if has_rival { Refusal.ambiguous } else { none }
}

test "the laws hold of a margin, and of extending for both prints" (
  seed: u64,
  rotation: Rotation,
  is_negative: Bool,
) {
  var rng = random.new(seed), dictionary = Dictionary.new(5, 6)
  dictionary.grow_to(rng.between(1, 40), seed)
  (id, all) = (rng.below(dictionary.size()), dictionary.grid.all_squares())
  expect growing_keeps_both_prints(dictionary, 45, seed, 20, rng.below(45), rotation, is_negative)

  dark = dictionary.patterns()[id] ^ if is_negative { all } else { 0 }
  pattern = dark ^ random_bits(edit rng, all, rng.below(5))
  expect adding_keeps_both_prints(dictionary, pattern, id, rotation, is_negative)

  later = Sample {
    dark: dark ^ random_bits(edit rng, all, rng.below(2)),
    hidden: random_bits(edit rng, all, rng.below(3)),
  }

  expect margin_is_really_there(dictionary, Sample { dark }, later)
}
