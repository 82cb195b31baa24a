import random
import ./plain { borderline_query }

test "the laws hold of a dictionary that was grown" (seed: u64, rotation: Rotation) {
  var rng = random.new(seed), dictionary = Dictionary.new(6, 9)
  dictionary.grow_to(rng.between(1, 20), seed)
  id = rng.below(dictionary.size())
  forms = dictionary.grid.forms(dictionary.patterns()[id])
  damage = borderline_query(edit rng, 0, 36, 9, [dictionary.grid.all_squares()])
  hidden = ~damage.visible
  flips = if damage.accepts(0) { damage.bits } else { 0 }
  worn = Sample { dark: forms[Int(rotation)] ^ flips, hidden }
  expect marker_is_identified(dictionary, id, rotation, worn)
  expect marker_is_never_mistaken(dictionary, id, rotation, worn)
  expect saved_markers_keep_their_ids(dictionary)
  expect reflection_is_refused(dictionary, id, rotation, Sample {
    dark: forms[4 + Int(rotation)] ^ flips,
    hidden,
  })
}
