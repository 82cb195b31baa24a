// The spec's promises, for every dictionary and sample.

import ./grid { difference }
import ./markers { Dictionary, Rotation, Sample }

// The spec's limit: twice the wrong squares plus the hidden ones is less than the distance.
pub spec fn is_within_limit(distance: Int, form: u64, sample: Sample) -> Bool {
  2 * sample.wrong_squares(form) + sample.hidden.count_ones() < distance
}

pub proof fn no_sample_fits_two_forms(distance: Int, a: u64, b: u64, sample: Sample) {
  claim if is_within_limit(distance, a, sample) and is_within_limit(distance, b, sample) {
    difference(a, b) < distance
  }
}

pub fn marker_is_never_mistaken(
  dictionary: Dictionary,
  id: Size,
  rotation: Rotation,
  sample: Sample,
) -> Bool {
  proved require id < dictionary.size()
  proved require is_within_limit(dictionary.distance, dictionary.form(id, Int(rotation)), sample)
  claim result

  found = dictionary.identify(sample) catch _ { return true }
  proof no_sample_fits_two_forms(
    dictionary.distance,
    dictionary.form(id, Int(rotation)),
    dictionary.form(found.id, Int(found.rotation)),
    sample,
  )
  found.id == id and found.rotation == rotation
}

// This covers a clean reflection with any number of squares hidden, and a worn one within the
// limit.
pub fn reflection_is_refused(
  dictionary: Dictionary,
  id: Size,
  rotation: Rotation,
  sample: Sample,
) -> Bool {
  spec reflection = dictionary.form(id, 4 + Int(rotation))
  proved require id < dictionary.size()
  proved require sample.wrong_squares(reflection) == 0
    or is_within_limit(dictionary.distance, reflection, sample)
  claim result

  found = dictionary.identify(sample) catch _ { return true }
  proof no_sample_fits_two_forms(
    dictionary.distance,
    reflection,
    dictionary.form(found.id, Int(found.rotation)),
    sample,
  )
  false
}

// A dictionary that was saved can always be rebuilt, and each marker gets its old id.
pub fn saved_markers_keep_their_ids(dictionary: Dictionary) -> Bool {
  claim result

  saved = dictionary.patterns()
  rebuilt = Dictionary.of(dictionary.grid.side, dictionary.distance, saved) catch _ { return false }
  rebuilt.patterns() == saved
}
