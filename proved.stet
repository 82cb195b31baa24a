// The spec's promises, for every dictionary and sample.

import ./grid { difference, form_count }
import ./markers { Dictionary, Refusal, Rotation, Sample }

// The forms that the claims speak of are those that Grid.forms gives for a marker's pattern.
pub proof fn forms_are_the_patterns(dictionary: Dictionary, id: Size, nth: Int) {
  require id < dictionary.size(), 0 <= nth < form_count
  claim dictionary.pattern(id) is some(pattern)
    and dictionary.form(id, nth) == dictionary.grid.forms(pattern)[nth]
}

// The robot turns by these angles, so each has to be its form's number of quarter turns exactly.
pub proof fn angles_are_exact(rotation: Rotation) {
  claim rotation.degrees == 90 * Int(rotation)
  claim Int(rotation) == match rotation {
    :upright => 0
    :clockwise => 1
    :upside_down => 2
    :counterclockwise => 3
  }
}

pub proof fn no_sample_fits_two_forms(dictionary: Dictionary, sample: Sample, id: Size, nth: Int) {
  require id < dictionary.size(), 0 <= nth < form_count, dictionary.is_within_limit(id, nth, sample)
  claim every at in 0..dictionary.size() * form_count {
    at == id * form_count + nth
      or not dictionary.is_within_limit(at / form_count, at % form_count, sample)
  } by {
    sample_joins_forms(
      dictionary.form(id, nth),
      dictionary.form(at / form_count, at % form_count),
      sample,
    )
  }
}

proof fn sample_joins_forms(a: u64, b: u64, sample: Sample) {
  claim difference(a, b)
    <= sample.wrong_squares(a) + sample.wrong_squares(b) + sample.hidden.count_ones()
}

pub fn marker_is_identified(
  dictionary: Dictionary,
  id: Size,
  rotation: Rotation,
  sample: Sample,
) -> Bool {
  proved require id < dictionary.size() and dictionary.grid.holds(sample.dark | sample.hidden)
  proved require dictionary.is_within_limit(id, rotation.degrees / 90, sample)
  claim result

  proof no_sample_fits_two_forms(dictionary, sample, id, Int(rotation))
  found = dictionary.identify(sample) catch _ { return false }
  found.id == id and found.rotation == rotation
}

// Unlike the law above, this covers a sample with stray bits beyond the grid.
pub fn marker_is_never_mistaken(
  dictionary: Dictionary,
  id: Size,
  rotation: Rotation,
  sample: Sample,
) -> Bool {
  proved require id < dictionary.size() and dictionary.is_within_limit(id, Int(rotation), sample)
  claim result

  proof no_sample_fits_two_forms(dictionary, sample, id, Int(rotation))
  found = dictionary.identify(sample) catch _ { return true }
  found.id == id and found.rotation == rotation
}

// This covers a clean reflection with any number of squares hidden, and a worn one within the
// limit. Neither is ever called unknown.
pub fn reflection_is_refused(
  dictionary: Dictionary,
  id: Size,
  rotation: Rotation,
  sample: Sample,
) -> Bool {
  spec nth = 4 + Int(rotation)
  proved require id < dictionary.size()
  proved require sample.wrong_squares(dictionary.form(id, nth)) == 0
    or dictionary.is_within_limit(id, nth, sample)
  claim result

  proof if dictionary.is_within_limit(id, nth, sample) {
    no_sample_fits_two_forms(dictionary, sample, id, nth)
  }

  _ = dictionary.identify(sample) catch refusal { return refusal != Refusal.unknown }
  false
}

// A dictionary that was saved can always be rebuilt, and each marker gets its old id.
pub fn saved_markers_keep_their_ids(dictionary: Dictionary) -> Bool {
  claim result

  saved = dictionary.patterns()
  rebuilt = Dictionary.of(dictionary.grid.side, dictionary.distance, saved) catch _ { return false }
  rebuilt.patterns() == saved
}
