// The laws that hold for every dictionary and sample, in the order of the rules in NOTES.md. Their
// terms are in terms.stet, and the lemmas that prove them are in proofs/.

part proofs/proved

import ./grid { difference, form_count, real_form_count }
import ./markers { Dictionary, Refusal, Rotation, Sample }
import ./negatives
import ./proofs/bits

// ---- Rule 1: a pallet within the limit gets its own id, rotation and print.
//
// `neither_print_is_mistaken`, under rule 2, is part of this one too.

pub fn marker_is_identified(
  dictionary: Dictionary,
  id: Size,
  rotation: Rotation,
  sample: Sample,
) -> Bool {
  proved require id < dictionary.size() and dictionary.grid.holds(sample.dark | sample.hidden)
  proved require dictionary.is_within_limit(id, rotation.degrees / 90, is_negative: false, sample)
  claim result

  proof one_form_is_within_limit(dictionary, sample, id, Int(rotation), is_negative: false)
  found = dictionary.identify(sample) catch _ { return false }
  found.id == id and found.rotation == rotation
}

// Unlike the law above, this covers a sample with stray bits beyond the grid.
pub fn marker_is_never_mistaken(
  dictionary: Dictionary,
  id: Size,
  rotation: Rotation,
  sample: Sample,
) -> Bool {
  proved require id < dictionary.size()
    and dictionary.is_within_limit(id, Int(rotation), is_negative: false, sample)
  claim result

  proof one_form_is_within_limit(dictionary, sample, id, Int(rotation), is_negative: false)
  found = dictionary.identify(sample) catch _ { return true }
  found.id == id and found.rotation == rotation
}

// A marker within the limit is only refused if a form in the other print is within it too.
pub fn only_a_rival_stops_a_marker(
  dictionary: Dictionary,
  id: Size,
  rotation: Rotation,
  is_negative: Bool,
  sample: Sample,
) -> Refusal? {
  proved require id < dictionary.size() and dictionary.grid.holds(sample.dark | sample.hidden)
  proved require dictionary.is_within_limit(id, rotation.degrees / 90, is_negative, sample)
  spec has_rival = dictionary.has_form_within_limit(sample, not is_negative, form_count)
  claim if has_rival { result == Refusal.ambiguous } else { result is none }

  proof one_form_is_within_limit(dictionary, sample, id, Int(rotation), is_negative)
  _ = dictionary.identify_either_print(sample) catch refusal { return refusal }
  none
}

// The robot turns by these angles, so each has to be its form's number of quarter turns exactly.
pub proof fn angles_are_exact(rotation: Rotation) {
  claim rotation.degrees == 90 * Int(rotation)
  claim Int(rotation) == match rotation {
    :upright => 0
    :clockwise => 1
    :upside_down => 2
    :counterclockwise => 3
  }
}

// ---- Rule 2: a clean reflection is never accepted, and a clean marker is never mistaken.

// This covers a clean reflection with any number of squares hidden, and a worn one within the
// limit. Neither is ever called unknown.
pub fn reflection_is_refused(
  dictionary: Dictionary,
  id: Size,
  rotation: Rotation,
  sample: Sample,
) -> Bool {
  spec nth = real_form_count + Int(rotation)
  proved require id < dictionary.size()
  proved require sample.wrong_squares(dictionary.form(id, nth)) == 0
    or dictionary.is_within_limit(id, nth, is_negative: false, sample)
  claim result

  proof if dictionary.is_within_limit(id, nth, is_negative: false, sample) {
    one_form_is_within_limit(dictionary, sample, id, nth, is_negative: false)
  }

  _ = dictionary.identify(sample) catch refusal { return refusal != Refusal.unknown }
  false
}

// However much is hidden, a clean form is either refused or read as itself. So a clean reflection
// is always refused.
pub fn clean_form_is_never_misread(
  dictionary: Dictionary,
  id: Size,
  nth: Int,
  sample: Sample,
  least_margin: Size,
) -> Bool {
  proved require id < dictionary.size() and 0 <= nth < form_count
  proved require sample.wrong_squares(dictionary.form(id, nth)) == 0
  claim result

  proof no_wrapped_sample_fits_two_forms(dictionary, sample, id * form_count + nth)
  found = dictionary.read_wrapped(sample, least_margin) catch _ { return true }
  nth < real_form_count and found.id == id and found.rotation.degrees == 90 * nth
}

// A form in either print is refused or identified as itself, whether it's clean with any number of
// squares hidden, or worn within the limit. So a reflection is refused.
pub fn neither_print_is_mistaken(
  dictionary: Dictionary,
  id: Size,
  nth: Int,
  is_negative: Bool,
  sample: Sample,
) -> Bool {
  proved require id < dictionary.size() and 0 <= nth < form_count
  proved require sample.wrong_squares(dictionary.printed_form(id, nth, is_negative)) == 0
    or dictionary.is_within_limit(id, nth, is_negative, sample)
  claim result

  found = dictionary.identify_either_print(sample) catch _ { return true }
  proof one_form_is_within_limit(dictionary, sample, id, nth, is_negative)
  nth < real_form_count
    and (found.id, found.rotation.degrees, found.is_negative) == (id, 90 * nth, is_negative)
}

// ---- Rule 3: markers that are already printed keep working.
//
// That extending changes none of them is the `claim every pub method` on Dictionary, in
// markers.stet. These laws add saving and rebuilding.

// A dictionary that was saved can always be rebuilt, and each marker gets its old id.
pub fn saved_markers_keep_their_ids(dictionary: Dictionary) -> Bool {
  claim result

  saved = dictionary.patterns()
  rebuilt = Dictionary.of(dictionary.grid.side, dictionary.distance, saved) catch _ { return false }
  rebuilt.patterns() == saved
}

// The same goes for one with a wrap promise, which it still has afterward.
pub fn saved_promise_is_kept(dictionary: Dictionary) -> Bool {
  claim result

  promise = dictionary.promise else return true
  saved = dictionary.patterns()
  rebuilt = Dictionary.of_wrapped(
    dictionary.grid.side, dictionary.distance, saved, promise,
  ) catch _ {
    return false
  }

  rebuilt.patterns() == saved and rebuilt.promise == promise
}

// ---- Rule 4: any two forms keep the distance, and any wrap promise.
//
// Those are the claims on Dictionary with `are_apart` and `is_kept`, in markers.stet. These laws
// say which forms they're about, and that no sample can then be taken for two.

// The forms that the claims speak of are those that Grid.forms gives for a marker's pattern.
pub proof fn forms_are_the_patterns(dictionary: Dictionary, id: Size, nth: Int) {
  require id < dictionary.size(), 0 <= nth < form_count
  claim dictionary.pattern(id) is some(pattern)
    and dictionary.form(id, nth) == dictionary.grid.forms(pattern)[nth]
}

// If a form is within the limit of a sample, no other in the same print is.
pub proof fn one_form_is_within_limit(
  dictionary: Dictionary,
  sample: Sample,
  id: Size,
  nth: Int,
  is_negative: Bool,
) {
  require id < dictionary.size(), 0 <= nth < form_count
  require dictionary.is_within_limit(id, nth, is_negative, sample)
  claim dictionary.has_form_within_limit(sample, is_negative, nth + 1)
  claim every at in 0..dictionary.size() * form_count {
    at == id * form_count + nth
      or not dictionary.is_within_limit(at / form_count, at % form_count, is_negative, sample)
  } by {
    swapped = if is_negative { dictionary.grid.all_squares() } else { 0 }
    other = dictionary.form(at / form_count, at % form_count)
    sample_joins_forms(dictionary.form(id, nth), other, swapped, sample)
  }
}

// The same goes for a wrapped reading.
pub proof fn no_wrapped_sample_fits_two_forms(dictionary: Dictionary, sample: Sample, at: Int) {
  require 0 <= at < dictionary.size() * form_count

  // No other form fits if this one does, or if this one agrees with every visible square.
  spec form = dictionary.form(at / form_count, at % form_count)

  require dictionary.fits(at, sample, 0) or sample.wrong_squares(form) == 0

  claim every other in 0..dictionary.size() * form_count {
    other == at or not dictionary.fits(other, sample, 0)
  }
}

// ---- Rule 5: the robot is never told more than is known.
//
// That an answer fits, with an exact margin, is claimed on `identify`, `identify_either_print` and
// `read_wrapped`, in markers.stet.

// Further damage within the margin, with each changed square counting as two, leaves the id,
// rotation and print as they were, and doesn't get the pallet refused.
pub fn margin_is_really_there(dictionary: Dictionary, sample: Sample, later: Sample) -> Bool {
  proved require dictionary.grid.holds(later.dark | later.hidden)
  proved require sample.hidden & ~later.hidden == 0
  claim result

  found = dictionary.identify_either_print(sample) catch _ { return true }
  changed = ((sample.dark ^ later.dark) & ~later.hidden).count_ones()
  if 2 * changed + (later.hidden & ~sample.hidden).count_ones() > found.margin { return true }

  spec nth = Int(found.rotation)
  proof damage_moves_a_form(
    dictionary.printed_form(found.id, nth, found.is_negative),
    sample,
    later,
  )
  proof one_form_is_within_limit(dictionary, later, found.id, nth, found.is_negative)
  prove every at in 0..dictionary.size() * form_count {
    not dictionary.is_within_limit(at / form_count, at % form_count, not found.is_negative, later)
  } by {
    rival = dictionary.printed_form(at / form_count, at % form_count, not found.is_negative)
    damage_moves_a_form(rival, sample, later)
  }

  again = dictionary.identify_either_print(later) catch _ { return false }
  (again.id, again.rotation, again.is_negative) == (found.id, found.rotation, found.is_negative)
}

// ---- Rule 6: a wrapped reading accepts what's identified, and what's promised.

pub fn identified_sample_is_read(dictionary: Dictionary, sample: Sample) -> Bool {
  claim result

  known = dictionary.identify(sample) catch _ { return true }
  spec at = known.id * form_count + Int(known.rotation)
  proof markers.distant_form_fits(dictionary, sample, at, 0, dictionary.distance, 0)
  proof no_wrapped_sample_fits_two_forms(dictionary, sample, at)
  found = dictionary.read_wrapped(sample, least_margin: 0) catch _ { return false }
  proof if found.margin < known.margin {
    markers.distant_form_fits(dictionary, sample, at, 0, dictionary.distance, found.margin + 1)
  }

  (found.id, found.rotation, found.wrong) == (known.id, known.rotation, known.wrong)
    and found.margin >= known.margin
}

// Every dictionary keeps its promise, so this holds however one has been extended.
pub fn promised_marker_is_read(
  dictionary: Dictionary,
  id: Size,
  rotation: Rotation,
  sample: Sample,
) -> Bool {
  spec form = dictionary.form(id, rotation.degrees / 90)
  proved require id < dictionary.size() and dictionary.grid.holds(sample.dark | sample.hidden)
  proved require dictionary.promise is some(promise)
    and 2 * sample.wrong_squares(form) + (sample.hidden & ~promise.zone).count_ones()
      < promise.distance
  claim result

  spec at = id * form_count + Int(rotation)
  proof if dictionary.promise is some(made) {
    markers.distant_form_fits(dictionary, sample, at, made.zone, made.distance, 0)
  }

  proof no_wrapped_sample_fits_two_forms(dictionary, sample, at)
  found = dictionary.read_wrapped(sample, least_margin: 0) catch _ { return false }
  found.id == id and found.rotation == rotation
}

// ---- Rule 7: extending for both prints keeps every clean marker readable.

// Growing for both prints leaves each clean marker just as readable as it was, and each new one is
// read. That holds even if it runs out of room.
pub fn growing_keeps_both_prints(
  before: Dictionary,
  size: Size,
  seed: u64,
  effort: Size,
  id: Size,
  rotation: Rotation,
  is_negative: Bool,
) -> Bool {
  claim result

  var after = copy before
  after.grow_to(size, seed, effort, both_prints: true) catch _ {}
  if id >= after.size() { return true }

  proof extending_adds_no_rival(before, after, id, Int(rotation))
  is_read(after, id, rotation, is_negative)
    == (id >= before.size() or is_read(before, id, rotation, is_negative))
}

// The same goes for adding a pattern.
pub fn adding_keeps_both_prints(
  before: Dictionary,
  pattern: u64,
  id: Size,
  rotation: Rotation,
  is_negative: Bool,
) -> Bool {
  claim result

  var after = copy before
  _ = after.add(pattern, both_prints: true) catch _ { 0 }
  if id >= after.size() { return true }

  proof extending_adds_no_rival(before, after, id, Int(rotation))
  is_read(after, id, rotation, is_negative)
    == (id >= before.size() or is_read(before, id, rotation, is_negative))
}

// What those two laws mean by "read": a clean, uncovered marker is identified as itself.
fn is_read(dictionary: Dictionary, id: Size, rotation: Rotation, is_negative: Bool) -> Bool {
  proved require id < dictionary.size()
  claim result == every at in 0..dictionary.size() * form_count {
    not is_like_negative(dictionary, id, Int(rotation), at)
  }

  grid = dictionary.grid
  form = grid.turn(dictionary.patterns()[id], rotation)
  sample = Sample { dark: if is_negative { form ^ grid.all_squares() } else { form } }
  proof rivals_of_a_clean_form(dictionary, sample, id, Int(rotation), is_negative)
  proof one_form_is_within_limit(dictionary, sample, id, Int(rotation), is_negative)
  found = dictionary.identify_either_print(sample) catch _ { return false }
  (found.id, found.rotation, found.is_negative) == (id, rotation, is_negative)
}
