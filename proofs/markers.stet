// Why a distance outside a zone is enough for a wrapped reading, and why one search is enough for
// each print.

part of markers

internal proof fn distant_form_fits(
  dictionary: Dictionary,
  sample: Sample,
  at: Int,
  zone: u64,
  distance: Int,
  margin: Int,
) {
  spec wrong = sample.wrong_squares(dictionary.form(at / form_count, at % form_count))

  require 0 <= at < dictionary.size() * form_count
  require wrap.are_apart_outside(dictionary.grid, dictionary.lookup.patterns, zone, distance)
  require margin + 2 * wrong + (sample.hidden & ~zone).count_ones() < distance

  claim dictionary.fits(at, sample, margin)

  patterns = dictionary.lookup.patterns
  wrap.hiding_lowers_clearance(dictionary.grid, patterns, at, sample.hidden, zone, distance)
}

// Swapping dark and light in the sample is as good as swapping them in every form.
proof fn search_settles_a_print(
  dictionary: Dictionary,
  sample: Sample,
  is_negative: Bool,
  query: Query,
  outcome: Found?,
) {
  spec lookup = dictionary.lookup
  spec allowance = dictionary.distance - 1 - sample.hidden.count_ones()

  require allowance >= 0, query.max_wrong == allowance / 2, query.visible == ~sample.hidden
  require query.bits
    == if is_negative { sample.dark ^ dictionary.grid.all_squares() } else { sample.dark }
  require if outcome is some(found) {
    found.at < lookup.size() and query.is_answer(lookup.form(found.at), found)
  } else {
    every at in 0..lookup.size() { not query.accepts(lookup.form(at)) }
  }

  claim dictionary.has_form_within_limit(sample, is_negative, form_count) == (outcome is not none)
  claim dictionary.has_form_within_limit(sample, is_negative, real_form_count)
    == (outcome is some(found) and found.at % form_count < real_form_count)
  claim if outcome is some(found) {
    form = dictionary.printed_form(found.at / form_count, found.at % form_count, is_negative)
    found.wrong == sample.wrong_squares(form)
  }

  prove every at in 0..lookup.size() {
    form = dictionary.printed_form(at / form_count, at % form_count, is_negative)
    query.wrong_bits(lookup.form(at)) == sample.wrong_squares(form)
  } by {
    bits.either_side_can_be_swapped(lookup.form(at), sample.dark, dictionary.grid.all_squares())
  }

  if outcome is some(found) {
    prove every at in 0..lookup.size() { at == found.at or not query.accepts(lookup.form(at)) } by {
      (form, other) = (lookup.form(found.at), lookup.form(at))
      query_accepts_just_one(query, dictionary.distance, form, other)
    }
  }
}

// A print's forms are all as far past the limit as the nearest is, and no further.
proof fn nearest_settles_a_margin(
  dictionary: Dictionary,
  sample: Sample,
  is_negative: Bool,
  dark: u64,
  nearest: Found,
) {
  spec lookup = dictionary.lookup

  require dark
    == if is_negative { sample.dark ^ dictionary.grid.all_squares() } else { sample.dark }
  require nearest.at < lookup.size()
  require nearest.wrong == geometry.difference_outside(sample.hidden, lookup.form(nearest.at), dark)
  require every at in 0..lookup.size() {
    nearest.wrong <= geometry.difference_outside(sample.hidden, lookup.form(at), dark)
  }

  spec most = 2 * nearest.wrong + sample.hidden.count_ones() - dictionary.distance
  claim every spare: Int {
    dictionary.is_beyond_limit_by(sample, is_negative, spare) == (spare <= most)
  }

  prove every at in 0..lookup.size() {
    form = dictionary.printed_form(at / form_count, at % form_count, is_negative)
    geometry.difference_outside(sample.hidden, lookup.form(at), dark) == sample.wrong_squares(form)
  } by {
    bits.either_side_can_be_swapped(lookup.form(at), sample.dark, dictionary.grid.all_squares())
  }
}

proof fn query_accepts_just_one(query: Query, distance: Int, a: u64, b: u64) {
  require query.is_within(distance)
  claim if query.accepts(a) and query.accepts(b) { difference(a, b) < distance }
}
