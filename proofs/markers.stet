// Why a distance outside a zone is enough for a wrapped reading.

part of markers

internal proof fn distant_form_fits(
  dictionary: Dictionary,
  sample: Sample,
  at: Int,
  zone: u64,
  distance: Int,
  margin: Int,
) {
  spec wrong = sample.wrong_squares(dictionary.form(at / form_count, at % form_count))

  require 0 <= at < dictionary.size() * form_count, dictionary.is_apart_outside(zone, distance)
  require margin + 2 * wrong + (sample.hidden & ~zone).count_ones() < distance

  claim dictionary.fits(at, sample, margin)

  patterns = dictionary.lookup.patterns
  wrap.hiding_lowers_clearance(dictionary.grid, patterns, at, sample.hidden, zone, distance)
}
