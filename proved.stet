// Why the limit works. These laws are about any forms that keep their distance.

import ./grid { difference }

// The spec's limit: twice the wrong squares plus the hidden ones is less than the distance.
pub spec fn is_within_limit(distance: Int, form: u64, dark: u64, hidden: u64) -> Bool {
  2 * ((form ^ dark) & ~hidden).count_ones() + hidden.count_ones() < distance
}

pub proof fn no_sample_fits_two_forms(distance: Int, a: u64, b: u64, dark: u64, hidden: u64) {
  require difference(a, b) >= distance
  claim not (is_within_limit(distance, a, dark, hidden)
    and is_within_limit(distance, b, dark, hidden))
}
