// The test of a new pattern, whether it's added or designed. A new rule goes in `Rules.flaw`, and
// in the two terms that it's proved against.

import ./grid as geometry { Grid, difference, form_count }
import ./lookup { Lookup }
import ./negatives
import ./wrap { Promise }

// What a new pattern has to keep to, besides the distance.
pub data Rules { promise: Promise? = none, both_prints: Bool = false }

// Why a pattern can't be a marker. One that's too close has the id of a marker that it's too much
// like. Two would break the wrap promise, and the last two only count if both prints are in use.
// Those four are only given if no earlier one applies.
pub type Flaw =
  | outside_grid
  | too_symmetric
  | too_close(Size)
  | too_symmetric_under_wrap
  | too_close_under_wrap(Size)
  | too_like_own_negative
  | too_like_negative(Size)

// Which flaw to name, if a pattern has several: the first in the order above, or whichever is
// quickest to find.
pub type Wanted = first | quickest

// Returns a flaw that a pattern has beside the markers that are taken, or none if it may join them.
pub fn Rules.flaw(self, wanted: Wanted, taken: Lookup, pattern: u64) -> Flaw? {
  proved require wrap.is_kept(@promise, taken.grid, taken.patterns)
  claim (result is none) == @allows(taken.grid, taken.distance, taken.patterns, pattern)
  claim if wanted is :first and result is some(flaw) {
    @justifies(flaw, taken.grid, taken.distance, taken.patterns, pattern)
  }

  proof geometry.one_more_pattern(taken.grid, taken.distance, taken.patterns, pattern)
  proof wrap.one_more_pattern(@promise, taken.grid, taken.patterns, pattern)
  if not taken.grid.holds(pattern) { return :outside_grid }

  match wanted {
    :first => symmetry_flaw(taken, pattern)
      else distance_flaw(taken, pattern)
      else @wrap_flaw(taken, pattern)
      else @negative_flaw(taken, pattern)
    // Most unfit random patterns are too close to a marker, so that's tested first. The promise is
    // tested last, since that looks at every marker.
    :quickest => distance_flaw(taken, pattern)
      else symmetry_flaw(taken, pattern)
      else @negative_flaw(taken, pattern)
      else @wrap_flaw(taken, pattern)
  }
}

inline fn symmetry_flaw(taken: Lookup, pattern: u64) -> Flaw? {
  others = taken.grid.forms(pattern)[1..]
  if others.all(form => difference(form, pattern) >= taken.distance) { return none }
  :too_symmetric
}

inline fn distance_flaw(taken: Lookup, pattern: u64) -> Flaw? {
  at = try taken.find_clash(pattern)
  :too_close(at / form_count)
}

inline fn Rules.wrap_flaw(self, taken: Lookup, pattern: u64) -> Flaw? {
  promise = try @promise
  if not promise.suits_own_forms(taken.grid, pattern) { return :too_symmetric_under_wrap }
  :too_close_under_wrap(try promise.find_clash(taken.grid, taken.patterns, pattern))
}

pub inline fn Rules.negative_flaw(self, taken: Lookup, pattern: u64) -> Flaw? {
  if not @both_prints { return none }
  if not negatives.suits_own_forms(taken.grid, taken.distance, pattern) {
    return :too_like_own_negative
  }

  :too_like_negative(try negatives.find_clash(taken, pattern))
}

// The claims are written in these terms.

// Whether a pattern may join these markers: with it, they'd still keep the distance and any
// promise, and for both prints its negative would be far enough from all their forms.
pub spec fn Rules.allows(self, grid: Grid, distance: Int, markers: [u64], pattern: u64) -> Bool {
  grid.are_apart(distance, markers + [pattern])
    and wrap.is_kept(@promise, grid, markers + [pattern])
    and (not @both_prints or negatives.allows(grid, distance, markers, pattern))
}

// Whether the pattern really has the flaw, beside these markers.
pub spec fn Rules.justifies(
  self,
  flaw: Flaw,
  grid: Grid,
  distance: Int,
  markers: [u64],
  pattern: u64,
) -> Bool {
  negatives_decide = @both_prints
    and grid.allows(distance, markers, pattern)
    and wrap.allows(@promise, grid, markers, pattern)
  match flaw {
    :outside_grid => not grid.holds(pattern)
    :too_symmetric => grid.holds(pattern) and not grid.is_lopsided(distance, pattern)
    :too_close(id) => id < markers.size and any at in id * form_count..(id + 1) * form_count {
      difference(grid.form_at(markers, at), pattern) < distance
    }
    :too_symmetric_under_wrap => grid.allows(distance, markers, pattern)
      and @promise is some(made)
      and not made.is_lopsided(grid, pattern)
    :too_close_under_wrap(id) => grid.allows(distance, markers, pattern)
      and @promise is some(made)
      and made.is_lopsided(grid, pattern)
      and id < markers.size
      and not made.separates(grid, markers[id], pattern)
    :too_like_own_negative =>
      negatives_decide and not negatives.separates(grid, distance, pattern, pattern)
    :too_like_negative(id) => negatives_decide
      and negatives.separates(grid, distance, pattern, pattern)
      and id < markers.size
      and not negatives.separates(grid, distance, markers[id], pattern)
  }
}
