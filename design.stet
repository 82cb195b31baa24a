// Searches for a pattern that keeps its distance from its own forms and from other markers.
//
// Which pattern it finds depends only on its arguments and on the markers so far, and never on how
// their lookup is arranged.

import random
import ./grid { Grid, difference }
import ./lookup { Lookup, Query }

// Whether each of a pattern's other forms is at least `distance` from it.
pub fn is_lopsided(grid: Grid, distance: Int, pattern: u64) -> Bool {
  grid.forms(pattern)[1..].all(form => difference(form, pattern) >= distance)
}

// Returns the position of a form that's less than `distance` from the pattern. Turning or mirroring
// two patterns together doesn't change their difference, so this covers the pattern's forms too.
pub fn find_clash(grid: Grid, distance: Int, taken: Lookup, pattern: u64) -> Size? {
  taken.find(Query { bits: pattern, visible: grid.all_squares(), max_wrong: distance - 1 })
}

pub fn find_pattern(
  grid: Grid,
  distance: Int,
  taken: Lookup,
  edit rng: random.Rng,
  effort: Size,
) -> u64? {
  for _ in 0..effort {
    var pattern = rng.next() & grid.all_squares()
    if not has_good_parity(distance, pattern) { pattern ^= 1 }
    if is_lopsided(grid, distance, pattern) and find_clash(grid, distance, taken, pattern) is none {
      return pattern
    }
  }

  none
}

// Patterns with an even number of dark squares always differ by an even number, so two of them
// never miss an even distance by just one. Keeping to those fits up to three quarters more markers.
fn has_good_parity(distance: Int, pattern: u64) -> Bool {
  distance % 2 == 1 or pattern.count_ones() % 2 == 0
}
