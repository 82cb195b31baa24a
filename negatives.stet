// Keeps a new pattern apart from negatives, which have dark and light swapped.
//
// A clean sample is within the limit of whatever is less than half the distance from it. So half
// the distance is just enough for it never to fit in the other print.

part proofs/negatives

import cpu/simd512
import ./grid as geometry { Grid, difference, form_count }
import ./lookup { Lookup }
import ./proofs/bits
import ./query { Query }

// Whether a pattern's negative is far enough from each of its own forms.
pub fn suits_own_forms(grid: Grid, distance: Int, pattern: u64) -> Bool {
  claim result == separates(grid, distance, pattern, pattern)

  negative = pattern ^ grid.all_squares()
  grid.forms(pattern).all(form => 2 * difference(form, negative) >= distance)
}

// Returns the id of a marker that has a form too near a new pattern's negative.
pub simd fn find_clash(taken: Lookup, pattern: u64) -> Size? {
  claim if result is none {
    every other in taken.patterns { separates(taken.grid, taken.distance, other, pattern) }
  }

  claim if result is some(id) {
    id < taken.patterns.size
      and not separates(taken.grid, taken.distance, taken.patterns[id], pattern)
  }

  simd512.enable()
  negative = pattern ^ taken.grid.all_squares()
  query = Query { bits: negative, visible: u64.max_value(), max_wrong: (taken.distance - 1) / 2 }
  prove every id, other in taken.patterns {
    every nth in 0..form_count {
      query.wrong_bits(taken.form(id * form_count + nth))
        == difference(taken.grid.form(other, nth), negative)
    }
  }

  taken.find(query).map(found => found.at / form_count)
}

// The claims are written in these terms.

// Whether each form of one pattern is at least half the distance from another's negative.
pub spec fn separates(grid: Grid, distance: Int, a: u64, b: u64) -> Bool {
  every nth in 0..form_count {
    2 * difference(grid.form(a, nth), b ^ grid.all_squares()) >= distance
  }
}

// What the code tests of a new pattern.
pub spec fn allows(grid: Grid, distance: Int, patterns: [u64], pattern: u64) -> Bool {
  separates(grid, distance, pattern, pattern)
    and every other in patterns { separates(grid, distance, other, pattern) }
}

// Whether that held for each pattern from `start` on, when it was added.
pub spec fn allows_from(start: Size, grid: Grid, distance: Int, patterns: [u64]) -> Bool {
  every id in start..patterns.size {
    every other in 0..id + 1 { separates(grid, distance, patterns[other], patterns[id]) }
  }
}
