// Looks at every form without the lookup tables, for dictionaries that are too large for
// model.tests.

import markers { Grid, Sample }

// The forms of each pattern in turn.
pub fn all_forms(grid: Grid, patterns: [u64]) -> List<u64> {
  patterns.flat_map(pattern => copy grid.forms(pattern)[..])
}

// The position of the first form that's at most `most` squares from a sample, without the tables.
pub simd fn first_within(forms: [u64], sample: Sample, most: Int) -> Size? {
  for at, form in forms {
    if ((form ^ sample.dark) & ~sample.hidden).count_ones() <= most { return at }
  }

  none
}

// The fewest visible squares in which any form differs from `dark`.
pub simd fn fewest_wrong(forms: [u64], dark: u64, hidden: u64) -> Int {
  var least = 64
  for form in forms { least = min(least, ((form ^ dark) & ~hidden).count_ones()) }
  least
}
