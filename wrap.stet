// Compares forms by just the squares that wrap leaves visible.
//
// The lookup's tables only serve samples that hide fewer squares than the distance, so everything
// here looks at every pattern. Positions are the lookup's: an id times form_count, plus a place in
// Grid.forms.

part proofs/wrap

import cpu/simd512
import ./grid as geometry { Distance, Grid, difference_outside, form_count, undoing }
import ./query { BitCount, Found, Query }

// Returns a form that has the fewest wrong squares, unless there are no patterns.
pub simd fn nearest(grid: Grid, patterns: [u64], dark: u64, hidden: u64) -> Found? {
  require grid.holds(dark), grid.holds(hidden)
  proved require every pattern in patterns { grid.holds(pattern) }
  claim (result is none) == patterns.is_empty()
  claim if result is some(found) {
    found.at < patterns.size * form_count
      and found.wrong == difference_outside(hidden, grid.form_at(patterns, found.at), dark)
  }

  claim if result is some(found) {
    every at in 0..patterns.size * form_count {
      found.wrong <= difference_outside(hidden, grid.form_at(patterns, at), dark)
    }
  }

  simd512.enable()

  // The sample is turned back to meet the patterns, so their own forms are never needed.
  (darks, hiddens) = (grid.forms(dark), grid.forms(hidden))
  prove every pattern in patterns {
    every nth in 0..form_count {
      difference_outside(hidden, grid.form(pattern, nth), dark)
        == difference_outside(hiddens[undoing(nth)], pattern, darks[undoing(nth)])
    }
  } by {
    geometry.turning_the_sample_back(grid, pattern, nth, dark, hidden)
  }

  var best = 0, least: BitCount = 64
  for nth in 0..form_count {
    invariant every pattern in patterns {
      every done in 0..nth {
        least <= difference_outside(hidden, grid.form(pattern, done), dark)
      }
    }

    invariant least == 64 or any pattern in patterns {
      least == difference_outside(hidden, grid.form(pattern, best), dark)
    }

    wrong = least_difference(patterns, darks[undoing(nth)], hiddens[undoing(nth)])
    if wrong < least { (best, least) = (nth, wrong) }
  }

  query = Query { bits: darks[undoing(best)], visible: ~hiddens[undoing(best)], max_wrong: least }
  found = try query.scan(patterns)
  Found { at: found.at * form_count + best, wrong: least }
}

inline fn least_difference(words: [u64], dark: u64, hidden: u64) -> BitCount {
  claim every word in words { result <= difference_outside(hidden, word, dark) }
  claim result == 64 or any word in words { result == difference_outside(hidden, word, dark) }

  var least: u32 = 64  // AVX2 has no minimum of 64-bit lanes.
  for word in words {
    least = min(least, u32(difference_outside(hidden, word, dark)))
  }

  least
}

// Returns the fewest visible squares in which the form at a position differs from any other.
pub fn clearance(grid: Grid, patterns: [u64], at: Size, hidden: u64) -> BitCount {
  require at < patterns.size * form_count, grid.holds(hidden)
  proved require every pattern in patterns { grid.holds(pattern) }
  claim is_clear_by(grid, patterns, at, hidden, result)
  claim not is_clear_by(grid, patterns, at, hidden, result + 1)

  (id, nth) = (at / form_count, at % form_count)
  forms = grid.forms(patterns[id])
  prove every other in 0..form_count {
    forms[other] == grid.form_at(patterns, id * form_count + other)
  }

  var least: BitCount = 64
  for other, form in forms {
    invariant not is_clear_by(grid, patterns, at, hidden, least + 1)
    invariant every own in id * form_count..id * form_count + other {
      own == at or least <= difference_outside(hidden, grid.form_at(patterns, own), forms[nth])
    }

    if other != nth {
      least = min(least, difference_outside(hidden, form, forms[nth]))
    }
  }

  earlier = least_among(grid, patterns, 0, id, forms[nth], hidden)
  later = least_among(grid, patterns, id + 1, patterns.size, forms[nth], hidden)
  min(least, min(earlier, later))
}

// Looks at the forms of just the markers in start..end.
fn least_among(
  grid: Grid,
  patterns: [u64],
  start: Size,
  end: Size,
  dark: u64,
  hidden: u64,
) -> BitCount {
  require start <= end <= patterns.size, grid.holds(dark), grid.holds(hidden)
  proved require every pattern in patterns { grid.holds(pattern) }
  claim every at in start * form_count..end * form_count {
    result <= difference_outside(hidden, grid.form_at(patterns, at), dark)
  }

  claim result == 64 or any at in start * form_count..end * form_count {
    result == difference_outside(hidden, grid.form_at(patterns, at), dark)
  }

  proof forms_of_a_slice(grid, patterns, start, end)
  nearest(grid, patterns[start..end], dark, hidden)?.wrong else 64
}

// Returns the fewest squares outside a zone in which two forms differ, unless there are no
// patterns.
pub fn distance_outside(grid: Grid, patterns: [u64], zone: u64) -> BitCount? {
  require grid.holds(zone)
  proved require every pattern in patterns { grid.holds(pattern) }
  claim (result is none) == patterns.is_empty()
  claim if result is some(distance) {
    are_apart_outside(grid, patterns, zone, distance)
      and not are_apart_outside(grid, patterns, zone, distance + 1)
  }

  if patterns.is_empty() { return none }

  // The zone doesn't turn with a marker, so each of its forms has to be measured.
  var least: BitCount = 64
  for at in 0..patterns.size * form_count {
    invariant every i in 0..at {
      every j in 0..at {
        i == j
          or least <= difference_outside(zone, grid.form_at(patterns, j), grid.form_at(patterns, i))
      }
    }

    proof forms_of_a_slice(grid, patterns, 0, at / form_count + 1)
    least = min(least, clearance(grid, patterns[..at / form_count + 1], at, zone))
    if least == 0 { break }
  }

  least
}

// Says that any two forms differ in at least `distance` squares outside `zone`. That's the squares
// that wrap covers, as the camera sees them.
pub data Promise { zone: u64, distance: Distance }

// Whether a pattern's own forms keep the promise among themselves.
pub fn Promise.suits_own_forms(self, grid: Grid, pattern: u64) -> Bool {
  require grid.holds(pattern)
  claim result == @is_lopsided(grid, pattern)

  forms = grid.forms(pattern)
  prove every nth in 0..form_count { forms[nth] == grid.form(pattern, nth) }
  for nth, form in forms {
    if least_difference(forms[..nth], form, @zone) < @distance { return false }
  }

  true
}

// Returns the id of a marker that a new pattern would break the promise with.
pub fn Promise.find_clash(self, grid: Grid, patterns: [u64], pattern: u64) -> Size? {
  require grid.holds(pattern), grid.holds(@zone)
  proved require every other in patterns { grid.holds(other) }
  claim if result is none {
    every other in patterns { @separates(grid, other, pattern) }
  }

  claim if result is some(id) {
    id < patterns.size and not @separates(grid, patterns[id], pattern)
  }

  prove every id, other in patterns {
    every nth in 0..form_count {
      grid.form(other, nth) == grid.form_at(patterns, id * form_count + nth)
    }
  }

  for nth, form in grid.forms(pattern) {
    invariant every j in 0..nth {
      every at in 0..patterns.size * form_count {
        difference_outside(@zone, grid.form_at(patterns, at), grid.form(pattern, j)) >= @distance
      }
    }

    prove form == grid.form(pattern, nth)
    found = try nearest(grid, patterns, form, @zone)
    if found.wrong < @distance { return found.at / form_count }
  }

  none
}

// The claims are written in these terms.

// Whether the form at a position differs from every other in at least `count` visible squares.
pub spec fn is_clear_by(grid: Grid, patterns: [u64], at: Int, hidden: u64, count: Int) -> Bool {
  every other in 0..patterns.size * form_count {
    other == at
      or difference_outside(hidden, grid.form_at(patterns, other), grid.form_at(patterns, at))
        >= count
  }
}

// Whether any two forms differ in at least `distance` squares outside the zone.
pub spec fn are_apart_outside(grid: Grid, patterns: [u64], zone: u64, distance: Int) -> Bool {
  every at in 0..patterns.size * form_count { is_clear_by(grid, patterns, at, zone, distance) }
}

// Whether the patterns keep the promise, if there is one.
pub spec fn is_kept(promise: Promise?, grid: Grid, patterns: [u64]) -> Bool {
  opaque

  made = promise else return true
  are_apart_outside(grid, patterns, made.zone, made.distance)
}

// Whether a pattern's forms are far enough from one another.
pub spec fn Promise.is_lopsided(self, grid: Grid, pattern: u64) -> Bool {
  every j in 0..form_count {
    every i in 0..j {
      difference_outside(@zone, grid.form(pattern, i), grid.form(pattern, j)) >= @distance
    }
  }
}

// Whether each form of one pattern is far enough from each of another's.
pub spec fn Promise.separates(self, grid: Grid, a: u64, b: u64) -> Bool {
  every j in 0..form_count {
    every i in 0..form_count {
      difference_outside(@zone, grid.form(a, i), grid.form(b, j)) >= @distance
    }
  }
}

// What the code tests of a new pattern. `one_more_pattern` shows that it's just what's needed.
pub spec fn allows(promise: Promise?, grid: Grid, patterns: [u64], pattern: u64) -> Bool {
  made = promise else return true
  made.is_lopsided(grid, pattern)
    and every other in patterns { made.separates(grid, other, pattern) }
}
