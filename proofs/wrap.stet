// Why a list of patterns can be measured in parts, and checked one pattern at a time.

part of wrap

proof fn forms_of_a_slice(grid: Grid, patterns: [u64], start: Int, end: Int) {
  require 0 <= start <= end <= patterns.size
  claim every at in start * form_count..end * form_count {
    grid.form_at(patterns, at) == grid.form_at(patterns[start..end], at - start * form_count)
  }

  claim every at in 0..(end - start) * form_count {
    grid.form_at(patterns[start..end], at) == grid.form_at(patterns, at + start * form_count)
  }
}

pub proof fn one_more_pattern(promise: Promise?, grid: Grid, patterns: [u64], pattern: u64) {
  require is_kept(promise, grid, patterns)

  spec all = patterns + [pattern]
  claim is_kept(promise, grid, all) == allows(promise, grid, patterns, pattern)

  made = promise else return
  size = patterns.size * form_count
  if allows(promise, grid, patterns, pattern) {
    prove every i in 0..size + form_count {
      every j in 0..size + form_count {
        i == j
          or difference_outside(made.zone, grid.form_at(all, i), grid.form_at(all, j))
            >= made.distance
      }
    } by {
      pair_is_apart(made, grid, patterns, pattern, i, j)
    }
  }

  if is_kept(promise, grid, all) {
    prove every id in 0..all.size {
      every i in 0..form_count {
        every j in 0..form_count {
          (id == patterns.size and i == j)
            or difference_outside(made.zone, grid.form(all[id], i), grid.form(pattern, j))
              >= made.distance
        }
      }
    } by {
      prove grid.form_at(all, id * form_count + i) == grid.form(all[id], i)
      prove is_clear_by(grid, all, size + j, made.zone, made.distance)
    }

    prove every id, other in patterns { all[id] == other }
  }
}

proof fn pair_is_apart(
  promise: Promise,
  grid: Grid,
  patterns: [u64],
  pattern: u64,
  i: Int,
  j: Int,
) {
  spec all = patterns + [pattern]

  require is_kept(promise, grid, patterns), allows(promise, grid, patterns, pattern)
  require 0 <= i < all.size * form_count, 0 <= j < all.size * form_count

  spec a = grid.form_at(all, i)
  spec b = grid.form_at(all, j)
  claim i == j or difference_outside(promise.zone, a, b) >= promise.distance

  prove difference_outside(promise.zone, a, b) == difference_outside(promise.zone, b, a)
  if max(i, j) < patterns.size * form_count {
    prove a == grid.form_at(patterns, i) and b == grid.form_at(patterns, j)
  }
}

pub proof fn first_patterns_keep_it(promise: Promise?, grid: Grid, patterns: [u64], count: Int) {
  require 0 <= count <= patterns.size
  claim if is_kept(promise, grid, patterns) { is_kept(promise, grid, patterns[..count]) }
}

// Each hidden square outside the zone takes at most one from the difference between two forms.
pub proof fn hiding_lowers_clearance(
  grid: Grid,
  patterns: [u64],
  at: Int,
  hidden: u64,
  zone: u64,
  distance: Int,
) {
  require is_clear_by(grid, patterns, at, zone, distance)
  claim is_clear_by(grid, patterns, at, hidden, distance - (hidden & ~zone).count_ones())
}
