// Why it's enough to compare a new pattern, as it's printed, with all the forms.

part of grid

pub proof fn one_more_pattern(grid: Grid, distance: Int, patterns: [u64], pattern: u64) {
  require grid.are_apart(distance, patterns)

  spec all = patterns + [pattern]
  claim grid.are_apart(distance, all) == grid.allows(distance, patterns, pattern)

  size = patterns.size * form_count
  prove every at in 0..size { grid.form_at(all, at) == grid.form_at(patterns, at) }
  if grid.allows(distance, patterns, pattern) {
    prove every i in 0..size + form_count {
      every j in size..size + form_count {
        i == j
          or (difference(grid.form_at(all, i), grid.form_at(all, j)) >= distance
            and difference(grid.form_at(all, j), grid.form_at(all, i)) >= distance)
      }
    } by {
      new_form_is_apart(grid, distance, patterns, pattern, i, j)
    }
  }

  if grid.are_apart(distance, all) {
    prove grid.form_at(all, size) == pattern
    prove every nth in 1..form_count {
      difference(grid.form(pattern, nth), pattern) >= distance
    } by {
      prove grid.form_at(all, size + nth) == grid.form(pattern, nth)
    }
  }
}

proof fn new_form_is_apart(
  grid: Grid,
  distance: Int,
  patterns: [u64],
  pattern: u64,
  i: Int,
  j: Int,
) {
  spec all = patterns + [pattern]

  require every other in patterns { grid.holds(other) }
  require grid.allows(distance, patterns, pattern)
  require 0 <= i < all.size * form_count, patterns.size * form_count <= j < all.size * form_count

  claim i == j or difference(grid.form_at(all, i), grid.form_at(all, j)) >= distance
  claim difference(grid.form_at(all, i), grid.form_at(all, j))
    == difference(grid.form_at(all, j), grid.form_at(all, i))

  id = i / form_count
  nth = combined(i % form_count, undoing(j % form_count))
  undo_second_form(grid, all[id], pattern, i % form_count, j % form_count)
  if id < patterns.size {
    prove grid.form_at(patterns, id * form_count + nth) == grid.form(all[id], nth)
  }
}

pub proof fn undo_second_form(grid: Grid, a: u64, b: u64, i: Int, j: Int) {
  require grid.holds(a), grid.holds(b), 0 <= i < form_count, 0 <= j < form_count

  spec nth = combined(i, undoing(j))
  claim 0 <= nth < form_count and (nth == 0) == (i == j)
  claim difference(grid.form(a, i), grid.form(b, j)) == difference(grid.form(a, nth), b)

  prove combined(j, undoing(j)) == 0
  form_of_form(grid, a, i, undoing(j))
  form_of_form(grid, b, j, undoing(j))
  forms_keep_differences(grid, grid.form(a, i), grid.form(b, j), undoing(j))
}

pub proof fn first_patterns_are_apart(grid: Grid, distance: Int, patterns: [u64], count: Int) {
  require 0 <= count <= patterns.size
  claim if grid.are_apart(distance, patterns) { grid.are_apart(distance, patterns[..count]) }

  prove every at in 0..count * form_count {
    grid.form_at(patterns[..count], at) == grid.form_at(patterns, at)
  }
}
