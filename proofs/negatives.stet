// Why it's enough to compare a new pattern's negative, as it's printed, with all the forms.

part of negatives

// Neither form is less than half the distance from the other's negative.
pub proof fn every_form_is_separated(grid: Grid, distance: Int, a: u64, b: u64, i: Int, j: Int) {
  require grid.holds(a), grid.holds(b), 0 <= i < form_count, 0 <= j < form_count
  require separates(grid, distance, a, b)

  spec all = grid.all_squares()
  claim 2 * difference(grid.form(a, i), grid.form(b, j) ^ all) >= distance
  claim 2 * difference(grid.form(b, j), grid.form(a, i) ^ all) >= distance

  nth = geometry.combined(i, geometry.undoing(j))
  geometry.undo_second_form(grid, a, b, i, j)

  // Turning both back keeps their difference, and so it keeps the negative's too.
  bits.swapping_inverts_a_difference(grid.form(a, nth), b, all)
  bits.swapping_inverts_a_difference(grid.form(a, i), grid.form(b, j), all)
}
