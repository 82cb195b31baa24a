// Why one pattern can stand for all its forms: the eight ways to turn and mirror a grid make a
// group, and none of them changes the difference between two patterns.

part of grid

pub spec fn Grid.turned(self, squares: u64) -> u64 {
  opaque

  @from_board(@mirror_board(transpose(@to_board(squares))))
}

pub spec fn Grid.mirrored(self, squares: u64) -> u64 {
  opaque

  @from_board(@mirror_board(@to_board(squares)))
}

proof fn moves_undo_each_other(grid: Grid, squares: u64) {
  require grid.holds(squares)
  claim grid.holds(grid.turned(squares))
  claim grid.holds(grid.mirrored(squares))
  claim grid.turned(grid.turned(grid.turned(grid.turned(squares)))) == squares

  claim grid.mirrored(grid.mirrored(squares)) == squares
  claim grid.mirrored(grid.turned(squares))
    == grid.turned(grid.turned(grid.turned(grid.mirrored(squares))))
}

proof fn moves_keep_counts(grid: Grid, squares: u64) {
  require grid.holds(squares)
  claim grid.turned(squares).count_ones() == squares.count_ones() by { cases grid.side }
  claim grid.mirrored(squares).count_ones() == squares.count_ones()
}

proof fn moves_go_square_by_square(grid: Grid, a: u64, b: u64) {
  claim grid.turned(a ^ b) == grid.turned(a) ^ grid.turned(b)
  claim grid.mirrored(a ^ b) == grid.mirrored(a) ^ grid.mirrored(b)
}

proof fn squares_decide_moves(grid: Grid, before: u64, after: u64) {
  require grid.holds(before), grid.holds(after)
  claim if is_quarter_turn(grid.side, before, after) { after == grid.turned(before) }
  claim if is_mirror_image(grid.side, before, after) { after == grid.mirrored(before) }

  moves_undo_each_other(grid, before)
  moves_are_true(grid, before)
  if is_quarter_turn(grid.side, before, after) { same_squares(grid, after, grid.turned(before)) }
  if is_mirror_image(grid.side, before, after) { same_squares(grid, after, grid.mirrored(before)) }
}

proof fn moves_are_true(grid: Grid, squares: u64) {
  require grid.holds(squares)
  claim is_quarter_turn(grid.side, squares, grid.turned(squares))
  claim is_mirror_image(grid.side, squares, grid.mirrored(squares))
}

proof fn same_squares(grid: Grid, a: u64, b: u64) {
  require grid.holds(a), grid.holds(b)
  require every row in 0..8 {
    every column in 0..8 {
      is_dark(grid.side, a, row, column) == is_dark(grid.side, b, row, column)
    }
  }

  claim a == b

  prove every bit in 0..64 { has_bit(a, bit) == has_bit(b, bit) }
}

pub proof fn forms_fit(grid: Grid, pattern: u64) {
  require grid.holds(pattern)
  claim grid.form(pattern, 0) == pattern
  claim every nth in 0..form_count { grid.holds(grid.form(pattern, nth)) }
}

pub proof fn forms_by_moves(grid: Grid, pattern: u64) {
  require grid.holds(pattern)
  claim grid.form(pattern, 4) == grid.mirrored(pattern)
  claim every nth in 1..form_count {
    nth == 4 or grid.form(pattern, nth) == grid.turned(grid.form(pattern, nth - 1))
  }

  forms = grid.forms(pattern)
  squares_decide_moves(grid, pattern, forms[4])
  prove every nth in 1..form_count { nth == 4 or forms[nth] == grid.turned(forms[nth - 1]) } by {
    squares_decide_moves(grid, forms[nth - 1], forms[nth])
  }
}

// Which form of a pattern is form `second` of its form `first`.
pub spec fn combined(first: Int, second: Int) -> Int {
  if second < 4 {
    first / 4 * 4 + (first + second) % 4
  } else {
    4 - first / 4 * 4 + (8 + second - first) % 4
  }
}

proof fn form_of_form(grid: Grid, pattern: u64, first: Int, second: Int) {
  require grid.holds(pattern), 0 <= first < form_count, 0 <= second < form_count
  claim grid.form(grid.form(pattern, first), second) == grid.form(pattern, combined(first, second))
  decreases second

  forms_fit(grid, grid.form(pattern, first))
  forms_by_moves(grid, grid.form(pattern, first))
  if second == 4 {
    mirror_of_form(grid, pattern, first)
  } else {
    if second > 0 {
      form_of_form(grid, pattern, first, second - 1)
      turn_of_form(grid, pattern, combined(first, second - 1))
    }
  }
}

proof fn turn_of_form(grid: Grid, pattern: u64, nth: Int) {
  require grid.holds(pattern), 0 <= nth < form_count
  claim grid.turned(grid.form(pattern, nth)) == grid.form(pattern, combined(nth, 1))

  forms_fit(grid, pattern)
  forms_by_moves(grid, pattern)
  moves_undo_each_other(grid, pattern)
  moves_undo_each_other(grid, grid.mirrored(pattern))
}

proof fn mirror_of_form(grid: Grid, pattern: u64, nth: Int) {
  require grid.holds(pattern), 0 <= nth < form_count
  claim grid.mirrored(grid.form(pattern, nth)) == grid.form(pattern, combined(nth, 4))
  decreases nth

  forms_fit(grid, pattern)
  forms_by_moves(grid, pattern)
  moves_undo_each_other(grid, pattern)
  if nth % 4 != 0 {
    mirror_of_form(grid, pattern, nth - 1)
    moves_undo_each_other(grid, grid.form(pattern, nth - 1))
    before = combined(nth - 1, 4)
    turn_of_form(grid, pattern, before)
    turn_of_form(grid, pattern, combined(before, 1))
    turn_of_form(grid, pattern, combined(combined(before, 1), 1))
  }
}

pub proof fn forms_keep_differences(grid: Grid, a: u64, b: u64, nth: Int) {
  require grid.holds(a), grid.holds(b), 0 <= nth < form_count
  claim grid.form(a, nth).count_ones() == a.count_ones()
  claim difference(grid.form(a, nth), grid.form(b, nth)) == difference(a, b)
  decreases nth

  forms_fit(grid, a)
  forms_fit(grid, b)
  forms_by_moves(grid, a)
  forms_by_moves(grid, b)
  if nth > 0 {
    from = if nth == 4 { 0 } else { nth - 1 }
    forms_keep_differences(grid, a, b, from)
    moves_go_square_by_square(grid, grid.form(a, from), grid.form(b, from))
    moves_keep_counts(grid, grid.form(a, from))
    moves_keep_counts(grid, grid.form(a, from) ^ grid.form(b, from))
  }
}

proof fn moves_keep_hidden_squares(grid: Grid, a: u64, b: u64, hidden: u64) {
  claim grid.turned((a ^ b) & ~hidden) == (grid.turned(a) ^ grid.turned(b)) & ~grid.turned(hidden)
  claim grid.mirrored((a ^ b) & ~hidden)
    == (grid.mirrored(a) ^ grid.mirrored(b)) & ~grid.mirrored(hidden)
  claim if grid.holds(a) and grid.holds(b) { grid.holds((a ^ b) & ~hidden) }
}

proof fn forms_keep_visible_differences(grid: Grid, a: u64, b: u64, hidden: u64, nth: Int) {
  require grid.holds(a), grid.holds(b), grid.holds(hidden), 0 <= nth < form_count
  claim difference_outside(grid.form(hidden, nth), grid.form(a, nth), grid.form(b, nth))
    == difference_outside(hidden, a, b)
  decreases nth

  forms_fit(grid, a)
  forms_fit(grid, b)
  forms_by_moves(grid, a)
  forms_by_moves(grid, b)
  forms_by_moves(grid, hidden)
  if nth > 0 {
    from = if nth == 4 { 0 } else { nth - 1 }
    (first, second, covered) = (grid.form(a, from), grid.form(b, from), grid.form(hidden, from))
    forms_keep_visible_differences(grid, a, b, hidden, from)
    moves_keep_hidden_squares(grid, first, second, covered)
    moves_keep_counts(grid, (first ^ second) & ~covered)
  }
}

// Comparing a sample with a form is like undoing that move on the sample, wrap and all.
pub proof fn turning_the_sample_back(grid: Grid, pattern: u64, nth: Int, dark: u64, hidden: u64) {
  require grid.holds(pattern), grid.holds(dark), grid.holds(hidden), 0 <= nth < form_count
  claim difference_outside(hidden, grid.form(pattern, nth), dark)
    == difference_outside(grid.forms(hidden)[undoing(nth)], pattern, grid.forms(dark)[undoing(nth)])

  prove combined(nth, undoing(nth)) == 0

  forms_fit(grid, pattern)
  form_of_form(grid, pattern, nth, undoing(nth))
  forms_keep_visible_differences(grid, grid.form(pattern, nth), dark, hidden, undoing(nth))
}
