// How the forms of a list of patterns relate to those of its parts.

part of wrap

proof fn forms_of_a_slice(grid: Grid, patterns: [u64], start: Int, end: Int) {
  require 0 <= start <= end <= patterns.size
  claim every at in start * form_count..end * form_count {
    grid.form_at(patterns, at) == grid.form_at(patterns[start..end], at - start * form_count)
  }

  claim every at in 0..(end - start) * form_count {
    grid.form_at(patterns[start..end], at) == grid.form_at(patterns, at + start * form_count)
  }
}
