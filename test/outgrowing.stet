// The folded tables are full at 106,496 markers, and the next one moves them all to split tables.
// Comparing every pair at this size is left to slow/outgrown.stet.

import markers { Dictionary }
import /support/forms { all_forms }
import ./large

fn grow_and_check(edit dictionary: Dictionary, size: Size) {
  dictionary.grow_to(size)
  large.check_answers(edit dictionary, all_forms(dictionary.grid, dictionary.patterns()))
}

fn main() {
  var dictionary = Dictionary.new(side: 8, distance: 10)
  for size in [106_496, 106_497, 106_600] { grow_and_check(edit dictionary, size) }
}
