// The folded tables are full at 106,496 markers, and the next one moves them all to split tables.
// Comparing every pair at this size is left to slow/outgrown.stet.

import markers { Dictionary }
import ./large

fn main() {
  var dictionary = Dictionary.new(side: 8, distance: 10), forms = List<u64>()
  for size in [106_496, 106_497, 106_600] {
    dictionary.grow_to(size)
    for id in forms.size / 8..size {
      pattern = dictionary.pattern(id) else panic("marker {id} is missing")
      forms.extend(dictionary.grid.forms(pattern))
    }

    large.check_answers(edit dictionary, forms)
  }
}
