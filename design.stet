// Searches for a pattern that keeps its distance from its own forms and from other markers.
//
// Which pattern it finds depends only on its arguments and on the markers so far, and never on how
// their lookup is arranged.

import random
import ./grid { Grid, difference, form_count }
import ./lookup { Lookup, Query, scan }

// Whether each of a pattern's other forms is at least `distance` from it.
pub fn is_lopsided(grid: Grid, distance: Int, pattern: u64) -> Bool {
  grid.forms(pattern)[1..].all(form => difference(form, pattern) >= distance)
}

// Returns the position of a form that's less than `distance` from the pattern. Turning or mirroring
// two patterns together doesn't change their difference, so this covers the pattern's forms too.
pub fn find_clash(distance: Int, taken: Lookup, pattern: u64) -> Size? {
  taken.find(Query { bits: pattern, visible: u64.max_value(), max_wrong: distance - 1 })
}

// A random pattern is the cheapest to try while there's plenty of room. When few of those fit, a
// walk finds the gaps that are left.
pub fn find_pattern(
  grid: Grid,
  distance: Int,
  taken: Lookup,
  edit rng: random.Rng,
  max_steps: Size,
) -> u64? {
  // A step of the walk reads every form, so a larger dictionary is worth more draws first.
  for _ in 0..16 + taken.words.size / 512 {
    var pattern = rng.next() & grid.all_squares()
    if not has_good_parity(distance, pattern) { pattern ^= 1 }
    if is_lopsided(grid, distance, pattern) and find_clash(distance, taken, pattern) is none {
      return pattern
    }
  }

  walk(grid, distance, taken.words, edit rng, max_steps)
}

// A tabu search: each step flips the square that leaves the least crowding, even if that's more
// than before. The square is then frozen for a few steps, so that the walk can't fall straight
// back.
fn walk(grid: Grid, distance: Int, taken: [u64], edit rng: random.Rng, max_steps: Size) -> u64? {
  square_forms = List.filled_by(grid.area(), square => grid.forms(u64(1) << square))
  var forms = grid.forms(rng.next() & grid.all_squares()), frozen_until = [0; 64]
  for step in 0..max_steps {
    pattern = forms[0]
    crowding = measure_crowding(distance, taken, pattern)
    if crowding.now == 0
        and own_crowding(distance, forms) == 0
        and has_good_parity(distance, pattern) {
      return pattern
    }

    var best = 0, best_rank = Int.max_value()
    for square, flips in square_forms {
      if frozen_until[square] > step { continue }
      after = crowding.after_flip[square] + own_crowding(distance, flipped(forms, flips))
      rank = after * 256 + Int(rng.next() >> 56)  // The low byte breaks ties at random.
      if rank < best_rank { (best, best_rank) = (square, rank) }
    }

    forms = flipped(forms, square_forms[best])
    frozen_until[best] = step + rng.between(2, 7)
  }

  none
}

type Forms = [u64; form_count]

inline fn flipped(forms: Forms, flips: Forms) -> Forms {
  var after = copy forms
  for i in 0..form_count { after[i] ^= flips[i] }
  after
}

// What it costs to be only `apart` squares from a form.
inline fn penalty(distance: Int, apart: Int) -> Int {
  shortfall = max(0, distance - apart)
  shortfall * shortfall
}

inline fn own_crowding(distance: Int, forms: Forms) -> Int {
  var total = 0
  for i in 1..form_count { total += penalty(distance, difference(forms[0], forms[i])) }
  total
}

// The total penalty for a pattern as it is, and with each one of its squares flipped.
type Crowding { now: Int, after_flip: [Int; 64] }

simd fn measure_crowding(distance: Int, taken: [u64], pattern: u64) -> Crowding {
  var crowding = Crowding { now: 0, after_flip: [0; 64] }, rest = taken

  // A form that's further than this is still far enough after any flip.
  near = Query { bits: pattern, visible: u64.max_value(), max_wrong: distance }
  while scan(rest, near) is some(at) {
    differing = rest[at] ^ pattern
    apart = differing.count_ones()
    (if_nearer, if_further) = (penalty(distance, apart - 1), penalty(distance, apart + 1))
    crowding.now += penalty(distance, apart)
    for square in 0..64 {
      crowding.after_flip[square] += if (differing >> square) & 1 == 1 {
        if_nearer
      } else {
        if_further
      }
    }

    rest = rest[at + 1..]
  }

  crowding
}

// Patterns with an even number of dark squares always differ by an even number, so two of them
// never miss an even distance by just one. Keeping to those fits up to three quarters more markers.
fn has_good_parity(distance: Int, pattern: u64) -> Bool {
  distance % 2 == 1 or pattern.count_ones() % 2 == 0
}
