// Finds the gaps that are left in a crowded dictionary, by changing a pattern a square at a time.

import masks
import random
import cpu/simd512
import ./crowd { Crowd, Crowding, WrappedCrowd, penalty }
import ./grid { Grid, form_count }
import ./wrap { Promise }

// Whether a new pattern's number of dark squares has to be even or odd.
pub type Parity = even | odd | either

pub fn Parity.allows(self, pattern: u64) -> Bool {
  match self {
    :even => pattern.count_ones() % 2 == 0
    :odd => pattern.count_ones() % 2 == 1
    :either => true
  }
}

pub type Walker {
  grid: Grid,
  crowd: Crowd,
  // Turning a pattern under a promise's zone is like turning the zone back over the pattern. So a
  // pattern is only measured as it's printed, but under each form of the zone.
  wrapped: List<WrappedCrowd>,
  // The squares that at least one of those leaves visible.
  ever_visible: u64,
  marker_count: Size = 0,
}

pub fn Walker.new(grid: Grid, distance: Int, promise: Promise?) -> Walker {
  var wrapped = List<WrappedCrowd>(), ever_visible: u64 = 0
  if promise is some(made) {
    for zone in Set.of(grid.forms(made.zone)) {
      wrapped.push(WrappedCrowd.new(grid.area(), made.distance, zone))
      ever_visible |= ~zone
    }
  }

  Walker { grid, crowd: Crowd.new(grid.area(), distance), wrapped, ever_visible }
}

// `markers` has to begin with those that it had last time.
pub fn Walker.catch_up(edit self, markers: [u64]) {
  for marker in markers[@marker_count..] {
    for form in @grid.forms(marker) { @push(form) }
  }

  @marker_count = markers.size
}

fn Walker.push(edit self, form: u64) {
  @crowd.push(form)
  for edit view in @wrapped { view.push(form) }
}

// A tabu search: each step flips the square that leaves the least crowding, even if that's more
// than before. The square is then frozen for a few steps, so that the walk can't fall straight
// back. It passes over a gap that's barred.
pub simd fn Walker.find_gap(
  edit self,
  parity: Parity,
  edit rng: random.Rng,
  max_steps: Size,
  is_barred: fn(u64) -> Bool,
) -> u64? {
  simd512.enable()
  var square_forms: SquareForms = [[0; 64]; form_count]
  for square in 0..@grid.area() {
    for nth, form in @grid.forms(u64(1) << square) { square_forms[nth][square] = form }
  }

  var forms = @grid.forms(rng.next() & @grid.all_squares()), frozen_until = [0; 64]
  for step in 0..max_steps {
    (spot, after_flip) = @survey(forms, square_forms, is_barred)
    if spot is :gap and parity.allows(forms[0]) { return forms[0] }

    free = masks.bitmask_x64(square => frozen_until[square] <= step) & @grid.all_squares()
    best = best_square(after_flip, @worth_flipping(spot, free), edit rng)
    for nth in 0..form_count { forms[nth] ^= square_forms[nth][best] }
    frozen_until[best] = step + rng.between(2, 7)
  }

  none
}

// For each of a pattern's forms, where each of the pattern's squares is moved to.
type SquareForms = [[u64; 64]; form_count]

// Where a walk stands. The first of these that applies is the one.
type Spot = too_close | too_close_under_wrap | barred_gap | gap

// Returns the spot of the pattern that has these forms, and the crowding after each flip.
inline fn Walker.survey(
  edit self,
  forms: [u64; form_count],
  square_forms: SquareForms,
  is_barred: fn(u64) -> Bool,
) -> (Spot, [u32; 64]) {
  pattern = forms[0]
  var crowding = @crowd.measure(pattern)
  add_own_forms(edit crowding, @crowd.distance, forms, square_forms)

  keeps_distance = crowding.is_clear
  for edit view in @wrapped {
    view.add_crowding(edit crowding, pattern)
    add_own_forms(edit crowding, view.distance(), forms, square_forms, view.visible)
  }

  spot: Spot = if crowding.is_clear {
    if is_barred(pattern) { :barred_gap } else { :gap }
  } else {
    if keeps_distance { :too_close_under_wrap } else { :too_close }
  }

  (spot, crowding.after_flip)
}

// A square that's under wrap at every turn can't help with the promise. But it costs nothing to
// flip, so the walk would go round such squares for good. They're only tried where they can help,
// or if no others are free.
inline fn Walker.worth_flipping(self, spot: Spot, free: u64) -> u64 {
  match spot {
    :too_close | :barred_gap => free
    :too_close_under_wrap | :gap => if free & @ever_visible == 0 {
      free
    } else {
      free & @ever_visible
    }
  }
}

// Returns the free square whose flip leaves the least crowding. A random byte is drawn for each
// free square in turn, and the lowest of those breaks a tie.
inline fn best_square(after_flip: [u32; 64], free: u64, edit rng: random.Rng) -> Int {
  var best_rank = Int.max_value(), rest = free
  while rest != 0 {
    square = rest.trailing_zeros()
    rank = (Int(after_flip[square]) * 256 + Int(rng.next() >> 56)) * 64 + square
    best_rank = min(best_rank, rank)
    rest = masks.clear_first_set_bit(rest)
  }

  best_rank % 64
}

// Adds the penalty for a pattern's own forms.
inline fn add_own_forms(
  edit crowding: Crowding,
  distance: Int,
  forms: [u64; form_count],
  square_forms: SquareForms,
  visible: u64 = u64.max_value(),
) {
  for nth in 1..form_count {
    differing = forms[0] ^ forms[nth]
    apart = (differing & visible).count_ones()
    if apart >= distance + 2 { continue }

    if apart < distance { crowding.is_clear = false }
    for k in 0..64 {
      flipped = differing ^ (u64(1) << k) ^ square_forms[nth][k]
      crowding.after_flip[k] += u32(penalty(distance, (flipped & visible).count_ones()))
    }
  }
}
