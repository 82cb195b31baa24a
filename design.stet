// Searches for a pattern that keeps its distance from its own forms and from other markers.
//
// Which pattern it finds depends only on its arguments and on the markers so far, and never on how
// their lookup is arranged.

import masks
import random
import cpu/simd512
import ./crowd { Crowd, Crowding, WrappedCrowd, penalty }
import ./grid { Grid, form_count }
import ./lookup { Lookup }
import ./rules { Rules }
import ./sieve { Sieve }
import ./wrap { Promise }

// What the search for one marker leaves ready for the next. It's filled in when it's first needed,
// so a dictionary with plenty of room never pays for it.
pub type Search { crowd: Crowd? = none, wrapped: List<WrappedCrowd> = [], sieve: Sieve? = none }

pub fn Search.new() -> Search { Search {} }

// Whether a new pattern's number of dark squares has to be even or odd.
type Parity = even | odd | either

fn Parity.allows(self, pattern: u64) -> Bool {
  match self {
    :even => pattern.count_ones() % 2 == 0
    :odd => pattern.count_ones() % 2 == 1
    :either => true
  }
}

// `taken` has to begin with the forms that it had last time.
pub fn Search.find_pattern(
  edit self,
  taken: Lookup,
  rules: Rules,
  edit rng: random.Rng,
  max_steps: Size,
) -> u64? {
  proved require wrap.is_kept(rules.promise, taken.grid, taken.patterns)
  claim if result is some(pattern) {
    rules.allows(taken.grid, taken.distance, taken.patterns, pattern)
  }

  if taken.distance % 2 == 1 {
    return @find_with(:either, taken, rules, edit rng, max_steps)
  }

  // Patterns of one parity always differ by an even number, so two of them never miss an even
  // distance by just one. Keeping to one parity fits up to three quarters more markers.
  [even, odd] = taken.parity_counts
  found = @find_with(if odd > even { :odd } else { :even }, taken, rules, edit rng, max_steps)
  if found is not none { return found }

  // Markers of the rarer parity can leave gaps that only their own kind fits, and so can wrap and
  // negatives.
  if (even == 0 or odd == 0) and rules.promise is none and not rules.both_prints { return none }
  @find_with(:either, taken, rules, edit rng, max_steps)
}

// A random pattern is the cheapest to try while there's plenty of room. When few of those fit, a
// walk finds the gaps that are left.
fn Search.find_with(
  edit self,
  parity: Parity,
  taken: Lookup,
  rules: Rules,
  edit rng: random.Rng,
  max_steps: Size,
) -> u64? {
  proved require wrap.is_kept(rules.promise, taken.grid, taken.patterns)
  claim if result is some(pattern) {
    rules.allows(taken.grid, taken.distance, taken.patterns, pattern)
  }

  // A step of the walk counts for every form, so a larger dictionary is worth more draws first.
  var wrap_streak = 0
  for _ in 0..16 + taken.patterns.size / 64 {
    var pattern = rng.next() & taken.grid.all_squares()
    if not parity.allows(pattern) { pattern ^= 1 }

    // The sieve only saves time while it's the promise that turns down one draw after another.
    if wrap_streak >= 2 and @sifts_out(taken, rules, pattern) { continue }
    match rules.flaw(:quickest, taken, pattern) {
      none => return pattern
      some(:too_close_under_wrap(_)) => wrap_streak += 1
      some(_) => wrap_streak = 0
    }
  }

  if @crowd is none and rules.promise is some(promise) {
    @wrapped = wrapped_crowds(taken.grid, promise)
  }

  var crowd = @crowd.take() else Crowd.new(taken.grid.area(), taken.distance)
  for pattern in taken.patterns[crowd.forms.size / form_count..] {
    for form in taken.grid.forms(pattern) {
      crowd.push(form)
      for edit wrapped in @wrapped { wrapped.push(form) }
    }
  }

  // Negatives rule out so few gaps that passing over those finds as many as steering clear of them.
  found = walk(
    taken.grid,
    taken.distance,
    parity,
    edit crowd,
    edit @wrapped,
    edit rng,
    max_steps,
    gap => { rules.negative_flaw(taken, gap) is not none },
  )

  @crowd = crowd

  // Nothing is proved about the walk or its counters, so what it finds is checked.
  if found is some(pattern) and rules.flaw(:quickest, taken, pattern) is not none {
    panic("a walk only stops in a gap")
  }

  found
}

fn Search.sifts_out(edit self, taken: Lookup, rules: Rules, pattern: u64) -> Bool {
  if @sieve is none and rules.promise is some(promise) { @sieve = Sieve.new(taken.grid, promise) }
  edit sieve = @sieve else return false
  sieve.catch_up(taken.patterns)
  sieve.rules_out(pattern)
}

// Turning a pattern under the zone is like turning the zone back over the pattern. So the walk only
// measures the pattern as it's printed, but under each form of the zone.
fn wrapped_crowds(grid: Grid, promise: Promise) -> List<WrappedCrowd> {
  Set.of(grid.forms(promise.zone))
    .map(zone => WrappedCrowd.new(grid.area(), promise.distance, zone))
}

// A tabu search: each step flips the square that leaves the least crowding, even if that's more
// than before. The square is then frozen for a few steps, so that the walk can't fall straight
// back. It passes over a gap that's barred.
simd fn walk(
  grid: Grid,
  distance: Int,
  parity: Parity,
  edit crowd: Crowd,
  edit wrapped: [WrappedCrowd],
  edit rng: random.Rng,
  max_steps: Size,
  is_barred: fn(u64) -> Bool,
) -> u64? {
  simd512.enable()
  var square_forms = [[u64(0); 64]; form_count]
  for square in 0..grid.area() {
    for nth, form in grid.forms(u64(1) << square) { square_forms[nth][square] = form }
  }

  var ever_visible: u64 = 0
  for view in wrapped { ever_visible |= view.visible }

  var forms = grid.forms(rng.next() & grid.all_squares()), frozen_until = [0; 64]
  for step in 0..max_steps {
    pattern = forms[0]
    var crowding = crowd.measure(pattern)
    for nth in 1..form_count {
      add_own_form(edit crowding, distance, pattern ^ forms[nth], square_forms[nth])
    }

    keeps_distance = crowding.is_clear
    for edit view in wrapped {
      view.add_crowding(edit crowding, pattern)
      for nth in 1..form_count {
        differing = pattern ^ forms[nth]
        add_own_form(edit crowding, view.distance(), differing, square_forms[nth], view.visible)
      }
    }

    is_in_barred_gap = crowding.is_clear and is_barred(pattern)
    if crowding.is_clear and not is_in_barred_gap and parity.allows(pattern) { return pattern }

    var free = masks.bitmask_x64(square => frozen_until[square] <= step) & grid.all_squares()

    // A square that's under wrap at every turn can't help with the promise. But it costs nothing to
    // flip, so the walk would go round such squares for good. It can lead out of a barred gap,
    // though.
    if keeps_distance and not is_in_barred_gap and free & ever_visible != 0 { free &= ever_visible }

    best = best_square(crowding.after_flip, free, edit rng)
    for nth in 0..form_count { forms[nth] ^= square_forms[nth][best] }
    frozen_until[best] = step + rng.between(2, 7)
  }

  none
}

// Returns the free square whose flip leaves the least crowding. A random byte is drawn for each
// free square in turn, and the lowest of those breaks a tie.
inline fn best_square(after_flip: [u32; 64], free: u64, edit rng: random.Rng) -> Int {
  var best_rank = Int.max_value(), rest = free
  while rest != 0 {
    square = rest.trailing_zeros()
    rank = (Int(after_flip[square]) * 256 + Int(rng.next() >> 56)) * 64 + square
    best_rank = min(best_rank, rank)
    rest = masks.clear_first_set_bit(rest)
  }

  best_rank % 64
}

// Adds the penalty for one of the pattern's own forms, which differs from it in these squares.
// Flipping a square of the pattern flips `moved[square]` in the form.
inline fn add_own_form(
  edit crowding: Crowding,
  distance: Int,
  differing: u64,
  moved: [u64; 64],
  visible: u64 = u64.max_value(),
) {
  apart = (differing & visible).count_ones()
  if apart >= distance + 2 { return }

  if apart < distance { crowding.is_clear = false }
  for k in 0..64 {
    crowding.after_flip[k] += u32(
      penalty(distance, ((differing ^ (u64(1) << k) ^ moved[k]) & visible).count_ones())
    )
  }
}
