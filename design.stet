// Designs a new marker, by looking for a pattern that the rules allow.
//
// Which pattern it finds depends only on its arguments and on the markers so far, and never on how
// their lookup is arranged, or on what the designer has kept.

import random
import ./lookup { Lookup }
import ./rules { Rules }
import ./sieve { Sieve }
import ./walk { Parity, Walker }
import ./wrap

// What designing one marker leaves ready for the next. Each part is set up when it's first needed,
// so a dictionary with plenty of room never pays for it.
pub type Designer { sieve: Sieve? = none, walker: Walker? = none }

pub fn Designer.new() -> Designer { Designer {} }

// A designer serves one dictionary: the promise can't change, and `taken` has to begin with the
// markers that it had last time.
pub fn Designer.find_pattern(
  edit self,
  taken: Lookup,
  rules: Rules,
  edit rng: random.Rng,
  max_steps: Size,
) -> u64? {
  proved require wrap.is_kept(rules.promise, taken.grid, taken.patterns)
  claim if result is some(pattern) {
    rules.allows(taken.grid, taken.distance, taken.patterns, pattern)
  }

  // A random pattern is the cheapest to try while there's plenty of room. When few of those fit, a
  // walk finds the gaps that are left.
  var parity = first_parity(taken)
  loop {
    found =
      @draw(taken, rules, parity, edit rng) else @walk(taken, rules, parity, edit rng, max_steps)
    if found is not none { return found }
    if parity is :either or not may_need_either_parity(taken, rules) { return none }
    parity = :either
  }
}

// Patterns of one parity always differ by an even number, so two of them never miss an even
// distance by just one. Keeping to one parity fits up to three quarters more markers.
fn first_parity(taken: Lookup) -> Parity {
  [even, odd] = taken.parity_counts
  if taken.distance % 2 == 1 { :either } else if odd > even { :odd } else { :even }
}

// Markers of the rarer parity can leave gaps that only their own kind fits, and so can wrap and
// negatives.
fn may_need_either_parity(taken: Lookup, rules: Rules) -> Bool {
  [even, odd] = taken.parity_counts
  (even > 0 and odd > 0) or rules.promise is not none or rules.both_prints
}

// Tries some random patterns.
fn Designer.draw(
  edit self,
  taken: Lookup,
  rules: Rules,
  parity: Parity,
  edit rng: random.Rng,
) -> u64? {
  proved require wrap.is_kept(rules.promise, taken.grid, taken.patterns)

  // A step of the walk counts for every form, so a larger dictionary is worth more draws first.
  var wrap_streak = 0
  for _ in 0..16 + taken.patterns.size / 64 {
    var pattern = rng.next() & taken.grid.all_squares()
    if not parity.allows(pattern) { pattern ^= 1 }

    // The sieve only saves time while it's the promise that turns down one draw after another.
    if wrap_streak >= 2 and @sifts_out(taken, rules, pattern) { continue }
    flaw = rules.flaw(:quickest, taken, pattern) else return pattern
    wrap_streak = if flaw is :too_close_under_wrap(_) { wrap_streak + 1 } else { 0 }
  }

  none
}

fn Designer.sifts_out(edit self, taken: Lookup, rules: Rules, pattern: u64) -> Bool {
  promise = rules.promise else return false
  if @sieve is none { @sieve = Sieve.new(taken.grid, promise) }
  edit sieve = @sieve else panic("it was just set up")
  sieve.catch_up(taken.patterns)
  sieve.rules_out(pattern)
}

fn Designer.walk(
  edit self,
  taken: Lookup,
  rules: Rules,
  parity: Parity,
  edit rng: random.Rng,
  max_steps: Size,
) -> u64? {
  proved require wrap.is_kept(rules.promise, taken.grid, taken.patterns)

  if @walker is none {
    @walker = Walker.new(taken.grid, taken.distance, rules.promise)
  }

  edit walker = @walker else panic("it was just set up")
  walker.catch_up(taken.patterns)

  // Negatives rule out so few gaps that passing over those finds as many as steering clear of them.
  pattern = try walker.find_gap(parity, edit rng, max_steps, gap => {
    rules.negative_flaw(taken, gap) is not none
  })

  // Nothing is proved about the walk or its counters, so what it finds is checked.
  if rules.flaw(:quickest, taken, pattern) is not none { panic("a walk only stops in a gap") }
  pattern
}
