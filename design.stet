// Searches for a pattern that keeps its distance from its own forms and from other markers.
//
// Which pattern it finds depends only on its arguments and on the markers so far, and never on how
// their lookup is arranged.

import random
import ./lookup { Lookup }
import ./rules { Rules }
import ./sieve { Sieve }
import ./walk { Parity, Walker }
import ./wrap

// What the search for one marker leaves ready for the next. It's filled in when it's first needed,
// so a dictionary with plenty of room never pays for it.
pub type Search { walker: Walker? = none, sieve: Sieve? = none }

pub fn Search.new() -> Search { Search {} }

// `taken` has to begin with the forms that it had last time.
pub fn Search.find_pattern(
  edit self,
  taken: Lookup,
  rules: Rules,
  edit rng: random.Rng,
  max_steps: Size,
) -> u64? {
  proved require wrap.is_kept(rules.promise, taken.grid, taken.patterns)
  claim if result is some(pattern) {
    rules.allows(taken.grid, taken.distance, taken.patterns, pattern)
  }

  if taken.distance % 2 == 1 {
    return @find_with(:either, taken, rules, edit rng, max_steps)
  }

  // Patterns of one parity always differ by an even number, so two of them never miss an even
  // distance by just one. Keeping to one parity fits up to three quarters more markers.
  [even, odd] = taken.parity_counts
  found = @find_with(if odd > even { :odd } else { :even }, taken, rules, edit rng, max_steps)
  if found is not none { return found }

  // Markers of the rarer parity can leave gaps that only their own kind fits, and so can wrap and
  // negatives.
  if (even == 0 or odd == 0) and rules.promise is none and not rules.both_prints { return none }
  @find_with(:either, taken, rules, edit rng, max_steps)
}

// A random pattern is the cheapest to try while there's plenty of room. When few of those fit, a
// walk finds the gaps that are left.
fn Search.find_with(
  edit self,
  parity: Parity,
  taken: Lookup,
  rules: Rules,
  edit rng: random.Rng,
  max_steps: Size,
) -> u64? {
  proved require wrap.is_kept(rules.promise, taken.grid, taken.patterns)
  claim if result is some(pattern) {
    rules.allows(taken.grid, taken.distance, taken.patterns, pattern)
  }

  // A step of the walk counts for every form, so a larger dictionary is worth more draws first.
  var wrap_streak = 0
  for _ in 0..16 + taken.patterns.size / 64 {
    var pattern = rng.next() & taken.grid.all_squares()
    if not parity.allows(pattern) { pattern ^= 1 }

    // The sieve only saves time while it's the promise that turns down one draw after another.
    if wrap_streak >= 2 and @sifts_out(taken, rules, pattern) { continue }
    match rules.flaw(:quickest, taken, pattern) {
      none => return pattern
      some(:too_close_under_wrap(_)) => wrap_streak += 1
      some(_) => wrap_streak = 0
    }
  }

  if @walker is none {
    @walker = Walker.new(taken.grid, taken.distance, rules.promise)
  }

  edit walker = @walker else panic("it was just set up")
  walker.catch_up(taken.patterns)

  // Negatives rule out so few gaps that passing over those finds as many as steering clear of them.
  found = walker.find_gap(parity, edit rng, max_steps, gap => {
    rules.negative_flaw(taken, gap) is not none
  })

  // Nothing is proved about the walk or its counters, so what it finds is checked.
  if found is some(pattern) and rules.flaw(:quickest, taken, pattern) is not none {
    panic("a walk only stops in a gap")
  }

  found
}

fn Search.sifts_out(edit self, taken: Lookup, rules: Rules, pattern: u64) -> Bool {
  if @sieve is none and rules.promise is some(promise) { @sieve = Sieve.new(taken.grid, promise) }
  edit sieve = @sieve else return false
  sieve.catch_up(taken.patterns)
  sieve.rules_out(pattern)
}
