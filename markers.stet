// Designs square markers that stay far apart however they're turned or mirrored, and identifies
// them when they're partly covered. Most of the claims' terms are defined in terms.stet.

pub module

part terms, proofs/markers

import random
import cpu/simd512
import ./design { Designer }
import ./grid as geometry { difference, form_count, real_form_count }
import ./lookup { Lookup }
import ./negatives
import ./proofs/bits
import ./query { Found, Query }
import ./rules { Rules }
import ./wrap

pub type Side = geometry.Side
pub type Distance = geometry.Distance
pub type Grid = geometry.Grid
pub type Rotation = geometry.Rotation
pub type WrapPromise = wrap.Promise
pub type Flaw = rules.Flaw

// A list of markers. Any two of them differ in at least `distance` squares, however each is turned
// or mirrored, and so do any two forms of one marker. A marker's id is its position in the list.
// With a wrap promise, they also differ in at least its distance outside its zone.
pub type Dictionary {
  pub readonly grid: Grid,
  pub readonly distance: Distance,
  pub readonly promise: WrapPromise? = none,
  lookup: Lookup,
  // It's kept between calls of `grow_to`, since setting it up takes far longer than one marker
  // does.
  designer: Designer = Designer.new(),
}
  claim @lookup.grid == @grid and @lookup.distance == @distance
  claim @grid.are_apart(@distance, @lookup.patterns)
  claim if @promise is some(promise) { @grid.holds(promise.zone) }
  claim wrap.is_kept(@promise, @grid, @lookup.patterns)
  // What's already printed keeps working, whichever method is called.
  claim every pub method {
    @grid == old @grid
      and @distance == old @distance
      and @promise == old @promise
      and every id in 0..(old self).size() { @pattern(id) == (old self).pattern(id) }
  }

pub data UnfitPattern { pattern: u64, flaw: Flaw }

UnfitPattern is Shown {
  fn text(self) -> Text {
    name = "pattern 0x{@pattern.hex(1)}"
    match @flaw {
      :outside_grid => "{name} has a square outside the grid"
      :too_symmetric => "{name} is too much like its own turned or mirrored form"
      :too_close(id) => "{name} is too much like marker {id}"
      :too_symmetric_under_wrap => "{name} is too like its own forms under wrap"
      :too_close_under_wrap(id) => "{name} is too like marker {id} under wrap"
      :too_like_own_negative => "{name} is too like its own negative"
      :too_like_negative(id) => "{name} is too like marker {id}'s negative"
    }
  }
}

// The search gave up when the dictionary had `size` markers. That doesn't show that no more fit.
pub data NoRoom { size: Size }

NoRoom is Shown {
  fn text(self) -> Text {
    "found no room after {@size.with_noun("marker", "markers")}: try more effort or another seed"
  }
}

// A zone of wrap has a square beyond the grid.
pub data ZoneOutsideGrid { zone: u64 }

ZoneOutsideGrid is Shown {
  fn text(self) -> Text { "zone 0x{@zone.hex(1)} has a square outside the grid" }
}

// What the camera saw. It doesn't matter what `dark` says of a square that's hidden.
pub data Sample { dark: u64, hidden: u64 = 0 }

// `wrong` counts the visible squares that differ from the marker's. `margin` is how many more could
// be hidden with the marker still identified, and each further wrong square uses up two of those.
pub data Match { id: Size, rotation: Rotation, wrong: Size, margin: Size }

// A match in either print. A negative is a marker with dark and light swapped, and its wrong
// squares are counted against that. `margin` is how many more could be hidden, whichever they are,
// with the same id, rotation and print still given. Each further wrong square uses up two.
pub data PrintMatch { id: Size, rotation: Rotation, wrong: Size, margin: Size, is_negative: Bool }

// Why a sample wasn't identified. Only `read_wrapped` gives `too_weak`, and only
// `identify_either_print` gives `ambiguous`.
pub table Refusal | message: Str {
  outside_grid    | "the sample has a square outside the grid"
  too_hidden      | "too many squares are hidden to tell markers apart"
  mirrored        | "the sample is a marker's mirror image"
  unknown         | "no marker is close enough to the sample"
  too_weak        | "a marker fits the sample, but with too little margin"
  ambiguous       | "the sample fits both as a negative and as an ordinary print"
}

Refusal is Shown {
  fn text(self) -> Text { @message }
}

// Returns a dictionary with no markers yet, for a grid of `side` by `side` squares.
pub fn Dictionary.new(side: Side, distance: Distance) -> Dictionary {
  claim result.grid.side == side and result.distance == distance and result.size() == 0
  claim result.promise is none

  Dictionary.empty(Grid { side }, distance, none)
}

// Rebuilds a dictionary from what `patterns` returned, and checks that they keep the distance. Each
// gets its position as its id, so it can't tell if one has been lost or moved.
pub fn Dictionary.of(side: Side, distance: Distance, patterns: [u64]) -> Dictionary
    fails UnfitPattern {
  spec grid = Grid { side }
  claim succeeds == grid.are_apart(distance, patterns)
  claim if succeeds {
    result.grid == grid
      and result.distance == distance
      and result.promise is none
      and result.size() == patterns.size
      and every id, pattern in patterns { result.pattern(id) == pattern }
  }

  claim if fails unfit { unfit.is_first_in(patterns, grid, distance, none) }

  var dictionary = Dictionary.new(side, distance)
  dictionary.load(patterns)
  dictionary
}

// Like `new`, but the dictionary keeps a wrap promise too, for good.
pub fn Dictionary.new_wrapped(side: Side, distance: Distance, promise: WrapPromise) -> Dictionary
    fails ZoneOutsideGrid {
  claim fails == not Grid { side }.holds(promise.zone)
  claim if succeeds {
    result.grid.side == side
      and result.distance == distance
      and result.promise == promise
      and result.size() == 0
  }

  grid = Grid { side }
  if not grid.holds(promise.zone) { fail ZoneOutsideGrid { zone: promise.zone } }
  Dictionary.empty(grid, distance, promise)
}

// Like `of`, but it checks a wrap promise too, which the dictionary then keeps.
pub fn Dictionary.of_wrapped(
  side: Side,
  distance: Distance,
  patterns: [u64],
  promise: WrapPromise,
) -> Dictionary fails ZoneOutsideGrid | UnfitPattern {
  spec grid = Grid { side }
  claim (fails ZoneOutsideGrid) == not grid.holds(promise.zone)
  claim succeeds
    == (grid.holds(promise.zone)
      and grid.are_apart(distance, patterns)
      and wrap.is_kept(promise, grid, patterns))
  claim if succeeds {
    result.grid == grid
      and result.distance == distance
      and result.promise == promise
      and result.patterns() == patterns
  }

  claim if fails UnfitPattern(unfit) { unfit.is_first_in(patterns, grid, distance, promise) }

  var dictionary = Dictionary.new_wrapped(side, distance, promise)
  dictionary.load(patterns)
  dictionary
}

fn Dictionary.empty(grid: Grid, distance: Distance, promise: WrapPromise?) -> Dictionary {
  proved require if promise is some(made) { grid.holds(made.zone) }

  Dictionary { grid, distance, promise, lookup: Lookup.new(grid, distance) }
}

// Adds each pattern in turn to an empty dictionary.
fn Dictionary.load(edit self, patterns: [u64]) fails UnfitPattern {
  proved require @size() == 0
  claim succeeds
    == (@grid.are_apart(@distance, patterns) and wrap.is_kept(@promise, @grid, patterns))
  claim if succeeds { @patterns() == patterns }
  claim if fails unfit { unfit.is_first_in(patterns, @grid, @distance, @promise) }

  for id, pattern in patterns {
    invariant @patterns() == patterns[..id]

    proof geometry.first_patterns_are_apart(@grid, @distance, patterns, id + 1)
    proof wrap.first_patterns_keep_it(@promise, @grid, patterns, id + 1)
    _ = @add(pattern)
  }
}

pub fn Dictionary.size(self) -> Size { @lookup.patterns.size }

// Returns a marker's dark squares, as it's printed.
pub fn Dictionary.pattern(self, id: Int) -> u64? {
  claim if 0 <= id < @size() { result == @form(id, 0) } else { result is none }

  @lookup.patterns.get(id)
}

// Returns every marker's pattern, in the order of their ids.
pub fn Dictionary.patterns(self) -> List<u64> {
  claim result.size == @size() and every id, pattern in result { @pattern(id) == pattern }

  @lookup.patterns
}

// Adds a pattern of your own, and returns its id. If it's unfit, nothing changes.
//
// With `both_prints`, it's also unfit if its negative is less than half the distance from one of
// its own forms or a marker's. A plant that uses both prints has to say so every time.
pub fn Dictionary.add(edit self, pattern: u64, both_prints: Bool = false) -> Size
    fails UnfitPattern {
  spec before = (old self).patterns()
  claim succeeds == @rules(both_prints).allows(@grid, @distance, before, pattern)
  claim if succeeds {
    result == (old self).size()
      and @patterns() == before + [pattern]
      and @pattern(result) == pattern
  } else {
    identical(self, old self)
  }

  claim if fails unfit {
    unfit.pattern == pattern
      and @rules(both_prints).justifies(unfit.flaw, @grid, @distance, before, pattern)
  }

  if @rules(both_prints).flaw(:first, @lookup, pattern) is some(flaw) {
    fail UnfitPattern { pattern, flaw }
  }

  @lookup.push(pattern)
  @size() - 1
}

// Designs new markers until there are at least `size`. If it fails, it keeps those that it found.
//
// The same seed gives the same markers, whether they're grown at once or a few at a time. `effort`
// limits the steps of a search, and there are at most two searches for each marker.
//
// With `both_prints`, it only designs markers that `add` would take for both prints.
pub fn Dictionary.grow_to(
  edit self,
  size: Size,
  seed: u64 = 0,
  effort: Size = 20_000,
  both_prints: Bool = false,
) fails NoRoom {
  claim if succeeds { @size() == max(size, (old self).size()) } else { @size() < size }
  claim if fails no_room { no_room.size == @size() }
  claim if both_prints {
    negatives.allows_from((old self).size(), @grid, @distance, @patterns())
  }

  while @size() < size {
    var rng = random.stream(seed, @size())
    pattern = @designer.find_pattern(@lookup, @rules(both_prints), edit rng, effort)
      else fail NoRoom { size: @size() }

    @lookup.push(pattern)
  }
}

fn Dictionary.rules(self, both_prints: Bool) -> Rules {
  claim result.promise == @promise and result.both_prints == both_prints

  Rules { promise: @promise, both_prints }
}

// Finds the marker and rotation for which twice the wrong squares plus the hidden ones is less than
// the distance. There can't be two.
pub simd fn Dictionary.identify(self, sample: Sample) -> Match fails Refusal {
  claim never panics
  claim terminates
  claim if succeeds {
    2 * result.wrong + sample.hidden.count_ones() + result.margin == @distance - 1
  }

  claim if succeeds {
    result.id < @size()
      and result.wrong == sample.wrong_squares(@form(result.id, Int(result.rotation)))
  }

  // Each refusal is given just when it should be. No sample is within the limit of two forms.
  spec is_inside = @grid.holds(sample.dark | sample.hidden)
  claim never (fails :too_weak)
  claim never (fails :ambiguous)
  claim (fails :outside_grid) == not is_inside
  claim (fails :too_hidden) == (is_inside and sample.hidden.count_ones() >= @distance)
  claim if fails :mirrored {
    any at in 0..@size() * form_count {
      at % form_count >= real_form_count
        and @is_within_limit(at / form_count, at % form_count, is_negative: false, sample)
    }
  }

  claim if fails :unknown {
    every id in 0..@size() {
      every nth in 0..form_count { not @is_within_limit(id, nth, is_negative: false, sample) }
    }
  }

  simd512.enable()
  allowance = @allowance(sample)
  query = Query { bits: sample.dark, visible: ~sample.hidden, max_wrong: allowance / 2 }
  found = @lookup.find(query) else fail :unknown
  rotation = Rotation.all.get(found.at % form_count) else fail :mirrored
  Match {
    id: found.at / form_count,
    rotation,
    wrong: found.wrong,
    margin: allowance - 2 * found.wrong,
  }
}

// Like `identify`, for a marker that may be a negative, with dark and light swapped.
//
// The distance doesn't keep markers apart from negatives, so a sample can be within the limit of a
// form in each print. It could really be of either, so it's refused, whichever is nearer. One
// that's accepted is compared with every marker, for its margin.
pub simd fn Dictionary.identify_either_print(self, sample: Sample) -> PrintMatch fails Refusal {
  claim never panics
  claim terminates

  // The margin ends where the form would leave the limit, or one in the other print would enter it.
  claim if succeeds {
    left = @distance - 1 - 2 * result.wrong - sample.hidden.count_ones()
    result.margin <= left
      and @is_beyond_limit_by(sample, not result.is_negative, result.margin)
      and (result.margin == left
        or not @is_beyond_limit_by(sample, not result.is_negative, result.margin + 1))
  }

  claim if succeeds {
    result.id < @size()
      and result.wrong
        == sample.wrong_squares(@printed_form(result.id, Int(result.rotation), result.is_negative))
  }

  // Each refusal is given just when it should be.
  spec is_inside = @grid.holds(sample.dark | sample.hidden)
  spec as_ordinary = @has_form_within_limit(sample, false, form_count)
  spec as_negative = @has_form_within_limit(sample, true, form_count)
  spec is_real = @has_form_within_limit(sample, false, real_form_count)
    or @has_form_within_limit(sample, true, real_form_count)
  claim never (fails :too_weak)
  claim (fails :outside_grid) == not is_inside
  claim (fails :too_hidden) == (is_inside and sample.hidden.count_ones() >= @distance)
  claim (fails :ambiguous) == (is_inside and as_ordinary and as_negative and is_real)
  claim (fails :mirrored) == (is_inside and (as_ordinary or as_negative) and not is_real)
  claim if fails :unknown { not as_ordinary and not as_negative }

  simd512.enable()
  allowance = @allowance(sample)
  query = Query { bits: sample.dark, visible: ~sample.hidden, max_wrong: allowance / 2 }
  swapped = Query { ..query, bits: sample.dark ^ @grid.all_squares() }
  ordinary = @lookup.find(query)
  negative = @lookup.find(swapped)
  proof search_settles_a_print(self, sample, false, query, ordinary)
  proof search_settles_a_print(self, sample, true, swapped, negative)
  if ordinary is some(one) and negative is some(other) {
    if one.at % form_count < real_form_count or other.at % form_count < real_form_count {
      fail :ambiguous
    }
  }

  found = ordinary else negative else fail :unknown
  rotation = Rotation.all.get(found.at % form_count) else fail :mirrored

  // The tables only find what's within the limit, and every form in the other print is beyond it.
  other_print = if ordinary is none { query } else { swapped }
  rival = wrap.nearest(@grid, @lookup.patterns, other_print.bits, sample.hidden)
    else panic("a marker was found")
  proof nearest_settles_a_margin(self, sample, ordinary is not none, other_print.bits, rival)
  PrintMatch {
    id: found.at / form_count,
    rotation,
    wrong: found.wrong,
    margin: min(allowance - 2 * found.wrong, 2 * rival.wrong - allowance - 1),
    is_negative: ordinary is none,
  }
}

// Returns what a sample's hidden squares leave of the limit. Each wrong square uses up two.
inline fn Dictionary.allowance(self, sample: Sample) -> Size fails Refusal {
  // A stray bit suggests another size or layout of grid, whose squares would all be misread.
  if not @grid.holds(sample.dark | sample.hidden) { fail :outside_grid }

  allowance = @distance - 1 - sample.hidden.count_ones()
  if allowance < 0 { fail :too_hidden }
  allowance
}

// Reads a sample that may hide too much for `identify`, by looking at every marker.
//
// A form's clearance is the fewest visible squares in which it differs from any other form, and it
// fits if twice its wrong squares is less than that. There can't be two that fit. A larger
// `least_margin` refuses more worn markers, and misreads fewer.
pub fn Dictionary.read_wrapped(self, sample: Sample, least_margin: Size) -> Match fails Refusal {
  claim never panics
  claim terminates
  claim if succeeds {
    result.id < @size()
      and result.wrong == sample.wrong_squares(@form(result.id, Int(result.rotation)))
      and result.margin >= least_margin
  }

  // The margin is exact.
  claim if succeeds {
    @fits(result.id * form_count + Int(result.rotation), sample, result.margin)
      and not @fits(result.id * form_count + Int(result.rotation), sample, result.margin + 1)
  }

  // Each refusal is given just when it should be, since no two forms fit one sample.
  spec count = @size() * form_count
  claim never (fails :ambiguous)
  claim (fails :outside_grid) == not @grid.holds(sample.dark | sample.hidden)
  claim if fails :mirrored {
    any at in 0..count { at % form_count >= real_form_count and @fits(at, sample, 0) }
  }

  claim if fails :too_weak {
    any at in 0..count {
      at % form_count < real_form_count
        and @fits(at, sample, 0)
        and not @fits(at, sample, least_margin)
    }
  }

  spec none_fits = every at in 0..count { not @fits(at, sample, 0) }
  claim if fails :too_hidden { none_fits and @has_two_clean_forms(sample) }
  claim if fails :unknown { none_fits and not @has_two_clean_forms(sample) }

  if not @grid.holds(sample.dark | sample.hidden) { fail :outside_grid }

  // A form that fits is nearer than any other, so only the nearest has to be tried.
  found = wrap.nearest(@grid, @lookup.patterns, sample.dark, sample.hidden) else fail :unknown
  clearance = wrap.clearance(@grid, @lookup.patterns, found.at, sample.hidden)
  prove every at in 0..count { at == found.at or not @fits(at, sample, 0) } by {
    bits.sample_joins_visible_squares(
      @lookup.form(found.at),
      @lookup.form(at),
      sample.dark,
      sample.hidden,
    )
  }

  if clearance == 0 and found.wrong == 0 { fail :too_hidden }

  margin = clearance - 1 - 2 * found.wrong
  if margin < 0 { fail :unknown }

  rotation = Rotation.all.get(found.at % form_count) else fail :mirrored
  if margin < least_margin { fail :too_weak }
  Match { id: found.at / form_count, rotation, wrong: found.wrong, margin }
}

// Returns the fewest squares outside a zone in which any two forms differ, or none if there are no
// markers. The zone is as the camera sees it, so it doesn't turn with a marker. This compares every
// pair of markers.
pub fn Dictionary.wrapped_distance(self, zone: u64) -> Size? fails ZoneOutsideGrid {
  claim never panics
  claim fails == not @grid.holds(zone)
  claim if succeeds { (result is none) == (@size() == 0) }
  claim if succeeds and result is some(distance) {
    wrap.are_apart_outside(@grid, @lookup.patterns, zone, distance)
      and not wrap.are_apart_outside(@grid, @lookup.patterns, zone, distance + 1)
  }

  if not @grid.holds(zone) { fail ZoneOutsideGrid { zone } }
  wrap.distance_outside(@grid, @lookup.patterns, zone)
}
