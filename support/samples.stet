// Draws squares and worn samples, for the tests and benchmarks.

import markers { Grid, Sample }
import random

pub fn all_bits(width: Int) -> u64 { u64.max_value() >> (64 - width) }

pub fn bottom_rows(grid: Grid, count: Size) -> u64 {
  grid.squares_where((row, _) => row >= grid.side - count)
}

const single_bits: List<u64> = List.filled_by(64, bit => u64(1) << bit)

// Chooses `count` of the bits that are set, or all of them if there are fewer.
pub fn random_bits(edit rng: random.Rng, among: u64, count: Size) -> u64 {
  rng.sample(single_bits.filter(bit => among & bit != 0), count).sum()
}

// Chooses a run of `count` bits among the first `width`, as a band of wrap would hide.
pub fn random_band(edit rng: random.Rng, width: Size, count: Size) -> u64 {
  ((u64(1) << count) - 1) << rng.below(min(width - count + 1, width))
}

// Chooses a band half the time, and otherwise scattered bits.
pub fn random_cover(edit rng: random.Rng, width: Size, count: Size) -> u64 {
  if rng.chance(0.5) { return random_band(edit rng, width, count) }
  random_bits(edit rng, all_bits(width), count)
}

// Flips `wrong` of a form's visible squares, and gives the hidden ones random colors.
pub fn worn_under(edit rng: random.Rng, grid: Grid, form: u64, wrong: Size, hidden: u64) -> Sample {
  flips = random_bits(edit rng, grid.all_squares() & ~hidden, wrong)
  Sample { dark: form ^ flips ^ (rng.next() & hidden), hidden }
}

// The same, with `covered` squares hidden anywhere.
pub fn worn(edit rng: random.Rng, grid: Grid, form: u64, wrong: Size, covered: Size) -> Sample {
  hidden = random_bits(edit rng, grid.all_squares(), covered)
  worn_under(edit rng, grid, form, wrong, hidden)
}
