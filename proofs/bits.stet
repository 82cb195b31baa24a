// Facts about counting bits.

pub proof fn count_splits(bits: u64, mask: u64) {
  claim (bits & mask).count_ones() + (bits & ~mask).count_ones() == bits.count_ones()
}

pub proof fn counts_add_up(bits: u64, a: u64, b: u64) {
  require a & b == 0
  claim (bits & (a | b)).count_ones() == (bits & a).count_ones() + (bits & b).count_ones()
}

pub proof fn shift_keeps_count(bits: u64, places: Int) {
  require 0 <= places < 64, (bits >> places) <<% places == bits
  claim (bits >> places).count_ones() == bits.count_ones()
}

proof fn rotation_keeps_count(bits: u64, places: Int) {
  require 0 <= places < 64
  claim bits.rotate_left(places).count_ones() == bits.count_ones() by { cases places }
}

pub proof fn parities_add_up(a: u64, b: u64) {
  claim (a ^ b).count_ones() % 2 == (a.count_ones() + b.count_ones()) % 2

  count_splits(a, b)
  count_splits(b, a)
  count_splits(a ^ b, a)
  prove (a ^ b) & a == a & ~b and (a ^ b) & ~a == b & ~a and a & b == b & a
}

pub proof fn widening_keeps_count(bits: u32) { claim u64(bits).count_ones() == bits.count_ones() }

proof fn rotation_goes_bit_by_bit(a: u64, b: u64, places: Int) {
  require 0 <= places < 64
  claim (a ^ b).rotate_left(places) == a.rotate_left(places) ^ b.rotate_left(places)
  claim (a & b).rotate_left(places) == a.rotate_left(places) & b.rotate_left(places)
}

pub proof fn omitted_bits_are_not_counted(bits: u64, omitted: u64, places: Int, kept: u64) {
  require 0 <= places < 64, omitted.rotate_left(places) & kept == 0
  claim (bits.rotate_left(places) & kept).count_ones()
    <= bits.count_ones() - (bits & omitted).count_ones()

  rest = bits & ~omitted
  rotation_keeps_count(rest, places)
  count_splits(rest.rotate_left(places), kept)
  mask_drops_part(
    bits.rotate_left(places),
    rest.rotate_left(places),
    omitted.rotate_left(places),
    kept,
  )
}

proof fn mask_drops_part(all: u64, rest: u64, omitted: u64, kept: u64) {
  require all == rest ^ (all & omitted), omitted & kept == 0
  claim all & kept == rest & kept
}

proof fn mask_hides_the_rest(a: u64, b: u64, sample: u64, visible: u64, kept: u64) {
  require a & kept == b & kept
  claim (a ^ sample) & (visible & kept) == (b ^ sample) & visible & kept
}

pub proof fn rotated_parts(entry: u64, word: u64, sample: u64, visible: u64, spin: Int, kept: u64) {
  require 0 <= spin < 64, entry & kept == word.rotate_left(spin) & kept
  claim (entry ^ sample.rotate_left(spin)) & (visible.rotate_left(spin) & kept)
    == ((word ^ sample) & visible).rotate_left(spin) & kept

  rotation_goes_bit_by_bit(word, sample, spin)
  rotation_goes_bit_by_bit(word ^ sample, visible, spin)
  mask_hides_the_rest(
    entry,
    word.rotate_left(spin),
    sample.rotate_left(spin),
    visible.rotate_left(spin),
    kept,
  )
}

// Two forms only differ in a visible square if one of them is wrong there.
pub proof fn sample_joins_visible_squares(a: u64, b: u64, dark: u64, hidden: u64) {
  spec apart = ((a ^ b) & ~hidden).count_ones()
  spec a_wrong = ((a ^ dark) & ~hidden).count_ones()
  spec b_wrong = ((b ^ dark) & ~hidden).count_ones()
  claim apart <= a_wrong + b_wrong
  claim if b_wrong == 0 { apart == a_wrong }
}

pub proof fn either_side_can_be_swapped(form: u64, dark: u64, squares: u64) {
  claim (form ^ squares) ^ dark == form ^ (dark ^ squares)
}

pub proof fn hiding_takes_one_each(squares: u64, hidden: u64, more: u64) {
  require hidden & ~more == 0

  spec lost = (squares & ~hidden).count_ones() - (squares & ~more).count_ones()
  claim 0 <= lost <= (more & ~hidden).count_ones()
}

// A negative differs in just the squares where the original agrees.
pub proof fn swapping_inverts_a_difference(a: u64, b: u64, squares: u64) {
  require a & ~squares == 0, b & ~squares == 0
  claim (a ^ (b ^ squares)).count_ones() == squares.count_ones() - (a ^ b).count_ones()

  prove squares & (a ^ b) == a ^ b and squares & ~(a ^ b) == a ^ (b ^ squares)
}
