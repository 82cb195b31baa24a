// Facts about counting bits.

pub proof fn count_splits(bits: u64, mask: u64) {
  claim (bits & mask).count_ones() + (bits & ~mask).count_ones() == bits.count_ones()
}

pub proof fn counts_add_up(bits: u64, a: u64, b: u64) {
  require a & b == 0
  claim (bits & (a | b)).count_ones() == (bits & a).count_ones() + (bits & b).count_ones()

  count_splits(bits & (a | b), a)
  prove bits & (a | b) & a == bits & a and bits & (a | b) & ~a == bits & b
}

pub proof fn shift_keeps_count(bits: u64, places: Int) {
  require 0 <= places < 64, (bits >> places) <<% places == bits
  claim (bits >> places).count_ones() == bits.count_ones() by { cases places }
}

pub proof fn rotation_keeps_count(bits: u64, places: Int) {
  require 0 <= places < 64
  claim bits.rotate_left(places).count_ones() == bits.count_ones() by { cases places }
}

pub proof fn parities_add_up(a: u64, b: u64) {
  claim (a ^ b).count_ones() % 2 == (a.count_ones() + b.count_ones()) % 2

  count_splits(a, b)
  count_splits(b, a)
  count_splits(a ^ b, a)
  prove (a ^ b) & a == a & ~b and (a ^ b) & ~a == b & ~a and a & b == b & a
}

pub proof fn widening_keeps_count(bits: u32) { claim u64(bits).count_ones() == bits.count_ones() }
