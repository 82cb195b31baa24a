// Why the rings that a search takes are enough: a word that's in none has too many wrong bits.

part of search

// In these masks, bit b stands for key b % 8.
spec fn names_keys(mask: u64, count: Int) -> Bool {
  opaque

  every bit in 0..64 {
    if has_bit(mask, bit) { bit % 8 < count }
  }
}

// How many of the wrong bits belong to the keys that a mask names below bit `end`.
spec fn weight(keys: [Key], wrong: u64, mask: u64, end: Int) -> Int {
  opaque

  claim result >= 0

  if end <= 0 { return 0 }
  nth = (end - 1) % 8
  weight(keys, wrong, mask, end - 1)
    + if has_bit(mask, end - 1) and nth < keys.size { keys[nth].share(wrong) } else { 0 }
}

spec fn has_one_more(more: u64, fewer: u64, bit: Int) -> Bool {
  0 <= bit < 64
    and not has_bit(fewer, bit)
    and every k in 0..64 { has_bit(more, k) == (has_bit(fewer, k) or k == bit) }
}

proof fn weight_of_one_more(keys: [Key], wrong: u64, more: u64, fewer: u64, bit: Int, end: Int) {
  require has_one_more(more, fewer, bit), bit % 8 < keys.size, 0 <= end <= 64
  claim weight(keys, wrong, more, end)
    == weight(keys, wrong, fewer, end) + if bit < end { keys[bit % 8].share(wrong) } else { 0 }
  decreases end

  if end > 0 { weight_of_one_more(keys, wrong, more, fewer, bit, end - 1) }
}

proof fn setting_a_bit(mask: u64, bit: Int) {
  require 0 <= bit < 64, not has_bit(mask, bit)
  claim has_one_more(mask | (u64(1) << bit), mask, bit)
  claim (mask | (u64(1) << bit)).count_ones() == mask.count_ones() + 1
}

proof fn adding_a_key(keys: [Key], wrong: u64, all: u64, nth: Int, hidden: Int) {
  require 0 <= nth < keys.size <= max_keys, 0 <= hidden <= 4, names_keys(all & 0xffff_ffff, nth)

  spec before = all & 0xffff_ffff
  spec after = (all | (u64(1) << (8 * hidden + nth))) & 0xffff_ffff
  claim names_keys(after, nth + 1)
  claim after.count_ones() == before.count_ones() + Int(hidden < 4)
  claim weight(keys, wrong, after, 64) <= weight(keys, wrong, before, 64) + keys[nth].share(wrong)

  bit = 8 * hidden + nth
  unfold names_keys(before, nth)
  if hidden < 4 {
    prove after == before | (u64(1) << bit)
    setting_a_bit(before, bit)
    weight_of_one_more(keys, wrong, after, before, bit, 64)
  } else {
    prove after == before
  }
}

proof fn taking_a_key(keys: [Key], wrong: u64, mask: u64) {
  require mask.count_ones() > 0, names_keys(mask, keys.size)

  spec rest = masks.clear_first_set_bit(mask)
  spec nth = mask.trailing_zeros() % 8
  claim nth < keys.size and names_keys(rest, keys.size)
  claim rest.count_ones() == mask.count_ones() - 1
  claim weight(keys, wrong, mask, 64) == weight(keys, wrong, rest, 64) + keys[nth].share(wrong)

  bit = mask.trailing_zeros()
  prove bit < 64 and not has_bit(rest, bit) and mask == rest | (u64(1) << bit)
  setting_a_bit(rest, bit)
  unfold names_keys(mask, keys.size)
  weight_of_one_more(keys, wrong, mask, rest, bit, 64)
}

// The first of the keys that have the fewest wrong bits.
spec fn lightest(keys: [Key], count: Int, wrong: u64) -> Int {
  opaque

  require 1 <= count <= keys.size
  claim 0 <= result < count
  claim every i in 0..count {
    keys[i].share(wrong) >= keys[result].share(wrong) + Int(i < result)
  }

  if count == 1 { return 0 }
  best = lightest(keys, count - 1, wrong)
  if keys[count - 1].share(wrong) < keys[best].share(wrong) { count - 1 } else { best }
}

proof fn lightest_is_reached(keys: [Key], wrong: u64) {
  require are_sound(keys)

  spec best = lightest(keys, keys.size, wrong)
  claim keys[best].share(wrong) * keys.size + best <= wrong.count_ones()

  shares_fit(keys, wrong)
  prove every count in 0..=keys.size {
    keys[best].share(wrong) * count + min(best, count) <= shares(keys, count, wrong)
  }
}

proof fn ring_covers<T: Tables>(
  tables: T,
  query: Query,
  limit: Int,
  nth: Int,
  ring: Int,
  changes: [u32],
) {
  require is_seen(tables, query, limit, nth), 0 <= ring <= max_ring
  require ring == tables.keys()[nth].share(query.wrong_places(sought_word(tables, query)))
  require changes == flips[ring_start(ring)..][..ring_size(tables.keys()[nth].size, ring)]
  claim covers(tables, query, limit, nth, changes)

  (key, word) = (tables.keys()[nth], sought_word(tables, query))
  flip = key.flip(query, word)
  flip_has_wrong_bits(key, query, word)
  flip_is_in_its_ring(flip)
  unfold is_in_ring(flips, flip)
  prove place_in_ring(flip) < ring_size(key.size, ring)
  prove changes[place_in_ring(flip)] == flip
}

proof fn first_rings_cover<T: Tables>(
  tables: T,
  query: Query,
  nth: Int,
  second_ring: Int,
  changes: [u32],
) {
  require 0 <= nth < tables.keys().size, 0 <= second_ring <= 1
  require changes == flips[..1 + second_ring * tables.keys()[nth].size]

  spec ring = tables.keys()[nth].share(query.wrong_places(sought_word(tables, query)))
  claim if sought(tables, query) >= 0 and ring <= second_ring {
    covers(tables, query, query.max_wrong, nth, changes)
  }

  if sought(tables, query) >= 0 and ring <= second_ring {
    part = flips[ring..][..ring_size(tables.keys()[nth].size, ring)]
    ring_covers(tables, query, query.max_wrong, nth, ring, part)
    prove changes == changes[..ring] + part + changes[ring + part.size..]
  }
}
