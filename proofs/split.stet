// Why split tables have the keys and the entries that a search relies on.

part of split

spec fn is_run(key: Key, start: Shift) -> Bool {
  opaque

  start + key.size <= 64 and key.owned == ((u64(1) <<% key.size) -% 1) <<% start
}

// It owns no bit from `end` on.
spec fn ends_by(key: Key, end: Int) -> Bool {
  opaque

  end >= 64 or (end >= 0 and key.owned >> end == 0)
}

// An entry has none of the bits that it owns.
spec fn is_omitted(key: Key, spin: Shift, word_bits: u64) -> Bool {
  opaque

  key.owned.rotate_left(spin) & word_bits == 0
}

proof fn run_is_sound(key: Key, start: Shift, bits: KeySize, nth: Int) {
  require 0 <= nth < max_keys,
    key.shift + key.low == start,
    start + key.size <= key.shift + bits <= 64
  require key.mask == (u32(1) << bits) - 1, key.table == nth << bits
  require key.owned == ((u64(1) << key.size) - 1) << start
  claim key.is_sound() and is_run(key, start)
  claim key.mask | key.table < (nth + 1) << bits

  prove key.owned == ((u64(1) <<% key.size) -% 1) <<% start
}

proof fn run_ends(key: Key, start: Shift, end: Int) {
  require is_run(key, start), start + key.size <= end
  claim ends_by(key, end)
}

proof fn earlier_key_is_apart(earlier: Key, key: Key, start: Shift, end: Int) {
  require ends_by(earlier, start), is_run(key, start), start <= end
  claim earlier.owned & key.owned == 0 and ends_by(earlier, end)
}

proof fn run_is_omitted(key: Key, start: Shift, position_shift: Shift) {
  require is_run(key, start), start + key.size > 0, key.size + position_shift <= 64
  claim is_omitted(key, 64 - start - key.size, (u64(1) << position_shift) - 1)
}

spec fn entry_of(at: Int, word: u64, spin: Shift, position_shift: Shift) -> u64 {
  opaque

  require 0 <= at < 1 << 60

  (u64(at + 1) <<% position_shift) | (word.rotate_left(spin) & ((u64(1) << position_shift) - 1))
}

proof fn entry_stands_for_word(tables: Split, nth: Int, at: Int, query: Query) {
  require 0 <= nth < tables.key_count, 0 <= at < tables.words.size

  spec entry = entry_of(at, tables.words[at], tables.spins[nth], tables.position_shift)
  claim search.stands_for_word(tables, nth, at, query, entry)

  entry_passes(tables, nth, at, query)
  prove tables.keys()[nth] == tables.all_keys[nth] and tables.word(at) == tables.words[at]
  prove tables.wrong_bits(tables.view(nth, query), entry)
    == tables.view(nth, query).wrong_bits(entry)
  prove tables.check(nth, query, entry) == query.check(tables.words[at], at)
  unfold search.stands_for_word(tables, nth, at, query, entry)
}

proof fn entry_passes(tables: Split, nth: Int, at: Int, query: Query) {
  require 0 <= nth < tables.key_count, 0 <= at < tables.words.size

  spec word = tables.words[at]
  spec entry = entry_of(at, word, tables.spins[nth], tables.position_shift)
  claim Int(entry >> tables.position_shift) - 1 == at
  claim tables.view(nth, query).wrong_bits(entry)
    <= query.wrong_bits(word)
      - if tables.is_whole { 0 } else { tables.all_keys[nth].share(query.wrong_places(word)) }

  (key, spin, wrong) = (tables.all_keys[nth], tables.spins[nth], query.wrong_places(word))
  entry_has_parts(at, word, spin, tables.position_shift)
  bits.rotated_parts(entry, word, query.bits, query.visible, spin, tables.word_bits)
  if tables.is_whole {
    bits.omitted_bits_are_not_counted(wrong, 0, spin, tables.word_bits)
  } else {
    bits.omitted_bits_are_not_counted(wrong, key.owned, spin, tables.word_bits)
  }
}

proof fn entry_has_parts(at: Int, word: u64, spin: Shift, position_shift: Shift) {
  require 0 <= at < 1 << 60, (at + 1) >> (63 - position_shift) <= 1

  spec entry = entry_of(at, word, spin, position_shift)
  spec word_bits = (u64(1) << position_shift) - 1
  claim entry >> position_shift == at + 1
  claim entry & word_bits == word.rotate_left(spin) & word_bits
}
