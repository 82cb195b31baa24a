// How a word's wrong bits are shared among the keys, and which bucket that puts it in.

part of search

spec fn shares(keys: [Key], count: Int, squares: u64) -> Int {
  require count <= keys.size
  claim result >= 0

  if count <= 0 {
    0
  } else {
    shares(keys, count - 1, squares) + keys[count - 1].share(squares)
  }
}

spec fn owned_by(keys: [Key], count: Int) -> u64 {
  require count <= keys.size

  if count <= 0 { 0 } else { owned_by(keys, count - 1) | keys[count - 1].owned }
}

// No bit is counted under two keys.
proof fn shares_fit(keys: [Key], squares: u64) {
  require are_sound(keys)
  claim shares(keys, keys.size, squares) <= squares.count_ones()

  shares_add_up(keys, keys.size, squares)
}

proof fn shares_add_up(keys: [Key], count: Int, squares: u64) {
  require are_sound(keys), 0 <= count <= keys.size
  claim shares(keys, count, squares) == (squares & owned_by(keys, count)).count_ones()
  decreases count

  if count > 0 {
    shares_add_up(keys, count - 1, squares)
    later_key_is_apart(keys, count - 1, count - 1)
    bits.counts_add_up(squares, owned_by(keys, count - 1), keys[count - 1].owned)
  }
}

proof fn later_key_is_apart(keys: [Key], count: Int, nth: Int) {
  require are_sound(keys), 0 <= count <= nth < keys.size
  claim owned_by(keys, count) & keys[nth].owned == 0
  decreases count

  if count > 0 { later_key_is_apart(keys, count - 1, nth) }
}

// The bits of a key that a query doesn't give.
spec fn Key.unknown(self, query: Query) -> u32 {
  @mask ^ u32.wrap((@owned & query.visible) >> @shift)
}

// The change and the guess with which a sweep opens a word's bucket.
spec fn Key.flip(self, query: Query, word: u64) -> u32 {
  opaque

  u32.wrap(((query.wrong_places(word) & @owned) >> @shift) >> @low)
}

spec fn Key.guess(self, query: Query, word: u64) -> u32 {
  opaque

  u32.wrap((word ^ query.bits) >> @shift) & @unknown(query)
}

proof fn sweep_reaches(key: Key, query: Query, word: u64) {
  require key.is_sound()
  claim key.guess(query, word) & ~key.unknown(query) == 0
  claim key.of(word)
    == key.of(query.bits) ^ key.guess(query, word) ^ (key.flip(query, word) <<% key.low)

  differing = u32.wrap((word ^ query.bits) >> key.shift)
  shifted_parts(word, query.bits, query.visible, key.owned, key.shift)
  prove key.of(word) == key.of(query.bits) ^ (differing & key.mask)
}

proof fn flip_has_wrong_bits(key: Key, query: Query, word: u64) {
  require key.is_sound()
  claim key.flip(query, word).count_ones() == key.share(query.wrong_places(word))
  claim key.flip(query, word) >> key.size == 0

  wrong = query.wrong_places(word) & key.owned
  shifted_parts(word, query.bits, query.visible, key.owned, key.shift)
  part_of_run(wrong >> key.shift, key.size, key.low)
  shifts_keep_count(wrong, key.shift, key.low, key.flip(query, word))
}

proof fn shifts_keep_count(wrong: u64, shift: Shift, low: KeySize, flip: u32) {
  require (wrong >> shift) <<% shift == wrong
  require ((wrong >> shift) >> low) <<% low == wrong >> shift, u64(flip) == (wrong >> shift) >> low
  claim flip.count_ones() == wrong.count_ones()

  bits.shift_keeps_count(wrong >> shift, low)
  bits.widening_keeps_count(flip)
}

proof fn shifted_parts(word: u64, sample: u64, visible: u64, owned: u64, shift: Shift) {
  require (owned >> shift) <<% shift == owned

  spec wrong = (word ^ sample) & visible & owned
  claim (wrong >> shift) <<% shift == wrong
  claim wrong >> shift == ((word ^ sample) >> shift) & ((owned & visible) >> shift)
  claim (owned & visible) >> shift == (owned >> shift) & (visible >> shift)
  claim (word ^ sample) >> shift == (word >> shift) ^ (sample >> shift)
}

proof fn part_of_run(part: u64, size: KeySize, low: KeySize) {
  require part & ~(((u64(1) <<% size) -% 1) <<% low) == 0
  claim (part >> low) <<% low == part
  claim u64(u32.wrap(part >> low)) == part >> low
  claim u32.wrap(part >> low) <<% low == u32.wrap(part)
  claim u32.wrap(part >> low) >> size == 0
}

// Counting up through the subsets of `unknown` passes over none.
proof fn next_guess(unknown: u32, guess: u32, wanted: u32) {
  require guess & ~unknown == 0, wanted & ~unknown == 0
  claim if guess < wanted { guess < (guess -% unknown) & unknown <= wanted }
}
