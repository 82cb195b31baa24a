// Finds a word that's close to a query in split lookup tables, and misses none.
//
// Each word is split into a few keys, and is filed under each one. The wrong bits of a query are
// shared among its keys, so at least one key has few of them. A search opens only the buckets that
// such a key could belong in, and counts the wrong bits of the entries there.
//
// Ring r of a key is the buckets that differ from the query's in r of the key's bits. A word that
// isn't in a key's first k rings has at least k wrong bits there. So once max_wrong + 1 rings have
// been searched, in any mix of keys, every word that wasn't met has too many.

part proofs/keys, proofs/pigeonhole, proofs/rings, proofs/sweep

import masks
import ./buckets { Buckets, Row, any_entry, lanes_where, row_size }
import ./proofs/bits
import ./query { BitCount, Found, Query }

pub const max_keys = 8

pub type KeyNumber = Int where 0 <= it < max_keys
pub type Shift = Int where 0 <= it < 64
pub type KeySize = Int where 0 <= it < 32

// A key picks a bucket by the bits of `mask`, after a shift. It owns `size` of those, from the one
// at `low`, and no two keys own the same bit of a word. It only has others if its own are too few
// to keep the buckets small, and a search then has to try every value of them.
pub data Key {
  shift: Shift = 0,
  mask: u32 = 0,
  low: KeySize = 0,
  size: KeySize = 0,
  // The bits that it owns, where they are in a word.
  owned: u64 = 0,
  // Sets its buckets apart from those of other keys.
  table: u32 = 0,
}

pub inline fn Key.of(self, word: u64) -> u32 {
  claim result <= @mask | @table

  (u32.wrap(word >> @shift) & @mask) | @table
}

// What the search relies on, of the description above.
pub spec fn are_sound(keys: [Key]) -> Bool {
  1 <= keys.size <= max_keys
    and (every key in keys { key.is_sound() })
    and every j in 0..keys.size {
      every i in 0..j { keys[i].owned & keys[j].owned == 0 }
    }
}

pub spec fn Key.is_sound(self) -> Bool {
  opaque

  run = ((u64(1) <<% @size) -% 1) <<% @low
  @owned == run <<% @shift
    and @owned >> @shift == run
    and run & ~u64(@mask) == 0
    and @mask & @table == 0
}

// How many of these bits of a word it owns.
pub spec fn Key.share(self, squares: u64) -> Int {
  opaque

  claim 0 <= result <= 64

  (squares & @owned).count_ones()
}

// There has to be a key for every four squares of the distance, or part of four.
pub trait Tables {
  // A query, arranged to match the entries under one key.
  type View: Plain

  keys(self) -> [Key]
    claim are_sound(result)
    claim every key in result { key.mask | key.table < @key_range() }

  buckets(self) -> read Buckets

  bucket(self, key: u32) -> u32
    proved require key < @key_range()
    claim result < @buckets().rows.size

  view(self, nth_key: Int, query: Query) -> Self.View

  // An entry may leave out some of its word's bits, so this can be too low, but is never too high.
  wrong_bits(self, view: Self.View, entry: u64) -> u64

  // Whether `wrong_bits` never counts a bit that the entry's key owns.
  omits_keys(self) -> Bool

  // Compares the query with the whole of the word that an entry stands for.
  check(self, nth_key: KeyNumber, query: Query, entry: u64) -> Found?
    claim is_right(self, query, result)

  // No key's value is this large.
  spec key_range(self) -> Int

  // The claims are about the words that the tables stand for, which they needn't store.
  spec size(self) -> Int
  spec word(self, at: Int) -> u64

  // The entry that stands for a word under one key.
  spec entry(self, nth_key: Int, at: Int, query: Query) -> u64
    claim if 0 <= nth_key < @keys().size and 0 <= at < @size() {
      stands_for_word(self, nth_key, at, query, result)
    }
}

// The entry is in the word's bucket, and passes each of a search's tests whenever the word would.
pub spec fn stands_for_word<T: Tables>(
  tables: T,
  nth: Int,
  at: Int,
  query: Query,
  entry: u64,
) -> Bool {
  opaque

  require 0 <= nth < tables.keys().size

  (key, word) = (tables.keys()[nth], tables.word(at))
  omitted = if tables.omits_keys() { key.share(query.wrong_places(word)) } else { 0 }
  tables.buckets().has(tables.bucket(key.of(word)), entry)
    and tables.wrong_bits(tables.view(nth, query), entry) <= query.wrong_bits(word) - omitted
    and (not query.accepts(word) or tables.check(nth, query, entry) is not none)
}

pub spec fn accepts_none<T: Tables>(tables: T, query: Query) -> Bool {
  every at in 0..tables.size() { not query.accepts(tables.word(at)) }
}

// Whatever was found is one of the words, and answers the query.
pub spec fn is_right<T: Tables>(tables: T, query: Query, outcome: Found?) -> Bool {
  if outcome is some(found) {
    found.at < tables.size() and query.is_answer(tables.word(found.at), found)
  } else {
    true
  }
}

// Searches for a query that's within the distance, which only ever takes rings 0 and 1.
//
// Each hidden bit of a key doubles its buckets. But two hidden bits also take one from max_wrong,
// so a key with two or three of them needn't give more than ring 0, and one with more needn't give
// any. The keys are taken from the least hidden, and give ring 1 until the rest can do without.
pub inline fn find<T: Tables>(tables: T, query: Query) -> Found? {
  proved require query.is_within(4 * tables.keys().size)
  claim never panics
  claim is_right(tables, query, result)
  claim if result is none { accepts_none(tables, query) }

  spec wrong = query.wrong_places(sought_word(tables, query))
  var rest = by_hidden_bits(tables.keys(), query.visible, proof_only(wrong))
  var rings = query.max_wrong + 1, overflow = Overflow {}
  while rings > 0 {
    // The keys that are left have enough rings, and the word can't be beyond them all.
    invariant rings <= 2 * rest.count_ones() and names_keys(rest, tables.keys().size)
    invariant sought(tables, query) < 0
      or is_due(tables, query, query.max_wrong, overflow)
      or weight(tables.keys(), wrong, rest, 64) < rings

    proof taking_a_key(tables.keys(), wrong, rest)
    next = rest.trailing_zeros()
    rest = masks.clear_first_set_bit(rest)
    nth = next % 8
    second_ring = Int(rings > 1 + rest.count_ones())
    changes = flips[..1 + second_ring * tables.keys()[nth].size]
    proof first_rings_are_changes(tables, nth, second_ring, changes)
    proof first_rings_cover(tables, query, nth, second_ring, changes)
    if sweep(tables, query, nth, changes, query.max_wrong, edit overflow) is some(found) {
      return found
    }

    rings -= 1 + second_ring
  }

  drain(tables, query, query.max_wrong, edit overflow)
}

// Has a byte for each number of hidden bits up to three, with a bit for each key that has that
// many.
inline fn by_hidden_bits(keys: [Key], visible: u64, wrong: ProofOnly<u64>) -> u64 {
  proved require are_sound(keys)
  claim names_keys(result, keys.size)
  claim 4 * (keys.size - result.count_ones()) <= (~visible).count_ones()
  claim weight(keys, wrong, result, 64) <= wrong.count_ones()

  var all: u64 = 0
  for nth, key in keys {
    invariant 4 * (nth - (all & 0xffff_ffff).count_ones()) <= shares(keys, nth, ~visible)
    invariant weight(keys, wrong, all & 0xffff_ffff, 64) <= shares(keys, nth, wrong)

    hidden = (key.owned & ~visible).count_ones()
    prove hidden == key.share(~visible)
    proof adding_a_key(keys, wrong, all, nth, min(4, hidden))
    all |= u64(1) << (8 * min(4, hidden) + nth)
  }

  proof shares_fit(keys, wrong)
  proof shares_fit(keys, ~visible)
  all & 0xffff_ffff
}

// Searches for a query that hides nothing, and whose max_wrong is anything less than the distance.
pub inline fn find_far<T: Tables>(tables: T, query: Query) -> Found? {
  proved require query.max_wrong < 4 * tables.keys().size
  claim never panics
  claim is_right(tables, query, result)
  claim if result is none { accepts_none(tables, query) }

  key_count = tables.keys().size
  spec wrong = query.wrong_places(sought_word(tables, query))
  spec best = lightest(tables.keys(), key_count, wrong)
  spec best_ring = tables.keys()[best].share(wrong)
  spec is_there = sought(tables, query) >= 0
  proof lightest_is_reached(tables.keys(), wrong)
  prove if is_there { best_ring * key_count + best <= query.max_wrong }
  var overflow = Overflow {}, start = 0
  for ring in 0..query.max_wrong / key_count + 1 {
    invariant ring > max_ring or start == ring_start(ring)
    invariant if is_there { ring <= best_ring }
    invariant overflow.count == 0

    limit = query.max_wrong - if tables.omits_keys() { ring } else { 0 }
    for nth in 0..min(key_count, query.max_wrong + 1 - ring * key_count) {
      invariant if is_there and ring == best_ring and best < nth {
        is_due(tables, query, limit, overflow)
      }

      proof ring_is_narrow(tables.keys()[nth].size, ring)
      changes = flips[start..][..ring_size(tables.keys()[nth].size, ring)]
      proof if is_there and ring == best_ring and nth == best {
        ring_covers(tables, query, limit, nth, ring, changes)
      }

      if sweep_in_parts(tables, query, nth, changes, limit, edit overflow) is some(found) {
        return found
      }
    }

    if drain(tables, query, limit, edit overflow) is some(found) { return found }
    start += ring_size(32, ring)
  }

  none
}

// Takes any number of changes, where a sweep takes only as many as it has room to put off.
inline fn sweep_in_parts<T: Tables>(
  tables: T,
  query: Query,
  nth: Int,
  changes: [u32],
  limit: BitCount,
  edit overflow: Overflow,
) -> Found? {
  proved require are_changes(tables, nth, changes)
  proved require has_real_rows(tables, overflow.rows, overflow.count)
  claim never panics
  claim has_real_rows(tables, overflow.rows, overflow.count)
  spec was_due = is_due(tables, query, limit, old overflow)
  claim is_right(tables, query, result)
  claim if result is none and (was_due or covers(tables, query, limit, nth, changes)) {
    is_due(tables, query, limit, overflow)
  }

  var rest = changes
  while not rest.is_empty() {
    invariant if was_due or covers(tables, query, limit, nth, changes) {
      is_due(tables, query, limit, overflow) or covers(tables, query, limit, nth, rest)
    }

    count = min(32, rest.size)
    if sweep(tables, query, nth, rest[..count], limit, edit overflow) is some(found) {
      return found
    }

    rest = rest[count..]
  }

  none
}

// How many buckets `find_far` opens if it finds nothing.
pub fn far_cost(keys: [Key], max_wrong: BitCount) -> Int {
  proved require max_wrong < 4 * keys.size

  var cost = 0
  for i in 0..=max_wrong {
    key = keys[i % keys.size]
    cost += ring_size(key.size, i / keys.size) << (key.mask.count_ones() - key.size)
  }

  cost
}

const max_ring = 3

fn ring_size(bits: Int, ring: Int) -> Int {
  require 0 <= ring <= max_ring

  match ring {
    0 => 1
    1 => bits
    2 => bits * (bits - 1) / 2
    else => bits * (bits - 1) * (bits - 2) / 6
  }
}

// The ways to flip bits of a 32-bit key, ring by ring. Each ring is in rising order, so it begins
// with that of any shorter key.
const flips: Flips = all_flips()

type Flips = List<u32> where are_all_listed(it) and are_all_narrow(it)

fn all_flips() -> List<u32> {
  var all: List<u32> = [0], start = 0
  for _ in 0..max_ring {
    fewer = copy all[start..]
    start = all.size
    for top in 0..32 {
      for flip in fewer.filter(bits => bits >> top == 0) { all.push(flip | (u32(1) << top)) }
    }
  }

  all
}

// The further rows of buckets that have been opened. No branch could predict which buckets have
// one, so they're put off until the end. Each is its row's number times max_keys, plus its key's.
type Overflow { count: Size = 0, rows: [u64; 64] = [0; 64] }

// The processor looks ahead by about this many rows without being asked.
const max_unaided = 20

// Reads the first row of each bucket that one of the changes leads to, with each value of the bits
// that aren't known. It passes over entries with more than `limit` wrong bits.
inline fn sweep<T: Tables>(
  tables: T,
  query: Query,
  nth: Int,
  changes: [u32],
  limit: BitCount,
  edit overflow: Overflow,
) -> Found? {
  require 0 <= nth < max_keys
  proved require are_changes(tables, nth, changes) and changes.size <= 32
  proved require has_real_rows(tables, overflow.rows, overflow.count)
  claim never panics
  claim has_real_rows(tables, overflow.rows, overflow.count)
  spec was_due = is_due(tables, query, limit, old overflow)
  spec is_covered = covers(tables, query, limit, nth, changes)
  claim is_right(tables, query, result)
  claim if result is none and (was_due or is_covered) { is_due(tables, query, limit, overflow) }

  key = tables.keys()[nth]
  view = tables.view(nth, query)
  unknown = key.mask ^ u32.wrap((key.owned & query.visible) >> key.shift)
  spec word = sought_word(tables, query)
  proof sweep_reaches(key, query, word)
  var guess: u32 = 0
  loop {
    invariant guess & ~unknown == 0 and has_real_rows(tables, overflow.rows, overflow.count)
    invariant if was_due or (is_covered and key.guess(query, word) < guess) {
      is_due(tables, query, limit, overflow)
    }

    decreases 0xffff_ffff - Int(guess)

    if overflow.count + changes.size > overflow.rows.size {
      if drain(tables, query, limit, edit overflow) is some(found) { return found }
    }

    center = key.of(query.bits) ^ guess
    prove every flip in changes { center ^ (flip <<% key.low) < tables.key_range() } by {
      change_stays_in_table(key, query, guess, flip)
    }

    if changes.size > max_unaided {
      for flip in changes {
        tables.buckets().rows.prefetch(tables.bucket(center ^ (flip <<% key.low)))
      }
    }

    spec is_opened = is_covered and key.guess(query, word) == guess
    spec home = tables.bucket(key.of(word))
    proof if is_opened { bucket_is_lead(tables, query, limit, nth) }
    close = read_first_rows(tables, query, nth, view, limit, center, changes, edit overflow)
    prove if is_opened {
      is_due(tables, query, limit, overflow)
        or (is_in_row(tables, query, limit, nth, home) and has_entry(close))
    }

    if any_entry(close) is some(entry) {
      if tables.check(nth, query, entry) is some(found) { return found }

      // That one only looked close, and may have taken the place of one that is.
      for i, flip in changes {
        invariant if is_opened and changes[..i].has(key.flip(query, word)) {
          not is_in_row(tables, query, limit, nth, home)
        }

        bucket = tables.bucket(center ^ (flip <<% key.low))
        if find_in_row(tables, query, nth, view, limit, bucket) is some(found) { return found }
      }
    }

    proof next_guess(unknown, guess, key.guess(query, word))
    prove (guess -% unknown) & unknown == 0 or (guess -% unknown) & unknown > guess
    guess = (guess -% unknown) & unknown  // The next subset, or 0 after the last.
    if guess == 0 { return none }
  }
}

// Returns an entry for each lane that has a close one. Nothing here branches on what it reads,
// which lets the cache misses overlap.
inline fn read_first_rows<T: Tables>(
  tables: T,
  query: Query,
  nth: Int,
  view: T.View,
  limit: BitCount,
  center: u32,
  changes: [u32],
  edit overflow: Overflow,
) -> Row {
  require 0 <= nth < max_keys
  proved require nth < tables.keys().size and identical(view, tables.view(nth, query))
  spec low = tables.keys()[nth].low
  proved require every flip in changes { center ^ (flip <<% low) < tables.key_range() }
  proved require has_real_rows(tables, overflow.rows, overflow.count)
  proved require overflow.count + changes.size <= 64
  claim never panics
  claim has_real_rows(tables, overflow.rows, overflow.count)
  claim if is_due(tables, query, limit, old overflow) { is_due(tables, query, limit, overflow) }
  claim every flip in changes {
    is_caught(
      tables,
      query,
      limit,
      nth,
      tables.bucket(center ^ (flip <<% low)),
      is_due(tables, query, limit, overflow),
      has_entry(result),
    )
  }

  key = tables.keys()[nth]
  var close = [u64(0); row_size], count = overflow.count
  for i, flip in changes {
    invariant count <= overflow.count + i and has_real_rows(tables, overflow.rows, count)
    invariant if is_due(tables, query, limit, old overflow) {
      has_lead(tables, query, limit, overflow.rows, count)
    }

    invariant every j in 0..i {
      is_caught(
        tables,
        query,
        limit,
        nth,
        tables.bucket(center ^ (changes[j] <<% low)),
        has_lead(tables, query, limit, overflow.rows, count),
        has_entry(close),
      )
    }

    bucket = tables.bucket(center ^ (flip <<% key.low))
    prove bucket < tables.buckets().rows.size
    row = tables.buckets().rows[bucket]
    proof follow_lead(tables, query, limit, nth, bucket)
    close = with_close_entries(tables, view, limit, close, row)

    link = tables.buckets().links[bucket]
    spec before = overflow.rows
    overflow.rows[count] = u64(link) * max_keys + u64(nth)
    proof put_off(tables, query, limit, before, overflow.rows, count, nth, link)
    count += Int(link != 0)
  }

  overflow.count = count
  close
}

inline fn with_close_entries<T: Tables>(
  tables: T,
  view: T.View,
  limit: BitCount,
  close: Row,
  row: Row,
) -> Row {
  claim if has_entry(close) { has_entry(result) }
  claim every entry in row {
    if entry != 0 and tables.wrong_bits(view, entry) <= limit { has_entry(result) }
  }

  var largest = copy close
  for k in 0..row_size {
    largest[k] = if tables.wrong_bits(view, row[k]) <= u64(limit) {
      max(close[k], row[k])
    } else {
      close[k]
    }
  }

  largest
}

inline fn drain<T: Tables>(
  tables: T,
  query: Query,
  limit: BitCount,
  edit overflow: Overflow,
) -> Found? {
  proved require has_real_rows(tables, overflow.rows, overflow.count)
  claim never panics
  claim is_right(tables, query, result) and has_real_rows(tables, overflow.rows, overflow.count)
  claim if result is none {
    overflow.count == 0 and not is_due(tables, query, limit, old overflow)
  }

  for i, first in overflow.rows[..overflow.count] {
    // Had an earlier row led to the word, this would have returned.
    invariant not has_lead(tables, query, limit, overflow.rows, i)

    nth = Int(first % max_keys)
    view = tables.view(nth, query)
    var at = u32(first / max_keys)
    loop {
      invariant if is_lead(tables, query, limit, nth, first / max_keys) {
        is_lead(tables, query, limit, nth, at)
      }

      proof follow_lead(tables, query, limit, nth, at)
      if find_in_row(tables, query, nth, view, limit, at) is some(found) { return found }
      at = tables.buckets().links[at]
      if at == 0 { break }
    }
  }

  overflow.count = 0
  none
}

inline fn find_in_row<T: Tables>(
  tables: T,
  query: Query,
  nth: Int,
  view: T.View,
  limit: BitCount,
  at: u32,
) -> Found? {
  proved require 0 <= nth < max_keys and identical(view, tables.view(nth, query))
  proved require at < tables.buckets().rows.size
  claim never panics
  claim is_right(tables, query, result)
  claim if is_in_row(tables, query, limit, nth, at) { result is not none }

  proof follow_lead(tables, query, limit, nth, at)
  spec lane = lane_of(tables, query, nth, at)
  row = tables.buckets().rows[at]
  var lanes = lanes_where(k => tables.wrong_bits(view, row[k]) <= u64(limit))
  while lanes != 0 {
    invariant if is_in_row(tables, query, limit, nth, at) { has_bit(lanes, lane) }

    if tables.check(nth, query, row[lanes.trailing_zeros()]) is some(found) { return found }
    lanes &= lanes - 1
  }

  none
}
