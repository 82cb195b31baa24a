// Why a sweep can't pass over a word. The proof follows one word that the query accepts. Its entry
// is either met at once, or is in a row that the overflow leads to, which `drain` then reads.

part of search

// The position of a word that the query accepts, or -1 if there's none.
spec fn sought<T: Tables>(tables: T, query: Query) -> Int {
  opaque

  claim if result >= 0 {
    result < tables.size() and query.accepts(tables.word(result))
  } else {
    accepts_none(tables, query)
  }

  for at in 0..tables.size() {
    if query.accepts(tables.word(at)) { return at }
  }

  -1
}

spec fn sought_word<T: Tables>(tables: T, query: Query) -> u64 {
  tables.word(sought(tables, query))
}

// Whether there's such a word, and its entry under this key is sure to be within the limit.
spec fn is_seen<T: Tables>(tables: T, query: Query, limit: Int, nth: Int) -> Bool {
  word = sought_word(tables, query)
  sought(tables, query) >= 0
    and 0 <= nth < tables.keys().size
    and query.wrong_bits(word)
      <= limit
        + if tables.omits_keys() { tables.keys()[nth].share(query.wrong_places(word)) } else { 0 }
}

// Whether a sweep with these changes opens its bucket, and would see it.
spec fn covers<T: Tables>(tables: T, query: Query, limit: Int, nth: Int, changes: [u32]) -> Bool {
  is_seen(tables, query, limit, nth)
    and changes.has(tables.keys()[nth].flip(query, sought_word(tables, query)))
}

// Whether that entry is in this row, or in one that it links to.
spec fn is_lead<T: Tables>(tables: T, query: Query, limit: Int, nth: Int, row: Int) -> Bool {
  opaque

  is_seen(tables, query, limit, nth)
    and tables.buckets().has(row, tables.entry(nth, sought(tables, query), query))
}

spec fn lane_of<T: Tables>(tables: T, query: Query, nth: Int, row: Int) -> Int {
  opaque

  lanes = tables.buckets().rows.get(row) else return -1
  lanes[..].find(tables.entry(nth, sought(tables, query), query)) else -1
}

spec fn is_in_row<T: Tables>(tables: T, query: Query, limit: Int, nth: Int, row: Int) -> Bool {
  is_lead(tables, query, limit, nth, row) and lane_of(tables, query, nth, row) >= 0
}

// Whether one of the first `count` rows that were put off is a lead.
spec fn has_lead<T: Tables>(
  tables: T,
  query: Query,
  limit: Int,
  rows: [u64; 64],
  count: Int,
) -> Bool {
  any i in 0..min(count, 64) {
    is_lead(tables, query, limit, rows[i] % max_keys, rows[i] / max_keys)
  }
}

spec fn is_due<T: Tables>(tables: T, query: Query, limit: Int, overflow: Overflow) -> Bool {
  has_lead(tables, query, limit, overflow.rows, overflow.count)
}

spec fn has_entry(row: Row) -> Bool {
  any entry in row { entry != 0 }
}

// If this row is a lead, then either one that it links to was put off, or the entry looked close.
spec fn is_caught<T: Tables>(
  tables: T,
  query: Query,
  limit: Int,
  nth: Int,
  row: Int,
  is_put_off: Bool,
  is_close: Bool,
) -> Bool {
  not is_lead(tables, query, limit, nth, row)
    or is_put_off
    or (is_in_row(tables, query, limit, nth, row) and is_close)
}

proof fn bucket_is_lead<T: Tables>(tables: T, query: Query, limit: Int, nth: Int) {
  require is_seen(tables, query, limit, nth)

  spec home = tables.bucket(tables.keys()[nth].of(sought_word(tables, query)))
  claim is_lead(tables, query, limit, nth, home)
}

proof fn follow_lead<T: Tables>(tables: T, query: Query, limit: Int, nth: Int, row: Int) {
  spec lane = lane_of(tables, query, nth, row)
  spec all = tables.buckets()
  claim if is_lead(tables, query, limit, nth, row) {
    0 <= row < all.rows.size
      and 0 <= nth < tables.keys().size
      and if lane >= 0 {
        lane < row_size
          and all.rows[row][lane] != 0
          and tables.wrong_bits(tables.view(nth, query), all.rows[row][lane]) <= limit
          and tables.check(nth, query, all.rows[row][lane]) is not none
      } else {
        all.links[row] != 0 and is_lead(tables, query, limit, nth, all.links[row])
      }
  }

  if is_lead(tables, query, limit, nth, row) {
    at = sought(tables, query)
    unfold is_lead(tables, query, limit, nth, row)
    unfold lane_of(tables, query, nth, row)
    unfold all.has(row, tables.entry(nth, at, query))
  }
}

proof fn put_off<T: Tables>(
  tables: T,
  query: Query,
  limit: Int,
  before: [u64; 64],
  after: [u64; 64],
  count: Int,
  nth: Int,
  link: u32,
) {
  require 0 <= count < 64, 0 <= nth < max_keys, after[count] == link * max_keys + nth
  require every i in 0..count { after[i] == before[i] }
  claim if has_lead(tables, query, limit, before, count)
      or (link != 0 and is_lead(tables, query, limit, nth, link)) {
    has_lead(tables, query, limit, after, count + Int(link != 0))
  }
}

// The rest shows that a sweep reads only rows that are there.

spec fn are_changes<T: Tables>(tables: T, nth: Int, changes: [u32]) -> Bool {
  0 <= nth < tables.keys().size and every flip in changes { flip >> tables.keys()[nth].size == 0 }
}

spec fn has_real_rows<T: Tables>(tables: T, rows: [u64; 64], count: Int) -> Bool {
  0 <= count <= 64 and every i in 0..count {
    rows[i] / max_keys < min(tables.buckets().rows.size, 1 << 32)
  }
}

proof fn change_stays_in_table(key: Key, query: Query, guess: u32, flip: u32) {
  require key.is_sound(), guess & ~key.unknown(query) == 0, flip >> key.size == 0
  claim key.of(query.bits) ^ guess ^ (flip <<% key.low) <= key.mask | key.table

  unfold key.is_sound()
  run = ((u64(1) <<% key.size) -% 1) <<% key.low
  shifted_parts(0, 0, query.visible, key.owned, key.shift)
  prove key.unknown(query) & ~key.mask == 0
  parts_stay_inside(
    key.of(query.bits),
    guess,
    flip <<% key.low,
    key.unknown(query),
    run,
    key.mask,
    key.table,
  )
}

proof fn parts_stay_inside(
  own: u32,
  guess: u32,
  flip: u32,
  unknown: u32,
  run: u64,
  mask: u32,
  table: u32,
) {
  require own & ~(mask | table) == 0, guess & ~unknown == 0, unknown & ~mask == 0
  require u64(flip) & ~run == 0, run & ~u64(mask) == 0
  claim own ^ guess ^ flip <= mask | table
}

proof fn first_rings_are_changes<T: Tables>(tables: T, nth: Int, second_ring: Int, changes: [u32]) {
  require 0 <= nth < tables.keys().size, 0 <= second_ring <= 1
  require changes == flips[..1 + second_ring * tables.keys()[nth].size]
  claim are_changes(tables, nth, changes)

  ring_is_narrow(tables.keys()[nth].size, 1)
}
