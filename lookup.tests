import random

fn all_bits(width: Width) -> u64 { u64.max_value() >> (64 - width) }

fn random_bits(edit rng: random.Rng, width: Width, count: Size) -> u64 {
  rng.sample(List.filled_by(width, bit => u64(1) << bit), count).sum()
}

// Adds the words a few at a time, so that the tables are both added to and rebuilt.
fn random_lookup(edit rng: random.Rng, width: Width, size: Size) -> Lookup {
  var lookup = Lookup.new(width)
  for words in List.filled_by(size, _ => rng.next() & all_bits(width)).chunks(64) {
    lookup.extend(words)
  }

  lookup
}

// The query's limit is just enough for one of the words, or just too little.
fn borderline_query(edit rng: random.Rng, lookup: Lookup) -> Query {
  width = lookup.width
  visible = all_bits(width) & ~random_bits(edit rng, width, rng.below(width / 2))
  bits = lookup.words[rng.below(lookup.words.size)]
    ^ random_bits(edit rng, width, rng.below(width / 3))
    ^ (rng.next() & all_bits(width) & ~visible)

  nearest = lookup.words.map(word => ((word ^ bits) & visible).count_ones()).min() else 0
  Query { bits, visible, max_wrong: max(0, nearest - rng.below(2)) }
}

fn expect_right(lookup: Lookup, query: Query, found: Size?) {
  wrong = lookup.words.map(word => ((word ^ query.bits) & query.visible).count_ones())
  match found {
    some(at) => expect wrong[at] <= query.max_wrong
    none => expect wrong.all(count => count > query.max_wrong)
  }
}

type GridWidth = Width where 9 <= it

test "the tables find a word exactly when one is close enough" (width: GridWidth, seed: u64) {
  var rng = random.new(seed)
  lookup = random_lookup(edit rng, width, rng.between(500, 1100))
  for _ in 0..4 {
    query = borderline_query(edit rng, lookup)
    expect_right(lookup, query, lookup.find(query))
    expect_right(lookup, query, lookup.search(query, max_cost: Int.max_value()))
  }
}

test "a table's rings hold each word once, by its key's wrong bits" (
  key: u8,
  hidden: u8,
  bits: u8,
) {
  var table = Table { shift: 3, mask: 0xff, buckets: List.filled(256, Bucket {}) }
  table.file([u64(key) << 3], 77)
  query = Query { bits: u64(bits) << 3, visible: ~(u64(hidden) << 3), max_wrong: 64 }
  for ring in 0..=(~hidden).count_ones() {
    is_in_ring = ((key ^ bits) & ~hidden).count_ones() == ring
    expect table.find_in_ring(query, ring) == if is_in_ring { some(77) } else { none }
  }
}

test "keys never overlap, and fit the search's arrays" {
  width = each(9, 16, 25, 36, 49, 64)
  tables = filed_tables(width, List.filled(each(512, 1023, 1024, 20_000), u64(0)))
  expect 1 <= tables.size <= max_tables
  expect tables.sum(table => table.mask << table.shift) == all_bits(width)
}

test "words that all share a key are still found" {
  var lookup = Lookup.new(36)
  lookup.extend(List.filled_by(600, i => u64(i) << 26))
  exact = Query { bits: 599 << 26, visible: all_bits(36), max_wrong: 0 }
  expect lookup.find(exact) == 599
  expect lookup.find(Query { ..exact, bits: 600 << 26 }) is none
}

test "a query that sees nothing accepts any word" {
  var rng = random.new(1)
  lookup = random_lookup(edit rng, 64, 600)
  expect lookup.search(Query { bits: 0, visible: 0, max_wrong: 3 }, Int.max_value()) is not none
}

test "a word whose every visible bit is wrong is found in the last ring" {
  var lookup = Lookup.new(16)
  lookup.extend(List.filled(600, u64(0)))
  visible: u64 = each(0xffff, 0x0ff3, 0x1111)
  query = Query { bits: 0xffff, visible, max_wrong: visible.count_ones() }
  expect lookup.search(query, Int.max_value()) is not none
  expect lookup.search(Query { ..query, max_wrong: query.max_wrong - 1 }, Int.max_value()) is none
}
