import random
import ./plain { borderline_query, expect_right, far_query }
import ./support/samples { all_bits }

type GridWidth = Int where 9 <= it <= 64

// `room` can be far more than the words need, which gives the keys of a large dictionary.
fn tables_of(width: Int, distance: Int, words: [u64], room: Size = 0) -> Split {
  var tables = Split.new(width, distance, max(room, words.size))
  for word in words { tables.push(word) }
  tables
}

fn expect_right_answers(edit rng: random.Rng, tables: Split, width: Int, distance: Int) {
  parts = tables.keys().map(key => key.owned)
  word = tables.words[rng.below(tables.words.size)]
  query = borderline_query(edit rng, word, width, distance, parts)
  expect_right(tables.words, query, search.find(tables, query))
  if tables.glance(query) is some(found) { expect_right(tables.words, query, found) }

  far = far_query(edit rng, word, width, distance, parts)
  expect_right(tables.words, far, search.find_far(tables, far))
  expect_right(tables.words, far, tables.find_far(far))
}

test "the tables find a word exactly when one is close enough" (width: GridWidth, seed: u64) {
  var rng = random.new(seed)
  distance = rng.between(1, width / 2)
  words = List.filled_by(
    rng.between(130, min(1100, 1 << min(width, 11))),
    _ => rng.next() & all_bits(width),
  )
  tables = tables_of(width, distance, words)
  for _ in 0..4 { expect_right_answers(edit rng, tables, width, distance) }
}

test "a lone word is found in whichever ring it's in" (width: GridWidth, seed: u64) {
  var rng = random.new(seed)
  distance = rng.between(1, width / 2)
  room = 1 << rng.between(7, min(width, 12))
  tables = tables_of(width, distance, [rng.next() & all_bits(width)], room)
  for _ in 0..4 { expect_right_answers(edit rng, tables, width, distance) }
}

test "keys never overlap, and there are enough for the distance" {
  (width, distance) = each((9, 1), (16, 3), (25, 8), (36, 10), (49, 13), (64, 20), (64, 31))
  tables = Split.new(width, distance, min(each(136, 208, 209, 20_000), 1 << min(width, 20)))
  expect distance <= 4 * tables.keys().size
  var used: u64 = 0
  for key in tables.keys() {
    expect key.owned & (used | ~all_bits(width)) == 0 and key.owned.count_ones() == key.size
    expect key.of(key.owned) == key.table | (((u32(1) << key.size) - 1) << key.low)
    used |= key.owned
  }
}

test "words that all share a key are still found" {
  width = each(36, 64)
  tables = tables_of(width, 1, List.filled_by(600, i => u64(i) << 26))
  exact = Query { bits: 599 << 26, visible: u64.max_value(), max_wrong: 0 }
  expect search.find(tables, exact) == Found { at: 599, wrong: 0 }
  expect search.find(tables, Query { ..exact, bits: 600 << 26 }) is none
}

test "every word is found when many of the buckets that are opened have overflowed" {
  var rng = random.new(1)
  tables = tables_of(64, 20, List.filled_by(1600, _ => rng.next() & 0x3c3c_3c3c_3c3c_3c3c))
  for _ in 0..20 { expect_right_answers(edit rng, tables, 64, 20) }
}

test "a free lane isn't taken for a blank word, and doesn't hide a word that's nearly blank" {
  width = each(36, 64)
  blank = Query { bits: 0, visible: u64.max_value(), max_wrong: 5 }
  expect search.find(tables_of(width, 12, [0xfff], room: 200), blank) is none
  expect tables_of(width, 12, [0xfff], room: 200).glance(blank) is none
  for word in [u64(0), 1, 0x0_0804_0201, 0x8_0804_0201] {
    expect search.find(tables_of(width, 12, [word], room: 200), blank)?.at == 0
  }
}

test "a word that only looks close doesn't hide one that is" {
  query = Query { bits: 0xffff << 48, visible: u64.max_value(), max_wrong: 0 }
  for bit in 0..64 {
    expect search.find(
      tables_of(64, 1, [query.bits, query.bits ^ (u64(1) << bit)], room: 200),
      query,
    )?.at == 0
  }
}
