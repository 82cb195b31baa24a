// What a search asks for, and what it finds.

import ./buckets { lanes_where, row_size }

pub type BitCount = Int where 0 <= it <= 64

// Asks for a word that differs from `bits` in at most `max_wrong` of the `visible` places.
pub data Query { bits: u64, visible: u64, max_wrong: BitCount }

// A word's position, and how many of its visible bits are wrong.
pub data Found { at: Size, wrong: BitCount }

pub inline fn Query.wrong_bits(self, word: u64) -> BitCount {
  ((word ^ @bits) & @visible).count_ones()
}

pub inline fn Query.accepts(self, word: u64) -> Bool { @wrong_bits(word) <= @max_wrong }

// Returns the word at this position as an answer, if it is one.
pub inline fn Query.check(self, word: u64, at: Size) -> Found? {
  if @accepts(word) { Found { at, wrong: @wrong_bits(word) } } else { none }
}

pub spec fn Query.wrong_places(self, word: u64) -> u64 { (word ^ @bits) & @visible }

// Whether the query accepts this word, and `found` has the right count for it.
pub spec fn Query.is_answer(self, word: u64, found: Found) -> Bool {
  found.wrong == @wrong_bits(word) and found.wrong <= @max_wrong
}

// Whether the tables can answer it for words that are `distance` apart. See search.find.
pub fn Query.is_within(self, distance: Int) -> Bool {
  2 * @max_wrong + (~@visible).count_ones() < distance
}

// Returns the first word that the query accepts. A `simd` caller gets vector code.
pub inline fn Query.scan(self, words: [u64]) -> Found? {
  claim if result is some(found) { found.at < words.size and @is_answer(words[found.at], found) }
  claim if result is none {
    every word in words { not @accepts(word) }
  }

  // Blocks with no such word are passed over with one branch each.
  var start = 0
  while start + 8 * row_size <= words.size {
    invariant every i in 0..start { not @accepts(words[i]) }

    block = words[start..start + 8 * row_size]
    var least = [u64(64); row_size]
    for row in 0..8 {
      invariant every i in 0..row * row_size { least[i % row_size] <= @wrong_bits(block[i]) }

      for k in 0..row_size {
        least[k] = min(least[k], u64(@wrong_bits(block[row * row_size + k])))
      }
    }

    if lanes_where(k => least[k] <= u64(@max_wrong)) != 0 { break }

    start += 8 * row_size
  }

  for i, word in words[start..] {
    if @accepts(word) { return Found { at: start + i, wrong: @wrong_bits(word) } }
  }

  none
}
