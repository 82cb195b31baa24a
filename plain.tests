// Draws the queries that are hardest for the lookup tables, and checks their answers by a plain
// look at every word.

import random
import ./query { Found, Query }
import ./support/samples { all_bits, random_bits, random_cover }

// Flips `count` visible bits. Half the time it takes one from each part in turn, which is the
// hardest way for the tables, since it leaves no key with few.
fn flipped(edit rng: random.Rng, word: u64, visible: u64, parts: [u64], count: Size) -> u64 {
  var flips: u64 = 0
  if rng.chance(0.5) {
    first = rng.below(parts.size)
    for i in 0..count {
      flips |= random_bits(edit rng, parts[(first + i) % parts.size] & visible & ~flips, 1)
    }
  }

  word ^ flips ^ random_bits(edit rng, visible & ~flips, count - flips.count_ones())
}

// Hides a band or scattered bits. The limit is the most that the distance then allows, and the word
// has just that many wrong bits, or one too many.
pub fn borderline_query(
  edit rng: random.Rng,
  word: u64,
  width: Int,
  distance: Int,
  parts: [u64],
) -> Query {
  count = rng.below(distance)
  hidden = random_cover(edit rng, width, count)
  max_wrong = (distance - 1 - count) / 2
  bits = flipped(edit rng, word, all_bits(width) & ~hidden, parts, max_wrong + rng.below(2))
  Query { bits: bits ^ (rng.next() & hidden), visible: ~hidden, max_wrong }
}

// Hides nothing. The word is one less than the distance away, or just the distance.
pub fn far_query(
  edit rng: random.Rng,
  word: u64,
  width: Int,
  distance: Int,
  parts: [u64],
) -> Query {
  bits = flipped(edit rng, word, all_bits(width), parts, distance - rng.below(2))
  Query { bits, visible: u64.max_value(), max_wrong: distance - 1 }
}

pub fn expect_right(words: [u64], query: Query, found: Found?) {
  wrong = words.map(word => ((word ^ query.bits) & query.visible).count_ones())
  match found {
    some(word) => expect word.wrong == wrong[word.at] and word.wrong <= query.max_wrong
    none => expect wrong.all(count => count > query.max_wrong)
  }
}
