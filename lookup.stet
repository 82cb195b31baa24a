// Finds a word that's close to a partly visible one, among many.

// Asks for a word that differs from `bits` in at most `max_wrong` of the `visible` places.
pub data Query { bits: u64, visible: u64, max_wrong: Int }

pub inline fn Query.wrong_bits(self, word: u64) -> Int { ((word ^ @bits) & @visible).count_ones() }

pub type Lookup { pub readonly words: List<u64> }

pub fn Lookup.new() -> Lookup { Lookup { words: [] } }

pub fn Lookup.extend(edit self, words: [u64]) { @words.extend(words) }

// Returns the position of a word that the query accepts, if there is one.
pub fn Lookup.find(self, query: Query) -> Size? {
  @words.find_where(word => query.wrong_bits(word) <= query.max_wrong)
}
