// Finds a word that's close to a partly visible one, among many.
//
// Each word is split into a few keys, and is filed under each key in a table of its own. The wrong
// bits of a query are shared among its keys, so at least one key has few of them. A search opens
// only the buckets that such a key could belong in, and counts the wrong bits of the words there.

// Opening a bucket takes about as long as scanning this many words.
const bucket_cost = 64

// Fewer words than this are scanned faster than a search can be planned.
const min_words_for_tables = 512

// Keys are this much shorter than the number of words is, which leaves 16 or more to a bucket.
const spare_bits = 5

// Enough for 64 bits in the shortest keys, which are those of min_words_for_tables.
const max_tables = 13

// How many buckets are fetched from memory at a time.
const batch_size = 32

// Asks for a word that differs from `bits` in at most `max_wrong` of the `visible` places.
pub data Query { bits: u64, visible: u64, max_wrong: Int }

pub inline fn Query.wrong_bits(self, word: u64) -> Int { ((word ^ @bits) & @visible).count_ones() }

pub inline fn Query.accepts(self, word: u64) -> Bool { @wrong_bits(word) <= @max_wrong }

// How many of a word's low bits are in use.
pub type Width = Int where 1 <= it <= 64

pub type Lookup { width: Width, pub readonly words: List<u64>, tables: List<Table> }
  tested claim @tables == filed_tables(@width, @words)

// A word's key is `(word >> shift) & mask`, and there's a bucket for every key.
type Table { shift: Int, mask: u64, buckets: List<Bucket> } where 0 <= shift < 64

// Has its own copy of each word, so that it's scanned without jumping around memory.
type Bucket { words: List<u64> = [], positions: List<u32> = [] }

pub fn Lookup.new(width: Width) -> Lookup { Lookup { width, words: [], tables: [] } }

pub fn Lookup.extend(edit self, words: [u64]) {
  claim @words == old @words + words

  start = @words.size
  @words.extend(words)

  if table_count(@width, @words.size) != @tables.size {
    @tables = filed_tables(@width, @words)
  } else {
    for edit table in @tables { table.file(words, start) }
  }
}

// As the words grow in number, they're split into fewer and longer keys, which keeps buckets small.
fn table_count(width: Width, word_count: Size) -> Size {
  if word_count < min_words_for_tables {
    0
  } else {
    width.ceil_div(u64(word_count).bit_width() - spare_bits)
  }
}

fn filed_tables(width: Width, words: [u64]) -> List<Table> {
  count = table_count(width, words.size)
  List.filled_by(count, i => {
    shift = width * i / count
    keys = 1 << (width * (i + 1) / count - shift)
    var table = Table { shift, mask: u64(keys - 1), buckets: List.filled(keys, Bucket {}) }
    table.file(words, 0)
    table
  })
}

inline fn Table.key(self, word: u64) -> u64 { (word >> @shift) & @mask }

fn Table.file(edit self, words: [u64], first_position: Size) {
  for i, word in words {
    edit bucket = @buckets[Int(@key(word))]
    bucket.words.push(word)
    bucket.positions.push(u32(first_position + i))
  }
}

// Returns the position of a word that the query accepts, if there is one.
pub fn Lookup.find(self, query: Query) -> Size? {
  tested claim (result is none) == not @words.any(word => query.accepts(word))
  tested claim if result is some(at) { query.accepts(@words[at]) }

  @search(query, max_cost: @words.size)
}

// Searches the tables, and turns to a plain scan if that would cost more than max_cost.
//
// Ring r of a table is the buckets whose keys have exactly r wrong bits. A word that isn't in a
// table's first k rings has at least k wrong bits in that key. So once max_wrong + 1 rings have
// been searched, in any mix of tables, every word that wasn't met has too many. That leaves the
// search free to take the cheapest ring each time, and so to avoid the keys that are hidden.
simd fn Lookup.search(self, query: Query, max_cost: Int) -> Size? {
  if @tables.is_empty() { return scan(@words, query) }

  var next_ring = [0; max_tables], costs = [Int.max_value(); max_tables]
  for i, table in @tables {
    hidden = table.key(~query.visible).count_ones()
    costs[i] = (bucket_cost + (@words.size >> table.mask.count_ones())) << hidden
  }

  var budget = max_cost
  for _ in 0..=query.max_wrong {
    var cheapest = 0
    for i in 1..@tables.size {
      if costs[i] < costs[cheapest] { cheapest = i }
    }

    if costs[cheapest] > budget { return scan(@words, query) }
    budget -= costs[cheapest]

    table = @tables[cheapest]
    ring = next_ring[cheapest]
    if table.find_in_ring(query, ring) is some(position) { return position }

    // With no wrong bit left to choose, the rings so far have covered the whole table.
    unchosen = table.key(query.visible).count_ones() - ring
    if unchosen == 0 { return none }
    costs[cheapest] = costs[cheapest] * unchosen / (ring + 1)
    next_ring[cheapest] = ring + 1
  }

  none
}

// Tries each way to flip `ring` visible bits of the query's key, with each value of its hidden
// bits.
inline fn Table.find_in_ring(self, query: Query, ring: Int) -> Size? {
  visible = @key(query.visible)
  hidden = @mask & ~visible
  key = @key(query.bits) & visible

  var flips = lowest_bits(visible, ring), batch = [u32(0); batch_size], size = 0
  loop {
    var guess: u64 = 0
    loop {
      if size == batch_size {
        if @find_in_buckets(query, batch) is some(position) { return position }
        size = 0
      }

      batch[size] = u32((key ^ flips) | guess)
      size += 1
      guess = (guess -% hidden) & hidden  // The next subset, or 0 after the last.
      if guess == 0 { break }
    }

    flips = next_of_same_size(flips, visible) else return @find_in_buckets(query, batch[..size])
  }
}

inline fn Table.find_in_buckets(self, query: Query, keys: [u32]) -> Size? {
  // Asking for all the buckets first lets their cache misses overlap.
  for key in keys {
    bucket = @buckets[key]
    for at in 0..bucket.words.size by 8 { bucket.words.prefetch(at) }
  }

  for key in keys {
    bucket = @buckets[key]
    if scan(bucket.words, query) is some(at) { return bucket.positions[at] }
  }

  none
}

// Returns the next larger subset of `mask` with as many bits. Adding its lowest bit carries through
// its lowest run, and the bits that this clears start again from the bottom.
inline fn next_of_same_size(subset: u64, mask: u64) -> u64? {
  carried = ((subset | ~mask) +% (subset & (0 -% subset))) & mask
  if carried == 0 { return none }
  carried | lowest_bits(mask, subset.count_ones() - carried.count_ones())
}

inline fn lowest_bits(mask: u64, count: Int) -> u64 {
  var rest = mask
  for _ in 0..count { rest &= rest -% 1 }
  mask ^ rest
}

// Returns the position of the first word that the query accepts. A `simd` caller gets vector code.
pub inline fn scan(words: [u64], query: Query) -> Size? {
  for at, word in words {
    if query.accepts(word) { return at }
  }

  none
}
