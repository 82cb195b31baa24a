// Split lookup tables for many 8 by 8 markers, in an eighth of the space that split.stet takes.
// That keeps them in the processor's cache, which matters more than the extra work in each search.
//
// The keys are the grid's four quarters. A turn moves each quarter to the next, so one table of the
// markers' rotations serves all four keys, with the query turned to suit. A quarter also shares its
// bucket with its reflection in the diagonal, so mirror images need no entries: each entry is
// compared with the query and with the query's reflection.
//
// Words and queries here are arranged by quarters. An entry has a marker's id and rotation in place
// of its key and three bits beside that.

part proofs/folded

import ./buckets { Buckets, any_entry, row_size }
import ./grid { Grid, form_count }
import ./proofs/bits
import ./query { Found, Query }
import ./search { Key, KeyNumber, Tables }

// Four keys can't serve a larger distance.
const max_distance = 16

// Plain tables are small enough for this many markers. It's a size at which they're full.
const max_unfolded = 6_656

// This many markers leave 13 entries to a bucket.
pub const capacity = 106_496

pub fn suits(grid: Grid, distance: Int, markers: Size) -> Bool {
  grid.side == 8 and distance <= max_distance and max_unfolded < markers <= capacity
}

// The rows and columns of the top left quarter: its diagonal, the six squares above that, and their
// reflections.
const quarter: List<(Int, Int)> = [(0, 0), (1, 1), (2, 2), (3, 3)]
  + [(0, 1), (0, 2), (0, 3), (1, 2), (1, 3), (2, 3)]
  + [(1, 0), (2, 0), (3, 0), (2, 1), (3, 1), (3, 2)]

// For each row of the grid and each way to darken it, where its dark squares go.
const places: [[u64; 256]; 8] = all_places()

fn all_places() -> [[u64; 256]; 8] {
  var all = [[u64(0); 256]; 8]
  for bit in 0..64 {
    var row = quarter[bit % 16].0, column = quarter[bit % 16].1
    for _ in 0..bit / 16 { (row, column) = (column, 7 - row) }
    for dark in 0..256 { all[row][dark] |= u64((dark >> column) & 1) << bit }
  }

  all
}

// Gives each quarter 16 bits, so that a clockwise turn rotates the word left by 16.
inline fn by_quarters(squares: u64) -> u64 {
  claim result == quartered(squares)

  var word: u64 = 0
  for row in 0..8 { word |= places[row][u8.wrap(squares >> (8 * row))] }
  proof places_are_right(squares)
  word
}

// A query has to be arranged like this before it's used on these tables.
pub inline fn arranged(query: Query) -> Query {
  claim result == Query { ..query, bits: quartered(query.bits), visible: quartered(query.visible) }

  Query { ..query, bits: by_quarters(query.bits), visible: by_quarters(query.visible) }
}

// What `by_quarters` gives, square by square.
pub spec fn quartered(squares: u64) -> u64 {
  opaque

  moved_squares(squares)
}

// Turns it clockwise, or the other way if the count is negative.
inline fn turned(word: u64, turns: Int) -> u64 { word.rotate_left(16 * (turns & 3)) }

// Swaps rows with columns. Two quarters change places, and so do the two sides of each diagonal.
inline fn reflected(word: u64) -> u64 {
  moved = (word & 0x0000_ffff_0000_ffff) | (word.rotate_left(32) & 0xffff_0000_ffff_0000)
  changed = (moved ^ (moved >> 6)) & 0x03f0_03f0_03f0_03f0
  moved ^ changed ^ (changed << 6)
}

// A bucket is a quarter's diagonal, and the two sides of that in either order.
const bucket_count = 16 * (64 * 65 / 2)

// For each value of a quarter's two sides, the bits to flip to make it its bucket's number.
const bucket_flips: [u16; 4096] = all_bucket_flips()

fn all_bucket_flips() -> [u16; 4096] {
  var all = [u16(0); 4096]
  for sides, edit flips in all {
    (low, high) = (min(sides / 64, sides % 64), max(sides / 64, sides % 64))
    flips = u16(((high * (high + 1) / 2 + low) ^ sides) * 16)
  }

  all
}

inline fn bucket_of(key: u32) -> u32 {
  proved require key < 1 << 16
  claim never panics
  claim result < bucket_count

  key ^ u32(bucket_flips[key / 16])
}

const quarter_keys: List<Key> = List.filled_by(4, nth => {
  Key { shift: 16 * nth, mask: 0xffff, size: 16, owned: u64(0xffff) << (16 * nth) }
})

// The bits of an entry that come from its word. The rest hold (id + 1) * 4 plus its turns.
const word_bits: u64 = u64.max_value() <<% u64((capacity + 1) * 4).bit_width()

// `words` has each marker's pattern. What's found is its id times form_count, plus the form's place
// in Grid.forms.
pub type Folded { words: List<u64>, entries: Buckets }
  claim @words.size <= capacity and @entries.rows.size >= bucket_count
  claim every id, word in @words {
    every turns in 0..4 { is_filed(@entries, id, word, turns) }
  }

pub fn Folded.new() -> Folded {
  claim result.size() == 0

  Folded { words: [], entries: Buckets.new(bucket_count) }
}

pub inline fn Folded.push(edit self, pattern: u64) {
  require @words.size < capacity
  claim @size() == (old self).size() + form_count
  claim every at in 0..@size() {
    @word(at)
      == if at < (old self).size() {
        (old self).word(at)
      } else {
        quartered(Grid { side: 8 }.form(pattern, at % form_count))
      }
  }

  prove every nth in 0..form_count {
    form_of(quartered(pattern), nth) == quartered(Grid { side: 8 }.form(pattern, nth))
  } by {
    form_by_quarters(pattern, nth)
  }

  word = by_quarters(pattern)
  @words.push(word)
  for turns in 0..4 {
    invariant @entries.has_all_of(old @entries) and @entries.rows.size >= bucket_count
    invariant every done in 0..turns { is_filed(@entries, old @words.size, word, done) }

    form = turned(word, turns)
    @entries.file(bucket_of(u16.wrap(form)), (form & word_bits) | u64(@words.size * 4 + turns))
  }
}

// A query and its reflection, each turned to bring one quarter to the top left.
pub type BothWays { bits: u64, visible: u64, reflected_bits: u64, reflected_visible: u64 }

inline fn BothWays.of(bits: u64, visible: u64, nth_key: Int) -> BothWays {
  BothWays {
    bits: turned(bits, -nth_key),
    visible: turned(visible, -nth_key) & word_bits,
    reflected_bits: turned(reflected(bits), nth_key),
    reflected_visible: turned(reflected(visible), nth_key) & word_bits,
  }
}

pub Folded is Tables {
  View = BothWays

  inline fn keys(self) -> [Key] { quarter_keys }
  inline fn buckets(self) -> read Buckets { @entries }
  inline fn bucket(self, key: u32) -> u32 { bucket_of(key) }
  inline fn omits_keys(self) -> Bool { true }

  inline fn view(self, nth_key: Int, query: Query) -> BothWays {
    BothWays.of(query.bits, query.visible, nth_key)
  }

  inline fn wrong_bits(self, view: BothWays, entry: u64) -> u64 {
    min(
      u64(((entry ^ view.bits) & view.visible).count_ones()),
      u64(((entry ^ view.reflected_bits) & view.reflected_visible).count_ones()),
    )
  }

  inline fn check(self, nth_key: KeyNumber, query: Query, entry: u64) -> Found? {
    position = Int(entry & ~word_bits)
    id = position / 4 - 1  // A free lane gives -1.
    word = try @words.get(id)
    turns = (position + nth_key) & 3
    if query.check(turned(word, turns), id * form_count + turns) is some(found) { return found }

    // Swapping rows with columns is a turn and then a mirror, which reverses the turns before it.
    back = (position - nth_key) & 3
    query.check(reflected(turned(word, back)), id * form_count + 7 - back)
  }

  spec fn key_range(self) -> Int { 1 << 16 }
  spec fn size(self) -> Int { @words.size * form_count }

  spec fn word(self, at: Int) -> u64 {
    if at >= 0 and @words.get(at / form_count) is some(word) {
      form_of(word, at % form_count)
    } else {
      0
    }
  }

  spec fn entry(self, nth_key: Int, at: Int, query: Query) -> u64 {
    opaque

    claim if 0 <= nth_key < @keys().size and 0 <= at < @size() {
      search.stands_for_word(self, nth_key, at, query, result)
    }

    if not (0 <= nth_key < 4 and 0 <= at < @size()) { return 0 }
    (id, nth) = (at / form_count, at % form_count)
    entry_stands_for_word(self, nth_key, id, nth, query)
    entry_of(id, @words[id], entry_turns(nth, nth_key))
  }
}

// Reads just the first row of each quarter's own bucket. That finds most forms, with no branch to
// mispredict on the way, but it may miss one.
pub inline fn Folded.glance(self, query: Query) -> Found? {
  claim search.is_right(self, query, result)

  // These are turned and reflected as vectors, which is quicker than moving each view into one.
  bits = [query.bits; row_size]
  visible = [query.visible; row_size]

  // Only an entry's position is needed later, so it moves up to make room for its key's number.
  var close = [u64(0); row_size]
  for nth in 0..4 {
    row = @entries.rows[@bucket(u16.wrap(query.bits >> (16 * nth)))]
    for k in 0..row_size {
      is_close = @wrong_bits(BothWays.of(bits[k], visible[k], nth), row[k]) <= u64(query.max_wrong)
      close[k] = if is_close { (row[k] <<% 2) | u64(nth) } else { close[k] }
    }
  }

  entry = try any_entry(close)
  @check(Int(entry % 4), query, entry / 4)
}
