// Split lookup tables for words of any width: each key is a run of bits, with a table of its own.
//
// An entry has its word's position, plus one, in its top bits. A narrow word fits below that. A
// wide one is first rotated so that the position replaces the key, which its bucket stands for, and
// a few bits beside that.

part proofs/split

import ./buckets { Buckets, any_entry, row_size }
import ./proofs/bits
import ./query { Found, Query }
import ./search { Key, KeyNumber, KeySize, Shift, Tables, max_keys }

// Opening a bucket takes about as long as scanning this many words.
const bucket_cost = 32

pub type Split {
  // How many words it has room for.
  pub readonly capacity: Size,
  pub readonly words: List<u64>,
  key_count: Int where 1 <= it <= max_keys,
  all_keys: [Key; max_keys],
  // Whether an entry has all of its word. If not, `spins` says how it's rotated under each key.
  is_whole: Bool,
  spins: [Shift; max_keys],
  position_shift: Shift,
  // The bits of an entry that come from its word.
  word_bits: u64,
  far_cost: Int,
  entries: Buckets,
}
  claim search.are_sound(@all_keys[..@key_count])
  claim every nth in 0..@key_count {
    @all_keys[nth].mask | @all_keys[nth].table < @entries.rows.size
  }
  claim @position_shift > 0 and @word_bits == (1 << @position_shift) - 1
  claim @words.size <= @capacity and @capacity >> (63 - @position_shift) <= 1
  claim @is_whole
    or every nth in 0..@key_count { is_omitted(@all_keys[nth], @spins[nth], @word_bits) }
  claim every nth in 0..@key_count {
    every at, word in @words {
      @entries.has(@all_keys[nth].of(word), entry_of(at, word, @spins[nth], @position_shift))
    }
  }

// Returns empty tables, with room for at least `size` words that use only their low `width` bits.
pub fn Split.new(width: Int, distance: Int, size: Size) -> Split {
  require 1 <= distance <= min(width, 4 * max_keys), width <= 64
  claim result.words.is_empty() and distance <= 4 * result.keys().size

  // With 6.5 words to a bucket, four buckets in five still fit their first row.
  var bits = 1
  while (13 << bits) / 2 < size { bits += 1 }
  capacity = (13 << bits) / 2

  // With more keys a glance is likelier to be enough, and with half the distance it nearly always
  // is.
  key_count = max(distance.ceil_div(4), min(width / bits, min(distance.ceil_div(2), max_keys)))
  position_shift = 64 - u64(capacity).bit_width()
  is_whole = width <= position_shift

  var all_keys = [Key {}; max_keys], spins: [Shift; max_keys] = [0; max_keys]
  for nth in 0..key_count {
    invariant every i in 0..nth {
      all_keys[i].is_sound()
        and ends_by(all_keys[i], (width * nth).ceil_div(key_count))
        and (is_whole or is_omitted(all_keys[i], spins[i], (u64(1) << position_shift) - 1))
    }

    invariant every i in 0..nth { all_keys[i].mask | all_keys[i].table < key_count << bits }

    // Each key starts where the earlier ones have ended, so no wrong bit counts under two.
    invariant every j in 0..nth {
      every i in 0..j { all_keys[i].owned & all_keys[j].owned == 0 }
    }

    // The keys that a search takes first are the long ones.
    start = (width * nth).ceil_div(key_count)
    end = (width * (nth + 1)).ceil_div(key_count)
    key_size = min(bits, end - start)
    key = run_key(start, key_size, min(start, width - bits), bits, nth)
    prove every i in 0..nth {
      all_keys[i].owned & key.owned == 0 and ends_by(all_keys[i], end)
    } by {
      earlier_key_is_apart(all_keys[i], key, start, end)
    }

    proof run_ends(key, start, end)
    all_keys[nth] = key
    if not is_whole {
      spins[nth] = 64 - start - key_size
      proof run_is_omitted(key, start, position_shift)
    }
  }

  Split {
    capacity,
    words: [],
    key_count,
    all_keys,
    is_whole,
    spins,
    position_shift,
    word_bits: (u64(1) << position_shift) - 1,
    far_cost: search.far_cost(all_keys[..key_count], distance - 1),
    entries: Buckets.new(key_count << bits),
  }
}

// Returns the nth key, which owns `size` bits from `start`, and reads `bits` of them from `shift`.
fn run_key(start: Shift, size: KeySize, shift: Shift, bits: KeySize, nth: Int) -> Key {
  require 0 <= nth < max_keys, shift <= start, start + size <= shift + bits <= 64
  claim result.is_sound() and result.size == size and is_run(result, start)
  claim result.mask | result.table < (nth + 1) << bits

  key = Key {
    shift,
    mask: (u32(1) << bits) - 1,
    low: start - shift,
    size,
    owned: ((u64(1) << size) - 1) << start,
    table: u32(nth << bits),
  }

  proof run_is_sound(key, start, bits, nth)
  key
}

pub inline fn Split.push(edit self, word: u64) {
  require @words.size < @capacity
  claim @words == old @words + [word] and @keys() == (old self).keys()

  @words.push(word)
  position = u64(@words.size) << @position_shift
  for nth in 0..@key_count {
    invariant every i in 0..nth {
      @entries.has(
        @all_keys[i].of(word),
        entry_of(old @words.size, word, @spins[i], @position_shift),
      )
    }

    @entries.file(@all_keys[nth].of(word), position | (word.rotate_left(@spins[nth]) & @word_bits))
  }
}

pub Split is Tables {
  View = Query

  inline fn keys(self) -> [Key] { @all_keys[..@key_count] }
  inline fn buckets(self) -> read Buckets { @entries }
  inline fn bucket(self, key: u32) -> u32 { key }
  inline fn omits_keys(self) -> Bool { not @is_whole }
  inline fn wrong_bits(self, view: Query, entry: u64) -> u64 { u64(view.wrong_bits(entry)) }

  inline fn view(self, nth_key: Int, query: Query) -> Query {
    spin = @spins[nth_key]
    Query {
      ..query,
      bits: query.bits.rotate_left(spin),
      visible: query.visible.rotate_left(spin) & @word_bits,
    }
  }

  inline fn check(self, _nth_key: KeyNumber, query: Query, entry: u64) -> Found? {
    at = Int(entry >> @position_shift) - 1  // A free lane gives -1.
    query.check(try @words.get(at), at)
  }

  spec fn key_range(self) -> Int { @entries.rows.size }
  spec fn size(self) -> Int { @words.size }
  spec fn word(self, at: Int) -> u64 { @words.get(at) else 0 }

  spec fn entry(self, nth_key: Int, at: Int, query: Query) -> u64 {
    opaque

    claim if 0 <= nth_key < @keys().size and 0 <= at < @size() {
      search.stands_for_word(self, nth_key, at, query, result)
    }

    if not (0 <= nth_key < @keys().size and 0 <= at < @size()) { return 0 }
    entry_stands_for_word(self, nth_key, at, query)
    entry_of(at, @words[at], @spins[nth_key], @position_shift)
  }
}

// Reads just the first row of the query's own bucket under each key. That finds most words, with no
// branch to mispredict on the way, but it may miss one.
pub inline fn Split.glance(self, query: Query) -> Found? {
  claim search.is_right(self, query, result)

  entry = try if @is_whole { @close_entry(query, true) } else { @close_entry(query, false) }
  @check(0, query, entry)
}

inline fn Split.close_entry(self, query: Query, is_whole: Bool) -> u64? {
  // These are rotated as vectors, which is quicker than moving each key's into one.
  bits = [query.bits; row_size]
  visible = [if is_whole { query.visible & @word_bits } else { query.visible }; row_size]

  // The fixed count lets it be unrolled.
  var close = [u64(0); row_size]
  for nth in 0..max_keys {
    invariant nth < @key_count

    row = @entries.rows[@all_keys[nth].of(query.bits)]
    spin = @spins[nth]
    for k in 0..row_size {
      wrong = if is_whole {
        (row[k] ^ bits[k]) & visible[k]
      } else {
        (row[k] ^ bits[k].rotate_left(spin)) & visible[k].rotate_left(spin) & @word_bits
      }

      close[k] = if u64(wrong.count_ones()) <= u64(query.max_wrong) { row[k] } else { close[k] }
    }

    if nth + 1 == @key_count { break }
  }

  any_entry(close)
}

// Like search.find_far, but it scans the words if that's cheaper.
pub inline fn Split.find_far(self, query: Query) -> Found? {
  proved require query.max_wrong < 4 * @keys().size
  claim search.is_right(self, query, result)
  claim if result is none { search.accepts_none(self, query) }

  if @far_cost * bucket_cost > @words.size {
    query.scan(@words)
  } else {
    search.find_far(self, query)
  }
}
