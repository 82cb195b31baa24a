// Buckets of 64-bit entries. Most fit one row, which is a cache line and a vector.

part proofs/buckets

pub const row_size = 8

// An entry is never 0, which marks a free lane.
pub type Row = [u64; row_size]

// Each bucket has the row with its own number. If that fills up, it links to a further one, and so
// on. A link of 0 means that there's none. The links are kept apart from the rows so that a search
// can follow one while it's still waiting for the row.
pub type Buckets { pub readonly rows: List<Row>, pub readonly links: List<u32> }
  where links.size == rows.size
  claim every at, link in @links { link == 0 or at < link < @links.size }
  claim every row in @rows { is_packed(row) }

pub fn Buckets.new(count: Size) -> Buckets {
  claim result.rows.size == count

  var rows = List<Row>()
  rows.reserve(count + count / 4)  // About a fifth of them overflow by the time they're replaced.
  rows.grow_by(count, [0; row_size])
  Buckets { rows, links: List.filled(count, 0) }
}

pub inline fn Buckets.file(edit self, bucket: u32, entry: u64) {
  require entry != 0
  claim @rows.size >= old @rows.size
  claim @has(bucket, entry) and @has_all_of(old self)

  var at = bucket
  while @links[at] != 0 {
    // An entry that's filed in the last row can be found from the first.
    invariant leads_to(@links, bucket, at)

    proof leads_further(@links, bucket, at)
    at = @links[at]
  }

  used = used_lanes(@rows[at])
  if used < row_size {
    @rows[at][used] = entry
  } else {
    @links[at] = u32(@rows.size)
    @rows.push([entry, 0, 0, 0, 0, 0, 0, 0])
    @links.push(0)
  }

  proof growing_loses_nothing(old self, self)
  proof has_from_earlier_row(old self, self, bucket, at, entry)
}

inline fn used_lanes(row: Row) -> Int {
  proved require is_packed(row)
  claim 0 <= result <= row_size
  claim every k in 0..row_size { (row[k] != 0) == (k < result) }

  lanes_where(k => row[k] != 0).count_ones()
}

// Returns a bit for each lane that passes a test. A `simd` caller tests them all at once.
pub inline fn lanes_where(passes: fn(Int) -> Bool) -> u8 {
  claim every k in 0..row_size { has_bit(result, k) == passes(k) }

  var lanes: u8 = 0
  for k in 0..row_size {
    invariant every j in 0..row_size { has_bit(lanes, j) == (j < k and passes(j)) }

    lanes |= if passes(k) { u8(1) << k } else { 0 }
  }

  lanes
}

// Returns one of a row's entries, if it has any.
pub inline fn any_entry(row: Row) -> u64? {
  claim (result is none) == every entry in row { entry == 0 }

  if lanes_where(k => row[k] != 0) == 0 { return none }

  var largest: u64 = 0
  for entry in row { largest = max(largest, entry) }
  largest
}

// Whether an entry is in this row, or in one that its links lead to.
pub spec fn Buckets.has(self, at: Int, entry: u64) -> Bool {
  decreases @rows.size - at

  0 <= at < @rows.size
    and entry != 0
    and (@rows[at][..].has(entry) or (@links[at] > at and @has(@links[at], entry)))
}

pub spec fn Buckets.has_all_of(self, other: Buckets) -> Bool {
  every at: Int {
    every entry: u64 {
      if other.has(at, entry) { @has(at, entry) }
    }
  }
}
