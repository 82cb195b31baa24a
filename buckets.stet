// Buckets of 64-bit entries. Most fit one row, which is a cache line and a vector.

pub const row_size = 8

// An entry is never 0, which marks a free lane.
pub type Row = [u64; row_size]

// Each bucket has the row with its own number. If that fills up, it links to a further one, and so
// on. A link of 0 means that there's none. The links are kept apart from the rows so that a search
// can follow one while it's still waiting for the row.
pub type Buckets { pub readonly rows: List<Row>, pub readonly links: List<u32> }
  where links.size == rows.size

pub fn Buckets.new(count: Size) -> Buckets {
  var rows = List<Row>()
  rows.reserve(count + count / 4)  // About a fifth of them overflow by the time they're replaced.
  rows.grow_by(count, [0; row_size])
  Buckets { rows, links: List.filled(count, 0) }
}

pub inline fn Buckets.file(edit self, bucket: u32, entry: u64) {
  require entry != 0

  var at = bucket
  while @links[at] != 0 { at = @links[at] }

  used = lanes_where(k => @rows[at][k] != 0).count_ones()
  if used < row_size {
    @rows[at][used] = entry
  } else {
    @links[at] = u32(@rows.size)
    @rows.push([entry, 0, 0, 0, 0, 0, 0, 0])
    @links.push(0)
  }
}

// Returns a bit for each lane that passes a test. A `simd` caller tests them all at once.
pub inline fn lanes_where(passes: fn(Int) -> Bool) -> u8 {
  var lanes: u8 = 0
  for k in 0..row_size {
    lanes |= if passes(k) { u8(1) << k } else { 0 }
  }

  lanes
}

// Returns one of a row's entries, if it has any.
pub inline fn any_entry(row: Row) -> u64? {
  if lanes_where(k => row[k] != 0) == 0 { return none }

  var largest: u64 = 0
  for entry in row { largest = max(largest, entry) }
  largest
}
