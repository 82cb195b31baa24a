// Rules out most patterns that would break a wrap promise, at a small part of the cost of looking
// at every marker.
//
// The visible squares are split into keys, and each form is filed under all of them. Two forms that
// are too close often agree in a whole key, so only those that do are compared. That misses some,
// but a pattern is only ruled out by a form that really is too close.

import cpu/simd512
import ./grid { Grid }
import ./query { Query }
import ./wrap { Promise }

// Fewer squares would make the buckets slow to read, and more would let too many patterns through.
const key_size = 9

// A bucket has the forms that agree in the key's squares.
type Table { key: u64, buckets: Map<u64, List<u64>> = Map() }

pub type Sieve { grid: Grid, promise: Promise, tables: List<Table>, marker_count: Size = 0 }

pub fn Sieve.new(grid: Grid, promise: Promise) -> Sieve {
  squares = List.filled_by(grid.area(), bit => u64(1) << bit)
  visible = squares.filter(square => square & promise.zone == 0)
  tables = List.filled_by(visible.size / key_size, nth => {
    Table { key: visible[nth * key_size..][..key_size].sum() }
  })

  Sieve { grid, promise, tables }
}

// `markers` has to begin with those that it had last time.
pub fn Sieve.catch_up(edit self, markers: [u64]) {
  for marker in markers[@marker_count..] {
    for form in @grid.forms(marker) {
      for edit table in @tables { table.buckets.get_or_insert(form & table.key, []).push(form) }
    }
  }

  @marker_count = markers.size
}

pub simd fn Sieve.rules_out(self, pattern: u64) -> Bool {
  simd512.enable()
  for form in @grid.forms(pattern) {
    query = Query { bits: form, visible: ~@promise.zone, max_wrong: @promise.distance - 1 }
    for table in @tables {
      bucket = table.buckets.get(form & table.key) else continue
      if query.scan(bucket) is not none { return true }
    }
  }

  false
}
