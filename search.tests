import ./split { Split }

test "a ring has each way to flip that many bits of a key, once" {
  size = each(1, 2, 3, 9)
  var start = 0
  for ring in 0..=max_ring {
    keys = List.filled_by(1 << size, key => u32(key))
    expect flips[start..][..ring_size(size, ring)] == keys.filter(key => key.count_ones() == ring)
    start += ring_size(32, ring)
  }

  expect start == flips.size
}

test "overflow rows are searched when there's no room to put off more" {
  var tables = Split.new(36, 1, 200), overflow = Overflow {}
  for i in 0..9 { tables.push(u64(i) << 26) }

  // The ninth word is in its bucket's second row, which each sweep puts off once more.
  query = Query { bits: 8 << 26, visible: u64.max_value(), max_wrong: 0 }
  for _ in 0..64 {
    expect sweep(tables, query, 0, [0], 0, edit overflow) is none
  }

  expect sweep(tables, query, 0, [0], 0, edit overflow) == Found { at: 8, wrong: 0 }
}
