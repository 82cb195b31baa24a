test "a ring has each way to flip that many bits of a key, once" {
  size = each(1, 2, 3, 9)
  var start = 0
  for ring in 0..=max_ring {
    keys = List.filled_by(1 << size, key => u32(key))
    expect flips[start..][..ring_size(size, ring)] == keys.filter(key => key.count_ones() == ring)
    start += ring_size(32, ring)
  }

  expect start == flips.size
}
