test "a scan finds the first close word, in any block or after the last" {
  var words = List.filled(150, u64(0xff))
  query = Query { bits: 0, visible: ~u64(1), max_wrong: 6 }
  expect query.scan(words) is none
  for at in reverse 0..words.size {
    words[at] = 0x7f
    expect query.scan(words) == Found { at, wrong: 6 }
  }
}
