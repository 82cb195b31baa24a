// A slow and plain version of the spec, which works on rows of squares and calls nothing of the
// package's.

pub type Picture = List<List<Bool>>

// Ignores any bits beyond the grid.
pub fn picture(side: Int, bits: u64) -> Picture {
  List.filled_by(
    side,
    row => List.filled_by(side, column => (bits >> (row * side + column)) & 1 == 1),
  )
}

pub fn bits(rows: Picture) -> u64 {
  var word: u64 = 0
  for row in reverse rows {
    for is_set in reverse row {
      word = word * 2 + if is_set { 1 } else { 0 }
    }
  }

  word
}

// After a clockwise turn, each row is one of the old columns, read from the bottom up.
pub fn turned(rows: Picture, quarter_turns: Int) -> Picture {
  var now = copy rows
  for _ in 0..quarter_turns {
    now = List.filled_by(now.size, column => now.reversed().map(row => row[column]))
  }

  now
}

pub fn mirrored(rows: Picture) -> Picture { rows.map(row => row.reversed()) }

// Swaps dark and light in every square.
pub fn negative(side: Int, pattern: u64) -> u64 {
  bits(picture(side, pattern).map(row => row.map(is_dark => not is_dark)))
}

// The four rotations, and then those of the mirror image.
pub fn forms(side: Int, pattern: u64) -> List<u64> {
  rows = picture(side, pattern)
  [rows, mirrored(rows)].flat_map(face => List.filled_by(4, turns => bits(turned(face, turns))))
}

// The forms of each pattern in turn.
pub fn all_forms(side: Int, patterns: [u64]) -> List<u64> {
  patterns.flat_map(pattern => forms(side, pattern))
}

// One of a marker's forms, in one print.
pub data Look { id: Size, nth: Size, is_negative: Bool, dark: u64 }

pub fn all_looks(side: Int, patterns: [u64]) -> List<Look> {
  var looks = List<Look>()
  for id, pattern in patterns {
    for nth, form in forms(side, pattern) {
      looks.push(Look { id, nth, is_negative: false, dark: form })
      looks.push(Look { id, nth, is_negative: true, dark: negative(side, form) })
    }
  }

  looks
}

// Counts the squares that differ, leaving out the hidden ones.
pub fn wrong_squares(a: u64, b: u64, hidden: u64 = 0) -> Int {
  var count = 0
  for bit in 0..64 {
    if (hidden >> bit) & 1 == 0 and (a >> bit) & 1 != (b >> bit) & 1 { count += 1 }
  }

  count
}

// Compares every form of every pattern with every other.
pub fn are_apart(side: Int, distance: Int, patterns: [u64]) -> Bool {
  all = all_forms(side, patterns)
  for i, form in all {
    if all[..i].any(earlier => wrong_squares(form, earlier) < distance) { return false }
  }

  true
}

// The fewest visible squares in which one of the forms differs from any other.
pub fn clearance(all: [u64], at: Int, hidden: u64) -> Int {
  others = all[..at] + all[at + 1..]
  others.map(other => wrong_squares(all[at], other, hidden)).min()
    else panic("a marker has 8 forms")
}

// The fewest squares outside a zone in which any two forms differ.
pub fn wrapped_distance(side: Int, patterns: [u64], zone: u64) -> Int? {
  all = all_forms(side, patterns)
  List.filled_by(all.size, at => clearance(all, at, zone)).min()
}

// Whether one pattern's negative differs from a form of another in less than half the distance.
pub fn is_like_negative(side: Int, distance: Int, pattern: u64, other: u64) -> Bool {
  swapped = negative(side, pattern)
  forms(side, other).any(form => 2 * wrong_squares(swapped, form) < distance)
}
