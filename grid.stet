// The geometry of a square grid whose squares are the bits of a word.

part proofs/apart, proofs/grid

pub type Side = Int where 3 <= it <= 8

// A number of squares that differ. No grid has more than 64.
pub type Distance = Int where 1 <= it <= 64

// A set of squares, such as a marker's dark ones, is a u64. The square in row r and column c,
// counted from the top left, is bit r * side + c.
pub data Grid { side: Side }

// How far a marker has been turned clockwise from the way that it was printed.
pub table Rotation | degrees: Int {
  upright          | 0
  clockwise        | 90
  upside_down      | 180
  counterclockwise | 270
}

// A pattern has a form for each rotation, and as many again for its mirror image.
pub const form_count = 8

// The forms that a real marker can show come first, and the rest are mirror images.
pub const real_form_count = 4

pub fn Grid.area(self) -> Int { @side * @side }

pub fn Grid.all_squares(self) -> u64 { u64.max_value() >> (64 - @area()) }

// Returns the set that has just this square.
pub fn Grid.square(self, row: Int, column: Int) -> u64 {
  require 0 <= row < @side, 0 <= column < @side

  u64(1) << (row * @side + column)
}

// Returns the squares that pass a test, which is given each row and column.
pub fn Grid.squares_where(self, passes: fn(Int, Int) -> Bool) -> u64 {
  var squares: u64 = 0
  for row in 0..@side {
    for column in 0..@side {
      if passes(row, column) { squares |= @square(row, column) }
    }
  }

  squares
}

// Returns a line for each row, with # for a dark square, . for a light one and ? for a hidden one.
pub fn Grid.draw(self, dark: u64, hidden: u64 = 0) -> Text {
  require @holds(dark | hidden)

  var text = ""
  for row in 0..@side {
    if row > 0 { text.push('\n') }
    for column in 0..@side {
      square = @square(row, column)
      text.push(if hidden & square != 0 { '?' } else if dark & square != 0 { '#' } else { '.' })
    }
  }

  text
}

// Whether every set bit stands for one of the grid's squares.
pub fn Grid.holds(self, squares: u64) -> Bool { squares & ~@all_squares() == 0 }

// Swaps left and right.
pub fn Grid.mirror(self, squares: u64) -> u64 {
  require @holds(squares)
  claim @holds(result)
  claim is_mirror_image(@side, squares, result)

  @from_board(@mirror_board(@to_board(squares)))
}

pub fn Grid.turn(self, squares: u64, rotation: Rotation) -> u64 {
  require @holds(squares)
  claim result == @form(squares, rotation.degrees / 90)

  @forms(squares)[Int(rotation)]
}

// Returns the pattern at each Rotation in order, and then its mirror image at each.
pub fn Grid.forms(self, pattern: u64) -> [u64; form_count] {
  require @holds(pattern)
  claim every form in result { @holds(form) }
  claim result[0] == pattern
  claim is_mirror_image(@side, pattern, result[real_form_count])
  claim every i in 1..4 {
    is_quarter_turn(@side, result[i - 1], result[i])
      and is_quarter_turn(@side, result[i + 3], result[i + 4])
  }

  var forms = [pattern; form_count], board = @to_board(pattern)
  for turns in 0..4 {
    forms[turns] = @from_board(board)

    // Mirroring a pattern that's turned one way gives its mirror image turned the other way.
    forms[real_form_count + (4 - turns) % 4] = @from_board(@mirror_board(board))
    board = @mirror_board(transpose(board))
  }

  forms
}

// The move that takes a pattern's nth form back to the pattern.
pub inline fn undoing(nth: Int) -> Int {
  require 0 <= nth < form_count

  if nth < real_form_count { (4 - nth) % 4 } else { nth }
}

// Counts the squares that are in just one of two sets.
pub inline fn difference(a: u64, b: u64) -> Int { (a ^ b).count_ones() }

// The same, but it leaves out the hidden squares.
pub inline fn difference_outside(hidden: u64, a: u64, b: u64) -> Int {
  ((a ^ b) & ~hidden).count_ones()
}

// A board has a byte for each row, whatever the side, so one set of masks serves every grid.
fn Grid.to_board(self, squares: u64) -> u64 {
  var board: u64 = 0
  for row in 0..8 {
    board |= ((squares >> (row * @side)) & @top_row()) <<% (row * 8)
  }

  board
}

fn Grid.from_board(self, board: u64) -> u64 {
  var squares: u64 = 0
  for row in 0..8 {
    squares |= ((board >> (row * 8)) & @top_row()) <<% (row * @side)
  }

  squares
}

fn Grid.top_row(self) -> u64 { u64(0xff) >> (8 - @side) }

fn Grid.mirror_board(self, board: u64) -> u64 { board.reverse_bits().swap_bytes() >> (8 - @side) }

// Swaps rows with columns, in blocks of 4 by 4, then 2 by 2, and then single squares.
fn transpose(board: u64) -> u64 {
  by_fours = swap_bits(board, 0x0000_0000_f0f0_f0f0, 28)
  by_twos = swap_bits(by_fours, 0x0000_cccc_0000_cccc, 14)
  swap_bits(by_twos, 0x00aa_00aa_00aa_00aa, 7)
}

// Swaps each bit of the mask with the one that's `gap` places above it.
inline fn swap_bits(word: u64, mask: u64, gap: Int) -> u64 {
  require 0 <= gap < 64

  changed = (word ^ (word >> gap)) & mask
  word ^ changed ^ (changed <<% gap)
}

// A pattern's nth form, which is what the other modules' claims are about.
pub spec fn Grid.form(self, pattern: u64, nth: Int) -> u64 {
  opaque

  if @holds(pattern) and 0 <= nth < form_count { @forms(pattern)[nth] } else { 0 }
}

// The form at a position among all those of some patterns, which go pattern by pattern.
pub spec fn Grid.form_at(self, patterns: [u64], at: Int) -> u64 {
  @form(patterns.get(at / form_count) else 0, at % form_count)
}

// Whether the patterns are all on the grid, and any two of all their forms are `distance` apart.
pub spec fn Grid.are_apart(self, distance: Int, patterns: [u64]) -> Bool {
  opaque

  (every pattern in patterns { @holds(pattern) }) and every i in 0..patterns.size * form_count {
    every j in 0..patterns.size * form_count {
      i == j or difference(@form_at(patterns, i), @form_at(patterns, j)) >= distance
    }
  }
}

// Whether each of a pattern's other forms is at least `distance` from it.
pub spec fn Grid.is_lopsided(self, distance: Int, pattern: u64) -> Bool {
  every nth in 1..form_count { difference(@form(pattern, nth), pattern) >= distance }
}

// What the code tests of a new pattern. `one_more_pattern` shows that it's just what's needed.
pub spec fn Grid.allows(self, distance: Int, patterns: [u64], pattern: u64) -> Bool {
  @holds(pattern)
    and @is_lopsided(distance, pattern)
    and every at in 0..patterns.size * form_count {
      difference(@form_at(patterns, at), pattern) >= distance
    }
}

// Every claim about what's outside the grid rests on this.
pub proof fn holds_just_its_squares(grid: Grid, squares: u64) {
  claim grid.holds(squares) == (squares < 1 << (grid.side * grid.side))
}

// The claims above are written in these terms, which go square by square.

pub spec fn is_dark(side: Side, squares: u64, row: Int, column: Int) -> Bool {
  0 <= row < side and 0 <= column < side and (squares >> (row * side + column)) & 1 == 1
}

pub spec fn is_mirror_image(side: Side, before: u64, after: u64) -> Bool {
  every row in 0..8 {
    every column in 0..8 {
      is_dark(side, after, row, column) == is_dark(side, before, row, side - 1 - column)
    }
  }
}

// After a clockwise turn, each row is one of the old columns, read from the bottom up.
pub spec fn is_quarter_turn(side: Side, before: u64, after: u64) -> Bool {
  every row in 0..8 {
    every column in 0..8 {
      is_dark(side, after, row, column) == is_dark(side, before, side - 1 - column, row)
    }
  }
}
