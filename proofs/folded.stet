// Why words that are arranged by quarters can stand for the markers' forms.

part of folded

// Works out `by_quarters` without its table. Only proofs use it.
fn moved_squares(squares: u64) -> u64 {
  var word: u64 = 0
  for bit in 0..16 {
    // These have a digit for each square of `quarter`, from the right.
    (row, column) =
      ((0x332321_211000_3210 >> (4 * bit)) & 7, (0x211000_332321_3210 >> (4 * bit)) & 7)
    word |= ((squares >> (8 * row + column)) & 1) <<% bit
    word |= ((squares >> (8 * column + 7 - row)) & 1) <<% (bit + 16)
    word |= ((squares >> (8 * (7 - row) + 7 - column)) & 1) <<% (bit + 32)
    word |= ((squares >> (8 * (7 - column) + row)) & 1) <<% (bit + 48)
  }

  word
}

spec fn place_of_row(squares: u64, row: Int) -> u64 {
  require 0 <= row < 8

  places[row][u8.wrap(squares >> (8 * row))]
}

proof fn places_are_right(squares: u64) {
  claim quartered(squares)
    == place_of_row(squares, 0)
      | place_of_row(squares, 1)
      | place_of_row(squares, 2)
      | place_of_row(squares, 3)
      | place_of_row(squares, 4)
      | place_of_row(squares, 5)
      | place_of_row(squares, 6)
      | place_of_row(squares, 7)

  prove every row in 0..8 {
    place_of_row(squares, row) == quartered(squares & (u64(0xff) <<% (8 * row)))
  }
}

// A word's nth form, in the order of Grid.forms.
spec fn form_of(word: u64, nth: Int) -> u64 {
  require 0 <= nth < form_count

  if nth < 4 { turned(word, nth) } else { reflected(turned(word, 7 - nth)) }
}

proof fn form_by_quarters(pattern: u64, nth: Int) {
  require 0 <= nth < form_count

  spec full = Grid { side: 8 }
  claim form_of(quartered(pattern), nth) == quartered(full.form(pattern, nth))

  decreases nth

  grid.forms_fit(full, pattern)
  grid.forms_by_moves(full, pattern)
  moves_by_quarters(pattern)
  if nth % 4 != 0 {
    form_by_quarters(pattern, nth - 1)
    moves_by_quarters(full.form(pattern, nth - 1))
    next_form(quartered(pattern), nth)
  }
}

proof fn next_form(word: u64, nth: Int) {
  require 0 <= nth < form_count, nth % 4 != 0
  claim form_of(word, nth) == turned(form_of(word, nth - 1), 1) by { cases nth }
}

proof fn moves_by_quarters(squares: u64) {
  claim quartered(Grid { side: 8 }.turned(squares)) == turned(quartered(squares), 1)
  claim quartered(Grid { side: 8 }.mirrored(squares)) == form_of(quartered(squares), 4)
}

pub proof fn arranging_keeps_answers(query: Query) {
  claim every squares: u64 {
    arranged(query).wrong_bits(quartered(squares)) == query.wrong_bits(squares)
  } by {
    arranging_keeps_counts(query, squares)
  }
}

pub proof fn arranging_keeps_counts(query: Query, squares: u64) {
  claim arranged(query).wrong_bits(quartered(squares)) == query.wrong_bits(squares)
  claim (~quartered(query.visible)).count_ones() == (~query.visible).count_ones()

  wrong = (squares ^ query.bits) & query.visible
  prove (quartered(squares) ^ quartered(query.bits)) & quartered(query.visible) == quartered(wrong)
  prove ~quartered(query.visible) == quartered(~query.visible)
  quarters_keep_counts(wrong)
  quarters_keep_counts(~query.visible)
}

proof fn quarters_keep_counts(squares: u64) {
  claim quartered(squares).count_ones() == squares.count_ones()
}
