import ./model

// These are ##.    ..#    .##
//           ...    ..#    ...
//           ...    ...    ...
test "a turn is clockwise, and a mirror swaps left and right" {
  grid = Grid { side: 3 }
  pattern = grid.square(0, 0) | grid.square(0, 1)
  expect pattern == 0b11
  expect grid.turn(pattern, :clockwise) == grid.square(0, 2) | grid.square(1, 2)
  expect grid.mirror(pattern) == grid.square(0, 1) | grid.square(0, 2)
}

test "every square of every grid moves as it does in a picture" {
  grid = Grid { side: each(3..=8) }
  for bit in 0..grid.area() {
    expect grid.forms(u64(1) << bit)[..] == model.forms(grid.side, u64(1) << bit)
  }
}

test "whole patterns move as pictures do" (grid: Grid, bits: u64, rotation: Rotation) {
  pattern = bits & grid.all_squares()
  rows = model.picture(grid.side, bits)
  expect grid.forms(pattern)[..] == model.forms(grid.side, pattern)
  expect grid.turn(pattern, rotation) == model.bits(model.turned(rows, rotation.degrees / 90))
  expect grid.mirror(pattern) == model.bits(model.mirrored(rows))
}

test "a grid holds its own squares and no others" {
  expect Grid { side: 3 }.holds(0x1ff) and not Grid { side: 3 }.holds(0x200)
  expect Grid { side: 8 }.holds(u64.max_value())
}

test "squares are chosen and drawn by row and column" {
  grid = Grid { side: 3 }
  top = grid.squares_where((row, _) => row == 0)
  right = grid.squares_where((_, column) => column == 2)
  expect top == 0b000_000_111 and right == 0b100_100_100
  expect grid.draw(top) == "###\n...\n..."
  expect grid.draw(top, hidden: right) == "##?\n..?\n..?"
}
