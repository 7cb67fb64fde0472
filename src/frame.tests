const grid = Grid { width: 6, height: 4 }

test "a shape turns clockwise about the frame's center, and loses what leaves it" {
  square = Frame { left: 2, top: 1, right: 5, bottom: 4 }
  expect square.turn(grid, [8, 9, 15], 0.0) == [8, 9, 15]
  expect square.turn(grid, [8, 9, 15], 90.0) == [10, 16, 15]

  whole = Frame { left: 0, top: 0, right: 6, bottom: 4 }
  expect whole.turn(grid, [0, 8], 180.0) == [23, 15]
  expect whole.turn(grid, [0], 45.0).is_empty()
}
