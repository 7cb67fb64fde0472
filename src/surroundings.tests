import ./helpers { dies_of }

test "a scar's surroundings take in diagonals, and don't wrap around the grid" {
  grid = Grid { width: 4, height: 3 }
  expect away_from(grid, dies_of("X..X X... .X.X"), dies_of("...X .... -..."))
    == dies_of("X.-- X.-- .X.X")
}
