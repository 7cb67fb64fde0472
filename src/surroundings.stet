// The positions on and next to a scar, which take in its ragged fringe.
import ./wafer { Die, Grid }

// They're the same position or neighbors, diagonals too.
pub spec fn touches(grid: Grid, a: Int, b: Int) -> Bool {
  (a % grid.width - b % grid.width).abs() <= 1 and (a / grid.width - b / grid.width).abs() <= 1
}

pub fn flag_around(edit flags: [Bool], grid: Grid, center: Size) {
  require flags.size == grid.size()
  claim every at, is_flagged in flags {
    is_flagged == ((old flags)[at] or touches(grid, center, at))
  }

  (x, y) = (center % grid.width, center / grid.width)
  for row in max(y - 1, 0)..min(y + 2, grid.height) {
    for column in max(x - 1, 0)..min(x + 2, grid.width) { flags[row * grid.width + column] = true }
  }
}

// For each position, whether it's on or next to one of the scar's failures.
pub fn surroundings_of(grid: Grid, scar: [Die]) -> List<Bool> {
  var flags = List.filled(grid.size(), false)
  for at, die in scar {
    if die is :failed { flag_around(edit flags, grid, at) }
  }

  flags
}

// Returns the pattern, untested on and next to the scar's failures.
pub fn away_from(grid: Grid, pattern: [Die], scar: [Die]) -> List<Die> {
  is_near = surroundings_of(grid, scar)
  List.filled_by(grid.size(), at => if is_near[at] { Die.untested } else { pattern[at] })
}
