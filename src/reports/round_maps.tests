// Maps of a round wafer, 15 dies across.
import /src/helpers { dies_of }
import /src/wafer { Die, Grid }

pub const grid = Grid { width: 15, height: 15 }

pub const clean = dies_of("""
  -----.....-----
  ---.........---
  --...........--
  -.............-
  -.............-
  ...............
  ...............
  ...............
  ...............
  ...............
  -.............-
  -.............-
  --...........--
  ---.........---
  -----.....-----
  """)

pub const ring = dies_of("""
  -----XXXXX-----
  ---XXXX.XXXX---
  --XX.......XX--
  -XX.........XX-
  -X...........X-
  XX...........XX
  XX...........XX
  X.............X
  XX...........XX
  XX...........XX
  -X...........X-
  -XX.........XX-
  --XX.......XX--
  ---XXXX.XXXX---
  -----XXXXX-----
  """)

// Each failure is given by its column and row.
pub fn with_failures(take dies: List<Die>, failures: [(Int, Int)]) -> List<Die> {
  for (column, row) in failures { dies[row * grid.width + column] = :failed }
  dies
}

pub const hooked =
  with_failures(clean, [(3, 3), (4, 3), (5, 3), (6, 3), (7, 3), (8, 3), (8, 4), (8, 5)])

pub fn quarter_turned(take dies: List<Die>, count: Size) -> List<Die> {
  for _ in 0..count {
    dies = List.filled_by(grid.size(), at => dies[(14 - at % 15) * 15 + at / 15])
  }

  dies
}
