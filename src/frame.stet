// The part of the grid that the wafer fills, and so the part that's turned.
import ./wafer { Grid }

// A rectangle of a grid. `right` and `bottom` are just past its last column and row.
pub data Frame { left: Int, top: Int, right: Int, bottom: Int }

// Returns the smallest frame that holds the outline, or none if that's empty.
pub fn around(grid: Grid, outline: [Bool]) -> Frame? {
  claim every position, is_inside in outline {
    if is_inside { result is some(frame) and frame.holds(grid, position) }
  }

  claim if result is some(frame) {
    (any position, is_inside in outline { is_inside and position % grid.width == frame.left })
      and (any position, is_inside in outline { is_inside and position / grid.width == frame.top })
      and (any position, is_inside in outline {
        is_inside and position % grid.width == frame.right - 1
      })
      and (any position, is_inside in outline {
        is_inside and position / grid.width == frame.bottom - 1
      })
  }

  var found: Frame? = none
  for position, is_inside in outline {
    if not is_inside { continue }
    (column, row) = (position % grid.width, position / grid.width)
    own = Frame { left: column, top: row, right: column + 1, bottom: row + 1 }
    found = (found else own).joined_with(own)
  }

  found
}

fn Frame.joined_with(self, other: Frame) -> Frame {
  Frame {
    left: min(@left, other.left),
    top: min(@top, other.top),
    right: max(@right, other.right),
    bottom: max(@bottom, other.bottom),
  }
}

pub fn Frame.holds(self, grid: Grid, position: Size) -> Bool {
  @left <= position % grid.width < @right and @top <= position / grid.width < @bottom
}

// The frame as a grid of its own.
pub fn Frame.shape(self) -> Grid { Grid { width: @right - @left, height: @bottom - @top } }

// Returns where each position of its shape lies on the grid.
pub fn Frame.positions(self, grid: Grid) -> List<u32> {
  claim result.all_distinct(position => position)
  claim every position in result { position < grid.size() }

  List.filled_by(grid.size(), position => u32(position)).filter(position => @holds(grid, position))
}

// Returns the dies nearest to where a clockwise turn takes these positions, but for those outside
// the frame. Two may land together, so it's for comparing shapes, and never for counting failures.
pub fn Frame.turn(self, grid: Grid, positions: [u32], degrees: F64) -> List<Size> {
  (sin, cos) = (degrees.to_radians().sin(), degrees.to_radians().cos())
  shape = @shape()
  positions.filter_map(position => {
    (x, y) =
      shape.point((position / grid.width - @top) * shape.width + position % grid.width - @left)
    column = try index_at(x * cos - y * sin, shape.width)
    row = try index_at(x * sin + y * cos, shape.height)
    Size((@top + row) * grid.width + @left + column)
  })
}

// The row or column at a coordinate that runs from -1 to 1.
fn index_at(coordinate: F64, count: Int) -> Int? {
  ((coordinate + 1.0) / 2.0 * F64(count)).floor().to_int(0, count - 1)
}
