// Turns a map about its center.
//
// Looking up the nearest die for each position would repeat some dies, and so count a failure
// twice. A turn is made here of three shears, each of which slides whole rows or columns by whole
// dies.
import parallel
import ./wafer { Die, Grid }

pub type Rotation {
  pub readonly degrees: F64,  // Clockwise.

  // Where the die at each position goes, or none if it leaves the grid.
  pub readonly targets: List<u32?>,
}

// Returns `count` evenly spaced rotations. The first leaves a map as it is.
pub fn evenly_spaced(grid: Grid, count: Size) -> List<Rotation> {
  parallel.filled_by(count, step => Rotation(grid, 360.0 * F64(step) / F64(count)))
}

pub fn Rotation.new(grid: Grid, degrees: F64) -> Rotation {
  require 0.0 <= degrees < 360.0

  // Half turns are exact on any grid, and quarter turns on a square one. Shears do what's left.
  quarter_turns = if grid.width == grid.height {
    nearest(degrees / 90.0)
  } else {
    2 * nearest(degrees / 180.0)
  }

  rest = (degrees - 90.0 * F64(quarter_turns)).to_radians()

  // The wafer is round, so a grid that isn't square has oblong dies.
  aspect = F64(grid.width) / F64(grid.height)
  row_shear = -(rest / 2.0).tan() * aspect
  column_shear = rest.sin() / aspect

  targets = List.filled_by(grid.size(), position => {
    // These count half dies from the center, which may lie between dies.
    var x = 2 * (position % grid.width) + 1 - grid.width
    var y = 2 * (position / grid.width) + 1 - grid.height
    for _ in 0..quarter_turns { (x, y) = (-y, x) }
    x += slide(row_shear, y)
    y += slide(column_shear, x)
    x += slide(row_shear, y)
    position_at(grid, x, y)
  })

  Rotation { degrees, targets }
}

// A position that no die lands on is untested.
pub fn Rotation.apply(self, dies: [Die]) -> List<Die> {
  require dies.size == @targets.size

  if @degrees == 0.0 { return dies }
  var turned = List.filled(dies.size, Die.untested)
  for position, die in dies {
    if @targets[position] is some(target) { turned[target] = die }
  }

  turned
}

// Turns a map back, so that the dies that `apply` would line up are lined up again.
pub fn Rotation.undo(self, dies: [Die]) -> List<Die> {
  require dies.size == @targets.size

  @targets.map(landing => if landing is some(target) { dies[target] } else { Die.untested })
}

// How far a shear moves the line at `offset`. Both are in half dies.
fn slide(shear: F64, offset: Int) -> Int { 2 * nearest(shear * F64(offset) / 2.0) }

fn nearest(x: F64) -> Int { x.round().to_int() else panic("angles and grids are finite") }

fn position_at(grid: Grid, x: Int, y: Int) -> u32? {
  if x.abs() >= grid.width or y.abs() >= grid.height { return none }
  u32((y + grid.height) / 2 * grid.width + (x + grid.width) / 2)
}
