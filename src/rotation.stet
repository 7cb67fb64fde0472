// Turns a map about its center.
//
// Looking up the nearest die for each position would repeat some dies, and so count a failure
// twice. A turn is made here of three shears, each of which slides whole rows or columns by whole
// dies.
import parallel
import ./frame { Frame }
import ./wafer { Die, Grid }

pub type Rotation {
  pub readonly degrees: F64,  // Clockwise.

  // Where the die at each position goes, or none if it's turned off the frame or was never in it.
  pub readonly targets: List<u32?>,
}
  claim every landing in @targets {
    if landing is some(target) { target < @targets.size }
  }

  // No two dies land together.
  claim every a in 0..@targets.size, b in 0..@targets.size {
    if @targets[a] is not none and @targets[a] == @targets[b] { a == b }
  }

  claim if @degrees == 0.0 {
    every position, landing in @targets { landing is some(target) and target == position }
  }

// Returns `count` evenly spaced rotations. The first leaves a map as it is. The others turn it as
// if the frame, if there is one, were the whole grid.
pub fn evenly_spaced(grid: Grid, count: Size, frame: Frame? = none) -> List<Rotation> {
  claim result.size == count
  claim every turn in result { turn.targets.size == grid.size() }

  parallel.filled_by(count, step => {
    degrees = 360.0 * F64(step) / F64(count)
    if frame is some(part) and degrees != 0.0 {
      Rotation(part.shape(), degrees).moved_to(grid, part.positions(grid))
    } else {
      Rotation(grid, degrees)
    }
  })
}

// The same turn on a larger grid, where its own positions have these numbers.
fn Rotation.moved_to(self, grid: Grid, positions: [u32]) -> Rotation {
  require @degrees != 0.0, positions.size == @targets.size
  proved require positions.all_distinct(at => at) and every at in positions { at < grid.size() }
  claim result.targets.size == grid.size()

  var targets = List<u32?>.filled(grid.size(), none)
  for own, landing in @targets {
    invariant every at, moved in targets {
      moved is none or any done in 0..own {
        positions[done] == at and @targets[done] is some(target) and moved == positions[target]
      }
    }

    if landing is some(target) { targets[positions[own]] = positions[target] }
  }

  Rotation { degrees: @degrees, targets }
}

pub fn Rotation.new(grid: Grid, degrees: F64) -> Rotation {
  require 0.0 <= degrees < 360.0
  claim result.targets.size == grid.size()

  if degrees == 0.0 {
    return Rotation { degrees, targets: List.filled_by(grid.size(), at => some(u32(at))) }
  }

  // Half turns are exact on any grid, and quarter turns on a square one. Shears do what's left.
  quarter_turns = if grid.width == grid.height {
    nearest(degrees / 90.0)
  } else {
    2 * nearest(degrees / 180.0)
  }

  rest = (degrees - 90.0 * F64(quarter_turns)).to_radians()

  // The wafer is round, so a grid that isn't square has oblong dies.
  aspect = F64(grid.width) / F64(grid.height)
  shears = Shears { row: -(rest / 2.0).tan() * aspect, column: rest.sin() / aspect }

  targets =
    List.filled_by(grid.size(), position => target_of(grid, quarter_turns, shears, position))
  Rotation { degrees, targets }
}

data Shears { row: F64, column: F64 }

// These count half dies from the grid's center, which may lie between dies.
data Point { x: Int, y: Int }

fn target_of(grid: Grid, quarter_turns: Int, shears: Shears, position: Size) -> u32? {
  position_at(grid, point_at(grid, position).quarter_turned(quarter_turns).sheared(shears))
}

fn point_at(grid: Grid, position: Size) -> Point {
  Point {
    x: 2 * (position % grid.width) + 1 - grid.width,
    y: 2 * (position / grid.width) + 1 - grid.height,
  }
}

fn Point.quarter_turned(self, quarter_turns: Int) -> Point {
  half_turned = if quarter_turns % 4 >= 2 { Point { x: -@x, y: -@y } } else { self }
  if quarter_turns % 2 == 0 { half_turned } else { Point { x: -half_turned.y, y: half_turned.x } }
}

fn Point.sheared(self, shears: Shears) -> Point {
  x = @x + slide(shears.row, @y)
  y = @y + slide(shears.column, x)
  Point { x: x + slide(shears.row, y), y }
}

// Each position has the die that lands on it, or else is untested.
pub spec fn Rotation.turned(self, dies: [Die]) -> [Die] {
  opaque

  claim result.size == @targets.size

  range_list(0, @targets.size).map(target => @die_landing_on(target, dies))
}

pub spec fn Rotation.die_landing_on(self, target: Int, dies: [Die]) -> Die {
  source =
    @targets.find_where(landing => landing is some(at) and at == target) else return :untested
  dies.get(source) else Die.untested
}

pub fn Rotation.apply(self, dies: [Die]) -> List<Die> {
  require dies.size == @targets.size
  claim result == @turned(dies)
  claim result.size == dies.size
  claim every position, landing in @targets {
    if landing is some(target) { result[target] == dies[position] }
  }

  // No die is made up, or counted twice.
  claim every target, die in result {
    die is :untested or @targets.any(landing => landing is some(at) and at == target)
  }

  claim result.count(die => die is :failed) <= dies.count(die => die is :failed)
  claim result.count(die => die is :passed) <= dies.count(die => die is :passed)

  if @degrees == 0.0 { return dies }
  var turned = List.filled(dies.size, Die.untested)
  for position, die in dies {
    if @targets[position] is some(target) { turned[target] = die }
  }

  turned
}

// Turns a map back, so that the dies that `apply` would line up are lined up again.
pub fn Rotation.undo(self, dies: [Die]) -> List<Die> {
  require dies.size == @targets.size
  claim result.size == dies.size
  claim every position, landing in @targets {
    result[position] == if landing is some(target) { dies[target] } else { Die.untested }
  }

  // No die is counted twice.
  claim result.count(die => die is :failed) <= dies.count(die => die is :failed)
  claim result.count(die => die is :passed) <= dies.count(die => die is :passed)

  turned =
    @targets.map(landing => if landing is some(target) { dies[target] } else { Die.untested })
  proof none_is_picked_twice(@targets, dies, turned, :failed)
  proof none_is_picked_twice(@targets, dies, turned, :passed)
  turned
}

// By induction, with the last die that was picked taken off the map.
proof fn none_is_picked_twice(targets: [u32?], dies: [Die], picked: [Die], kind: Die) {
  require kind is not :untested, picked.size == targets.size
  require every a in 0..targets.size, b in 0..targets.size {
    if targets[a] is not none and targets[a] == targets[b] { a == b }
  }

  require every at, landing in targets {
    if landing is some(target) {
      target < dies.size and picked[at] == dies[target]
    } else {
      picked[at] is :untested
    }
  }

  claim picked.count(die => die == kind) <= dies.count(die => die == kind)
  decreases targets.size

  if targets.size > 0 {
    last = targets.size - 1
    left = if targets[last] is some(target) { dies.with_item_at(target, :untested) } else { dies }
    none_is_picked_twice(targets[..last], left, picked[..last], kind)
  }
}

// How far a shear moves the line at `offset`. Both are in half dies.
fn slide(shear: F64, offset: Int) -> Int { 2 * nearest(shear * F64(offset) / 2.0) }

fn nearest(x: F64) -> Int { x.round().to_int() else panic("angles and grids are finite") }

fn position_at(grid: Grid, point: Point) -> u32? {
  Point { x, y } = point
  if x.abs() >= grid.width or y.abs() >= grid.height { return none }
  u32((y + grid.height) / 2 * grid.width + (x + grid.width) / 2)
}
