// A map that lists just its failed dies and its holes, at about a byte for each.
//
// A *hole* is an untested position inside the batch's *outline*, which is the positions that were
// tested on any wafer.
import ./overlap { Overlap }
import ./row_bits { RowBits, each_position }
import ./wafer { Die }

// Each byte is the step from one listed position to the next, except that this one only moves on.
const long_step = 255

pub type SparseMap {
  steps: List<u8>,  // The failures' steps, and then the holes'.
  holes_start: u32,
  pub readonly failure_count: u32,
  pub readonly hole_count: u32,
}

pub SparseMap is Equal

// `outline` has a word for each of the rows' words. `scratch` is only there to be reused.
pub simd fn SparseMap.new(rows: RowBits, outline: [u64], edit scratch: List<u8>) -> SparseMap {
  require outline.size == rows.words.size

  words = rows.words
  scratch.clear()
  var failure_count = 0, hole_count = 0, previous = 0
  each_position(
    rows.width,
    words.size,
    at => words[at].failed,
    position => {
      push_step(edit scratch, position - replace(edit previous, position))
      failure_count += 1
    },
  )

  holes_start = u32(scratch.size)
  previous = 0
  each_position(
    rows.width,
    words.size,
    at => outline[at] & ~words[at].tested,
    position => {
      push_step(edit scratch, position - replace(edit previous, position))
      hole_count += 1
    },
  )

  SparseMap {
    steps: copy scratch[..],
    holes_start,
    failure_count: u32(failure_count),
    hole_count: u32(hole_count),
  }
}

inline fn push_step(edit steps: List<u8>, distance: Int) {
  var left = distance
  while left >= long_step {
    steps.push(long_step)
    left -= long_step
  }

  steps.push(u8(left))
}

// For when the outline has grown by these positions.
pub fn SparseMap.add_holes(edit self, positions: [Int]) {
  var holes = copy positions, previous = 0
  @each_hole(position => holes.push(position))
  holes.sort()
  @steps.truncate(@holes_start)
  for position in holes {
    push_step(edit @steps, position - replace(edit previous, position))
  }

  @hole_count = u32(holes.size)
}

pub inline fn SparseMap.each_failure(self, visit: fn(Int)) { walk(@steps[..@holes_start], visit) }

pub inline fn SparseMap.each_hole(self, visit: fn(Int)) { walk(@steps[@holes_start..], visit) }

pub inline fn SparseMap.prefetch(self) {
  for at in 0..6 { @steps.prefetch(min(64 * at, @steps.size - 1)) }
}

inline fn walk(steps: [u8], visit: fn(Int)) {
  var position = 0
  for step in steps {
    position += step
    if step != long_step { visit(position) }
  }
}

// Returns the die at each position of the grid.
pub fn SparseMap.dies(self, outline: [Bool]) -> List<Die> {
  var dies = outline.map(is_inside => if is_inside { Die.passed } else { Die.untested })
  @each_failure(position => { dies[position] = :failed })
  @each_hole(position => { dies[position] = :untested })
  dies
}

// Compares a pattern, which is the first set, with this map.
pub simd fn SparseMap.overlap_with(self, pattern: [Die], outline: [Bool]) -> Overlap {
  require pattern.size == outline.size

  var total = 0, first = 0, second = 0, shared = 0
  for position, die in pattern {
    total += Int(outline[position] & (die is not :untested))
    first += Int(outline[position] & (die is :failed))
  }

  @each_hole(position => {
    total -= Int(pattern[position] is not :untested)
    first -= Int(pattern[position] is :failed)
  })

  @each_failure(position => {
    second += Int(pattern[position] is not :untested)
    shared += Int(pattern[position] is :failed)
  })

  Overlap { total, first, second, shared }
}
